id,customer,placed,total
50019,C-1001,2026-02-14 12:00,7.25
