id,customer,placed,total
50017,C-1001,2026-01-05 09:30,19.90
50018,C-1002,2026-01-30 17:05,240.00
50020,NULL,2026-01-31 08:15,4.50
