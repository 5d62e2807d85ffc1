order,signed by,arrived
50018,Zoë Schwartz,2026-02-02
50019,Tom Ng,2026-02-16
