order,signed by,arrived
50017,Margaret O'Neil,2026-01-08
50018,,9999-12-31
