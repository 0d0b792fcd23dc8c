lot,work,inspected,result,note
9,rough plumbing,2026-03-11 09:00,pass,
9,wiring,2026-03-11 10:00,pass,
14,wiring,2026-03-06 09:00,pass,
14,rough plumbing,2026-03-13 10:00,fail,lost pressure
14,rough plumbing,2026-03-20 10:00,pass,
