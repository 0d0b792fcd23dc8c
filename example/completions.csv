lot,work,finished
9,framing,2026-03-06 12:00
9,rough plumbing,2026-03-09 16:00
9,wiring,2026-03-10 16:00
9,insulation,2026-03-12 14:00
9,drywall,2026-03-16 15:00
9,wiring,2026-03-19 10:30
9,drywall,2026-03-20 10:00
9,paint,2026-03-25 14:00
9,plumbing trim,2026-03-26 13:00
14,framing,2026-03-03 15:00
14,rough plumbing,2026-03-04 16:00
14,wiring,2026-03-05 16:00
14,insulation,2026-03-06 16:00
14,drywall,2026-03-10 15:00
14,paint,2026-03-12 14:00
14,rough plumbing,2026-03-19 11:00
14,drywall,2026-03-25 12:00
14,paint,2026-03-27 11:00
14,plumbing trim,2026-03-30 13:00
