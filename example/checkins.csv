lot,work,crew,arrived,left,workers,worked
9,framing,Oak Framing,2026-03-04 07:00,2026-03-04 15:00,4,yes
9,framing,Oak Framing,2026-03-05 07:00,2026-03-05 15:00,4,yes
9,framing,Oak Framing,2026-03-06 07:00,2026-03-06 12:00,4,yes
9,rough plumbing,Reyes Plumbing,2026-03-06 08:00,2026-03-06 08:45,2,no
9,rough plumbing,Reyes Plumbing,2026-03-09 08:00,2026-03-09 16:00,2,yes
9,wiring,Bright Electric,2026-03-10 08:00,2026-03-10 16:00,2,yes
9,insulation,Snug Homes,2026-03-12 08:00,2026-03-12 14:00,2,yes
9,drywall,Flat Walls,2026-03-13 07:00,2026-03-13 15:00,3,yes
9,drywall,Flat Walls,2026-03-16 07:00,2026-03-16 15:00,3,yes
9,wiring,Bright Electric,2026-03-19 08:00,2026-03-19 10:30,1,yes
9,drywall,Flat Walls,2026-03-20 08:00,2026-03-20 10:00,1,yes
9,paint,True Coat,2026-03-23 08:00,2026-03-23 16:00,2,yes
9,paint,True Coat,2026-03-25 08:00,2026-03-25 14:00,2,yes
9,plumbing trim,Reyes Plumbing,2026-03-26 08:00,2026-03-26 13:00,2,yes
9,plumbing trim,Reyes Plumbing,2026-03-31 08:00,2026-03-31 09:00,1,yes
14,framing,Oak Framing,2026-03-02 07:00,2026-03-02 15:00,4,yes
14,framing,Oak Framing,2026-03-03 07:00,2026-03-03 15:00,4,yes
14,rough plumbing,Reyes Plumbing,2026-03-04 08:00,2026-03-04 16:00,2,yes
14,wiring,Bright Electric,2026-03-05 08:00,2026-03-05 16:00,2,yes
14,insulation,Snug Homes,2026-03-06 10:00,2026-03-06 16:00,2,yes
14,drywall,Flat Walls,2026-03-09 07:00,2026-03-09 15:00,3,yes
14,drywall,Flat Walls,2026-03-10 07:00,2026-03-10 15:00,3,yes
14,paint,True Coat,2026-03-11 08:00,2026-03-11 16:00,2,yes
14,paint,True Coat,2026-03-12 08:00,2026-03-12 14:00,2,yes
14,drywall,Flat Walls,2026-03-17 08:00,2026-03-17 09:30,2,yes
14,rough plumbing,Reyes Plumbing,2026-03-19 08:00,2026-03-19 11:00,2,yes
14,paint,True Coat,2026-03-24 08:00,2026-03-24 08:30,2,no
14,drywall,Flat Walls,2026-03-25 08:00,2026-03-25 12:00,2,yes
14,paint,True Coat,2026-03-27 08:00,2026-03-27 11:00,2,yes
14,plumbing trim,Reyes Plumbing,2026-03-30 08:00,2026-03-30 13:00,2,yes
