lot,work,found,caused_by,note
9,wiring,2026-03-17 09:00,drywall,screw through a cable
