crew,hourly,minimum
Bright Electric,90,120
Flat Walls,55.50,0
Oak Framing,52,200
Reyes Plumbing,85,150
Snug Homes,45,0
True Coat,48,75
