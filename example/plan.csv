work,visits,after,covers
framing,2,,
rough plumbing,1,framing,
wiring,1,framing,
insulation,1,,rough plumbing;wiring
drywall,2,,insulation;framing
paint,2,,drywall
plumbing trim,1,paint,
