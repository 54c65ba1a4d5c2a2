dome drive: run 1 begins
mirror cell: run 1 begins
chiller: run 1 begins
chiller: run 2 begins
mirror cell: knock at 75.000 s (locked), which arrived at 75.0 s
chiller: knock at 75.000 s (locked), which arrived at 75.0 s
dome drive: knock at 75.000 s (locked), which arrived at 78.0 s
