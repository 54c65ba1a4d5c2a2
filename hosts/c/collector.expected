dome drive: run 1 begins
mirror cell: run 1 begins
wind screen: run 1 begins
chiller: run 1 begins
chiller: run 2 begins
mirror cell: knock at 75.000 s (locked), which arrived at 75.0 s
chiller: knock at 75.000 s (locked), which arrived at 75.0 s
wind screen: knock at 75.000 s (locked), which arrived at 75.1 s
dome drive: knock at 75.000 s (locked), which arrived at 78.0 s
pier: run 1 begins
pier: knock at 217.400 s (adjusted), which arrived at 307.5 s
pier: knock revised to 75.000 s (extended)
