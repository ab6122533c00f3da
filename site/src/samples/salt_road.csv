Pit,Cord-marked,Punctate,Zigzag,Red-banded,Lattice,Wave-combed,Blue-ringed,Check-stamped,Fluted
Gazelle Flat,27,125,82,17,0,0,0,0,0
Wadi Bend,0,0,17,68,31,9,0,0,0
Cistern,0,0,29,62,16,2,0,0,0
Last Well,0,0,0,0,0,0,2,18,100
Date Grove,0,0,0,18,31,133,50,2,0
Surface Scatter,0,0,0,1,2,2,1,0,4
Smithy,0,0,0,5,16,127,102,18,0
Watchtower,0,0,0,0,0,0,17,101,158
Dry Spring,72,44,15,0,0,0,0,0,0
Toll House,0,0,10,59,36,17,0,0,0
Wind Gap,0,0,2,50,47,56,3,0,0
Brine Pans,0,0,0,0,0,12,61,95,21
Tamarisk,0,38,152,84,5,0,0,0,0
Camel Yard,0,0,0,0,0,3,30,97,60
High Terrace,0,0,0,0,3,40,84,29,0
Ash Mound,119,24,3,0,0,0,0,0,0
Low Terrace,0,9,110,115,14,0,0,0,0
Two Cairns,40,74,23,3,0,0,0,0,0
Red Bluff,3,27,39,16,0,0,0,0,0
Robber Trench,2,28,35,9,0,17,61,42,6
