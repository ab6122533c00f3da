Pit,Cord-marked,Punctate,Zigzag,Red-banded,Lattice,Wave-combed,Blue-ringed
Kiln,20,114,112,19,0,0,0
Old Ford,36,85,31,3,0,0,0
Threshold,0,0,0,35,86,130,15
Eel Trap,3,48,122,49,0,0,0
Hearth,150,88,16,0,0,0,0
Orchard,0,0,0,8,23,115,36
Well,0,0,5,68,88,59,0
Badger Sett,41,7,15,61,42,10,0
Alder Carr,151,18,0,0,0,0,0
Sheepfold,0,0,0,0,4,56,72
Granary,0,10,75,68,7,0,0
Long Ditch,0,0,40,89,19,4,0
Causeway,0,0,0,0,0,42,157
