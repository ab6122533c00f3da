Pit,Cord-marked,Punctate,Zigzag,Red-banded
Pit A,38,53,5,0
Pit C,0,0,23,95
Pit F,8,60,26,0
Pit D,62,13,0,0
Pit B,0,21,41,5
Pit E,0,5,47,31
