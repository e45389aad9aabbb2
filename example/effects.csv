segment,version,color,virus_resistance
1a,A,0,0
1a,B,12,0
1b,A,0,0
1b,B,-2,18
2a,A,0,0
2a,B,7,3
2a,C,-4,0
3a,A,0,0
3a,B,0,9
3b,A,0,0
3b,B,10,-4
4a,A,0,0
4a,B,3,11
