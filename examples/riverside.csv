time,distance
0:00,0
2:30,380
4:20,690   # waiting at the kerb
4:40,690
5:00,750
6:40,1150
7:40,1290
9:22,1690
10:22,1820
12:07,2220
