A by degC and %,0,15,35,55,65,75,85,95,100
-20,14,14,11,8,6.5,5,4,2.5,2
-10,38,38,31,23,19,15,11,7,5
0,84,84,72,55,46,37,27,17,12
10,165,165,148,116,98,78,56,34,23
25,270,270,255,212,158,134,98,58,38
35,290,290,282,240,205,162,104,68,45
45,235,235,230,205,180,146,106,64,42
50,140,140,138,126,114,98,76,48,32
