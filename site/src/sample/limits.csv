A by degC and %,0,10,20,30,40,50,60,70,80,90,100
-20,12.5,12.5,12,10.5,9,8,6.5,5,4,2.8,1.8
-10,34,34,32.5,29.5,26,22.5,19,15,11.5,8,4.5
-5,59,59,57,53,46,38,31,25,18.5,13,7
5,122,122,119,111,98,84,69,56,43,28,15
15,184,184,180,173,161,144,122,99,77,52,26
25,180,185,200,218,225,205,183,144,107,72,35
35,185,190,210,240,250,230,205,169,131,84,41
45,216,216,215,213,206,194,177,150,116,78,39
55,50,50,50,50,50,48,45,42,36,28,16
