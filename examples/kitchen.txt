# An L-shaped kitchen with a bay window
0 0
1000 0
1400 -500
2600 -500
3000 0
4200 0
4200 1900
2500 1900
2500 3100
0 3100
