14 11 5 5 0 0 3 14 3 0 3 19 0 4 9 16 10 0 0 0 3 15 7 1
0 2 13 12 10 14 18 7 12 0 12 2 8 0 3 0 5 0 16 2 7 0 4 0
0 10 0 0 1 28 16 8 8 8 10 29 21 7 0 0 8 1 10 2 10 10 1 0
2 0 0 6 18 2 2 0 8 8 8 21 8 16 2 9 0 13 20 0 0 8 6 14
0 0 11 8 0 13 7 6 3 4 12 0 0 12 0 8 6 9 0 11 2 1 3 0
22 0 5 2 7 6 3 6 7 8 16 5 5 11 4 10 12 0 7 1 0 0 0 16
17 6 5 0 26 21 8 0 4 0 0 0 0 0 10 0 10 7 15 19 29 15 2 3
34 0 6 18 6 10 24 15 6 12 9 13 11 4 6 8 4 0 15 0 3 16 9 0
0 25 12 5 7 3 9 0 6 5 7 18 0 7 6 8 5 10 16 1 8 13 4 16
0 18 8 20 19 0 15 11 9 8 18 17 17 10 7 3 0 7 0 8 4 4 0 9
11 0 0 0 0 10 5 19 0 13 54 73 64 42 27 5 8 16 0 2 0 14 0 1
0 14 22 6 24 12 0 6 0 51 101 169 151 76 15 14 21 3 20 7 2 11 0 21
8 0 13 0 14 18 15 0 15 58 174 251 251 131 42 2 0 0 0 6 0 6 0 10
0 0 6 10 6 0 3 0 11 46 141 214 219 114 53 11 2 17 24 0 6 0 5 0
18 9 7 16 8 0 22 21 11 45 89 100 86 92 24 23 24 3 12 12 13 10 0 8
0 10 1 0 9 8 8 0 1 14 35 38 26 24 7 6 0 0 6 9 3 14 7 3
17 8 0 6 1 0 12 4 0 3 34 25 18 0 0 6 6 11 7 13 0 12 4 14
10 0 5 18 16 14 0 1 13 0 13 4 16 19 5 0 0 7 0 11 4 14 25 0
0 4 0 4 24 0 0 1 14 0 10 5 3 0 4 6 0 28 6 0 7 2 4 0
13 4 0 13 0 9 9 15 18 10 10 0 0 13 13 0 0 0 0 7 12 0 0 11
2 0 0 9 7 0 0 4 16 10 22 0 5 0 19 0 1 17 1 10 0 5 31 0
5 11 12 26 0 21 14 5 8 1 19 9 2 12 0 4 0 9 5 1 2 5 6 10
15 25 16 6 6 6 16 0 14 0 0 0 12 5 0 0 9 14 0 0 5 2 6 20
4 0 11 0 14 5 10 7 3 0 7 3 0 13 0 16 17 0 0 15 7 0 0 16
