x,y,magnitude
9.3,8.6,12.0
13.6,18.2,13.5
35.2,20.4,13.0
