x,y,ra,dec,magnitude
8,8,83.824241,-5.387250,12.1
39,8,83.815787,-5.387417,11.8
9,28,83.824018,-5.392833,12.4
38,28,83.816010,-5.393000,12.7
