id,x,y,x_error,y_error,magnitude,magnitude_error,flux,flux_error,sky,area,major,minor,angle,sets_scale,flags,ra,dec,position_error
1,35.352,7.824,0.0321,0.0302,12.5109,0.0282,6178.698,150,211.0909,28,1.20,1.11,-29.0,0,,0.0070283,20.4919816,0.088
2,9.320,8.627,0.0219,0.0209,12.1217,0.0219,8842.248,158,202.9843,28,1.13,1.10,9.0,1,,0.0181987,20.4984598,0.0754
3,61.182,9.404,0.017,0.0179,11.7972,0.0183,11922.83,168,218.3743,31,1.18,1.12,-73.4,1,,359.9953465,20.4865261,0.0688
4,36.200,27.297,0.00248,0.00247,8.1903,0.0102,330486,589,211.2893,67,1.33,1.32,-56.0,0,saturated,0.0017490,20.4997506,0.032
5,21.565,26.868,0.0396,0.0504,13.0009,0.0404,3934.536,142,206.8482,23,1.22,1.00,-82.7,0,,0.0082510,20.5030326,0.115
6,69.380,27.150,0.028,0.0315,12.4972,0.0322,6257.163,176,220.5536,25,1.16,1.07,-73.0,0,edge,359.9872916,20.4918509,0.0888
7,50.805,27.585,0.0528,0.0544,13.3357,0.0532,2890.455,139,215.6639,19,1.06,1.02,-39.7,0,,359.9952962,20.4964182,0.134
8,10.721,46.184,0.0268,0.0286,12.3513,0.0252,7156.955,152,203.1593,29,1.18,1.13,-82.8,1,,0.0081195,20.5134990,0.086
9,34.407,46.065,0.0255,0.0245,12.2482,0.0237,7869.978,155,210.5622,30,1.19,1.12,22.0,1,,359.9978007,20.5078548,0.0749
10,60.599,45.708,0.0355,0.0338,12.7869,0.0345,4791.939,146,218.3992,23,1.11,1.05,-24.1,1,,359.9864483,20.5015201,0.0992
