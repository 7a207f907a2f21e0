id,x,y,x_error,y_error,magnitude,magnitude_error,flux,flux_error,sky,area,major,minor,angle,sets_scale,flags,ra,dec,position_error
1,35.352,7.824,0.0321,0.0302,12.5146,0.0279,6178.698,150,211.0909,28,1.20,1.11,-29.0,1,,87.0221260,89.9871179,0.184
2,9.320,8.627,0.0219,0.0209,12.1254,0.0214,8842.248,158,202.9843,28,1.13,1.10,9.0,1,,28.1302277,89.9839462,0.213
3,61.182,9.404,0.017,0.0179,11.8009,0.0178,11922.83,168,218.3743,31,1.18,1.12,-73.4,1,,127.9452540,89.9786050,0.221
4,36.200,27.297,0.00248,0.00247,8.1939,0.0093,330486,589,211.2893,67,1.33,1.32,-56.0,0,saturated,140.4062623,89.9955939,0.109
5,21.565,26.868,0.0396,0.0504,13.0046,0.0402,3934.536,142,206.8482,23,1.22,1.00,-82.7,1,,3.8488947,89.9956387,0.179
6,69.380,27.150,0.028,0.0315,12.5009,0.0319,6257.163,176,220.5536,25,1.16,1.07,-73.0,0,edge,156.3238706,89.9773432,0.238
7,50.805,27.585,0.0528,0.0544,13.3394,0.053,2890.455,139,215.6639,19,1.06,1.02,-39.7,0,,154.0924091,89.9876602,0.209
8,10.721,46.184,0.0268,0.0286,12.3550,0.0249,7156.955,152,203.1593,29,1.18,1.13,-82.8,1,,298.4871103,89.9864948,0.216
9,34.407,46.065,0.0255,0.0245,12.2519,0.0233,7869.978,155,210.5622,30,1.19,1.12,22.0,1,,231.1189396,89.9905287,0.174
10,60.599,45.708,0.0355,0.0338,12.7905,0.0343,4791.939,146,218.3992,23,1.11,1.05,-24.1,1,,186.6387457,89.9802678,0.236
