id,x,y,x_error,y_error,magnitude,magnitude_error,flux,flux_error,sky,area,major,minor,angle,sets_scale,flags,ra,dec,position_error
1,35.352,7.824,0.0321,0.0302,12.5151,0.0325,6178.698,150,211.0909,28,1.20,1.11,-29.0,1,,83.8183396,-5.3847812,0.0542
2,9.320,8.627,0.0219,0.0209,12.1259,0.0272,8842.248,158,202.9843,28,1.13,1.10,9.0,1,,83.8114624,-5.3871398,0.0435
3,61.182,9.404,0.017,0.0179,11.8014,0.0244,11922.83,168,218.3743,31,1.18,1.12,-73.4,0,,83.8253593,-5.3830727,0.0533
4,36.200,27.297,0.00248,0.00247,8.1945,0.0191,330486,589,211.2893,67,1.33,1.32,-56.0,0,saturated,83.8201715,-5.3898859,0.02
5,21.565,26.868,0.0396,0.0504,13.0051,0.0435,3934.536,142,206.8482,23,1.22,1.00,-82.7,0,,83.8162325,-5.3909779,0.0672
6,69.380,27.150,0.028,0.0315,12.5014,0.036,6257.163,176,220.5536,25,1.16,1.07,-73.0,0,edge,83.8290092,-5.3871125,0.0614
7,50.805,27.585,0.0528,0.0544,13.3399,0.0555,2890.455,139,215.6639,19,1.06,1.02,-39.7,0,,83.8240906,-5.3887590,0.0811
8,10.721,46.184,0.0268,0.0286,12.3555,0.0299,7156.955,152,203.1593,29,1.18,1.13,-82.8,1,,83.8149327,-5.3970039,0.0518
9,34.407,46.065,0.0255,0.0245,12.2524,0.0286,7869.978,155,210.5622,30,1.19,1.12,22.0,1,,83.8212408,-5.3950207,0.0424
10,60.599,45.708,0.0355,0.0338,12.7911,0.0381,4791.939,146,218.3992,23,1.11,1.05,-24.1,1,,83.8281974,-5.3927674,0.06
