id,x,y,x_error,y_error,magnitude,magnitude_error,flux,flux_error,sky,area,major,minor,angle,sets_scale,flags,ra,dec,position_error
1,8.254,7.661,0.0336,0.0321,12.0965,0.193,8450.928,1.38e+03,369.7457,21,1.06,1.02,67.0,1,,83.8146021,-5.3934808,0.16
2,35.403,8.226,0.0425,0.0307,12.1295,0.198,8197.525,1.38e+03,370.0178,22,1.07,1.03,16.7,1,,83.8265216,-5.3885989,0.162
3,21.650,17.378,0.0458,0.0399,11.7753,0.152,11359.38,1.38e+03,370.1984,29,1.22,1.11,57.2,1,,83.8175592,-5.3830959,0.161
4,8.638,28.095,0.0424,0.0304,12.1100,0.195,8346.582,1.38e+03,370.4482,21,1.04,1.01,20.8,1,,83.8084423,-5.3761497,0.162
5,34.784,27.685,0.0376,0.0306,12.0768,0.19,8605.817,1.38e+03,370.7102,21,1.04,1.03,25.9,1,,83.8202168,-5.3722548,0.158
