id,x,y,x_error,y_error,magnitude,magnitude_error,flux,flux_error,sky,area,major,minor,angle,sets_scale,flags,ra,dec,position_error
1,10.238,7.086,0.0238,0.0223,12.9999,0.0281,3981.438,144,141.8771,25,1.15,1.08,-7.6,0,,0.0010000,60.0020000,0.0612
2,20.238,14.086,0.0238,0.0223,12.1000,0.0281,9120.108,144,141.8771,25,1.15,1.08,-7.6,0,,180.0000000,-60.0000000,0.0612
3,30.238,21.086,0.0238,0.0223,14.2500,0.0281,1258.925,144,141.8771,25,1.15,1.08,-7.6,0,blended crowded,0.0057000,60.0000000,0.0612
4,40.238,28.086,0.0238,0.0223,13.6000,0.0281,2290.868,144,141.8771,25,1.15,1.08,-7.6,0,,359.9998000,60.0001000,0.0612
