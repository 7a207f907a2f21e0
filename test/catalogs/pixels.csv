id,x,y,x_error,y_error,magnitude,magnitude_error,flux,flux_error,sky,area,major,minor,angle,sets_scale,flags
1,10.238,7.086,0.0238,0.0223,12.9999,0.0281,3981.438,144,141.8771,25,1.15,1.08,-7.6,0,
2,20.238,14.086,0.0238,0.0223,12.1000,0.0281,9120.108,144,141.8771,25,1.15,1.08,-7.6,0,
3,30.238,21.086,0.0238,0.0223,14.2500,0.0281,1258.925,144,141.8771,25,1.15,1.08,-7.6,0,blended crowded
4,40.238,28.086,0.0238,0.0223,13.6000,0.0281,2290.868,144,141.8771,25,1.15,1.08,-7.6,0,
