id,x,y,x_error,y_error,magnitude,magnitude_error,flux,flux_error,sky,area,major,minor,angle,sets_scale,flags,ra,dec,position_error
1,10.238,7.086,0.0238,0.0223,12.5000,0.0281,6309.573,144,141.8771,25,1.15,1.08,-7.6,0,,359.9950000,60.0000000,0.0612
2,20.238,14.086,0.0238,0.0223,13.0000,0.0281,3981.072,144,141.8771,25,1.15,1.08,-7.6,0,,0.0010000,60.0020000,0.0612
3,30.238,21.086,0.0238,0.0223,11.2000,0.0281,20892.96,144,141.8771,25,1.15,1.08,-7.6,0,saturated,0.0004000,59.9999000,0.0612
4,40.238,28.086,0.0238,0.0223,12.9000,0.0281,4365.158,144,141.8771,25,1.15,1.08,-7.6,0,,0.0004000,60.0028000,0.0612
5,50.238,35.086,0.0238,0.0223,,,-35.2,144,141.8771,25,1.15,1.08,-7.6,0,no_flux,359.9990000,59.9995000,0.0612
