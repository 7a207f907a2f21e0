id,x,y,x_error,y_error,magnitude,magnitude_error,flux,flux_error,sky,area,major,minor,angle,sets_scale,flags
1,38.256,10.146,0.0131,0.0133,14.6329,0.0185,14057.12,172,199.0879,28,1.07,1.03,55.8,1,
2,65.518,10.484,0.0252,0.0238,15.5430,0.0294,6079.274,148,200.6213,23,1.04,1.00,5.0,1,
3,9.502,11.101,0.0195,0.0183,15.1097,0.0227,9060.9,156,199.8906,27,1.08,1.05,-11.8,0,
4,23.818,11.104,0.075,0.0903,16.9777,0.0877,1621.792,130,199.4447,12,1.04,0.75,-63.1,1,
5,50.985,11.637,0.0646,0.065,16.8763,0.0814,1780.529,132,199.5172,14,0.93,0.85,54.2,1,
6,24.655,27.971,0.0162,0.0174,14.8868,0.0204,11125.48,162,199.419,30,1.08,1.05,73.1,1,
7,38.327,27.339,0.0633,0.0563,16.6487,0.067,2195.742,133,199.0958,16,1.05,0.87,-27.8,1,
8,11.006,27.942,0.0953,0.0729,17.3843,0.125,1115.116,127,199.9199,9,0.84,0.65,21.7,1,
9,52.265,28.761,0.0206,0.0196,15.3153,0.0255,7497.956,152,199.5667,23,1.04,0.99,-40.4,1,
10,66.050,28.456,0.0667,0.0726,16.9794,0.0891,1619.17,132,200.5993,12,0.91,0.79,57.6,1,
