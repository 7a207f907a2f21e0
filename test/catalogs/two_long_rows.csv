id,x,y,x_error,y_error,magnitude,magnitude_error,flux,flux_error,sky,area,major,minor,angle,sets_scale,flags,ra,dec,position_error
1,43.899,10.237,0.0151,0.0157,14.6199,0.0137,14167.88,172,199.623,33,1.16,1.13,60.8,1,,83.7883920,-5.4069269,0.105
2,76.356,9.864,0.0271,0.0247,15.3655,0.0232,7129.669,151,199.4505,27,1.15,1.11,-0.4,1,,83.7969366,-5.4039428,0.098
3,123.582,9.995,0.0232,0.0207,15.1194,0.0192,8943.226,155,199.7216,30,1.18,1.12,21.5,1,,83.8093051,-5.3994254,0.101
4,26.593,10.905,0.0118,0.0122,14.2936,0.0112,19134,186,199.9513,34,1.15,1.14,-57.2,1,,83.7837917,-5.4083959,0.114
5,155.438,10.898,0.0133,0.0141,14.4757,0.0123,16179.72,175,199.5503,34,1.16,1.13,72.0,1,,83.8175711,-5.3961662,0.114
6,12.364,11.731,0.014,0.0128,14.4043,0.012,17280.05,181,200.0962,35,1.18,1.14,13.1,1,,83.7799830,-5.4095317,0.123
7,59.341,12.253,0.0131,0.0136,14.4129,0.012,17143.37,181,199.4551,34,1.17,1.13,-53.2,1,,83.7922495,-5.4049367,0.0882
8,107.087,12.307,0.0142,0.0146,14.5060,0.0127,15735.1,176,199.7245,35,1.16,1.15,39.3,1,,83.8047617,-5.4003900,0.0821
9,138.501,11.523,0.0168,0.0169,14.8542,0.0158,11417.06,162,199.7095,30,1.14,1.10,-52.8,1,,83.8130715,-5.3976116,0.101
10,172.753,12.054,0.0239,0.0243,15.3351,0.0222,7331.835,148,199.615,28,1.15,1.10,52.9,1,,83.8220008,-5.3942214,0.127
11,93.439,12.131,0.0191,0.018,14.9066,0.0166,10879.86,163,199.6186,30,1.17,1.12,9.8,1,,83.8012002,-5.4017313,0.0826
12,44.246,26.545,0.0211,0.0215,15.0397,0.0183,9624.342,159,199.6898,32,1.16,1.14,-76.5,1,,83.7869378,-5.4026504,0.0978
13,77.112,27.147,0.0199,0.0207,15.0412,0.0183,9610.928,159,199.3821,30,1.15,1.11,75.4,1,,83.7954973,-5.3993739,0.0841
14,93.380,28.111,0.0142,0.0148,14.5069,0.0127,15721.51,177,199.5109,35,1.16,1.15,45.1,1,,83.7996706,-5.3975787,0.084
15,122.707,27.410,0.0144,0.0141,14.5807,0.0133,14687.83,173,200.0449,32,1.14,1.12,38.3,1,,83.8074256,-5.3949769,0.088
16,172.837,27.604,0.0156,0.0144,14.6107,0.0134,14288.28,170,200.3246,34,1.16,1.13,15.5,1,,83.8205492,-5.3901673,0.124
17,13.327,28.706,0.0124,0.0124,14.2996,0.0112,19028.75,186,200.213,36,1.16,1.14,-30.6,1,,83.7786273,-5.4050231,0.126
18,58.942,28.866,0.0197,0.0213,15.1271,0.0194,8879.903,156,199.4577,27,1.12,1.08,66.9,1,,83.7905707,-5.4006515,0.0981
19,109.416,29.146,0.0186,0.0197,14.8896,0.0164,11051.02,162,199.8518,33,1.20,1.11,-52.6,1,,83.8037767,-5.3957872,0.0927
20,139.441,28.973,0.0144,0.015,14.7011,0.0143,13146.71,167,200.2627,29,1.13,1.10,-82.7,1,,83.8116644,-5.3929815,0.103
21,28.458,29.215,0.023,0.0222,15.1834,0.0203,8431.341,155,200.0754,29,1.16,1.10,40.2,1,,83.7825457,-5.4034545,0.119
22,154.689,29.446,0.0239,0.0249,15.3479,0.0225,7246.001,148,200.3486,27,1.12,1.09,63.3,1,,83.8156169,-5.3914109,0.119
