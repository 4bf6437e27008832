serial,batch,power_1,power_2,marker,sharpness,flaws
L001,1,20.51,20.57,,0.56,0
L002,1,19.3,20.78,177.5,0.54,0
L003,1,20.27,20.29,,0.55,0
L004,1,20.26,20.3,,0.55,1
L005,1,21,21.04,,0.38,0
L006,1,19.28,20.8,8,0.55,0
L004,2,20.18,20.22,,0.55,1
L005,2,21.02,21.06,,0.52,0
L007,3,20.6,20.64,,0.57,0
