reference,after_batch,power_1,power_2,sharpness
REF-15,0,15.022,15.022,0.6
REF-25,0,25.016,25.016,0.58
REF-15,1,15.042,15.042,0.6
REF-25,1,25.036,25.036,0.58
REF-15,2,15.062,15.062,0.595
REF-25,2,25.056,25.056,0.575
REF-15,3,15.222,15.222,0.59
REF-25,3,25.216,25.216,0.57
