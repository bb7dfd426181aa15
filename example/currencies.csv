currency,sgd_per_unit
GBP,1.7125
EUR,1.4630
JPY,0.008712
