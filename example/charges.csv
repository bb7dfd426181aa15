charge,route,kind,up_to_abv,up_to_litres,rate
Duty,local,duty,0.5,,0
Duty,local,duty,,,88
GST,local,tax,,,9
Storage,both,storage,,4.5,1.50
Storage,both,storage,,,2.75
Permit,export,fee,,,30
