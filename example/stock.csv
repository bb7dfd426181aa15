case,owner,wine,vintage,bottles,abv,value,currency,arrived
A1,Ann Tan,Château Latour,2010,6x750,13.5,4200,GBP,2026-03-15
A2,Ann Tan,Château Latour,2010,6x750,13.5,4650,EUR,2021-06-01
A3,Ann Tan,Château Latour,2015,3x1500,13,3900,SGD,2025-11-20
B1,Bo Lim,Château Latour,2010,6x750,13.5,2500,SGD,2026-12-01
A4,Ann Tan,Taylor's Port,1963,12x750,,2800,GBP,2024-02-29
B2,Bo Lim,Krug,NV,4x750+1x1500,12.5,240000,JPY,2026-08-08
