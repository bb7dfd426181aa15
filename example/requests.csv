owner,wine,vintage,bottles,cases,route
Ann Tan,Château Latour,,,2,local
Ann Tan,Château Latour,2010,6x750,1,export
