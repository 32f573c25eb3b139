airport,movements,from,until,minutes,limit
DEL,arrivals,00:00,24:00,15,2
DEL,departures,00:00,24:00,15,1
DEL,both,07:00,10:00,60,6
SXR,both,22:00,07:00,1,0
