flight,from,to,departs,arrives,seats,terminal,earlier,later
HT101,BOM,DEL,06:00,08:10,70,T1,15,15
HT102,DEL,SXR,08:50,10:20,80,T1,10,20
HT103,SXR,DEL,10:55,12:25,80,T1,10,20
HT104,DEL,BOM,13:05,15:15,70,T1,15,30
HT201,MAA,BLR,04:15,05:15,40,,20,10
HT202,BLR,DEL,05:45,08:30,70,T1,20,10
HT203,DEL,ATQ,09:10,10:20,60,T1,10,10
HT204,ATQ,DEL,11:00,12:10,60,T1,10,15
HT205,DEL,MAA,12:45,15:35,60,T1,10,20
HT301,DEL,IXL,09:30,10:50,50,T2,0,0
HT302,IXL,DEL,11:30,12:50,50,T2,0,0
HT303,DEL,BLR,13:55,16:40,70,T1,10,30
HT304,BLR,DEL,17:20,20:05,70,T1,15,15
HT401,HYD,DEL,06:05,08:20,60,T2,10,10
HT402,DEL,GAU,11:30,13:55,50,T1,0,0
HT403,GAU,HYD,14:35,17:10,40,,15,15
HT501,AMD,DEL,07:00,08:35,50,T1,20,10
HT502,DEL,AMD,13:20,14:55,50,T1,10,15
