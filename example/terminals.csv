from,to,minutes
T1,T1,45
T1,T2,90
T2,T1,75
T2,T2,50
