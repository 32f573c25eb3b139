from,to,passengers
BOM,SXR,35
BOM,IXL,25
BOM,ATQ,10
BLR,SXR,30
BLR,ATQ,20
HYD,IXL,15
AMD,SXR,15
AMD,GAU,8
SXR,BOM,35
SXR,BLR,30
ATQ,MAA,15
IXL,BLR,20
BLR,BOM,40
