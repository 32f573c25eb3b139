city,latitude,longitude
DEL,28.57,77.10
AMD,23.08,72.63
ATQ,31.71,74.80
BLR,13.20,77.71
BOM,19.09,72.87
GAU,26.11,91.59
HYD,17.24,78.43
IXL,34.14,77.55
MAA,12.99,80.17
SXR,33.99,74.77
