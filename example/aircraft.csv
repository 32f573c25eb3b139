aircraft,turnaround,flights
VT-HTA,35,HT101 HT102 HT103 HT104
VT-HTB,30,HT201 HT202 HT203 HT204 HT205
VT-HTC,40,HT301 HT302 HT303 HT304
VT-HTD,35,HT401 HT402 HT403
VT-HTE,30,HT501 HT502
