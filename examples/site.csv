from,to,rise,length
BM1,A1,0.4121,40
BM1,B1,-0.2304,150
A1,A2,0.8753,160
B1,B2,0.9012,160
A1,B1,-0.6428,140
A2,A3,1.1206,150
B2,B3,1.0644,150
A2,B2,-0.6165,140
A3,A4,0.1502,20
B3,B4,0.2098,20
A3,B3,-0.6731,30
A4,B4,-0.6055,30
B4,TANK,2.3170,55
