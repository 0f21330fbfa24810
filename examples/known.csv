mark,height
BM1,512.000
