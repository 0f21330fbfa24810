13 readings between 10 marks. A loop is allowed 12 mm x sqrt(km).

                   loops  total m  longest m  failed
Short loops (new)      4     1500        600       1
Tree loops (old)       4     2700        880       0

Readings to repeat: 4
line  from  to  likely error                       failed loops
  10  A3    A4  rise is 4.21 to 11.79 mm too high  S1
  11  B3    B4  rise is 4.21 to 11.79 mm too low   S1
  12  A3    B3  rise is 4.21 to 8.62 mm too low    S1
  13  A4    B4  rise is 4.21 to 11.79 mm too high  S1
A likely error assumes one bad reading. If the repeats agree, level their failed loops again.

Unchecked readings, which lie on no loop: 1
line  from  to
  14  B4    TANK

Short loops (new): 4
loop  length m  off mm  allowed mm  result  route
S1         100   -8.00        3.79  FAIL    A4 (10) A3 (12) B3 (11) B4 (13) A4
S2         330   -0.30        6.89  ok      BM1 (2) A1 (6) B1 (3) BM1
S3         470   -0.40        8.22  ok      B2 (9) A2 (7) A3 (12) B3 (8) B2
S4         600    0.40        9.29  ok      B1 (6) A1 (4) A2 (9) B2 (5) B1

Tree loops (old): 4
loop  length m  off mm  allowed mm  result  route
T1         330   -0.30        6.89  ok      A1 (6) B1 (3) BM1 (2) A1
T2         650    0.10        9.67  ok      A2 (9) B2 (5) B1 (3) BM1 (2) A1 (4) A2
T3         840   -0.30       10.99  ok      A3 (12) B3 (8) B2 (5) B1 (3) BM1 (2) A1 (4) A2 (7) A3
T4         880    7.70       11.25  ok      A4 (13) B4 (11) B3 (8) B2 (5) B1 (3) BM1 (2) A1 (4) A2 (7) A3 (10) A4
