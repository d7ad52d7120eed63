B1 correct
M1 correct
A1 wrong: took x = 5
N1 correct
N2 correct
C1 correct
D3 correct
A3 follows A1: 24
