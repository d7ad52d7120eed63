M1 correct
A1 wrong: took the root of 169 as 14
M2 correct
A2 follows A1: 31
D3 correct
A3 follows A2: $62
