M1 correct
A1 correct
M2 wrong: used the area, which is also 30
A2 correct
D3 correct
A3 correct
