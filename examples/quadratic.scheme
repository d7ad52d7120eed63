# A rectangle is 2 cm longer than it's wide, and its area is 15. Find its perimeter.
B1 independent 1                                         : x² + 2x - 15 = 0
M1 method      1 way roots factorise                     : Factorises
A1 accuracy    2 way roots factorise needs M1 follows B1 : x = 3
N1 method      1 way roots complete                      : Completes the square
N2 dependent   1 needs N1 way roots complete             : Takes the root
C1 accuracy    1 needs N2 way roots complete follows B1  : x = 3
D3 dependent   1 needs M1 N2                             : Adds four sides
A3 accuracy    1 needs D3 follows A1 C1                  : Perimeter is 16
