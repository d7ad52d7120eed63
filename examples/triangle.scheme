# A right triangle has legs of 5 cm and 12 cm. Find (a) its hypotenuse, (b) its perimeter,
# and (c) the cost of edging it at $2 a centimeter.
M1 method    1                     : Uses Pythagoras
A1 accuracy  1 needs M1            : Hypotenuse is 13
M2 method    1                     : Adds three sides
A2 accuracy  1 needs M2 follows A1 : Perimeter is 30
D3 dependent 1 needs M2            : Doubles the perimeter
A3 accuracy  2 needs D3            : Cost is exactly $60
