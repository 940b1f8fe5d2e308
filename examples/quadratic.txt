# The smaller root of a*x*x + b*x + c, by the school formula.
precision 14
goal 10 digits

input a in [1, 2] digits 10
input b in [100, 10000] digits 10
input c in [1, 2] digits 10

root = sqrt(b*b - 4*a*c)
x = (root - b) / (2*a)
