# sqrt(1 + x) - 1, by a series where the subtraction would lose too many digits.
precision 14
exponents [-99, 99]
goal 10 digits

input x in [1e-90, 1] digits 10

y = if(x < 0.01, x*(0.5 - x/8), sqrt(1 + x) - 1)
