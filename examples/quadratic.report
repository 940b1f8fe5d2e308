x at 14 digits, rounding half-even
  True result       within [-0.0204711, -9.95121e-5]
  Absolute error    at most 1.07e-10
  Relative error    at most 5.2e-7 (5 good digits)
  Goal              10 digits (relative error at most 5e-11): not proved
  Lowest precision  19 digits (9 hidden), with relative error at most 5.2e-12

Roundings that add most to the relative bound, which is worst for a in [1, 1.5], b in [7800, 8900], c in [1, 1.25]
  share  at most   line  rounding of
    44%  2.28e-7      9  sqrt(b*b - 4*a*c)
    28%  1.46e-7      9  b*b
    28%  1.46e-7      9  b*b - 4*a*c
    <1%  4.56e-14    10  (root - b) / (2*a)
    <1%  1.46e-14     9  4*a*c

Subtractions that magnify error
  digits lost  factor  line  operation  worst seen near
          7.7  5e7       10  root - b   a = 1, b = 9995, c = 1
