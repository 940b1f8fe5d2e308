# Notes

## Open questions about the spec

- **Does the calculator overflow or underflow?** The spec gives it a precision but no range of
  exponents, so it's taken to do neither. A bound doesn't cover a routine whose values leave the
  real calculator's range, such as 1e-99 to 1e99. So `sqrt(x*x + 1)` is proved up to x = 1e99, where
  `x*x` would overflow. The alternative is a line in the file that gives the exponents.
- **Are inputs exact?** The spec doesn't say, so the safer reading is the default: an input is any
  real number in its range, and the calculator rounds it on the way in. A file can say that an
  input has at most so many digits.
- **Which operations are "arithmetic"?** Taken as `+`, `-`, `*`, `/`, `sqrt` and `abs`, each
  correctly rounded. There's no power operator, since the order of its roundings would be a guess.
- **Is it enough to refuse a root whose operand only just reaches zero?** `sqrt(x - x*x)` is safe up
  to 1, but gets no bound there, while `sqrt(x * (1 - x))` and `sqrt(abs(x - x*x))` do. The
  alternative is to track which values are in order, as well as their ranges.
- **Does a zero count if it's between two values that can be typed?** It's taken to, so
  `1 / (3*x - 1)` gets no bound for `[0, 1] digits 10`, though no such x is a third. Each side of
  it gets one. The alternative is to cut ranges only at numbers that can be typed.

## Rules that must always hold

1. The error that's reported is never smaller than the true one, for any input in my ranges.
2. The analyzer's own rounding, including that of the figures it prints, only ever widens a bound.
3. A decimal constant means exactly what I wrote, however many digits it has.
4. I'm never given a relative bound over a range where the true result may be zero.
5. I'm never given any bound if the formula may divide by zero or take the root of a negative
   number, whether in truth or on the calculator.
6. Splitting my ranges never leaves an input out.
7. A precision is only said to meet my goal if its bound does, and no lower one that was tested did.

## Other rules

- A subtraction is listed if its result can be less than half of its larger operand, and an operand
  may carry error. So is a sum of numbers with opposite signs. It's listed whether or not that
  matters to the final result.
- The five roundings that add most are listed, for the goal's kind of error, or for the absolute
  error if that kind has no bound. Near zero, a square root is charged with its operand's error.
- The same operation on the same operands is one rounding, and is listed at its first line.
- A value that the result doesn't depend on isn't analyzed, even if it divides by zero.
- Hidden digits are the lowest precision less the goal's digits, and are only given for a goal in
  digits.
- A higher precision isn't promised to meet the goal because a lower one does, since a constant may
  happen to round well.
- "May be zero" and the other hazards are what couldn't be ruled out. A range isn't cut once its
  ends agree to 20 digits, or it runs from zero to less than 1e-10000, and the analyzer works with
  25 more digits than the highest precision that it tests, so a near miss can be refused too.
- No precision is tested if the true result has no range, or if the boxes ran out before a hazard in
  the true values was ruled out.
- `digits N` on an input narrows its range to the numbers that have so few digits, and it's a
  mistake if there are none.
- A line ends with LF, CR LF or a lone CR.
- Exponents are limited to a billion either way, and nesting to 499 levels.
