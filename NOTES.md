# Notes

## Open questions about the spec

- **Does the calculator overflow or underflow?** The spec gives it a precision but no range of
  exponents, so it's taken to do neither. A bound doesn't cover a routine whose values leave the
  real calculator's range, such as 1e-99 to 1e99.
- **Are inputs exact?** The spec doesn't say, so the safer reading is the default: an input is any
  real number in its range, and the calculator rounds it on the way in. A file can say that an
  input has at most so many digits.
- **Which operations are "arithmetic"?** Taken as `+`, `-`, `*`, `/`, `sqrt` and `abs`, each
  correctly rounded. There's no power operator, since the order of its roundings would be a guess.

## Rules that must always hold

1. The error that's reported is never smaller than the true one, for any input in my ranges.
2. The analyzer's own rounding, including that of the figures it prints, only ever widens a bound.
3. A decimal constant means exactly what I wrote, however many digits it has.
4. I'm never given a relative bound over a range where the true result may be zero.
5. I'm never given any bound if the formula may divide by zero or take the root of a negative
   number, whether in truth or on the calculator.
6. Splitting my ranges never leaves an input out.
7. A precision is only said to meet my goal if its bound does, and no lower one that was tested did.
