# Notes

## Rules that must always hold

1. The error that's reported is never smaller than the true one, for any input in my ranges,
   underflow included, whichever arms the truth and the calculator take. So splitting my ranges
   never leaves an input out, and the analyzer's own rounding, including that of the figures it
   prints, only ever widens a bound.
2. A decimal constant means exactly what I wrote, however many digits it has.
3. I'm never given a relative bound over a range where the true result may be zero.
4. I never get a bound, a proved goal or a lowest precision at which a step that runs can overflow
   on the calculator, or can divide by zero or take the root of a negative number, whether in truth
   or on the calculator.
5. A precision is only said to meet my goal if its bound does, and is only called the lowest if no
   lower one that was tested did.
6. If the report says that every comparison goes the same way, or its list leaves one out, no input
   in my ranges makes the truth and the calculator both reach it and decide it differently.
7. Cutting a list short, with `--rows` or by default, never changes the report's opening summary, a
   figure in an entry that's shown, or the verdict's exit code. The list always ends with a row that
   counts the rest, even if that's one entry.
8. No absolute bound is above the relative bound times the result's largest size, beyond the
   rounding of printed figures, and the listed roundings add up to their bound.

## Other rules

- There's no power operator, since the order of its roundings would be a guess.
- `digits N` on an input narrows its range to the numbers that have so few digits, and it's a
  mistake if there are none. The exponents don't narrow it, so an input in `[0, 1] digits 10` may be
  1e-200, and underflow on the way in.
- In `exponents [LOW, HIGH]`, the ends go by their values, so `1e2` and `99.0` are whole numbers.
- If LOW is below -500,000,000, an underflow is still charged as much as 1e-500000000, so that the
  analyzer's own exponents can carry that error to the result.
- A subtraction is listed if its result can be less than half of its larger operand, and an operand
  may carry error, as one that may underflow does. So is a sum of numbers with opposite signs. It's
  listed whether or not that matters to the final result.
- The roundings that add most are listed, for the goal's kind of error, or for the absolute error if
  that kind has no bound. Near zero, a square root is charged with its operand's error.
- If the absolute bound comes from the relative one, so do its list of roundings and the ranges in
  that list's heading.
- The same operation on the same operands is one rounding, and the same comparison of them is one
  comparison, however many branches use it. Each is listed at its first line. `a < b` and `b > a`
  are two comparisons, and those on one line are in the order in which they begin.
- A comparison that may go the other way is listed even if its arms are equal.
- A hazard of the true values only counts where the truth may run its step, and a rounding or an
  overflow where the calculator may. A subtraction counts where either may. An input is only rounded
  if a step that runs needs it.
- Hidden digits are the lowest precision less the goal's digits, and are only given for a goal in
  digits.
- A higher precision isn't promised to meet the goal because a lower one does, since a constant may
  happen to round well.
- A range isn't cut once its ends agree to 20 digits, or it runs from zero to less than 1e-10000,
  and the analyzer works with 25 more digits than the highest precision that it tests. So a near
  miss of a hazard can be refused too.
- No precision is tested if the true result has no range, or if the boxes ran out before a hazard in
  the true values was ruled out.
- A line ends with LF, CR LF or a lone CR.
- A number's exponent is limited to a billion either way, and nesting to 499 levels.
