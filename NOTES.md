# Notes

## Open questions about the spec

- May an input be named `precision`, `rounding`, `exponents` or `goal`? The rule is that no value
  may, "on any line", so `input goal in [1, 2]` is taken to be a mistake too.

## Rules that must always hold

1. The error that's reported is never smaller than the true one, for any input in my ranges,
   underflow included, whichever arms the truth and the calculator take.
2. The analyzer's own rounding, including that of the figures it prints, only ever widens a bound.
3. A decimal constant means exactly what I wrote, however many digits it has.
4. I'm never given a relative bound over a range where the true result may be zero.
5. I'm never given any bound if a step that runs may divide by zero or take the root of a negative
   number, whether in truth or on the calculator.
6. Splitting my ranges never leaves an input out.
7. A precision is only said to meet my goal if its bound does, and no lower one that was tested did.
8. I never get a bound, a proved goal or a lowest precision at which my routine can overflow.
9. If my file gives no exponents, nothing overflows or underflows, and its report shows no trace of
   either.
10. If the report says that every comparison goes the same way, or its list leaves one out, no input
    in my ranges makes the truth and the calculator both reach it and decide it differently.
11. If my result uses no branch, its report shows no trace of branches.
12. `--rows` never changes the report's opening summary, a figure in an entry that's shown, or the
    verdict's exit code.
13. A list that's cut short always ends with a row that counts the rest, even if that's one entry.
14. No absolute bound is above the relative bound times the result's largest size, beyond the
    rounding of printed figures, and the listed roundings add up to their bound.

## Other rules

- An input is any real number in its range, unless it has `digits N`, and is rounded on the way in.
- The operations are `+`, `-`, `*`, `/`, `sqrt` and `abs`, each correctly rounded. There's no power
  operator, since the order of its roundings would be a guess.
- With `exponents [LOW, HIGH]`, each input, constant and operation is rounded first. A rounded size
  of 10^(HIGH+1) or more overflows, and one below 10^LOW becomes zero. True values have no such
  limits, so an input in `[0, 1] digits 10` may be 1e-200, and underflow on the way in.
- Underflow is part of a step's rounding error, and is no reason in itself to refuse a bound.
- "May underflow" is what couldn't be ruled out, like the hazards. Such a step may carry error, so a
  subtraction of it can be listed.
- If LOW is below -500,000,000, an underflow is still charged as much as 1e-500000000, so that the
  analyzer's own exponents can carry that error to the result.
- LOW and HIGH go by their values, so `1e2` and `99.0` are whole numbers.
- A subtraction is listed if its result can be less than half of its larger operand, and an operand
  may carry error. So is a sum of numbers with opposite signs. It's listed whether or not that
  matters to the final result.
- The roundings that add most are listed, for the goal's kind of error, or for the absolute error if
  that kind has no bound. Near zero, a square root is charged with its operand's error.
- If the absolute bound comes from the relative one, so do its list of roundings and the ranges in
  that list's heading.
- The same operation on the same operands is one rounding, and is listed at its first line.
- A value that the result doesn't depend on isn't analyzed, even if it divides by zero.
- The truth and the calculator each run their own arm. A hazard of the true values only counts where
  the truth may run its step, and a rounding or an overflow where the calculator may. A subtraction
  counts where either may. An input is only rounded if a step that runs needs it.
- The same comparison of the same operands is one comparison, however many branches use it, and is
  listed at its first line. `a < b` and `b > a` are two. Those on one line are in the order in which
  they begin.
- "May go the other way" is what couldn't be ruled out, like the hazards. A comparison is listed
  even if its arms are equal.
- Hidden digits are the lowest precision less the goal's digits, and are only given for a goal in
  digits.
- A higher precision isn't promised to meet the goal because a lower one does, since a constant may
  happen to round well.
- "May be zero" and the other hazards are what couldn't be ruled out. A range isn't cut once its
  ends agree to 20 digits, or it runs from zero to less than 1e-10000, and the analyzer works with
  25 more digits than the highest precision that it tests, so a near miss can be refused too.
- No precision is tested if the true result has no range, or if the boxes ran out before a hazard in
  the true values was ruled out.
- `digits N` on an input narrows its range to the numbers that have so few digits, and it's a
  mistake if there are none.
- A line ends with LF, CR LF or a lone CR.
- Exponents are limited to a billion either way, and nesting to 499 levels.
