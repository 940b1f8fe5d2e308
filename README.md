# digits

A rounding error analyzer for decimal formulas. Give it a formula, ranges for its inputs, a working
precision and an accuracy goal. It reports an error bound that holds for every input in those
ranges, the roundings and subtractions that lose the most digits, and the lowest precision at which
it can prove the goal.

## Running it

    stet build
    tmp/main examples/quadratic.txt

That file is:

    # The smaller root of a*x*x + b*x + c, by the school formula.
    precision 14
    goal 10 digits

    input a in [1, 2] digits 10
    input b in [100, 10000] digits 10
    input c in [1, 2] digits 10

    root = sqrt(b*b - 4*a*c)
    x = (root - b) / (2*a)

and the report is:

    x at 14 digits, rounding half-even
      True result       within [-0.0204711, -9.95121e-5]
      Absolute error    at most 1.07e-10
      Relative error    at most 5.2e-7 (5 good digits)
      Goal              10 digits (relative error at most 5e-11): not proved
      Lowest precision  19 digits (9 hidden), with relative error at most 5.2e-12

    Roundings that add most to the relative bound, which is worst for a in [1, 1.5], b in [7800, 8900], c in [1, 1.25]
      share  at most   line  rounding of
        44%  2.28e-7      9  sqrt(b*b - 4*a*c)
        28%  1.46e-7      9  b*b
        28%  1.46e-7      9  b*b - 4*a*c
        <1%  4.56e-14    10  (root - b) / (2*a)
        <1%  1.46e-14     9  4*a*c

    Subtractions that magnify error
      digits lost  factor  line  operation  worst seen near
              7.7  5e7       10  root - b   a = 1, b = 9995, c = 1

So the school formula needs nine hidden digits, because `root - b` magnifies three earlier
roundings. examples/quadratic-stable.txt rearranges it, and needs two.

With no file, it reads standard input. It exits with 0 if the goal is proved at the working
precision, 1 if it isn't, and 2 for a mistake in the file or the options. "Not proved" doesn't mean
that the routine misses the goal, since a bound assumes that every rounding goes the worst way.

| Option | What it does |
|-|-|
| `-p N`, `--precision N` | Replaces the file's working precision. |
| `--max-precision N` | Tests precisions from 1 to N (40), or to the working precision if that's more. |
| `--boxes N` | Cuts the input ranges into at most N boxes (2000) for each bound. The report says when more might help. |

A routine with a few inputs and a few dozen operations takes about a second. One with 300 operations
took 15 seconds, and one with 30 inputs took 90, which fewer boxes would shorten.

## The file

Each line is one of these, and `#` begins a comment.

| Line | What it says |
|-|-|
| `precision 14` | The calculator rounds every input, constant and operation to 14 significant digits. It may be 1 to 1000. |
| `rounding half-even` | How it rounds: `half-even` (the default), `half-up` or `truncate`. |
| `goal 10 digits` | The error is at most half a unit in the tenth digit, taken as a relative error of 5e-11. |
| `goal relative 1e-9`, `goal absolute 1e-12` | The error is at most that. |
| `input x in [-1, 2.5e3]` | x is any real number in the range, ends included. |
| `input x in [1, 2] digits 10` | x has at most 10 significant digits, as if it were typed in. |
| `y = sqrt(x*x + 1) - abs(x)` | Names a value, made with `+ - * /`, `sqrt`, `abs` and parentheses. The last one is the result. |

The error is the calculator's result less the same formula's in exact arithmetic, so it doesn't
include the error of a series or another approximation. The calculator is taken never to overflow
or underflow. There's no relative bound if the true result may be zero, so give such a range an
absolute goal, as examples/sine.txt does.

## How it works

For a box of inputs, it carries a range for each step's true value (src/ranges.stet, narrowed by
src/taylor.stet) and a separate absolute and relative error term for each rounding
(src/errors.stet). It then cuts the box where the bound is worst, until that's within about 5% of
the bound at a single spot (src/search.stet). All of that is in decimal arithmetic that rounds
outward.

## What's proved, and what's tested

Proved:

- The analyzer's own sums, differences, products, quotients and roots round outward. Whenever one
  gives a range, that holds the exact answer for any decimal numbers in its operands' ranges. A root
  comes from a library, and is checked on every call.
- The boxes that a search ends with cover every input. It only gives a bound if each box has one,
  and none of theirs is larger.
- A box gets no relative error if the range that was found for its true result includes zero. A
  step gets no range if its divisor's includes zero, or if it's the root of one that goes below zero.
- The goal is judged to be met exactly when the bound that was found is within it, and the bound
  that's given with the lowest precision is within it too.

Only tested:

- **That the bound for each box is right,** and so the guarantee as a whole. That takes in the true
  ranges, the Taylor models, the rules that carry errors and the size of each rounding. Random
  routines are checked against a calculator that works in exact fractions, and the printed bounds of
  nine typical ones against Python's decimal module.
- That constants are read exactly, and that printed bounds are rounded up.
- That no lower precision would have proved the goal.
- The list of subtractions. It's the worst that a search came across, and isn't a bound.
