# digits

digits is a rounding error analyzer for decimal formulas. A calculator works with more digits than
it shows, so that its roundings don't reach the display. This program helps the people who write its
firmware to decide how many of those hidden digits they need.

You give it a *routine*, which is a formula with ranges for its inputs, a working precision and an
accuracy goal. It reports an error bound that holds for every input in those ranges, the roundings
and subtractions that lose the most digits, and the lowest precision at which it can prove the goal.

It's proved that a bound is never smaller than the true error. It's only tested that the bounds are
close, and that the right operations are blamed. [The last section](#whats-proved-and-whats-tested)
has the details.

## Running it

Build it with Stet, and give it a routine's file:

    stet build
    tmp/main examples/quadratic.txt

That file is:

    # The smaller root of a*x*x + b*x + c, by the school formula.
    precision 14
    goal 10 digits

    input a in [1, 2] digits 10
    input b in [100, 10000] digits 10
    input c in [1, 2] digits 10

    root = sqrt(b*b - 4*a*c)
    x = (root - b) / (2*a)

and the report is:

    x at 14 digits, rounding half-even
      True result       within [-0.0204711, -9.95121e-5]
      Absolute error    at most 1.07e-10
      Relative error    at most 5.2e-7 (5 good digits)
      Goal              10 digits (relative error at most 5e-11): not proved
      Lowest precision  19 digits (9 hidden), with relative error at most 5.2e-12

    Roundings that add most to the relative bound, which is worst for a in [1, 1.5], b in [7800, 8900], c in [1, 1.25]
      share  at most   line  rounding of
        44%  2.28e-7      9  sqrt(b*b - 4*a*c)
        28%  1.46e-7      9  b*b
        28%  1.46e-7      9  b*b - 4*a*c
        <1%  4.56e-14    10  (root - b) / (2*a)
        <1%  1.46e-14     9  4*a*c

    Subtractions that magnify error
      digits lost  factor  line  operation  worst seen near
              7.7  5e7       10  root - b   a = 1, b = 9995, c = 1

So the school formula needs nine hidden digits, because `root - b` magnifies three earlier
roundings. examples/quadratic-stable.txt rearranges it, and needs two.

With no file, it reads standard input. It exits with 0 if the goal is proved at the working
precision, 1 if it isn't, and 2 for a mistake in the file or the options. "Not proved" doesn't mean
that the routine misses the goal, since a bound assumes that every rounding goes the worst way.

## Words that this page uses

- A **step** is one input, constant or operation of the formula. Its **true** value is the one that
  exact arithmetic gives, and the calculator's value is the one that's left after rounding.
- A **box** is a range for each input. The analyzer starts with your whole ranges as one box, and
  cuts it into smaller ones, since a smaller box gets a tighter bound. It reports the worst of them.
- A **hazard** is something that leaves a box with no bound, such as a division by zero, the root of
  a negative number or an overflow. For a relative bound, a true result of zero is one too. When the
  report says that something "may" happen, the analyzer couldn't rule it out.
- A **tie** is where the two sides of a comparison are equal, as at x = 3 for `x/3 < 1`. Near a tie,
  a rounding can make the calculator decide the comparison the other way.
- A **margin** is the room that a comparison leaves between its tie and a hazard. In
  `if(d > 1e-9, 1/d, 0)`, the comparison **guards** the division with a margin of 1e-9.

## Options

| Option | What it does |
|-|-|
| `-p N`, `--precision N` | Replaces the file's working precision. |
| `--max-precision N` | Tests precisions from 1 to N (40), or to the working precision if that's more. |
| `--boxes N` | Cuts the input ranges into at most N boxes (2000) for each bound. An error bound or the lowest precision says when more might help it. |
| `--rows N` | Shows the first N roundings and the first N subtractions, for a whole N of at least 1. A longer list ends with a row for the rest, such as `3 others`. Without it, the report shows five roundings and every subtraction. The list of comparisons is always whole. |

A routine with a few inputs and a few dozen operations takes about a second. One with 300 operations
took 15 seconds, one with 499 branches took 70, and one with 30 inputs took 90, which fewer boxes
would shorten. A CORDIC sine of 14 rounds took 12 seconds for a typed angle. Many comparisons that
may go the other way cost far more: without `digits`, ten rounds took 95.

## The file

Each line is one of these, and `#` begins a comment. A file needs a precision, a goal and a result.

| Line | What it says |
|-|-|
| `precision 14` | The calculator rounds every input, every constant and the exact answer of every operation to 14 significant digits. It may be 1 to 1000. |
| `rounding half-even` | How it rounds: `half-even` (the default), `half-up` or `truncate`. |
| `exponents [-99, 99]` | The calculator holds zero, and sizes from 1e-99 to just under 1e100. Each end is a whole number, up to a billion either way. Without this line, it holds any size. |
| `goal 10 digits` | The error is at most half a unit in the tenth digit, taken as a relative error of 5e-11. |
| `goal relative 1e-9`, `goal absolute 1e-12` | The error is at most that. |
| `input x in [-1, 2.5e3]` | x is any real number in the range, ends included. |
| `input x in [1, 2] digits 10` | x has at most 10 significant digits, as if it were typed in. |
| `y = sqrt(x*x + 1) - abs(x)` | Names a value, made with `+ - * /`, `sqrt`, `abs`, `if` and parentheses. The last one is the result. |

No value or input can be named `precision`, `rounding`, `exponents` or `goal`, so a line such as
`precision = 5` is a mistake.

The error is the calculator's result less the same formula's in exact arithmetic, so it doesn't
include the error of a series or another approximation. There's no relative bound if the true
result may be zero, so give such a range an absolute goal, as examples/sine.txt does.

With `exponents`, each input, constant and operation is rounded first, and then held against them.
Every tested precision has the same exponents, and true values have none.

- A size that's too large **overflows**. If a step that the calculator runs may do that, there's
  no bound: `after rounding, x*x on line 5 may overflow for x = 1e50`.
- A size that's too small **underflows**: it becomes zero, and the run goes on. That's part of the
  step's rounding error, so it may be harmless, as in `1 + x*x`, or lose every digit. A listed
  rounding has `(may underflow)` after it if that wasn't ruled out in the heading's ranges. But a
  step that underflows can lack that mark when a branch scales its operand, as `t*t` does after
  `t = if(x < 1.5, 1e-60, 1)*x`. The bounds still allow for that underflow.

## Branches

`if(A < B, X, Y)` is X if the comparison holds, and otherwise Y. The comparisons are `<`, `<=`, `>`
and `>=`, and A, B, X and Y are any expressions. X and Y are the branch's *arms*.
examples/branch.txt uses a branch to avoid a subtraction that would lose too many digits:

    input x in [1e-90, 1] digits 10

    y = if(x < 0.01, x*(0.5 - x/8), sqrt(1 + x) - 1)

Only the chosen arm runs, with the named values that it needs. So that subtraction only counts from
0.01 up, where it loses 2.3 digits. A root may rely on a comparison of its operand, as in
`if(d >= 0, sqrt(d), 0)`, and also in `if(a >= b, sqrt(a - b), 0)` and `if(x < 0, sqrt(-x), 0)`.

The true result compares true values, and the calculator compares those that it holds. Comparing and
choosing never round. Here x is exact, so the report ends with:

    Every comparison goes the same way on the calculator.

Without `digits 10`, an x just below 0.01 rounds up to it, and the calculator takes the other arm:

    Comparisons that may go the other way
      x < 0.01 on line 8 for x in [0.00999999, 0.01]

The gap between the arms is then part of the error, and is listed among the roundings under the
comparison. It leaves that routine 4 good digits, at any precision. A report with no absolute bound
has neither ending.

## How long it takes

A routine with a few inputs and a few dozen operations takes a second or a few, if its ranges are
narrow. Wide ranges take longer: `a/sqrt(a*a + b*b + c*c)` over `[1e-9, 1e9]` took 12 seconds.

A routine with 300 operations took 15 seconds, one with 499 branches took 70, and one with 30 inputs
took 90, which fewer boxes would shorten. A CORDIC sine of 14 rounds took 12 seconds for an angle
with `digits 10`. Many comparisons that may go the other way cost far more: without `digits`, ten
rounds took 95. A chain of guards on inexact values can be slow too, even with few boxes.

## Limits

- The default boxes can run out on a safe routine, and the report then says that more may help. For
  a typed x in `[1e-99, 1e99]` and p in `[0, 99]`, `x - x*p/100` gets no relative bound, but it's
  proved with `--boxes 20000`.
- A report that says `no range found` lists no subtractions, even if one of them is to blame.
- "Rounding isn't what prevents a bound" can be mistaken. `x/((1 + x) - 1)` over `[1e-99, 1]` gets
  those words, though its true result is always 1, since the analyzer's own digits run out.
  A higher `--max-precision` gives it more, and with 120 the report blames the rounding.
- With `exponents`, a tiny negative b underflows to zero, so `b >= 0` may go the other way even for
  a typed b. A stable quadratic that branches on it took minutes and wasn't proved. Without
  exponents, it was proved in two seconds.
- A root whose operand only just reaches zero may be refused. `sqrt(x - x*x)` is safe up to 1, but
  gets no bound there. Write the operand as a product, `sqrt(x * (1 - x))`, or as
  `sqrt(abs(x - x*x))`.
- A zero between two values that can be typed counts. `1 / (3*x - 1)` gets no bound for
  `[0, 1] digits 10`, though no such x is a third. Analyze each side of it by itself:
  `[0, 0.3333333333]`, and then `[0.3333333334, 1]`. Likewise `x/3 < 1` is listed for a typed x,
  and its other arm is charged. Compare the input itself, as in `x < 3`.
- Where several inputs feed a listed comparison, the bound may be loose, since the boxes can't close
  in on a whole line of ties. `if(a > b, a, b)` for real a and b in `[1, 2]` gets 0.007. Give the
  inputs `digits` if they're typed in, so that the comparison is exact.
- With one input the boxes close in to 20 digits, so arms that meet at an angle, at a listed
  comparison, aren't proved to more than about 18.
- An arm is analyzed up to its comparison's tie and a rounding beyond, and only a root's own hazard
  relies on the tie. So `if(x < 1e50, x*x, x)` may overflow at 1e100, and `if(d > 0, 1/d, 0)` may
  divide by zero. Leave a margin that's more than the compared value's error, as in `x < 1e49`,
  `d > 1e-9` or `abs(d) > 1e-9`.
- If several inputs feed a guarded value, compare that value itself, or its `abs`. With `d = a - b`,
  `d > 1e-9` protects `1/d` and `1/(2*d)`, but `a > b + 1e-9` doesn't. Where more than six such
  margins meet at the same inputs, counting two for an `abs`, there may be no bound.
- Where more than three comparisons make values jump at the same inputs, counting those margins, the
  rest are taken to give anything between their arms. `x < 0` and `x >= 0` aren't known to be
  opposites either, so write a comparison the same way each time.
- A tab in a formula is read as a space, but the report prints it as the replacement character,
  U+FFFD.

## How it works

src/routine.stet reads the file, src/analysis.stet works out all that the report says, and
src/report.stet words it. The analysis is in decimal arithmetic that rounds outward.

To bound the error over one box, it does these things:

- It carries a range for each step's true value (src/ranges.stet, narrowed by src/taylor.stet).
- It follows the calculator through the same steps (src/trace.stet), with a separate absolute and
  relative error term for each rounding (src/step_errors.stet). Each operation passes on its
  operands' errors (src/operations.stet), and storing its answer adds one more (src/storing.stet).
- It follows how many digits each value has and where they end, since a step whose answer fits
  doesn't round (src/exactness.stet). With exponents, it also carries how small each value can be
  without being zero (src/underflow.stet).
- With branches, it works out which steps may run (src/flow.stet) and what the wrong arm would add
  (src/choices.stet). It takes the box in two cases where a value jumps, or where a guarded value
  meets its margin (src/forks.stet), and finds the result's errors in each (src/errors.stet).

It then cuts the box where the bound is worst, until that's within about 5% of the bound at a single
spot (src/search.stet). If the relative bound times the result's largest size is less than the
absolute bound, it takes that one's place (src/bounds.stet). The same search finds the lowest
precision (src/sweep.stet), the subtractions that magnify error (src/cancellation.stet) and the
comparisons that may go the other way (src/survey.stet).

`stet prove` checks the proofs, and `stet test --scripts` runs the tests. A module's tests are
beside it, those of the whole command are in src/main.tests and src/end_to_end, and the scripts in
test/ run the built program on large routines.

## What's proved, and what's tested

The proofs start from the routine as it was read, which is a list of steps with ranges, a precision,
a rounding, any exponents and a goal. src/meaning.stet says what a run and its error are, and which
steps run. `Machine.stores` and `Machine.overflows` in src/machine.stet say how the calculator
rounds, underflows and overflows. Read those to check that they describe yours.

These things are proved, of any analysis that finishes:

- **The true error is never above a bound that's found,** for any inputs in their ranges, at the
  routine's own precision, rounding and exponents, underflow included, whichever arms are taken. The
  true result is never outside the range that's found.
- There's no relative bound if the true result can be zero. There's no bound at all if a step that
  runs can divide by zero or take the root of a negative number, in truth or on the calculator.
- There's no bound, proved goal or lowest precision at which a step that the calculator runs can
  overflow.
- If the report says that every comparison goes the same way, or its list leaves one out, no input
  in the ranges makes the truth and the calculator both reach it and decide it differently. Printing
  that list is only tested.
- The goal is judged to be met exactly when the bound that was found is within it. So a routine
  that can miss its goal never gets exit code 0.
- The bound that's given with the lowest precision holds at that precision, and meets the goal.
  Each lower precision was tried, over the whole ranges or at one bad spot, and got no such bound.
- Precisions only go untested if no range was found for the true result, or the boxes ran out.
- A number that's accepted is read exactly, and `digits N` drops no input of N digits or fewer.
- Shortening a bound for the report rounds it up, and shortening a range rounds it outward. So a
  printed bound can be just above a goal that's proved. The count of good digits is never too high.

The proofs have these limits:

- **A line only runs when the result needs its value.** If your firmware works out `q = x*x` before
  it gets to `if(x < 1e49, q, x)`, it can overflow though the goal is proved. A line that the result
  never uses isn't checked at all.
- The proofs cover every number that `+ - * /` and square roots can make from whole numbers, such as
  any decimal, 1/3 and sqrt(2). That leaves out an input of exactly pi, though not the decimals that
  come as close to it as you like. src/math builds those numbers and proves their laws.
- They rely on the claims of Stet's big integers. That library's square root isn't proved, so it's
  checked on every call. So is the fact that a bad spot is in the ranges, and is too small to cut.
- They don't say that a safe routine gets a range or a bound, or that a bound is tight. So a
  precision below the lowest may do, and a hazard or a listed comparison may be a false alarm.
- They don't say that the program never panics.

These things are only tested:

- The file becomes the right steps, ranges and settings, and the report prints each figure
  in the right place, by the functions that round it outward.
- `--rows` shows the first roundings and subtractions, counts the rest and changes nothing else.
- Safe routines get bounds, and those are close. A random routine must get them whenever
  rough ranges show that it's safe. There are short ones of 1 to 6 digits, with and without
  exponents, and ones of 10 to 40 operations at 10 to 20 digits, whose runs on a calculator of exact
  fractions are held against the bounds. The printed bounds of nine typical routines and eleven long
  ones, all without exponents, are held against Python's decimal module, and have to be within 8 and
  16 times the worst error that's seen.
- No absolute bound is above the relative bound times the result's largest size.
- Roundings are marked `(may underflow)` as described above, and the right place is given for an
  overflow.
- A comparison of exact values isn't listed, a hazard doesn't count in an arm that isn't taken, and
  the list of comparisons has the right order and places. Random routines with up to four
  branches, and ones with guarded quotients, are run on the calculator of fractions too.
- A margin protects its step however many inputs feed it, and sums which fit in the
  calculator's digits have no error.
- A full search wouldn't have proved a precision which one spot ruled out, or any precision
  when none is tested.
- Each rounding gets its share of a bound, and the subtractions that magnify error are listed. That
  list is the worst that a search came across, so it can miss one, and a factor in it isn't a bound.
