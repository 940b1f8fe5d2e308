# Reviews

## 2027-01-08, at 520bb90

**No bound was too small, and nothing panicked.** I held 2,000 random routines, with branches,
exponents and each rounding, against a separate calculator in Python, at 150 points each. (Two were
cut off at 30 seconds.) No range or bound was wrong, and no hazard, slipping comparison or
subtraction with a factor over 3 went unlisted. Each lowest precision agreed with `-p`, and `--rows`
changed no summary or exit code. By hand I tried the given cases, bad options and files, the largest
exponents and precision, guarded roots and quotients, hypot, quadratics, range reduction and CORDIC.

Unless it says otherwise, each routine below begins with `precision 14` and `goal 10 digits`.

### Bugs, worst first

**1. An ordinary CORDIC sine gets no report in 20 minutes.** This Python prints the whole file:

    import math
    n = 14
    print("precision 14\ngoal absolute 1e-10")
    print("input z0 in [0.1, 1.5] digits 10\nx0 = 0.6072529350\ny0 = 0")
    for i in range(n):
        print(f"d{i} = if(z{i} >= 0, 1, -1)")
        print(f"x{i+1} = x{i} - d{i}*y{i}/{2**i}")
        print(f"y{i+1} = y{i} + d{i}*x{i}/{2**i}")
        print(f"z{i+1} = z{i} - d{i}*{math.atan(2**-i):.10f}")
    print(f"r = y{n}")

- Right: a report in about a minute, even one that only asks for more boxes. It has one input, 112
  operations and 14 branches, and it's how calculators work out a sine. README.md gives 15 seconds
  for 300 operations and 70 for 499 branches, and says that fewer boxes shorten a run.
- Seen, with four cores to itself: nothing was printed before I stopped it at 20 minutes. With
  n = 10 it takes 61 seconds, and `--boxes 200` makes that *longer*, at 191. A shift-and-add
  exponential of 16 rounds was stopped at 8 minutes, with other runs beside it.

**2. A quotient that's guarded as README.md advises gets no bound, if two inputs feed its divisor.**

    precision 14
    goal absolute 1
    input a in [1, 2] digits 10
    input b in [1, 2] digits 10
    d = a - b
    y = if(d > 1e-9, 1/d, 0)

- Right: an absolute bound of about 5e-6, and exit code 0. That's what it gives for
  `input d in [-1, 1] digits 10`. Here d is exact too, and `d > 1e-9` is the very margin that
  README.md's Limits recommend. Its warning about several inputs is only for a listed comparison.
- Seen: `no range found`, `1/d on line 6 may divide by zero`, no precision tested, and exit code 1.
  It suggests more boxes, but 100,000 give the same. `d > 1e-3` is refused too, by default.

**3. Exact values are taken to carry error once a difference has run through zero.**

    input x in [1, 360] digits 10
    a = x - 180
    y = if(a + 90 < 90, 1, 2)

- Right: error 0, "Every comparison goes the same way", and exit code 0. Each value is a multiple of
  1e-9 and under 1000, so nothing rounds. README.md says that a comparison of exact values isn't
  listed. NOTES.md does allow for "what couldn't be ruled out", but this is no near miss, and none
  of README.md's Limits covers it.
- Seen: the comparison is listed, with `0 good digits`, `none up to 40 digits proves the goal` and
  exit code 1, even with 100,000 boxes.
- Likewise, for a, b and c in `[1, 2] digits 10`, `if(a - b + c < 1.5, 1, 2)` gets error 1, though
  `if(a + c - b < 1.5, 1, 2)` gets 0. And bug 1's routine with n = 4 lists `z2 - d2*0.2449786631` as
  losing `all` its digits, though both operands are always exact.

**4. A tab in a formula is printed as garbage.** This one is only cosmetic.

    printf 'precision 14\ngoal 10 digits\ny = 2/3\t-\t0.66\n' | tmp/main

- Right: the subtraction is shown as `2/3 - 0.66`, since the tabs were accepted as white space.
- Seen: each tab comes out as U+FFFD, the replacement character. The list of roundings does the same.

### Known gaps, for the owner to decide

README.md or NOTES.md allows each of these, but each could hurt a user.

- **Should a named value run where it's written?** With `exponents [-99, 99]` and x in
  `[1, 1e60] digits 10`, `q = x*x` and then `y = if(x < 1e49, q, x)` is proved. So is a routine with
  an unused `q = 1/(x - 1)` where x may be 1. Firmware that runs each line in order would overflow
  or divide by zero, and the report gives no warning.
- **Should a near miss be blamed on the true values?** For x in `[1e-99, 1] digits 10`,
  `y = x/((1 + x) - 1)` gets `none tested, since rounding isn't what prevents a bound`, and no list
  of subtractions. But the true result is always 1, and rounding is just what's wrong. With
  `--max-precision 120` the report says so and lists the subtraction, but nothing hints at that.
- **Should the usual guards work without a margin?** For a typed x, `if(x <= 1, sqrt(1 - x*x), 0)`
  over `[0, 2]`, `if(x >= -1, sqrt(1 + x), 0)` over `[-2, 2]` and `if(x > 1, 1/(x - 1), 0.5)` over
  `[1, 2]` are all safe, and get no bound.
- **Is the bound at a line of ties too loose to choose a precision by?** Take typed a and c in
  `[1, 2]`, b in `[1, 10]`, `d = b*b - 4*a*c` and `if(d >= 0, (sqrt(d) - b)/(2*a), -b/(2*a))`. The
  arms meet, and the roundings come to 1.5e-7, but the absolute bound is 0.282. So
  `goal absolute 1e-5` is only proved at 21 digits. README.md's advice, to give the inputs `digits`,
  has already been taken.

## 2027-01-08, again, at 18b9dc2

**Nothing panicked, and I saw no goal wrongly proved.** I didn't hold the bounds against a
calculator again, and the four bugs above are still open. I tried:

- 1,200 random routines without branches, with two to four inputs over ranges as wide as
  `[1e-99, 1e99]`. For the 772 that got a range, Python worked out the subtractions at 400 points
  each. No factor was over five times the listed one (if that was under 1e14), and none over 5 went
  unlisted.
- 2,000 random routines, with branches, exponents and each rounding, whose reports I held against
  themselves. The shares added up, a printed bound was proved when it was made the goal, and more
  boxes and precisions lost no proof. One had an absolute bound at odds with its relative one, as in
  bug 1.
- By hand: Newton's roots and reciprocals, Briggs's logarithm, repeated squaring, the AGM, angle
  doubling, Kahan's sum, statistics, complex division, a determinant, and 34-digit calculators.
- Mistyped numbers and operators, odd bytes, a constant of 100,000 digits, a file of 100,000 lines,
  one cut at every byte, one given twice over, links, a full disk, and a report piped back in.

### Bugs, worst first

**1. An absolute goal is "not proved" beside figures that prove it, and too many digits are asked
for.** This is one component of a unit vector:

    precision 14
    goal absolute 1e-10
    input a in [1e-9, 1e9] digits 10
    input b in [1e-9, 1e9] digits 10
    input c in [1e-9, 1e9] digits 10
    y = a/sqrt(a*a + b*b + c*c)

- Right: proved, with exit code 0 and a lowest precision of at most 12. The same report puts the
  true result within `[7.07106e-19, 1.05]` and the relative error at 1.99e-13, so the absolute error
  is at most 2.1e-13. And `goal relative 1e-10` gets 1.99e-11 at 12 digits.
- Seen: `Absolute error at most 1.25e-6`, `not proved`, `18 digits` and exit code 1, in 24 seconds.
  Over `[1e-49, 1e49]` it's `at most 5.94e34` beside a relative 2.01e-13, and `none up to 40 digits
  proves the goal`. That takes 98 seconds with four cores to itself, for seven operations, where
  README.md gives "about a second".
- README.md doesn't promise a tight bound, and the report does suggest more boxes. I count it
  because the summary is at odds with itself, and boxes are no practical way out. `a/(a + b + c)`
  over `[1e-99, 1e99]` gets 1.3e71, and still 1.71e24 with 20,000 boxes, beside a relative 1.51e-13.

**2. A step that does underflow isn't marked, if a branch scales its operand.** The bounds are right.

    precision 14
    exponents [-99, 99]
    goal absolute 1e-10
    input x in [1, 2] digits 10
    s = if(x < 1.5, 1e-60, 1)
    t = s*x
    y = t*t

- Right: `t*t (may underflow)`. README.md says that a listed rounding has that mark "if that wasn't
  ruled out in the heading's ranges". The heading has `x in [1, 2]`, and `t*t` underflows for every
  x below 1.5. With `[1, 1.4]` it's marked.
- Seen: the row is `100%  5e-14  7  t*t`, and the report never mentions underflow.

### Known gaps, for the owner to decide

README.md or NOTES.md allows each of these. The routines have `precision 14` and `goal 10 digits`.

- **Should a misplaced setting become the result?** If a routine ends with `precision = 5` or
  `goal = 1e-20`, meant to replace the line at its top, that constant is analyzed in place of the
  formula. The error is 0, the goal is proved and the exit code is 0. The title does show it
  (`precision at 14 digits`), but a script that reads the exit code wouldn't.
- **Should a run that's out of boxes still list the subtractions?** For typed a and b in `[1, 100]`
  and c in `[-1, 0.999999]`, the law of cosines, `sqrt(a*a + b*b - 2*a*b*c)`, is safe, since its
  operand is at least 2e-6. It gets `no range found`, even with 20,000 boxes, and I stopped 100,000
  at 280 seconds. Nothing points to the subtraction, which loses six digits.
- **Are 2,000 boxes enough for a calculator's whole range?** `x - x*p/100`, for a typed x in
  `[1e-99, 1e99]` and p in `[0, 99]`, gets `the true result may be zero`, and no precision is tested.
  With 20,000 boxes it's proved in five seconds.
- **Should a repeated operation be listed at a line where it does no harm?** For x in `[1, 3]`, take
  `far = 2*(x - 0.9999)`, `near = 3*(x - 0.9999)` and `y = if(x > 2.5, far, near)`. The four digits
  lost near x = 1 are put on `far`'s line, which doesn't run there, and `near`'s isn't named. A line
  that the result never uses can be named in the same way.
