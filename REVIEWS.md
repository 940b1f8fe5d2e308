# Reviews

## 2027-01-08, at 520bb90

**No bound was too small, and nothing panicked.** I held 2,000 random routines, with branches,
exponents and each rounding, against a separate calculator in Python, at 150 points each. (Two were
cut off at 30 seconds.) No range or bound was wrong, and no hazard, slipping comparison or
subtraction with a factor over 3 went unlisted. Each lowest precision agreed with `-p`, and `--rows`
changed no summary or exit code. By hand I tried the given cases, bad options and files, the largest
exponents and precision, guarded roots and quotients, hypot, quadratics, range reduction and CORDIC.

Unless it says otherwise, each routine below begins with `precision 14` and `goal 10 digits`.

### Bugs, worst first

**1. An ordinary CORDIC sine gets no report in 20 minutes.** This Python prints the whole file:

    import math
    n = 14
    print("precision 14\ngoal absolute 1e-10")
    print("input z0 in [0.1, 1.5] digits 10\nx0 = 0.6072529350\ny0 = 0")
    for i in range(n):
        print(f"d{i} = if(z{i} >= 0, 1, -1)")
        print(f"x{i+1} = x{i} - d{i}*y{i}/{2**i}")
        print(f"y{i+1} = y{i} + d{i}*x{i}/{2**i}")
        print(f"z{i+1} = z{i} - d{i}*{math.atan(2**-i):.10f}")
    print(f"r = y{n}")

- Right: a report in about a minute, even one that only asks for more boxes. It has one input, 112
  operations and 14 branches, and it's how calculators work out a sine. README.md gives 15 seconds
  for 300 operations and 70 for 499 branches, and says that fewer boxes shorten a run.
- Seen, with four cores to itself: nothing was printed before I stopped it at 20 minutes. With
  n = 10 it takes 61 seconds, and `--boxes 200` makes that *longer*, at 191. A shift-and-add
  exponential of 16 rounds was stopped at 8 minutes, with other runs beside it.

**2. A quotient that's guarded as README.md advises gets no bound, if two inputs feed its divisor.**

    precision 14
    goal absolute 1
    input a in [1, 2] digits 10
    input b in [1, 2] digits 10
    d = a - b
    y = if(d > 1e-9, 1/d, 0)

- Right: an absolute bound of about 5e-6, and exit code 0. That's what it gives for
  `input d in [-1, 1] digits 10`. Here d is exact too, and `d > 1e-9` is the very margin that
  README.md's Limits recommend. Its warning about several inputs is only for a listed comparison.
- Seen: `no range found`, `1/d on line 6 may divide by zero`, no precision tested, and exit code 1.
  It suggests more boxes, but 100,000 give the same. `d > 1e-3` is refused too, by default.

**3. Exact values are taken to carry error once a difference has run through zero.**

    input x in [1, 360] digits 10
    a = x - 180
    y = if(a + 90 < 90, 1, 2)

- Right: error 0, "Every comparison goes the same way", and exit code 0. Each value is a multiple of
  1e-9 and under 1000, so nothing rounds. README.md says that a comparison of exact values isn't
  listed. NOTES.md does allow for "what couldn't be ruled out", but this is no near miss, and none
  of README.md's Limits covers it.
- Seen: the comparison is listed, with `0 good digits`, `none up to 40 digits proves the goal` and
  exit code 1, even with 100,000 boxes.
- Likewise, for a, b and c in `[1, 2] digits 10`, `if(a - b + c < 1.5, 1, 2)` gets error 1, though
  `if(a + c - b < 1.5, 1, 2)` gets 0. And bug 1's routine with n = 4 lists `z2 - d2*0.2449786631` as
  losing `all` its digits, though both operands are always exact.

**4. A tab in a formula is printed as garbage.** This one is only cosmetic.

    printf 'precision 14\ngoal 10 digits\ny = 2/3\t-\t0.66\n' | tmp/main

- Right: the subtraction is shown as `2/3 - 0.66`, since the tabs were accepted as white space.
- Seen: each tab comes out as U+FFFD, the replacement character. The list of roundings does the same.

### Known gaps, for the owner to decide

README.md or NOTES.md allows each of these, but each could hurt a user.

- **Should a named value run where it's written?** With `exponents [-99, 99]` and x in
  `[1, 1e60] digits 10`, `q = x*x` and then `y = if(x < 1e49, q, x)` is proved. So is a routine with
  an unused `q = 1/(x - 1)` where x may be 1. Firmware that runs each line in order would overflow
  or divide by zero, and the report gives no warning.
- **Should a near miss be blamed on the true values?** For x in `[1e-99, 1] digits 10`,
  `y = x/((1 + x) - 1)` gets `none tested, since rounding isn't what prevents a bound`, and no list
  of subtractions. But the true result is always 1, and rounding is just what's wrong. With
  `--max-precision 120` the report says so and lists the subtraction, but nothing hints at that.
- **Should the usual guards work without a margin?** For a typed x, `if(x <= 1, sqrt(1 - x*x), 0)`
  over `[0, 2]`, `if(x >= -1, sqrt(1 + x), 0)` over `[-2, 2]` and `if(x > 1, 1/(x - 1), 0.5)` over
  `[1, 2]` are all safe, and get no bound.
- **Is the bound at a line of ties too loose to choose a precision by?** Take typed a and c in
  `[1, 2]`, b in `[1, 10]`, `d = b*b - 4*a*c` and `if(d >= 0, (sqrt(d) - b)/(2*a), -b/(2*a))`. The
  arms meet, and the roundings come to 1.5e-7, but the absolute bound is 0.282. So
  `goal absolute 1e-5` is only proved at 21 digits. README.md's advice, to give the inputs `digits`,
  has already been taken.
