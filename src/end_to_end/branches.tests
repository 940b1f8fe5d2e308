// Routines that branch: which arm runs, what a wrong one costs, and what a guard protects.
import server/scenarios { run_command }
import ../main { expect_report, run_on, with_tool }

const branch: [u8] = embed "../../examples/branch.txt"

test "a branch can avoid a cancellation" with scenarios {
  with_tool(() => {
    done = run_command("", input: branch.utf8_lossy())
    expect done.exit_code == 0
    expect done.stdout.lines().last_items(4) == [
      "  digits lost  factor  line  operation        worst seen near",
      "          2.3  200        8  sqrt(1 + x) - 1  x = 0.01",
      "",
      "Every comparison goes the same way on the calculator.",
    ]
  })
}

test "a named value only runs if the chosen arm needs it" with scenarios {
  lines = "precision 4; goal 3 digits; input x in [0, 0]; q = 1/x; y = if(x <= 0, 7, q)"
  expect_report(lines, 0, """
    y at 4 digits, rounding half-even
      True result       within [7, 7]
      Absolute error    at most 0
      Relative error    at most 0
      Goal              3 digits (relative error at most 5e-4): proved
      Lowest precision  1 digit (0 hidden), with relative error at most 0

    No subtraction was found to magnify error.

    Every comparison goes the same way on the calculator.
    """)
}

test "comparisons of exact values go the same way" with scenarios {
  lines =
    "precision 4; goal 3 digits; input x in [-5, 5] digits 1; y = if(x < 0, 1, if(x >= 3, 4, 2))"
  expect_report(lines, 0, """
    y at 4 digits, rounding half-even
      True result       within [1, 4]
      Absolute error    at most 0
      Relative error    at most 0
      Goal              3 digits (relative error at most 5e-4): proved
      Lowest precision  1 digit (0 hidden), with relative error at most 0

    No subtraction was found to magnify error.

    Every comparison goes the same way on the calculator.
    """)
}

test "a sum stays exact after a difference has run through zero" with scenarios {
  typed = "in [1, 2] digits 10"
  lines = each(
    "input x in [1, 360] digits 10; a = x - 180; y = if(a + 90 < 90, 1, 2)",
    "input a {typed}; input b {typed}; input c {typed}; y = if(a - b + c < 1.5, 1, 2)",
  )
  expect_report("precision 14; goal 10 digits; {lines}", 0, """
    y at 14 digits, rounding half-even
      True result       within [1, 2]
      Absolute error    at most 0
      Relative error    at most 0
      Goal              10 digits (relative error at most 5e-11): proved
      Lowest precision  10 digits (0 hidden), with relative error at most 0

    No subtraction was found to magnify error.

    Every comparison goes the same way on the calculator.
    """)
}

test "comparing never overflows, and a value may be named if" with scenarios {
  lines = "precision 4; exponents [-9, 9]; goal 3 digits; if = 9e9; y = if(if > -if, 1, 2)"
  expect_report(lines, 0, """
    y at 4 digits, rounding half-even, exponents [-9, 9]
      True result       within [1, 1]
      Absolute error    at most 0
      Relative error    at most 0
      Goal              3 digits (relative error at most 5e-4): proved
      Lowest precision  1 digit (0 hidden), with relative error at most 0

    No subtraction was found to magnify error.

    Every comparison goes the same way on the calculator.
    """)
}

test "a wrong arm is listed with the roundings, and so is its comparison" with scenarios {
  lines = "precision 4; goal absolute 0.1; t = 1/3; y = if(t > 0.3333, 5, 2)"
  expect_report(lines, 1, """
    y at 4 digits, rounding half-even
      True result       within [5, 5]
      Absolute error    at most 3
      Relative error    at most 0.6 (0 good digits)
      Goal              absolute error at most 0.1: not proved
      Lowest precision  5 digits, with absolute error at most 0

    Roundings that add most to the absolute bound
      share  at most  line  rounding of
       100%  3           4  t > 0.3333

    No subtraction was found to magnify error.

    Comparisons that may go the other way
      t > 0.3333 on line 4
    """)
}

test "each precision makes its own choices" with scenarios {
  lines = "precision 4; goal absolute 0.1; t = 1/3; y = if(t > 0.3333, 5, 2)"
  expect_report(
    lines,
    0,
    """
      y at 5 digits, rounding half-even
        True result       within [5, 5]
        Absolute error    at most 0
        Relative error    at most 0
        Goal              absolute error at most 0.1: proved
        Lowest precision  5 digits, with absolute error at most 0

      No subtraction was found to magnify error.

      Every comparison goes the same way on the calculator.
      """,
    "-p 5",
  )
}

test "the wrong arm is harmless if the arms meet, and otherwise no precision helps" with scenarios {
  with_tool(() => {
    start = "precision 14; exponents [-99, 99]; goal absolute 1e-12; input x in [1, 5]; t = x/3"
    list = "\nComparisons that may go the other way\n  t < 1 on line 6 for x in [2.99999, 3]\n"
    meeting = run_on("{start}; y = if(t < 1, t, 2 - t)").stdout
    expect meeting.contains("1e-12: proved\n") and meeting.ends_with(list)

    apart = run_on("{start}; y = if(t < 1, t, t - 1)").stdout
    expect apart.contains("Absolute error    at most 1.01\n") and apart.ends_with(list)
    expect apart.contains("none up to 40 digits proves the goal\n")
  })
}

test "an underflow can lead to the wrong arm" with scenarios {
  lines = "precision 4; exponents [-9, 9]; goal absolute 0.1; t = 1e-6*1e-6; y = if(t > 0, 1, 3)"
  expect_report(lines, 1, """
    y at 4 digits, rounding half-even, exponents [-9, 9]
      True result       within [1, 1]
      Absolute error    at most 2
      Relative error    at most 2 (0 good digits)
      Goal              absolute error at most 0.1: not proved
      Lowest precision  none up to 40 digits proves the goal

    Roundings that add most to the absolute bound
      share  at most  line  rounding of
       100%  2           5  t > 0

    No subtraction was found to magnify error.

    Comparisons that may go the other way
      t > 0 on line 5
    """)
}

test "an overflow counts in an arm that only the calculator takes" with scenarios {
  lines =
    "precision 4; exponents [-9, 9]; goal absolute 0.1; t = 1/3; y = if(t > 0.3333, 5, 1e6*1e6)"
  expect_report(lines, 1, """
    y at 4 digits, rounding half-even, exponents [-9, 9]
      True result       within [5, 5]
      Absolute error    no bound: after rounding, 1e6*1e6 on line 5 may overflow
      Relative error    no bound: after rounding, 1e6*1e6 on line 5 may overflow
      Goal              absolute error at most 0.1: not proved
      Lowest precision  5 digits, with absolute error at most 0

    No subtraction was found to magnify error.
    """)
}

test "a branch can protect a root" with scenarios {
  with_tool(() => {
    lines = "input x in [1, 2] digits 10; d = 2 - x*x; y = if(d >= 0, sqrt(d), 0)"
    expect run_on("precision 14; exponents [-99, 99]; goal absolute 1e-5; {lines}").stdout
      .contains("1e-5: proved\n")
  })
}

const gap = "input a in [1, 2] digits 10; input b in [1, 2] digits 10; d = a - b"

test "a margin protects a divisor that two inputs feed, but only if it leaves zero out"
    with scenarios {
  with_tool(() => {
    (margin, exit_code, bound) =
      each(("1e-9", 0, "at most 5e-6"), ("-1e-9", 1, "no bound: 1/d on line 6 may divide by zero"))
    lines = "precision 14; goal absolute 1; {gap}; y = if(d > {margin}, 1/d, 0)"
    done = run_on(lines)
    expect done.exit_code == exit_code and done.stdout.contains("Absolute error    {bound}")
  })
}

test "a margin on a divisor's size protects both of its signs" with scenarios {
  lines = "precision 14; goal absolute 1; {gap}; y = if(abs(d) > 1e-9, 1/d, 0)"
  expect_report(lines, 0, """
    y at 14 digits, rounding half-even
      True result       within [-1e9, 1e9]
      Absolute error    at most 5e-6
      Relative error    no bound: the true result may be zero for a = 1.5, b = 1.5
      Goal              absolute error at most 1: proved
      Lowest precision  10 digits, with absolute error at most 0.05

    Roundings that add most to the absolute bound, which is worst for a in [1, 2], b in [1, 2]
      share  at most  line  rounding of
       100%  5e-6        6  1/d

    No subtraction was found to magnify error.

    Every comparison goes the same way on the calculator.
    """)
}

test "a guarded quotient can be compared" with scenarios {
  lines = "precision 14; goal absolute 0.1; {gap}; y = if(d > 1e-9, if(1/d > 0.5, 1, 3), 2)"
  expect_report(lines, 0, """
    y at 14 digits, rounding half-even
      True result       within [1, 2]
      Absolute error    at most 0
      Relative error    at most 0
      Goal              absolute error at most 0.1: proved
      Lowest precision  10 digits, with absolute error at most 0

    No subtraction was found to magnify error.

    Every comparison goes the same way on the calculator.
    """)
}
