// Overflow and underflow, on a calculator whose exponents are limited.
import server/scenarios { run_command }
import ../main { expect_report, run_on, ten_digits, with_tool }

const calculator = "precision 14; goal 10 digits; exponents [-99, 99]"
const short_calculator = "precision 4; goal 3 digits; exponents [-99, 99]"

test "the first line gives the exponents, at any precision" with scenarios {
  with_tool(() => {
    expect run_on("{ten_digits}; y = 1; exponents [-99, 99]", "-p 3").stdout.lines()[0]
      == "y at 3 digits, rounding half-even, exponents [-99, 99]"
  })
}

test "a routine that stays within the exponents is proved" with scenarios {
  lines = "{calculator}; input x in [1, 9e49] digits 10; y = sqrt(x*x + 1)"
  expect_report(lines, 0, """
    y at 14 digits, rounding half-even, exponents [-99, 99]
      True result       within [1.41421, 9.00001e49]
      Absolute error    at most 2.17e36
      Relative error    at most 1.01e-13 (12 good digits)
      Goal              10 digits (relative error at most 5e-11): proved
      Lowest precision  12 digits (2 hidden), with relative error at most 1.01e-11

    Roundings that add most to the relative bound, which is worst for x in [1, 9e49]
      share  at most   line  rounding of
        50%  5.01e-14     5  sqrt(x*x + 1)
        25%  2.51e-14     5  x*x + 1
        25%  2.51e-14     5  x*x

    No subtraction was found to magnify error.
    """)
}

test "a step that overflows leaves no bound, though the result would fit" with scenarios {
  lines = "{calculator}; input x in [1e50, 1e50] digits 10; y = x*x/4"
  expect_report(lines, 1, """
    y at 14 digits, rounding half-even, exponents [-99, 99]
      True result       within [2.5e99, 2.5e99]
      Absolute error    no bound: after rounding, x*x on line 5 may overflow for x = 1e50
      Relative error    no bound: after rounding, x*x on line 5 may overflow for x = 1e50
      Goal              10 digits (relative error at most 5e-11): not proved
      Lowest precision  none up to 40 digits proves the goal

    No subtraction was found to magnify error.
    """)
}

test "a constant that rounds up to an overflow needs more digits" with scenarios {
  lines = "{short_calculator}; y = 9.9996e99"
  expect_report(lines, 1, """
    y at 4 digits, rounding half-even, exponents [-99, 99]
      True result       within [9.9996e99, 9.9996e99]
      Absolute error    no bound: after rounding, 9.9996e99 on line 4 may overflow
      Relative error    no bound: after rounding, 9.9996e99 on line 4 may overflow
      Goal              3 digits (relative error at most 5e-4): not proved
      Lowest precision  5 digits (2 hidden), with relative error at most 0

    No subtraction was found to magnify error.
    """)
}

test "a constant that's truncated doesn't overflow" with scenarios {
  lines = "{short_calculator}; y = 9.9996e99; rounding truncate"
  expect_report(lines, 0, """
    y at 4 digits, rounding truncate, exponents [-99, 99]
      True result       within [9.9996e99, 9.9996e99]
      Absolute error    at most 6e95
      Relative error    at most 6.01e-5 (3 good digits)
      Goal              3 digits (relative error at most 5e-4): proved
      Lowest precision  4 digits (1 hidden), with relative error at most 6.01e-5

    Roundings that add most to the relative bound
      share  at most  line  rounding of
       100%  6.01e-5     4  9.9996e99

    No subtraction was found to magnify error.
    """)
}

test "an overflow is found at either end of a range, and only if the result needs it"
    with scenarios {
  with_tool(() => {
    (range, end) = each(("[1, 1e99]", "1e99"), ("[-1e50, 1]", "-1e50"))
    start = "{ten_digits}; exponents [-99, 99]; input x in {range} digits 10; y = sqrt(x*x + 1)"
    reason = "no bound: after rounding, x*x on line 5 may overflow for x = {end}\n"
    expect run_on(start).stdout.count(reason) == 2
    expect run_on("{start}; z = -x").stdout.contains("Absolute error    at most ")
  })
}

test "a divisor that underflows may be zero" with scenarios {
  lines = "{calculator}; input x in [1e-50, 1e-50] digits 10; y = x/(x*x)"
  expect_report(lines, 1, """
    y at 14 digits, rounding half-even, exponents [-99, 99]
      True result       within [1e50, 1e50]
      Absolute error    no bound: after rounding, x/(x*x) on line 5 may divide by zero for x = 1e-50
      Relative error    no bound: after rounding, x/(x*x) on line 5 may divide by zero for x = 1e-50
      Goal              10 digits (relative error at most 5e-11): not proved
      Lowest precision  none up to 40 digits proves the goal

    No subtraction was found to magnify error.
    """)
}

test "a constant that rounds up to the least size doesn't underflow" with scenarios {
  lines = "{short_calculator}; y = 9.9996e-100"
  expect_report(lines, 0, """
    y at 4 digits, rounding half-even, exponents [-99, 99]
      True result       within [9.9996e-100, 9.9996e-100]
      Absolute error    at most 4e-104
      Relative error    at most 4.01e-5 (4 good digits)
      Goal              3 digits (relative error at most 5e-4): proved
      Lowest precision  1 digit (0 hidden), with relative error at most 4.01e-5

    Roundings that add most to the relative bound
      share  at most  line  rounding of
       100%  4.01e-5     4  9.9996e-100

    No subtraction was found to magnify error.
    """)
}

test "a result that underflows has no good digits at any precision" with scenarios {
  with_tool(() => {
    start = "input x in {each("[1e-99, 1e-60]", "[-1e-60, -1e-99]")} digits 10"
    expect run_on("{calculator}; {start}; y = x*x").stdout.lines()[2..6] == [
      "  Absolute error    at most 1e-120",
      "  Relative error    at most 1 (0 good digits)",
      "  Goal              10 digits (relative error at most 5e-11): not proved",
      "  Lowest precision  none up to 40 digits proves the goal",
    ]
  })
}

test "an underflow is charged to its step's rounding" with scenarios {
  lines = "{calculator}; input x in [1e-99, 1e-60] digits 10; y = x*x"
  expect_report(lines, 1, """
    y at 14 digits, rounding half-even, exponents [-99, 99]
      True result       within [1e-198, 1e-120]
      Absolute error    at most 1e-120
      Relative error    at most 1 (0 good digits)
      Goal              10 digits (relative error at most 5e-11): not proved
      Lowest precision  none up to 40 digits proves the goal

    Roundings that add most to the relative bound, which is worst for x in [1e-99, 1e-60]
      share  at most  line  rounding of
       100%  1           5  x*x (may underflow)

    No subtraction was found to magnify error.
    """)
}

test "a root of what always underflows isn't proved" with scenarios {
  with_tool(() => {
    text = run_on(
      "{ten_digits}; exponents [-99, 99]; input x in [1e-99, 1e-60] digits 10; y = sqrt(x*x + x*x)",
      "--boxes 20",
    ).stdout
    expect text.contains("Absolute error    at most 1.42e-60\n")
    expect text.contains("not proved\n  Lowest precision  none up to 40 digits proves the goal\n")
  })
}

test "a harmless underflow doesn't stop a goal from being proved" with scenarios {
  with_tool(() => {
    sine = "input x in [1e-98, 0.785] digits 10; s = x*x; y = x*(1 - s/6*(1 - s/20))"
    expect run_on("{calculator}; {sine}").stdout
      .contains("5e-11): proved\n  Lowest precision  12 digits")

    limit = each(99, 1_000_000_000)
    start = "precision 14\ngoal absolute 1e-12\nexponents [-{limit}, {limit}]"
    square = "input x in [-1, 1] digits 10\ny = {each("x*x", "x*x/3")}"
    expect run_command("", input: "{start}\n{square}").exit_code == 0
  })
}

test "a rounding is marked if it may underflow in the heading's ranges" with scenarios {
  with_tool(() => {
    expect run_on("{calculator}; input x in [1e-99, 1e-60] digits 10; y = x*x").stdout
      .contains("   100%  1           5  x*x (may underflow)\n")

    text = run_on("{calculator}; y = 1e-100 + 1e-90/3").stdout
    expect text.contains("4  1e-100 (may underflow)\n") and text.contains("4  1e-90/3\n")

    // x*x underflows near zero, but the error is worst at the other end.
    far = run_on("{calculator}; input x in [0, 0.99] digits 10; y = 1/(1 - x*x) + x").stdout
    expect far.contains("  x*x\n") and not far.contains("underflow")
  })
}

test "an exact difference stays exact, though its range runs through zero" with scenarios {
  with_tool(() => {
    expect run_on("{calculator}; input x in [0.5, 2] digits 10; y = x - 1").stdout
      .contains("Absolute error    at most 0\n")
  })
}
