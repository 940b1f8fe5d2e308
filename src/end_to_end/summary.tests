// The report's bounds, what prevents one, and the lowest precision.
import server/scenarios
import ../main { expect_report, run_on, ten_digits, with_tool }

test "constants are read exactly" with scenarios {
  with_tool(() => {
    text = run_on("{ten_digits}; y = 0.1 + 0.2 - 0.3").stdout
    expect text.contains("True result       within [0, 0]\n  Absolute error    at most 0\n")
    expect text.contains("no bound: the true result may be zero\n")
  })
}

test "a safe formula is bounded over all the numbers that a calculator holds" with scenarios {
  set_time_limit(120s)
  with_tool(() => {
    text = run_on("{ten_digits}; input x in [-1e99, 1e99]; y = 1 / (x * x + x + 1)").stdout
    expect text.contains("Lowest precision  10 digits (2 hidden)")
  })
}

test "a bound that was cut short says so" with scenarios {
  with_tool(() => {
    lines = "{ten_digits}; input x in [1, 100]; y = (x + 1) / (x + 2) - 0.5"
    expect run_on(lines, "--boxes 2").stdout.contains("more --boxes")
    expect not run_on(lines).stdout.contains("more --boxes")
  })
}

test "a capped absolute bound has the relative bound's roundings" with scenarios {
  set_time_limit(120s)
  wide = "in [1e-99, 1e99] digits 10"
  lines = "precision 14; goal absolute 1e-10; input a {wide}; input b {wide}; y = a/(a + b)"
  expect_report(lines, 0, """
    y at 14 digits, rounding half-even
      True result       within [9.99999e-199, 1.6]
      Absolute error    at most 1.61e-13 (more --boxes may improve on this)
      Relative error    at most 1.01e-13 (12 good digits)
      Goal              absolute error at most 1e-10: proved
      Lowest precision  12 digits, with absolute error at most 1.61e-11

    Roundings that add most to the absolute bound, which is worst for a in [1e-99, 1e99], b in [1e-99, 1e99]
      share  at most   line  rounding of
        50%  8.01e-14     5  a + b
        50%  8.01e-14     5  a/(a + b)

    No subtraction was found to magnify error.
    """)
}

test "each kind of obstacle is explained" with scenarios {
  with_tool(() => {
    expect run_on("{ten_digits}; input x in [0, 1]; y = x * x - 0.5").stdout.contains(
      "Relative error    no bound: the true result may be zero for x in [0.707106, 0.707107]\n"
    )
    expect run_on("{ten_digits}; input x in [-1, 1]; y = 1 / x").stdout
      .contains("Absolute error    no bound: 1 / x on line 4 may divide by zero for x = 0\n")
    expect run_on("{ten_digits}; y = sqrt(-1)").stdout
      .contains("sqrt(-1) on line 3 may be the root of a negative number\n")
    expect run_on("{ten_digits}; y = 1 / (1 + 1e-12 - 1)").stdout
      .contains("no bound: after rounding, 1 / (1 + 1e-12 - 1) on line 3 may divide by zero\n")
    expect run_on("{ten_digits}; x = 1e999999999; y = x * x").stdout
      .contains("x * x on line 4 may be too large or too small to analyze\n")
  })
}

test "a zero between two typed values leaves no range, and no lists" with scenarios {
  lines = "precision 14; goal 10 digits; input x in [0, 1] digits 10; y = 1/(3*x - 1)"
  expect_report(lines, 1, """
    y at 14 digits, rounding half-even
      True result       no range found
      Absolute error    no bound: 1/(3*x - 1) on line 4 may divide by zero for x in [0.333333, 0.333334]
      Relative error    no bound: 1/(3*x - 1) on line 4 may divide by zero for x in [0.333333, 0.333334]
      Goal              10 digits (relative error at most 5e-11): not proved
      Lowest precision  none tested, since rounding isn't what prevents a bound
    """)
}

test "a value that the result doesn't use isn't analyzed" with scenarios {
  lines = "precision 14; goal 10 digits; input x in [1, 2] digits 10; q = 1/(x - 1); y = x*10"
  expect_report(lines, 0, """
    y at 14 digits, rounding half-even
      True result       within [10, 20]
      Absolute error    at most 0
      Relative error    at most 0
      Goal              10 digits (relative error at most 5e-11): proved
      Lowest precision  10 digits (0 hidden), with relative error at most 0

    No subtraction was found to magnify error.
    """)
}

test "the lowest precision is the first at which the command itself proves the goal"
    with scenarios {
  with_tool(() => {
    lines = "{ten_digits}; input x in [1, 1e6] digits 10; y = sqrt(x + 1) - sqrt(x)"
    expect run_on(lines).stdout.contains("Lowest precision  16 digits (8 hidden), with relative")
    expect run_on(lines, "-p 16").stdout.contains("5e-9): proved")
    expect run_on(lines, "-p 15").stdout.contains("5e-9): not proved")
    expect run_on(lines, "--max-precision 15").stdout
      .contains("none up to 15 digits proves the goal\n")
    expect run_on("{ten_digits}; y = 0").stdout.contains("none up to 40 digits proves the goal\n")
    expect run_on("{ten_digits}; y = 1 / 0").stdout
      .contains("none tested, since rounding isn't what prevents a bound\n")
  })
}

test "--max-precision limits the precisions that are tested" with scenarios {
  expect_report(
    "precision 4; goal relative 1e-6; y = 2/3",
    1,
    """
      y at 4 digits, rounding half-even
        True result       within [0.666666, 0.666667]
        Absolute error    at most 3.34e-5
        Relative error    at most 5.01e-5 (3 good digits)
        Goal              relative error at most 1e-6: not proved
        Lowest precision  none up to 5 digits proves the goal

      Roundings that add most to the relative bound
        share  at most  line  rounding of
         100%  5.01e-5     3  2/3

      No subtraction was found to magnify error.
      """,
    "--max-precision 5",
  )
}

test "a routine that enough digits would serve isn't called hopeless" with scenarios {
  set_time_limit(120s)
  with_tool(() => {
    tiny = "{ten_digits}; input x in [1e-99, 1e-98]; y = sqrt(1 + x) - 1"
    expect run_on(tiny, "-p 120").stdout.contains("5e-9): proved")
    expect run_on(tiny).stdout.contains("Lowest precision  none up to 40 digits proves the goal\n")

    wide = "{ten_digits}; input x in [1, 1e9]; y = {each("", "1 / ")}(sqrt(x + 1) - sqrt(x))"
    expect run_on(wide, "--boxes 10").stdout
      .lines()[5]
      .ends_with("(more --boxes may improve on this)")
  })
}
