// These tests run the real main on a simulated machine.
import server/scenarios { CommandResult, run_command }
import ./samples { file_of }

const ten_digits = "precision 10; goal 8 digits"
const product = "precision 10\ngoal 9 digits\ninput x in [1, 9] digits 10\ny = x * x\n"

fn with_tool(scene: fn()) {
  scenarios.run(main, autostart: false, files: [("in", product)], scene)
}

// Runs the tool on a routine whose lines are separated by semicolons.
fn run_on(lines: Str, arguments: Str = "") -> CommandResult {
  run_command(arguments, input: file_of(lines))
}

fn expect_report(lines: Str, exit_code: u8, expected: Str, arguments: Str = "") {
  with_tool(() => {
    expect run_on(lines, arguments) == CommandResult { exit_code, stdout: "{expected}\n" }
  })
}

test "the exit code says whether the goal is proved" with scenarios {
  with_tool(() => {
    expect run_command("in").exit_code == 0
    expect run_command("in --precision 9").exit_code == 1
    expect run_command("", input: product) == run_command("in")
  })
}

test "a file whose lines end with CR LF can round a half up" with scenarios {
  expected = """
    y at 1 digit, rounding half-up
      True result       within [2, 2]
      Absolute error    at most 1
      Relative error    at most 0.5 (0 good digits)
      Goal              absolute error at most 0.1: not proved
      Lowest precision  2 digits, with absolute error at most 0

    Roundings that add most to the absolute bound
      share  at most  line  rounding of
       100%  1           5  2.5

    Subtractions that magnify error
      digits lost  factor  line  operation  worst seen near
              0.7  5          5  2.5 - 2
    """
  with_tool(() => {
    scenarios.write_file(
      "half.txt",
      "# A tie goes up.\r\nprecision 1\r\nrounding half-up\r\ngoal absolute 0.1\r\ny = 1/(2.5 - 2)\r\n",
    )
    expect run_command("half.txt") == CommandResult { exit_code: 1, stdout: "{expected}\n" }
  })
}

test "each kind of obstacle is explained" with scenarios {
  with_tool(() => {
    expect run_on("{ten_digits}; input x in [0, 1]; y = x * x - 0.5").stdout.contains(
      "Relative error    no bound: the true result may be zero for x in [0.707106, 0.707107]\n"
    )
    expect run_on("{ten_digits}; input x in [-1, 1]; y = 1 / x").stdout
      .contains("Absolute error    no bound: 1 / x on line 4 may divide by zero for x = 0\n")
    expect run_on("{ten_digits}; y = sqrt(-1)").stdout
      .contains("sqrt(-1) on line 3 may be the root of a negative number\n")
    expect run_on("{ten_digits}; y = 1 / (1 + 1e-12 - 1)").stdout
      .contains("no bound: after rounding, 1 / (1 + 1e-12 - 1) on line 3 may divide by zero\n")
    expect run_on("{ten_digits}; x = 1e999999999; y = x * x").stdout
      .contains("x * x on line 4 may be too large or too small to analyze\n")
  })
}

test "a value that the result doesn't use isn't analyzed" with scenarios {
  lines = "precision 14; goal 10 digits; input x in [1, 2] digits 10; q = 1/(x - 1); y = x*10"
  expect_report(lines, 0, """
    y at 14 digits, rounding half-even
      True result       within [10, 20]
      Absolute error    at most 0
      Relative error    at most 0
      Goal              10 digits (relative error at most 5e-11): proved
      Lowest precision  10 digits (0 hidden), with relative error at most 0

    No subtraction was found to magnify error.
    """)
}

test "a zero between two typed values leaves no range, and no lists" with scenarios {
  lines = "precision 14; goal 10 digits; input x in [0, 1] digits 10; y = 1/(3*x - 1)"
  expect_report(lines, 1, """
    y at 14 digits, rounding half-even
      True result       no range found
      Absolute error    no bound: 1/(3*x - 1) on line 4 may divide by zero for x in [0.333333, 0.333334]
      Relative error    no bound: 1/(3*x - 1) on line 4 may divide by zero for x in [0.333333, 0.333334]
      Goal              10 digits (relative error at most 5e-11): not proved
      Lowest precision  none tested, since rounding isn't what prevents a bound
    """)
}

test "the lowest precision is the first at which the command itself proves the goal"
    with scenarios {
  with_tool(() => {
    lines = "{ten_digits}; input x in [1, 1e6] digits 10; y = sqrt(x + 1) - sqrt(x)"
    expect run_on(lines).stdout.contains("Lowest precision  16 digits (8 hidden), with relative")
    expect run_on(lines, "-p 16").stdout.contains("5e-9): proved")
    expect run_on(lines, "-p 15").stdout.contains("5e-9): not proved")
    expect run_on(lines, "--max-precision 15").stdout
      .contains("none up to 15 digits proves the goal\n")
    expect run_on("{ten_digits}; y = 0").stdout.contains("none up to 40 digits proves the goal\n")
    expect run_on("{ten_digits}; y = 1 / 0").stdout
      .contains("none tested, since rounding isn't what prevents a bound\n")
  })
}

test "--max-precision limits the precisions that are tested" with scenarios {
  expect_report(
    "precision 4; goal relative 1e-6; y = 2/3",
    1,
    """
      y at 4 digits, rounding half-even
        True result       within [0.666666, 0.666667]
        Absolute error    at most 3.34e-5
        Relative error    at most 5.01e-5 (3 good digits)
        Goal              relative error at most 1e-6: not proved
        Lowest precision  none up to 5 digits proves the goal

      Roundings that add most to the relative bound
        share  at most  line  rounding of
         100%  5.01e-5     3  2/3

      No subtraction was found to magnify error.
      """,
    "--max-precision 5",
  )
}

test "constants are read exactly" with scenarios {
  with_tool(() => {
    text = run_on("{ten_digits}; y = 0.1 + 0.2 - 0.3").stdout
    expect text.contains("True result       within [0, 0]\n  Absolute error    at most 0\n")
    expect text.contains("no bound: the true result may be zero\n")
  })
}

test "a bound that was cut short says so" with scenarios {
  with_tool(() => {
    lines = "{ten_digits}; input x in [1, 100]; y = (x + 1) / (x + 2) - 0.5"
    expect run_on(lines, "--boxes 2").stdout.contains("more --boxes")
    expect not run_on(lines).stdout.contains("more --boxes")
  })
}

test "a mistake exits with 2, and says where it is" with scenarios {
  with_tool(() => {
    expect run_command("", input: "\ny = 1 +") == CommandResult {
      exit_code: 2,
      stderr: "digits: stdin:2:8: expected a number, a name or (\n",
    }

    expect run_command("", input: "").stderr.starts_with("digits: stdin: there's no formula")
    expect run_command("nowhere")
      == CommandResult { exit_code: 2, stderr: "digits: nowhere: no such file or folder\n" }
    expect run_command("in {each("-p 0", "-p 1001", "--boxes 0")}").exit_code == 2
  })
}

test "a setting that's mistyped as a value exits with 2" with scenarios {
  with_tool(() => {
    (lines, message) = each(
      ("input x in [1000, 2000] digits 10\ny = sqrt(x*x + 1) - x\nprecision = 5", "5:1: precision"),
      ("input goal in [1, 2]\ny = goal/3", "3:7: goal"),
      ("rounding = 1\ny = 1/3", "3:1: rounding"),
    )
    expect run_command("", input: "precision 14\ngoal 10 digits\n{lines}\n") == CommandResult {
      exit_code: 2,
      stderr: "digits: stdin:{message} is a setting, so it can't name a value\n",
    }
  })
}

const quadratic: [u8] = embed "../examples/quadratic.txt"
const quadratic_report: [u8] = embed "../examples/quadratic.report"

test "the README's example gives the whole report that it shows" with scenarios {
  set_time_limit(120s)
  with_tool(() => {
    expect run_command("", input: quadratic.utf8_lossy())
      == CommandResult { exit_code: 1, stdout: quadratic_report.utf8_lossy() }
  })
}

test "a safe formula is bounded over all the numbers that a calculator holds" with scenarios {
  set_time_limit(120s)
  with_tool(() => {
    text = run_on("{ten_digits}; input x in [-1e99, 1e99]; y = 1 / (x * x + x + 1)").stdout
    expect text.contains("Lowest precision  10 digits (2 hidden)")
  })
}

test "a capped absolute bound has the relative bound's roundings" with scenarios {
  set_time_limit(120s)
  wide = "in [1e-99, 1e99] digits 10"
  lines = "precision 14; goal absolute 1e-10; input a {wide}; input b {wide}; y = a/(a + b)"
  expect_report(lines, 0, """
    y at 14 digits, rounding half-even
      True result       within [9.99999e-199, 1.6]
      Absolute error    at most 1.61e-13 (more --boxes may improve on this)
      Relative error    at most 1.01e-13 (12 good digits)
      Goal              absolute error at most 1e-10: proved
      Lowest precision  12 digits, with absolute error at most 1.61e-11

    Roundings that add most to the absolute bound, which is worst for a in [1e-99, 1e99], b in [1e-99, 1e99]
      share  at most   line  rounding of
        50%  8.01e-14     5  a + b
        50%  8.01e-14     5  a/(a + b)

    No subtraction was found to magnify error.
    """)
}

test "a routine that enough digits would serve isn't called hopeless" with scenarios {
  set_time_limit(120s)
  with_tool(() => {
    tiny = "{ten_digits}; input x in [1e-99, 1e-98]; y = sqrt(1 + x) - 1"
    expect run_on(tiny, "-p 120").stdout.contains("5e-9): proved")
    expect run_on(tiny).stdout.contains("Lowest precision  none up to 40 digits proves the goal\n")

    wide = "{ten_digits}; input x in [1, 1e9]; y = {each("", "1 / ")}(sqrt(x + 1) - sqrt(x))"
    expect run_on(wide, "--boxes 10").stdout
      .lines()[5]
      .ends_with("(more --boxes may improve on this)")
  })
}

test "the first line gives the exponents, at any precision" with scenarios {
  with_tool(() => {
    expect run_on("{ten_digits}; y = 1; exponents [-99, 99]", "-p 3").stdout.lines()[0]
      == "y at 3 digits, rounding half-even, exponents [-99, 99]"
  })
}

test "a name may begin with a setting's" with scenarios {
  expect_report("precision 14; goal 10 digits; goal2 = 3; precision_used = goal2*4", 0, """
    precision_used at 14 digits, rounding half-even
      True result       within [12, 12]
      Absolute error    at most 0
      Relative error    at most 0
      Goal              10 digits (relative error at most 5e-11): proved
      Lowest precision  2 digits (0 hidden), with relative error at most 0

    No subtraction was found to magnify error.
    """)
}

test "a mistake in the exponents exits with 2" with scenarios {
  with_tool(() => {
    (lines, message) = each(
      ("exponents [99, -99]", "3:11: the low end is above the high end"),
      ("exponents [-99, 99]\nexponents [-99, 99]", "4:1: the exponents are already set"),
    )
    expect run_command("", input: "precision 14\ngoal 10 digits\n{lines}\ny = 1\n")
      == CommandResult { exit_code: 2, stderr: "digits: stdin:{message}\n" }
  })
}

const calculator = "precision 14; goal 10 digits; exponents [-99, 99]"
const short_calculator = "precision 4; goal 3 digits; exponents [-99, 99]"

test "a step that overflows leaves no bound, though the result would fit" with scenarios {
  lines = "{calculator}; input x in [1e50, 1e50] digits 10; y = x*x/4"
  expect_report(lines, 1, """
    y at 14 digits, rounding half-even, exponents [-99, 99]
      True result       within [2.5e99, 2.5e99]
      Absolute error    no bound: after rounding, x*x on line 5 may overflow for x = 1e50
      Relative error    no bound: after rounding, x*x on line 5 may overflow for x = 1e50
      Goal              10 digits (relative error at most 5e-11): not proved
      Lowest precision  none up to 40 digits proves the goal

    No subtraction was found to magnify error.
    """)
}

test "a routine that stays within the exponents is proved" with scenarios {
  lines = "{calculator}; input x in [1, 9e49] digits 10; y = sqrt(x*x + 1)"
  expect_report(lines, 0, """
    y at 14 digits, rounding half-even, exponents [-99, 99]
      True result       within [1.41421, 9.00001e49]
      Absolute error    at most 2.17e36
      Relative error    at most 1.01e-13 (12 good digits)
      Goal              10 digits (relative error at most 5e-11): proved
      Lowest precision  12 digits (2 hidden), with relative error at most 1.01e-11

    Roundings that add most to the relative bound, which is worst for x in [1, 9e49]
      share  at most   line  rounding of
        50%  5.01e-14     5  sqrt(x*x + 1)
        25%  2.51e-14     5  x*x + 1
        25%  2.51e-14     5  x*x

    No subtraction was found to magnify error.
    """)
}

test "a constant that rounds up to an overflow needs more digits" with scenarios {
  lines = "{short_calculator}; y = 9.9996e99"
  expect_report(lines, 1, """
    y at 4 digits, rounding half-even, exponents [-99, 99]
      True result       within [9.9996e99, 9.9996e99]
      Absolute error    no bound: after rounding, 9.9996e99 on line 4 may overflow
      Relative error    no bound: after rounding, 9.9996e99 on line 4 may overflow
      Goal              3 digits (relative error at most 5e-4): not proved
      Lowest precision  5 digits (2 hidden), with relative error at most 0

    No subtraction was found to magnify error.
    """)
}

test "a constant that's truncated doesn't overflow" with scenarios {
  lines = "{short_calculator}; y = 9.9996e99; rounding truncate"
  expect_report(lines, 0, """
    y at 4 digits, rounding truncate, exponents [-99, 99]
      True result       within [9.9996e99, 9.9996e99]
      Absolute error    at most 6e95
      Relative error    at most 6.01e-5 (3 good digits)
      Goal              3 digits (relative error at most 5e-4): proved
      Lowest precision  4 digits (1 hidden), with relative error at most 6.01e-5

    Roundings that add most to the relative bound
      share  at most  line  rounding of
       100%  6.01e-5     4  9.9996e99

    No subtraction was found to magnify error.
    """)
}

test "an overflow is found at either end of a range, and only if the result needs it"
    with scenarios {
  with_tool(() => {
    (range, end) = each(("[1, 1e99]", "1e99"), ("[-1e50, 1]", "-1e50"))
    start = "{ten_digits}; exponents [-99, 99]; input x in {range} digits 10; y = sqrt(x*x + 1)"
    reason = "no bound: after rounding, x*x on line 5 may overflow for x = {end}\n"
    expect run_on(start).stdout.count(reason) == 2
    expect run_on("{start}; z = -x").stdout.contains("Absolute error    at most ")
  })
}

test "a divisor that underflows may be zero" with scenarios {
  lines = "{calculator}; input x in [1e-50, 1e-50] digits 10; y = x/(x*x)"
  expect_report(lines, 1, """
    y at 14 digits, rounding half-even, exponents [-99, 99]
      True result       within [1e50, 1e50]
      Absolute error    no bound: after rounding, x/(x*x) on line 5 may divide by zero for x = 1e-50
      Relative error    no bound: after rounding, x/(x*x) on line 5 may divide by zero for x = 1e-50
      Goal              10 digits (relative error at most 5e-11): not proved
      Lowest precision  none up to 40 digits proves the goal

    No subtraction was found to magnify error.
    """)
}

test "a constant that rounds up to the least size doesn't underflow" with scenarios {
  lines = "{short_calculator}; y = 9.9996e-100"
  expect_report(lines, 0, """
    y at 4 digits, rounding half-even, exponents [-99, 99]
      True result       within [9.9996e-100, 9.9996e-100]
      Absolute error    at most 4e-104
      Relative error    at most 4.01e-5 (4 good digits)
      Goal              3 digits (relative error at most 5e-4): proved
      Lowest precision  1 digit (0 hidden), with relative error at most 4.01e-5

    Roundings that add most to the relative bound
      share  at most  line  rounding of
       100%  4.01e-5     4  9.9996e-100

    No subtraction was found to magnify error.
    """)
}

test "a result that underflows has no good digits at any precision" with scenarios {
  with_tool(() => {
    start = "input x in {each("[1e-99, 1e-60]", "[-1e-60, -1e-99]")} digits 10"
    expect run_on("{calculator}; {start}; y = x*x").stdout.lines()[2..6] == [
      "  Absolute error    at most 1e-120",
      "  Relative error    at most 1 (0 good digits)",
      "  Goal              10 digits (relative error at most 5e-11): not proved",
      "  Lowest precision  none up to 40 digits proves the goal",
    ]
  })
}

test "an underflow is charged to its step's rounding" with scenarios {
  lines = "{calculator}; input x in [1e-99, 1e-60] digits 10; y = x*x"
  expect_report(lines, 1, """
    y at 14 digits, rounding half-even, exponents [-99, 99]
      True result       within [1e-198, 1e-120]
      Absolute error    at most 1e-120
      Relative error    at most 1 (0 good digits)
      Goal              10 digits (relative error at most 5e-11): not proved
      Lowest precision  none up to 40 digits proves the goal

    Roundings that add most to the relative bound, which is worst for x in [1e-99, 1e-60]
      share  at most  line  rounding of
       100%  1           5  x*x (may underflow)

    No subtraction was found to magnify error.
    """)
}

test "a root of what always underflows isn't proved" with scenarios {
  with_tool(() => {
    text = run_on(
      "{ten_digits}; exponents [-99, 99]; input x in [1e-99, 1e-60] digits 10; y = sqrt(x*x + x*x)",
      "--boxes 20",
    ).stdout
    expect text.contains("Absolute error    at most 1.42e-60\n")
    expect text.contains("not proved\n  Lowest precision  none up to 40 digits proves the goal\n")
  })
}

test "a harmless underflow doesn't stop a goal from being proved" with scenarios {
  with_tool(() => {
    sine = "input x in [1e-98, 0.785] digits 10; s = x*x; y = x*(1 - s/6*(1 - s/20))"
    expect run_on("{calculator}; {sine}").stdout
      .contains("5e-11): proved\n  Lowest precision  12 digits")

    limit = each(99, 1_000_000_000)
    start = "precision 14\ngoal absolute 1e-12\nexponents [-{limit}, {limit}]"
    square = "input x in [-1, 1] digits 10\ny = {each("x*x", "x*x/3")}"
    expect run_command("", input: "{start}\n{square}").exit_code == 0
  })
}

test "a rounding is marked if it may underflow in the heading's ranges" with scenarios {
  with_tool(() => {
    expect run_on("{calculator}; input x in [1e-99, 1e-60] digits 10; y = x*x").stdout
      .contains("   100%  1           5  x*x (may underflow)\n")

    text = run_on("{calculator}; y = 1e-100 + 1e-90/3").stdout
    expect text.contains("4  1e-100 (may underflow)\n") and text.contains("4  1e-90/3\n")

    // x*x underflows near zero, but the error is worst at the other end.
    far = run_on("{calculator}; input x in [0, 0.99] digits 10; y = 1/(1 - x*x) + x").stdout
    expect far.contains("  x*x\n") and not far.contains("underflow")
  })
}

test "an exact difference stays exact, though its range runs through zero" with scenarios {
  with_tool(() => {
    expect run_on("{calculator}; input x in [0.5, 2] digits 10; y = x - 1").stdout
      .contains("Absolute error    at most 0\n")
  })
}

test "a wrong arm is listed with the roundings, and so is its comparison" with scenarios {
  lines = "precision 4; goal absolute 0.1; t = 1/3; y = if(t > 0.3333, 5, 2)"
  expect_report(lines, 1, """
    y at 4 digits, rounding half-even
      True result       within [5, 5]
      Absolute error    at most 3
      Relative error    at most 0.6 (0 good digits)
      Goal              absolute error at most 0.1: not proved
      Lowest precision  5 digits, with absolute error at most 0

    Roundings that add most to the absolute bound
      share  at most  line  rounding of
       100%  3           4  t > 0.3333

    No subtraction was found to magnify error.

    Comparisons that may go the other way
      t > 0.3333 on line 4
    """)
}

test "each precision makes its own choices" with scenarios {
  lines = "precision 4; goal absolute 0.1; t = 1/3; y = if(t > 0.3333, 5, 2)"
  expect_report(
    lines,
    0,
    """
      y at 5 digits, rounding half-even
        True result       within [5, 5]
        Absolute error    at most 0
        Relative error    at most 0
        Goal              absolute error at most 0.1: proved
        Lowest precision  5 digits, with absolute error at most 0

      No subtraction was found to magnify error.

      Every comparison goes the same way on the calculator.
      """,
    "-p 5",
  )
}

test "a named value only runs if the chosen arm needs it" with scenarios {
  lines = "precision 4; goal 3 digits; input x in [0, 0]; q = 1/x; y = if(x <= 0, 7, q)"
  expect_report(lines, 0, """
    y at 4 digits, rounding half-even
      True result       within [7, 7]
      Absolute error    at most 0
      Relative error    at most 0
      Goal              3 digits (relative error at most 5e-4): proved
      Lowest precision  1 digit (0 hidden), with relative error at most 0

    No subtraction was found to magnify error.

    Every comparison goes the same way on the calculator.
    """)
}

test "comparisons of exact values go the same way" with scenarios {
  lines =
    "precision 4; goal 3 digits; input x in [-5, 5] digits 1; y = if(x < 0, 1, if(x >= 3, 4, 2))"
  expect_report(lines, 0, """
    y at 4 digits, rounding half-even
      True result       within [1, 4]
      Absolute error    at most 0
      Relative error    at most 0
      Goal              3 digits (relative error at most 5e-4): proved
      Lowest precision  1 digit (0 hidden), with relative error at most 0

    No subtraction was found to magnify error.

    Every comparison goes the same way on the calculator.
    """)
}

test "a sum stays exact after a difference has run through zero" with scenarios {
  typed = "in [1, 2] digits 10"
  lines = each(
    "input x in [1, 360] digits 10; a = x - 180; y = if(a + 90 < 90, 1, 2)",
    "input a {typed}; input b {typed}; input c {typed}; y = if(a - b + c < 1.5, 1, 2)",
  )
  expect_report("precision 14; goal 10 digits; {lines}", 0, """
    y at 14 digits, rounding half-even
      True result       within [1, 2]
      Absolute error    at most 0
      Relative error    at most 0
      Goal              10 digits (relative error at most 5e-11): proved
      Lowest precision  10 digits (0 hidden), with relative error at most 0

    No subtraction was found to magnify error.

    Every comparison goes the same way on the calculator.
    """)
}

test "an underflow can lead to the wrong arm" with scenarios {
  lines = "precision 4; exponents [-9, 9]; goal absolute 0.1; t = 1e-6*1e-6; y = if(t > 0, 1, 3)"
  expect_report(lines, 1, """
    y at 4 digits, rounding half-even, exponents [-9, 9]
      True result       within [1, 1]
      Absolute error    at most 2
      Relative error    at most 2 (0 good digits)
      Goal              absolute error at most 0.1: not proved
      Lowest precision  none up to 40 digits proves the goal

    Roundings that add most to the absolute bound
      share  at most  line  rounding of
       100%  2           5  t > 0

    No subtraction was found to magnify error.

    Comparisons that may go the other way
      t > 0 on line 5
    """)
}

test "an overflow counts in an arm that only the calculator takes" with scenarios {
  lines =
    "precision 4; exponents [-9, 9]; goal absolute 0.1; t = 1/3; y = if(t > 0.3333, 5, 1e6*1e6)"
  expect_report(lines, 1, """
    y at 4 digits, rounding half-even, exponents [-9, 9]
      True result       within [5, 5]
      Absolute error    no bound: after rounding, 1e6*1e6 on line 5 may overflow
      Relative error    no bound: after rounding, 1e6*1e6 on line 5 may overflow
      Goal              absolute error at most 0.1: not proved
      Lowest precision  5 digits, with absolute error at most 0

    No subtraction was found to magnify error.
    """)
}

test "comparing never overflows, and a value may be named if" with scenarios {
  lines = "precision 4; exponents [-9, 9]; goal 3 digits; if = 9e9; y = if(if > -if, 1, 2)"
  expect_report(lines, 0, """
    y at 4 digits, rounding half-even, exponents [-9, 9]
      True result       within [1, 1]
      Absolute error    at most 0
      Relative error    at most 0
      Goal              3 digits (relative error at most 5e-4): proved
      Lowest precision  1 digit (0 hidden), with relative error at most 0

    No subtraction was found to magnify error.

    Every comparison goes the same way on the calculator.
    """)
}

test "a mistake in a comparison lists the four that there are" with scenarios {
  with_tool(() => {
    input = "precision 4\ngoal 3 digits\ninput x in [1, 2]\ny = if(x == 1, 2, 3)\n"
    expect run_command("", input: input) == CommandResult {
      exit_code: 2,
      stderr: "digits: stdin:4:10: expected one comparison, which is <, <=, > or >=\n",
    }
  })
}

const branch: [u8] = embed "../examples/branch.txt"

test "a branch can avoid a cancellation" with scenarios {
  with_tool(() => {
    done = run_command("", input: branch.utf8_lossy())
    expect done.exit_code == 0
    expect done.stdout.lines().last_items(4) == [
      "  digits lost  factor  line  operation        worst seen near",
      "          2.3  200        8  sqrt(1 + x) - 1  x = 0.01",
      "",
      "Every comparison goes the same way on the calculator.",
    ]
  })
}

test "a branch can protect a root" with scenarios {
  with_tool(() => {
    lines = "input x in [1, 2] digits 10; d = 2 - x*x; y = if(d >= 0, sqrt(d), 0)"
    expect run_on("precision 14; exponents [-99, 99]; goal absolute 1e-5; {lines}").stdout
      .contains("1e-5: proved\n")
  })
}

const gap = "input a in [1, 2] digits 10; input b in [1, 2] digits 10; d = a - b"

test "a margin protects a divisor that two inputs feed, but only if it leaves zero out"
    with scenarios {
  with_tool(() => {
    (margin, exit_code, bound) =
      each(("1e-9", 0, "at most 5e-6"), ("-1e-9", 1, "no bound: 1/d on line 6 may divide by zero"))
    lines = "precision 14; goal absolute 1; {gap}; y = if(d > {margin}, 1/d, 0)"
    done = run_on(lines)
    expect done.exit_code == exit_code and done.stdout.contains("Absolute error    {bound}")
  })
}

test "a margin on a divisor's size protects both of its signs" with scenarios {
  lines = "precision 14; goal absolute 1; {gap}; y = if(abs(d) > 1e-9, 1/d, 0)"
  expect_report(lines, 0, """
    y at 14 digits, rounding half-even
      True result       within [-1e9, 1e9]
      Absolute error    at most 5e-6
      Relative error    no bound: the true result may be zero for a = 1.5, b = 1.5
      Goal              absolute error at most 1: proved
      Lowest precision  10 digits, with absolute error at most 0.05

    Roundings that add most to the absolute bound, which is worst for a in [1, 2], b in [1, 2]
      share  at most  line  rounding of
       100%  5e-6        6  1/d

    No subtraction was found to magnify error.

    Every comparison goes the same way on the calculator.
    """)
}

test "a guarded quotient can be compared" with scenarios {
  lines = "precision 14; goal absolute 0.1; {gap}; y = if(d > 1e-9, if(1/d > 0.5, 1, 3), 2)"
  expect_report(lines, 0, """
    y at 14 digits, rounding half-even
      True result       within [1, 2]
      Absolute error    at most 0
      Relative error    at most 0
      Goal              absolute error at most 0.1: proved
      Lowest precision  10 digits, with absolute error at most 0

    No subtraction was found to magnify error.

    Every comparison goes the same way on the calculator.
    """)
}

test "the wrong arm is harmless if the arms meet, and otherwise no precision helps" with scenarios {
  with_tool(() => {
    start = "precision 14; exponents [-99, 99]; goal absolute 1e-12; input x in [1, 5]; t = x/3"
    list = "\nComparisons that may go the other way\n  t < 1 on line 6 for x in [2.99999, 3]\n"
    meeting = run_on("{start}; y = if(t < 1, t, 2 - t)").stdout
    expect meeting.contains("1e-12: proved\n") and meeting.ends_with(list)

    apart = run_on("{start}; y = if(t < 1, t, t - 1)").stdout
    expect apart.contains("Absolute error    at most 1.01\n") and apart.ends_with(list)
    expect apart.contains("none up to 40 digits proves the goal\n")
  })
}

const three_differences = """
  precision 14
  goal 10 digits
  input x in [1000, 2000] digits 10
  a = sqrt(x + 1) - sqrt(x)
  b = x/3 - 333
  c = sqrt(x*x + 1) - x
  y = a*b*c
  """

test "--rows cuts each list, and its columns only fit the rows that are printed" with scenarios {
  expect_report(
    three_differences,
    1,
    """
      y at 14 digits, rounding half-even
        True result       within [2.59517e-6, 9.61742e-4]
        Absolute error    at most 2.41e-10
        Relative error    at most 2.59e-7 (6 good digits)
        Goal              10 digits (relative error at most 5e-11): not proved
        Lowest precision  18 digits (8 hidden), with relative error at most 2.59e-11

      Roundings that add most to the relative bound, which is worst for x in [1750, 2000]
        share  at most  line  rounding of
          78%  2.01e-7     6  sqrt(x*x + 1)
          22%  5.76e-8        6 others

      Subtractions that magnify error
        digits lost  factor  line  operation          worst seen near
                6.9  8e6        6  sqrt(x*x + 1) - x  x = 2000
                                   2 others
      """,
    "--rows 1",
  )
}

test "a single subtraction that's left over still becomes a row for the rest" with scenarios {
  expect_report(
    three_differences,
    1,
    """
      y at 14 digits, rounding half-even
        True result       within [2.59517e-6, 9.61742e-4]
        Absolute error    at most 2.41e-10
        Relative error    at most 2.59e-7 (6 good digits)
        Goal              10 digits (relative error at most 5e-11): not proved
        Lowest precision  18 digits (8 hidden), with relative error at most 2.59e-11

      Roundings that add most to the relative bound, which is worst for x in [1750, 2000]
        share  at most   line  rounding of
          78%  2.01e-7      6  sqrt(x*x + 1)
          22%  5.75e-8      6  x*x
          <1%  8.97e-11        5 others

      Subtractions that magnify error
        digits lost  factor  line  operation              worst seen near
                6.9  8e6        6  sqrt(x*x + 1) - x      x = 2000
                3.6  4000       4  sqrt(x + 1) - sqrt(x)  x = 2000
                                   1 other
      """,
    "--rows 2",
  )
}

test "--rows can show more than five roundings, and a list that fits is whole" with scenarios {
  expect_report(
    three_differences,
    1,
    """
      y at 14 digits, rounding half-even
        True result       within [2.59517e-6, 9.61742e-4]
        Absolute error    at most 2.41e-10
        Relative error    at most 2.59e-7 (6 good digits)
        Goal              10 digits (relative error at most 5e-11): not proved
        Lowest precision  18 digits (8 hidden), with relative error at most 2.59e-11

      Roundings that add most to the relative bound, which is worst for x in [1750, 2000]
        share  at most   line  rounding of
          78%  2.01e-7      6  sqrt(x*x + 1)
          22%  5.75e-8      6  x*x
          <1%  4.49e-11     4  sqrt(x + 1)
          <1%  4.49e-11     4  sqrt(x)
          <1%  2e-14        5  x/3
          <1%  1.68e-14     7  a*b
          <1%  5.85e-15     7  a*b*c

      Subtractions that magnify error
        digits lost  factor  line  operation              worst seen near
                6.9  8e6        6  sqrt(x*x + 1) - x      x = 2000
                3.6  4000       4  sqrt(x + 1) - sqrt(x)  x = 2000
                3.0  1000       5  x/3 - 333              x = 1000
      """,
    "--rows 7",
  )
}

test "a list of one entry is whole at --rows 1" with scenarios {
  lines = "precision 14; goal absolute 1e-12; input x in [1, 5]; t = x/3; y = if(t < 1, t, 2 - t)"
  expect_report(
    lines,
    0,
    """
      y at 14 digits, rounding half-even
        True result       within [0.333333, 1.04]
        Absolute error    at most 1.07e-13
        Relative error    at most 2.01e-13 (12 good digits)
        Goal              absolute error at most 1e-12: proved
        Lowest precision  14 digits, with absolute error at most 1.07e-13

      Roundings that add most to the absolute bound, which is worst for x in [2.99999, 3]
        share  at most   line  rounding of
          47%  5e-14        5  2 - t
          53%  5.64e-14        3 others

      Subtractions that magnify error
        digits lost  factor  line  operation  worst seen near
                0.8  6          5  2 - t      x = 5

      Comparisons that may go the other way
        t < 1 on line 5 for x in [2.99999, 3]
      """,
    "--rows 1",
  )
}

test "--rows leaves the sentences for empty lists alone" with scenarios {
  lines = "precision 14; goal 10 digits; input x in [1, 2] digits 10; y = if(x < 1.5, x/3 + 1/7, x/7 + 1/3)"
  expect_report(
    lines,
    0,
    """
      y at 12 digits, rounding half-even
        True result       within [0.47619, 0.642858]
        Absolute error    at most 8.34e-13
        Relative error    at most 1.58e-12 (11 good digits)
        Goal              10 digits (relative error at most 5e-11): proved
        Lowest precision  11 digits (1 hidden), with relative error at most 1.66e-11

      Roundings that add most to the relative bound, which is worst for x in [1.38, 1.5]
        share  at most   line  rounding of
          60%  9.43e-13     4  x/7
          40%  6.29e-13        1 other

      No subtraction was found to magnify error.

      Every comparison goes the same way on the calculator.
      """,
    "--rows 1 -p 12",
  )
}

test "--rows never cuts the list of comparisons" with scenarios {
  with_tool(() => {
    start = "a = if(1/3 > 0.3333333333, 1, 2); b = if(2/3 < 0.6666666667, 1, 2)"
    text = run_on(
      "{ten_digits}; {start}; y = a + b + if(1/9 > 0.1111111111, 1, 2)",
      "--rows {each(1..=3)}",
    ).stdout
    expect text.lines().last_items(4) == [
      "Comparisons that may go the other way",
      "  1/3 > 0.3333333333 on line 3",
      "  2/3 < 0.6666666667 on line 4",
      "  1/9 > 0.1111111111 on line 5",
    ]
  })
}

test "--rows 1 cuts two lists, and only leaves out a comparison that's safe" with scenarios {
  start = "precision 14; goal absolute 1e-12; input x in [1, 9]; t = x/3"
  expect_report(
    "{start}; u = if(t < 1, t, 2 - t); v = if(x < 0, 1, u); y = if(t < 2, v, t - 2)",
    0,
    """
      y at 14 digits, rounding half-even
        True result       within [0, 1.04]
        Absolute error    at most 1.67e-13
        Relative error    no bound: the true result may be zero for x = 6
        Goal              absolute error at most 1e-12: proved
        Lowest precision  14 digits, with absolute error at most 1.67e-13

      Roundings that add most to the absolute bound, which is worst for x in [5.99999, 6]
        share  at most   line  rounding of
          60%  1e-13        7  t < 2
          40%  6.67e-14        2 others

      Subtractions that magnify error
        digits lost  factor    line  operation  worst seen near
                all  no limit     5  2 - t      x = 6
                                     1 other

      Comparisons that may go the other way
        t < 1 on line 5 for x in [2.99999, 3]
        t < 2 on line 7 for x in [5.99999, 6]
      """,
    "--rows 1",
  )
}

test "--rows takes a whole number however large it is" with scenarios {
  with_tool(() => {
    count = each("9223372036854775807", "9223372036854775808")
    expect run_command("--rows {count}", input: three_differences)
      == run_command("--rows 7", input: three_differences)
  })
}

test "any other --rows is a mistake that names the option" with scenarios {
  with_tool(() => {
    done = run_command("--rows {each("0", "2.5", "-1", "all", "")}", input: three_differences)
    expect done.exit_code == 2 and done.stdout == "" and done.stderr.contains("--rows")
  })
}

test "the help gives --rows" with scenarios {
  with_tool(() => {
    help = run_command("--help").stdout
    expect help.contains("\n  --rows N ") and help.contains("but every comparison")
  })
}

test "showing a vanishingly small share doesn't change the verdict" with scenarios {
  with_tool(() => {
    start = "precision 14; goal absolute 1; exponents [-1e9, 1e9]; input x in [-1, 1]"
    lines = "{start}; y = x*1e-10/3 + x*1e600000000{each("/3", "/3/7/9/11/13")}"
    arguments = "--boxes 20 {each("", "--rows 1", "--rows 99")}"
    done = run_on(lines, arguments)
    expect done.exit_code == 1 and done.stdout.contains("Roundings that add most")
  })
}
