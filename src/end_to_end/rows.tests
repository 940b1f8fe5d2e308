// How --rows cuts the report's lists.
import server/scenarios { run_command }
import ../main { expect_report, run_on, ten_digits, with_tool }

pub const three_differences = """
  precision 14
  goal 10 digits
  input x in [1000, 2000] digits 10
  a = sqrt(x + 1) - sqrt(x)
  b = x/3 - 333
  c = sqrt(x*x + 1) - x
  y = a*b*c
  """

test "--rows cuts each list, and its columns only fit the rows that are printed" with scenarios {
  expect_report(
    three_differences,
    1,
    """
      y at 14 digits, rounding half-even
        True result       within [2.59517e-6, 9.61742e-4]
        Absolute error    at most 2.41e-10
        Relative error    at most 2.59e-7 (6 good digits)
        Goal              10 digits (relative error at most 5e-11): not proved
        Lowest precision  18 digits (8 hidden), with relative error at most 2.59e-11

      Roundings that add most to the relative bound, which is worst for x in [1750, 2000]
        share  at most  line  rounding of
          78%  2.01e-7     6  sqrt(x*x + 1)
          22%  5.76e-8        6 others

      Subtractions that magnify error
        digits lost  factor  line  operation          worst seen near
                6.9  8e6        6  sqrt(x*x + 1) - x  x = 2000
                                   2 others
      """,
    "--rows 1",
  )
}

test "a single subtraction that's left over still becomes a row for the rest" with scenarios {
  expect_report(
    three_differences,
    1,
    """
      y at 14 digits, rounding half-even
        True result       within [2.59517e-6, 9.61742e-4]
        Absolute error    at most 2.41e-10
        Relative error    at most 2.59e-7 (6 good digits)
        Goal              10 digits (relative error at most 5e-11): not proved
        Lowest precision  18 digits (8 hidden), with relative error at most 2.59e-11

      Roundings that add most to the relative bound, which is worst for x in [1750, 2000]
        share  at most   line  rounding of
          78%  2.01e-7      6  sqrt(x*x + 1)
          22%  5.75e-8      6  x*x
          <1%  8.97e-11        5 others

      Subtractions that magnify error
        digits lost  factor  line  operation              worst seen near
                6.9  8e6        6  sqrt(x*x + 1) - x      x = 2000
                3.6  4000       4  sqrt(x + 1) - sqrt(x)  x = 2000
                                   1 other
      """,
    "--rows 2",
  )
}

test "--rows can show more than five roundings, and a list that fits is whole" with scenarios {
  expect_report(
    three_differences,
    1,
    """
      y at 14 digits, rounding half-even
        True result       within [2.59517e-6, 9.61742e-4]
        Absolute error    at most 2.41e-10
        Relative error    at most 2.59e-7 (6 good digits)
        Goal              10 digits (relative error at most 5e-11): not proved
        Lowest precision  18 digits (8 hidden), with relative error at most 2.59e-11

      Roundings that add most to the relative bound, which is worst for x in [1750, 2000]
        share  at most   line  rounding of
          78%  2.01e-7      6  sqrt(x*x + 1)
          22%  5.75e-8      6  x*x
          <1%  4.49e-11     4  sqrt(x + 1)
          <1%  4.49e-11     4  sqrt(x)
          <1%  2e-14        5  x/3
          <1%  1.68e-14     7  a*b
          <1%  5.85e-15     7  a*b*c

      Subtractions that magnify error
        digits lost  factor  line  operation              worst seen near
                6.9  8e6        6  sqrt(x*x + 1) - x      x = 2000
                3.6  4000       4  sqrt(x + 1) - sqrt(x)  x = 2000
                3.0  1000       5  x/3 - 333              x = 1000
      """,
    "--rows 7",
  )
}

test "a list of one entry is whole at --rows 1" with scenarios {
  lines = "precision 14; goal absolute 1e-12; input x in [1, 5]; t = x/3; y = if(t < 1, t, 2 - t)"
  expect_report(
    lines,
    0,
    """
      y at 14 digits, rounding half-even
        True result       within [0.333333, 1.04]
        Absolute error    at most 1.07e-13
        Relative error    at most 2.01e-13 (12 good digits)
        Goal              absolute error at most 1e-12: proved
        Lowest precision  14 digits, with absolute error at most 1.07e-13

      Roundings that add most to the absolute bound, which is worst for x in [2.99999, 3]
        share  at most   line  rounding of
          47%  5e-14        5  2 - t
          53%  5.64e-14        3 others

      Subtractions that magnify error
        digits lost  factor  line  operation  worst seen near
                0.8  6          5  2 - t      x = 5

      Comparisons that may go the other way
        t < 1 on line 5 for x in [2.99999, 3]
      """,
    "--rows 1",
  )
}

test "--rows leaves the sentences for empty lists alone" with scenarios {
  lines = "precision 14; goal 10 digits; input x in [1, 2] digits 10; y = if(x < 1.5, x/3 + 1/7, x/7 + 1/3)"
  expect_report(
    lines,
    0,
    """
      y at 12 digits, rounding half-even
        True result       within [0.47619, 0.642858]
        Absolute error    at most 8.34e-13
        Relative error    at most 1.58e-12 (11 good digits)
        Goal              10 digits (relative error at most 5e-11): proved
        Lowest precision  11 digits (1 hidden), with relative error at most 1.66e-11

      Roundings that add most to the relative bound, which is worst for x in [1.38, 1.5]
        share  at most   line  rounding of
          60%  9.43e-13     4  x/7
          40%  6.29e-13        1 other

      No subtraction was found to magnify error.

      Every comparison goes the same way on the calculator.
      """,
    "--rows 1 -p 12",
  )
}

test "--rows never cuts the list of comparisons" with scenarios {
  with_tool(() => {
    start = "a = if(1/3 > 0.3333333333, 1, 2); b = if(2/3 < 0.6666666667, 1, 2)"
    text = run_on(
      "{ten_digits}; {start}; y = a + b + if(1/9 > 0.1111111111, 1, 2)",
      "--rows {each(1..=3)}",
    ).stdout
    expect text.lines().last_items(4) == [
      "Comparisons that may go the other way",
      "  1/3 > 0.3333333333 on line 3",
      "  2/3 < 0.6666666667 on line 4",
      "  1/9 > 0.1111111111 on line 5",
    ]
  })
}

test "--rows 1 cuts two lists, and only leaves out a comparison that's safe" with scenarios {
  start = "precision 14; goal absolute 1e-12; input x in [1, 9]; t = x/3"
  expect_report(
    "{start}; u = if(t < 1, t, 2 - t); v = if(x < 0, 1, u); y = if(t < 2, v, t - 2)",
    0,
    """
      y at 14 digits, rounding half-even
        True result       within [0, 1.04]
        Absolute error    at most 1.67e-13
        Relative error    no bound: the true result may be zero for x = 6
        Goal              absolute error at most 1e-12: proved
        Lowest precision  14 digits, with absolute error at most 1.67e-13

      Roundings that add most to the absolute bound, which is worst for x in [5.99999, 6]
        share  at most   line  rounding of
          60%  1e-13        7  t < 2
          40%  6.67e-14        2 others

      Subtractions that magnify error
        digits lost  factor    line  operation  worst seen near
                all  no limit     5  2 - t      x = 6
                                     1 other

      Comparisons that may go the other way
        t < 1 on line 5 for x in [2.99999, 3]
        t < 2 on line 7 for x in [5.99999, 6]
      """,
    "--rows 1",
  )
}

test "--rows takes a whole number however large it is" with scenarios {
  with_tool(() => {
    count = each("9223372036854775807", "9223372036854775808")
    expect run_command("--rows {count}", input: three_differences)
      == run_command("--rows 7", input: three_differences)
  })
}

test "showing a vanishingly small share doesn't change the verdict" with scenarios {
  with_tool(() => {
    start = "precision 14; goal absolute 1; exponents [-1e9, 1e9]; input x in [-1, 1]"
    lines = "{start}; y = x*1e-10/3 + x*1e600000000{each("/3", "/3/7/9/11/13")}"
    arguments = "--boxes 20 {each("", "--rows 1", "--rows 99")}"
    done = run_on(lines, arguments)
    expect done.exit_code == 1 and done.stdout.contains("Roundings that add most")
  })
}

test "the help gives --rows" with scenarios {
  with_tool(() => {
    help = run_command("--help").stdout
    expect help.contains("\n  --rows N ") and help.contains("but every comparison")
  })
}
