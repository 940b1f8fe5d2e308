// A mistake in the file or the options exits with 2.
import server/scenarios { CommandResult, run_command }
import ../main { expect_report, with_tool }
import ./rows { three_differences }

test "a mistake exits with 2, and says where it is" with scenarios {
  with_tool(() => {
    expect run_command("", input: "\ny = 1 +") == CommandResult {
      exit_code: 2,
      stderr: "digits: stdin:2:8: expected a number, a name or (\n",
    }

    expect run_command("", input: "").stderr.starts_with("digits: stdin: there's no formula")
    expect run_command("nowhere")
      == CommandResult { exit_code: 2, stderr: "digits: nowhere: no such file or folder\n" }
    expect run_command("in {each("-p 0", "-p 1001", "--boxes 0")}").exit_code == 2
  })
}

test "a setting that's mistyped as a value exits with 2" with scenarios {
  with_tool(() => {
    (lines, message) = each(
      ("input x in [1000, 2000] digits 10\ny = sqrt(x*x + 1) - x\nprecision = 5", "5:1: precision"),
      ("input goal in [1, 2]\ny = goal/3", "3:7: goal"),
      ("rounding = 1\ny = 1/3", "3:1: rounding"),
    )
    expect run_command("", input: "precision 14\ngoal 10 digits\n{lines}\n") == CommandResult {
      exit_code: 2,
      stderr: "digits: stdin:{message} is a setting, so it can't name a value\n",
    }
  })
}

test "a name may begin with a setting's" with scenarios {
  expect_report("precision 14; goal 10 digits; goal2 = 3; precision_used = goal2*4", 0, """
    precision_used at 14 digits, rounding half-even
      True result       within [12, 12]
      Absolute error    at most 0
      Relative error    at most 0
      Goal              10 digits (relative error at most 5e-11): proved
      Lowest precision  2 digits (0 hidden), with relative error at most 0

    No subtraction was found to magnify error.
    """)
}

test "a mistake in the exponents exits with 2" with scenarios {
  with_tool(() => {
    (lines, message) = each(
      ("exponents [99, -99]", "3:11: the low end is above the high end"),
      ("exponents [-99, 99]\nexponents [-99, 99]", "4:1: the exponents are already set"),
    )
    expect run_command("", input: "precision 14\ngoal 10 digits\n{lines}\ny = 1\n")
      == CommandResult { exit_code: 2, stderr: "digits: stdin:{message}\n" }
  })
}

test "a mistake in a comparison lists the four that there are" with scenarios {
  with_tool(() => {
    input = "precision 4\ngoal 3 digits\ninput x in [1, 2]\ny = if(x == 1, 2, 3)\n"
    expect run_command("", input: input) == CommandResult {
      exit_code: 2,
      stderr: "digits: stdin:4:10: expected one comparison, which is <, <=, > or >=\n",
    }
  })
}

test "any other --rows is a mistake that names the option" with scenarios {
  with_tool(() => {
    done = run_command("--rows {each("0", "2.5", "-1", "all", "")}", input: three_differences)
    expect done.exit_code == 2 and done.stdout == "" and done.stderr.contains("--rows")
  })
}
