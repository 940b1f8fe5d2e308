// These tests run the real main on a simulated machine. Those in end_to_end/ do too, by these
// helpers, with a file for each subject.
import server/scenarios { CommandResult, run_command }
import ./samples { file_of }

pub const ten_digits = "precision 10; goal 8 digits"
const product = "precision 10\ngoal 9 digits\ninput x in [1, 9] digits 10\ny = x * x\n"

pub fn with_tool(scene: fn()) {
  scenarios.run(main, autostart: false, files: [("in", product)], scene)
}

// Runs the tool on a routine whose lines are separated by semicolons.
pub fn run_on(lines: Str, arguments: Str = "") -> CommandResult {
  run_command(arguments, input: file_of(lines))
}

pub fn expect_report(lines: Str, exit_code: u8, expected: Str, arguments: Str = "") {
  with_tool(() => {
    expect run_on(lines, arguments) == CommandResult { exit_code, stdout: "{expected}\n" }
  })
}

test "the exit code says whether the goal is proved" with scenarios {
  with_tool(() => {
    expect run_command("in").exit_code == 0
    expect run_command("in --precision 9").exit_code == 1
    expect run_command("", input: product) == run_command("in")
  })
}

test "a file whose lines end with CR LF can round a half up" with scenarios {
  expected = """
    y at 1 digit, rounding half-up
      True result       within [2, 2]
      Absolute error    at most 1
      Relative error    at most 0.5 (0 good digits)
      Goal              absolute error at most 0.1: not proved
      Lowest precision  2 digits, with absolute error at most 0

    Roundings that add most to the absolute bound
      share  at most  line  rounding of
       100%  1           5  2.5

    Subtractions that magnify error
      digits lost  factor  line  operation  worst seen near
              0.7  5          5  2.5 - 2
    """
  with_tool(() => {
    scenarios.write_file(
      "half.txt",
      "# A tie goes up.\r\nprecision 1\r\nrounding half-up\r\ngoal absolute 0.1\r\ny = 1/(2.5 - 2)\r\n",
    )
    expect run_command("half.txt") == CommandResult { exit_code: 1, stdout: "{expected}\n" }
  })
}

const quadratic: [u8] = embed "../examples/quadratic.txt"
const quadratic_report: [u8] = embed "../examples/quadratic.report"

test "the README's example gives the whole report that it shows" with scenarios {
  set_time_limit(120s)
  with_tool(() => {
    expect run_command("", input: quadratic.utf8_lossy())
      == CommandResult { exit_code: 1, stdout: quadratic_report.utf8_lossy() }
  })
}
