// digits [FILE]
//
// Reads a routine, analyzes it and prints the report. This is the only module that uses ports.
import big { Integer }
import cli
import io
import scan { ParseError }
import system
import ./analysis
import ./machine { Machine, Precision }
import ./meaning { is_bound }
import ./number { OutOfRange }
import ./report
import ./routine { Missing }
import ./search { Effort }

type BoxCount = Int where it >= 1
type RowCount = Integer where it.sign() > 0, "must be at least 1"

// Bounds the rounding error of a decimal formula over ranges of its inputs. It reads standard input
// if there's no FILE, and exits with 0 if the goal is proved, 1 if it isn't and 2 for a mistake.
data Options {
  file: cli.File?,
  precision: Precision?,          // work to N digits, in place of the file's precision
  max_precision: Precision = 40,  // test up to N digits, or to the working precision if that's more
  boxes: BoxCount = 2000,         // cut the input ranges into at most N boxes for each bound
  rows: RowCount?,                // show only N roundings and N subtractions, but every comparison
}

Options is cli.Cli {
  file as "FILE", precision as "-p --precision", rows as "--rows N"
}

// How many more digits the analyzer works with than any calculator that it tests.
const spare_digits = 25

const goal_proved: u8 = 0
const goal_not_proved: u8 = 1
const mistake: u8 = 2

fn run(options: Options) -> u8 {
  // It only exits with 0 if the routine that it read can't miss its goal at the chosen precision.
  claim if succeeds and result == goal_proved {
    any routine.parse(_) returned given {
      machine = Machine {
        ..given.machine,
        precision: options.precision else given.machine.precision,
      }

      is_bound(given.formula, machine, given.goal.measure(), given.goal.limit().real())
    }
  }

  contents = io.reader_or_stdin(options.file?.path()).read_all()
  var parsed = routine.parse(contents.utf8_lossy())
  if options.precision is some(precision) { parsed.machine.precision = precision }
  highest = max(options.max_precision, parsed.machine.precision)
  effort = Effort { digits: highest + spare_digits, max_boxes: options.boxes }
  found = analysis.analyze(parsed, highest, effort)

  // No list is longer than the largest Int, so a larger count shows the same entries.
  max_entries = options.rows.map(count => count.to_int() else Int.max_value())
  text = report.report(parsed, found, max_entries)
  io.with_stdout(add => add(text))
  if found.meets_goal { goal_proved } else { goal_not_proved }
}

fn main() -> u8 {
  options = cli.read<Options>("digits") catch e { return cli.report(e) }
  source = options.file?.text() else "stdin"
  run(options) catch e {
    message = match e {
      io.Error(error) => "{error.unquoted()}"
      ParseError(error) => "{source}:{error.line}:{error.column}: {error.message}"
      Missing(missing) => "{source}: {missing.message}"
      OutOfRange(_) => "{source}: a number is too large or too small to analyze"
    }

    io.report(mistake, "digits: {system.unquoted_line(message)}")
  }
}
