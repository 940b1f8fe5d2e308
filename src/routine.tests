import random
import ./number { OutOfRange }

const sample = """
  # Every kind of line.
  precision 14
  rounding half-up
  goal relative 1e-10  # a comment

  input x in [-0.5, 1e6]
  input n in [1.234, 5.678] digits 2
  unused = 1 / x
  t = x + n
  y = t * t
  exponents [-99, 499]
  """

test "a file with every kind of line is read" {
  routine = parse(each(sample, "\u{FEFF}{sample.replace("\n", "\r\n")}"))
  expect routine.name == "y"
  expect routine.machine
    == Machine { precision: 14, rounding: :half_up, exponents: Exponents { low: -99, high: 499 } }
  expect routine.goal == :at_most(:relative, Number(1, -10))
  expect routine.formula.inputs.map(input => "{input.name} {input.range} {input.digits else 0}")
    == ["x [-0.5, 1e6] 0", "n [1.3, 5.6] 2"]
  expect routine.formula.steps.map(step => "{step.line} {step.text}")
    == ["6 x", "7 n", "9 x + n", "10 t * t"]
}

test "a goal in digits is half a unit in the last of them" {
  routine = parse("precision 14\ngoal 10 digits\ny = 1")
  expect routine.machine.rounding == :half_even
  expect routine.goal.measure() == :relative
  expect routine.goal.limit() == Number(5, -11)
}

fn mistake_in(text: Str) -> Text {
  _ = parse(text) catch e {
    return match e {
      ParseError(error) => "{error.line}:{error.column}: {error.message}"
      Missing(missing) => "no {missing.name}"
      OutOfRange(_) => "out of range"
    }
  }

  "none"
}

test mistake_in {
  ""                               => "no formula"
  "y = 1\ngoal 1 digit"            => "no precision"
  "y = 1\nprecision 3"             => "no goal"
  "\n  y = 1 2"                    => "2:9: expected the end of the line"
  "y = 1\ny = 2"                   => "2:1: y is already defined"
  "y = y"                          => "1:5: y hasn't been defined"
  "y = 1\ninput y in [1, 2]"       => "2:7: y is already defined"
  "input x [1, 2]"                 => "1:9: expected in [LOW, HIGH]"
  "input x in [2, 1]"              => "1:12: the low end is above the high end"
  "input x in [1.1, 1.2] digits 1" => "1:12: every number in this range has more digits than 1"
  "precision 0"                    => "1:11: expected a number of digits from 1 to 1000"
  "precision 99999999999999999999" => "1:11: expected a number of digits from 1 to 1000"
  "precision 5\nprecision 6"       => "2:1: the precision is already set"
  "rounding up"                    => "1:10: expected half-even, half-up or truncate"
  "goal absolute -1"               => "1:15: an error bound can't be negative"
  "goal 10"                        => "1:6: expected a goal such as 10 digits, relative 1e-9 or absolute 1e-9"
  "x + 1"                          => "1:1: expected input, precision, rounding, exponents, goal or NAME ="
}

const settings = ["precision 3", "rounding truncate", "exponents [-9, 9]", "goal 1 digit"]

// Returns a file with every setting, and one more line at position `at`.
fn with_line(line: Str, at: Size) -> Text {
  var lines = settings.map(setting => "{setting}") + ["y = 1"]
  lines.insert(at, "{line}")
  lines.join("\n")
}

test "no line can give a value the name of a setting" {
  (word, at) = (each(settings).cut(' ').0, each(0..=settings.size + 1))
  (line, column) = each(("{word} = 5", 1), ("  {word}=5", 3), ("input {word} in [1, 2]", 7))
  expect mistake_in(with_line(line, at))
    == "{at + 1}:{column}: {word} is a setting, so it can't name a value"
}

test "a name may be very like a setting's" {
  word = each(settings).cut(' ').0
  name = each("{word}2", "{word}_used", "_{word}", word.upper_ascii(), "{word[1..]}")
  expect mistake_in(with_line(each("{name} = 5", "input {name} in [1, 2]"), 0)) == "none"
}

fn exponents_in(line: Str) -> Text {
  text = "{line}\nprecision 3\ngoal 1 digit\ny = 1"
  parsed = parse(text) catch _ { return mistake_in(text) }
  exponents = parsed.machine.exponents else return "none"
  "{exponents.low} to {exponents.high}"
}

test exponents_in {
  ""                                    => "none"
  "exponents [0, -0]"                   => "0 to 0"
  "exponents[+99.0,1e2]"                => "99 to 100"
  "exponents [-1000000000, 1000000000]" => "-1000000000 to 1000000000"
  "exponents [-9, -3]"                  => "-9 to -3"
  "exponents [99, -99]"                 => "1:11: the low end is above the high end"
  "exponents [1, 2]\nexponents [1, 2]"  => "2:1: the exponents are already set"
  "exponents [1, 2] digits 3"           => "1:18: expected the end of the line"
}

test "an exponent that's a fraction or beyond the limit is a mistake" {
  size = each("0.5", "99.5", "1e-1000000000", "1000000001", "9".repeat(30), "1e1000000000")
  expect exponents_in(each("exponents [0, {size}]", "exponents [-{size}, 0]"))
    == "1:11: expected whole numbers from -1,000,000,000 to 1,000,000,000"
}

test "a comment ends at a carriage return" {
  expect parse("precision 14\ngoal 10 digits\ny = 1  # a comment\rz = y / 3\n").name == "z"
}

test "a file reads the same however each of its lines ends" (seed: u32) {
  var rng = random.new(seed), text = ""

  // The space keeps a CR apart from the LF of a blank line.
  for line in sample.lines() { text.add("{line} {["\n", "\r\n", "\r"][rng.below(3)]}") }
  expect parse(text) == parse(sample)
}
