// Reads the file that describes a routine. README.md gives its format.
import scan { ParseError, Scanner }
import ./expression { Builder, read_name, read_number, token_start }
import ./formula { Formula, Input }
import ./goal { Goal, Measure }
import ./interval { Interval }
import ./machine { Exponents, Machine, Precision, Rounding }
import ./number { Exponent, Number, max_exponent }

// `name` is the name of the formula's result.
pub data Routine { name: Text, formula: Formula, machine: Machine, goal: Goal }

// The file has no line of this kind, and needs one.
pub table Missing | message: Str {
  precision       | "the working precision is missing. Add a line such as: precision 14"
  goal            | "the accuracy goal is missing. Add a line such as: goal 10 digits"
  formula         | "there's no formula. Add a line such as: y = x * x - 1"
}

// What has been read so far.
type Draft {
  builder: Builder,
  name: Text = "",
  precision: Precision? = none,
  rounding: Rounding? = none,
  exponents: Exponents? = none,
  goal: Goal? = none,
}

const digit_characters = ascii_set("0123456789")
const word_characters = ascii_set_where(c => c.is_letter() or c == '-')

pub fn parse(text: Str) -> Routine {
  var draft = Draft { builder: Builder.new() }
  for index, line in lines_of(text) {
    var source = scan.new(line.cut('#').0)
    if source.skip_to_token() is none { continue }
    draft.builder.start_line(index + 1)
    draft.read_line(edit source) catch ParseError(error) {
      fail ParseError { ..error, line: index + 1 }
    }
  }

  Routine {
    name: draft.name,
    formula: draft.builder.finish() else fail Missing.formula,
    machine: Machine {
      precision: draft.precision else fail Missing.precision,
      rounding: draft.rounding else :half_even,
      exponents: draft.exponents,
    },
    goal: draft.goal else fail Missing.goal,
  }
}

// A line may end with LF, CR LF or a lone CR.
fn lines_of(text: Str) -> List<Str> {
  text.trim_prefix("\u{FEFF}").lines().flat_map(line => line.split('\r').list())
}

fn Draft.read_line(edit self, edit source: Scanner) {
  start = source.offset()
  word = read_name(edit source) else ""
  if not word.is_empty() and source.eat_token("=") {
    @check_new_name(word, source, start)
    @builder.define(word, edit source)
    @name = word
  } else {
    match word {
      "input" => @read_input(edit source)
      "precision" if @precision is none => @precision = read_precision(edit source)
      "rounding" if @rounding is none => @rounding = read_rounding(edit source)
      "exponents" if @exponents is none => @exponents = read_exponents(edit source)
      "goal" if @goal is none => @goal = read_goal(edit source)
      "precision" | "rounding" | "goal" => fail source.error_at(start, "the {word} is already set")
      "exponents" => fail source.error_at(start, "the exponents are already set")
      else => fail source.error_at(
        start,
        "expected input, precision, rounding, exponents, goal or NAME =",
      )
    }
  }

  if source.skip_to_token() is not none { fail source.error("expected the end of the line") }
}

fn Draft.check_new_name(self, name: Str, source: Scanner, start: Size) {
  // A mistyped setting, such as `precision = 5`, could otherwise become the result.
  if name is "precision" | "rounding" | "exponents" | "goal" {
    fail source.error_at(start, "{name} is a setting, so it can't name a value")
  }

  if @builder.is_defined(name) { fail source.error_at(start, "{name} is already defined") }
}

fn Draft.read_input(edit self, edit source: Scanner) {
  start = token_start(edit source)
  name = read_name(edit source) else fail source.error("expected the input's name")
  @check_new_name(name, source, start)
  if not source.eat_keyword("in", word_characters) { fail source.error("expected in [LOW, HIGH]") }

  range_start = token_start(edit source)
  var range = read_range(edit source), digits: Precision? = none
  if source.eat_keyword("digits", word_characters) {
    count = read_precision(edit source)
    digits = count
    range = range.narrowed(count) else fail source.error_at(
      range_start,
      "every number in this range has more digits than {count}",
    )
  }

  @builder.declare(Input { name, range, digits })
}

fn read_range(edit source: Scanner) -> Interval {
  start = token_start(edit source)
  source.expect_token("[")
  low = read_number(edit source)
  source.expect_token(",")
  high = read_number(edit source)
  source.expect_token("]")
  if high.is_below(low) {
    fail source.error_at(start, "the low end is above the high end")
  }

  Interval(low, high)
}

fn read_exponents(edit source: Scanner) -> Exponents {
  start = token_start(edit source)
  range = read_range(edit source)
  if as_exponent(range.low) is some(low) and as_exponent(range.high) is some(high) {
    return Exponents { low, high }
  }

  limit = max_exponent.with_commas()
  fail source.error_at(start, "expected whole numbers from -{limit} to {limit}")
}

// A number that was read has no trailing zeros, so it's a fraction if its own exponent is negative.
fn as_exponent(value: Number) -> Exponent? {
  if value.exponent < 0 or Number(max_exponent).is_below(value.abs()) { return none }
  (try value.mantissa.to_int()) * 10.pow(value.exponent)
}

fn read_precision(edit source: Scanner) -> Precision {
  start = token_start(edit source)
  if source.eat_while(digit_characters).to_int() is some(count)
      and Precision.of(count) is some(precision) {
    return precision
  }

  fail source.error_at(start, "expected a number of digits from 1 to 1000")
}

fn read_rounding(edit source: Scanner) -> Rounding {
  start = token_start(edit source)
  word = source.eat_while(word_characters)
  Rounding.all.first_where(rounding => rounding.word == word)
    else fail source.error_at(start, "expected half-even, half-up or truncate")
}

fn read_goal(edit source: Scanner) -> Goal {
  start = token_start(edit source)
  if Measure.from_name(source.eat_while(word_characters)) is some(measure) {
    limit_start = token_start(edit source)
    limit = read_number(edit source)
    if limit.sign() < 0 {
      fail source.error_at(limit_start, "an error bound can't be negative")
    }

    return :at_most(measure, limit)
  }

  if source.offset() == start and source.peek_byte() is some(byte) and byte.is_digit() {
    count = read_precision(edit source)
    if read_name(edit source) is some("digits" | "digit") { return :digits(count) }
  }

  fail source.error_at(start, "expected a goal such as 10 digits, relative 1e-9 or absolute 1e-9")
}
