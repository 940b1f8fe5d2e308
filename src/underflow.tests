import ./errors { errors_over }
import ./machine { Exponents, Machine }
import ./ranges
import ./samples { formula_of, number_of }

const calculator = Machine {
  precision: 14,
  rounding: :half_even,
  exponents: Exponents { low: -99, high: 99 },
}

// Lists the steps that may underflow on a calculator of 14 digits, when x is typed in.
fn underflows_in(range: Str, lines: Str) -> Text {
  formula = formula_of("input x in {range} digits 10; {lines}")
  found = errors_over(formula, ranges.whole_box(formula), calculator, 40)[0]
  found.underflows.map(at => formula.steps[at].text).join(", ")
}

test underflows_in {
  "[1e-99, 1]", "y = x / 2"                   => "x / 2"
  "[9.999999999e-100, 1]", "y = x * 2"        => "x"
  "[-1, 1]", "y = -sqrt(abs(x)) * 0.1"        => "x"
  "[-1, 1]", "y = x / 0.5"                    => "x"
  "[-1, 1]", "y = 1 - x*x"                    => "x, x*x"
  "[-1, 1]", "y = x*x + abs(x)"               => "x, x*x"
  "[0, 1]", "y = -x - x"                      => "x"
  "[0.5, 2]", "y = (x - 1) * (x - 1) / 3"     => ""
  "[0.5, 2]", "y = (x - 1) * 1e-90"           => "(x - 1) * 1e-90"
  "[1e-99, 1]", "y = x - 1.5e-99"             => "x - 1.5e-99"
  "[1e-99, 1]", "y = x - 9.9999999999999e-87" => "x - 9.9999999999999e-87"
  "[1, 2]", "y = (x - x) * 1e-99"             => ""
}

test "zero can be squared any number of times" {
  var lines = "t0 = x - x"
  for at in 0..70 { lines.add("; t{at + 1} = t{at} * t{at}") }
  expect underflows_in("[1e50, 1e60]", lines) == ""
}

// A search cuts between the numbers that can be typed, and one spot there can rule out a precision.
test "a part of a range has no underflow that the whole was cleared of" {
  formula = formula_of("input x in [0.5, 2] digits 10; y = (x - 1) * 1e-85")
  range = each(formula.inputs[0].range, Interval.point(number_of("1.000000000000000001")))
  expect errors_over(formula, [range], calculator, 40)[0].underflows.is_empty()
}
