import ./bounds { error_in }
import ./goal { Measure }
import ./machine { Exponents, Machine }
import ./notation
import ./samples { formula_of }
import ./search { Effort }

const calculator = Machine {
  precision: 4,
  rounding: :half_even,
  exponents: Exponents { low: -9, high: 9 },
}

// The true t is above 0.3333 and the true u is 0. On the calculator they're 0.3333 and -4e-5.
fn bound_of(lines: Str, measure: Measure = :absolute) -> Text {
  formula = formula_of("t = 1/3; u = 1.00004 - 1 - 4e-5; {lines}")
  effort = Effort { digits: 30, max_boxes: 1 }
  box = ranges.whole_box(formula)
  found = error_in(box, formula, calculator, measure, effort) catch Obstacle(met) {
    return "{met.world} {met.hazard} in {formula.steps[met.step].text}"
  }

  notation.write_bound(found.total)
}

test "no hazard counts in an arm that isn't taken" {
  hazard = each("1/0", "sqrt(-1)", "1e6*1e6", "1e999999999*1e999999999", "if(1/0 < 1, 2, 3)", "x")
  expect bound_of("input x in [1, 1e20]; q = {hazard}; y = if(1 < 2, 7, q + 1)") == "0"
}

test bound_of {
  "q = 1/0; y = if(1 < 2, 7, q) + q"          => "exact zero_divisor in 1/0"
  "y = if(1 < 2, 7, 1/0) + if(1 > 2, 7, 1/0)" => "exact zero_divisor in 1/0"
  "y = if(1/0 < 2, 7, 7)"                     => "exact zero_divisor in 1/0"
  "y = if(1e6*1e6 < 2, 7, 7)"                 => "computed overflow in 1e6*1e6"
  "y = if(t > 0.3333, 1/0, 2)"                => "exact zero_divisor in 1/0"
  "y = if(t > 0.3333, 2, 1/0)"                => "computed zero_divisor in 1/0"
  "y = if(t > 0.3333, 2, sqrt(-1))"           => "computed negative_root in sqrt(-1)"
}

test "a hazard in one world doesn't count in an arm that only the other takes" {
  expect bound_of("y = if(t > 0.3333, 1e6*1e6/1e9, 1)") == "999"
  expect bound_of("y = if(u < 0, 1/u, 0)") == "25000"
  expect bound_of("y = if(u < 0, if(1/u < 0, 3, 1/0), 0)") == "3"
}

// d runs from -2 to 1.
fn bound_with_d(lines: Str) -> Text {
  bound_of("input x in [1, 2] digits 4; d = 2 - x*x; r = sqrt(d); {lines}")
}

test "a root may rely on a comparison of its operand" {
  branch = each(
    "if(d >= 0, r, 0)",
    "if(d < 0, 0, r)",
    "if(0 < d, 1 + r, 0)",
    "if(1/4 >= d, 0, r)",
    "if(d >= 0, if(x < 1.2, 1, r), 0)",
    "if(d >= 0, r, 0) + if(d > 0.5, r, 1)",
    "if(x > 3, r, if(d >= 0, r, 0))",
    "if(d >= 0, if(r < 0.5, 1, 2), 0)",
    "if(d < 0, sqrt(-d), r)",
    "if(x*x <= 2, r, sqrt(x*x - 2))",
    "sqrt(if(d < 0, 0, d))",
    "sqrt(-if(d > 0, 0, d))",
  )
  expect not bound_with_d("y = {branch}").contains(" in ")
}

test "a root can't rely on a comparison that doesn't protect it" {
  branch = each(
    "if(d >= 0, 0, r)",
    "if(d >= -1e-30, r, 0)",
    "if(x >= 0, r, 0)",
    "if(d >= 0, r, 0) + r",
    "if(d >= 0, r, 0) + if(x > 1.2, r, 0)",
    "if(r >= 0, r, 0)",
    "if(x*x >= 2, r, 0)",
  )
  expect bound_with_d("y = {branch}") == "exact negative_root in sqrt(d)"
  expect bound_with_d("y = if(d < 0.1, sqrt(-d), 0)") == "exact negative_root in sqrt(-d)"
}

// Each d is zero all along a line or a curve, and the box is never cut.
fn bound_with_gap(lines: Str) -> Text {
  kind = each(" digits 4", "")
  d = each("a - b", "a*b - 2", "if(a < 1.5, a, 1.5) - b")
  bound_of("input a in [1, 2]{kind}; input b in [1, 2]{kind}; d = {d}; q = 1/d; {lines}")
}

test "a margin protects a step, however many inputs feed it" {
  branch = each(
    "if(d > 0.01, q, 0)",
    "if(d >= 0.01, q, 0)",
    "if(0.01 > d, 0, a/(2*d*d))",
    "if(d <= -0.01, q, 0)",
    "if(-0.01 <= d, 0, q)",
    "if(-d > 0.01, q, 0)",
    "if(abs(d) > 0.01, q, 0)",
    "if(abs(d) < 0.01, 0, 1/sqrt(abs(d)))",
    "if(d > 0.01, q, if(d < -0.01, q, 0))",
    "if(d > a/100, q, 0)",
    "if(d < 0.1, 1/(d - 0.11), 0)",
    "if(d > 0.01, q, 0) + if(abs(a - 2*b) > 0.01, 1/(a - 2*b), 0)",
    "if(abs(d) < 0.001, d*1e6*1e6, 0)",
  )
  expect not bound_with_gap("y = {branch}").contains(" in ")
}

test "a margin doesn't protect a step that it lets run at zero" {
  branch = each(
    "if(d > -0.01, q, 0)",
    "if(d >= 0, q, 0)",
    "if(d > 0.01, 0, q)",
    "if(abs(d) < 0.01, q, 0)",
    "if(a > 1.01, q, 0)",
    "if(d > 0.01, q, 0) + q",
    "if(d > 0.01, q, if(d < 0.001, q, 0))",
  )
  expect bound_with_gap("y = {branch}").ends_with(" zero_divisor in 1/d")
}

test "a margin that doesn't help leaves a jump to keep a divisor from zero" {
  inputs = "input b in [2.09, 2.11] digits 3; input c in [1.99, 2] digits 3"
  divisor = "e = c - b; d = if(-e > 0.1, 1/(1.5*e), b)*c - 0.5"
  expect not bound_of("{inputs}; {divisor}; y = if({each("-d < 0.1", "abs(d) < 9")}, 1/d, 0)")
    .contains(" in ")
}

test "margins that can't all be met leave a bound" {
  inputs = ["a", "b", "c"].map(name => "input {name} in [1, 2]{each(" digits 4", "")}").join("; ")
  quotients = ["a - b", "b - c", "c - a"].map(d => "if({d} > 0.01, 1/({d}), 0)").join(" + ")
  expect not bound_of("{inputs}; y = {quotients} + ((a - b) + (b - c) + (c - a))").contains(" in ")
}

test "a root's true operand may be negative where only the calculator takes it" {
  expect bound_of("d = -u - 4e-6; y = if(d >= 0, sqrt(d), 0)") == "0.00633"
}

test "a value that jumps over zero isn't taken to be zero" {
  signs = "s = if(x < 2, -1, 1) * if(x < 3, -1, 1) * if(x < 4, -1, 1)"
  expect bound_of("input x in [1, 5] digits 4; {signs}; y = {each("s", "1/s")}", :relative) == "0"
  expect bound_of("input x in [1, 5]; y = 1/if(x < 2, -1, 1)", :relative) == "2"
}

test "two branches on one comparison jump together" {
  expect bound_of(
    "input x in [1, 5] digits 4; k = if(x < 2, 1e-5, 1); y = if(x < 2, 1e9, 1) * k * 1e4"
  ) == "0"
}

test "jumps that don't get cases are still bounded" {
  terms = ["1.5", "2", "2.5", "3", "3.5"].map(edge => "if(x < {edge}, 1, 2)")
  expect bound_of("input x in [1, 5]; y = {terms.join(" + ")}") == "5"
}

test "an input that underflows loses its sign" {
  expect bound_of("input x in [-1, 1] digits 4; y = if(x < 0, -1, 1)") == "2"
}
