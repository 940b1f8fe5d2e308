import sim
import ./notation
import ./samples { formula_of }

fn found_in(lines: Str) -> Text {
  formula = formula_of(lines)
  machine = Machine { precision: 10, rounding: :half_even }
  var descriptions = List<Text>()
  for found in cancellations(formula, machine, Effort { digits: 35, max_boxes: 500 }) {
    factor = if found.factor is some(factor) {
      notation.write(factor.rounded(1, :half_up))
    } else {
      "all"
    }

    descriptions.push("{formula.steps[found.step].text}: {factor}")
  }

  descriptions.join(", ")
}

test "a cancellation is found however it's written" {
  expect found_in("input x in [1, 1e6]; y = sqrt(x + 1) - sqrt(x)") == "sqrt(x + 1) - sqrt(x): 2e6"
  expect found_in("input x in [-0.999, 0]; y = 1 + x") == "1 + x: 1000"
  expect found_in("y = 22 / 7 - 3.14159") == "22 / 7 - 3.14159: 2000"
}

test "every one is listed, with the worst first" {
  expect found_in("input x in [1.01, 3]; y = (x - 1) * (x - 2) * (3 * x - 4)")
    == "x - 2: all, 3 * x - 4: all, x - 1: 100"
}

test "one is found at the small end of a very wide range" {
  expect found_in("input x in [1, 1e30]; y = (x - 2) - 2 * (x - 2.3)")
    .contains("(x - 2) - 2 * (x - 2.3): all")
}

test "a harmless subtraction isn't listed" {
  expect found_in("input x in [1, 1e9]; y = x - -x * x") == ""
  expect found_in("input x in [1, 1e9]; y = x - x / 10") == ""
  expect found_in("input x in [-1, 1]; y = x - x * x * x / 6") == ""
  expect found_in("input x in [0, 1]; t = 3 * x - 1; y = t - t / 4") == "3 * x - 1: all"
  expect found_in("input x in [0, 2] digits 10; y = x - 1") == ""
}

test "one is found when both operands are also zero at the end of a very wide range" {
  expect found_in("input x in [0, 1e99]; y = x - sqrt(x)") == "x - sqrt(x): all"
}

test "one is found beside an input that's known to many digits" {
  pi = "input pi in [3.141592653589793238, 3.141592653589793239]"
  expect found_in("{pi}; input x in [0, 10]; y = x * x - pi * x") == "x * x - pi * x: all"
}

// Calculators hold numbers up to 1e99, 1e499 or 1e999.
type Reach = Int where 0 <= it <= 999
type Scale = Int where -999 <= it <= 999
type Zeros = Int where 0 <= it <= 25

// Lines for a number c near 10^scale, which is a constant or an input with a range of any width,
// and for an input x that runs from zero or below to well beyond it.
fn at_scale(scale: Scale, reach: Reach, zeros: Zeros) -> Text {
  c = sim.one_of(["c = 3e{scale}", "input c in [3e{scale}, 3.{"0".repeat(zeros)}1e{scale}]"])
  end = "1e{max(scale + 1, reach)}"
  "{c}; input x in [{sim.one_of(["0", "-{end}"])}, {end}]"
}

test "one is found at any scale, whatever the ranges" (scale: Scale, reach: Reach, zeros: Zeros) {
  difference = each("x * x - c * x", "x - x * x / c", "abs(x) - sqrt(c * abs(x))")
  expect found_in("{at_scale(scale, reach, zeros)}; y = {difference}") == "{difference}: all"
}

test "none is made up at any scale" (scale: Scale, reach: Reach, zeros: Zeros) {
  expect found_in("{at_scale(scale, reach, zeros)}; y = c * x - c * x / 3") == ""
}

test "one is found when both operands are also zero all along a line" {
  gap = "input x in [1, 2] digits 5; input z in [1, 2] digits 5; t = (x - z) / 3"
  expect found_in("{gap}; y = t * x - t * 1.9") == "t * x - t * 1.9: all"
  expect found_in("{gap}; y = t - t * t * t * 10") == "t - t * t * t * 10: all"
  expect found_in("input x in [0, 1]; input z in [0, 10]; y = x * z - 3 * x")
    == "x * z - 3 * x: all"
}

type Hundredths = Int where 101 <= it <= 299
type Nines = Int where 1 <= it <= 9

// Each of these is zero all along a line or a curve.
const factors = ["x - z", "z", "x * z - 2", "x * x + z * z - 5"]

// A factor scales both operands and their difference alike, so it changes nothing.
test "a factor that the operands share hides nothing" (inside: Hundredths, nines: Nines) {
  (constant, expected) =
    each(("{inside}e-2", "all"), ("0.{"9".repeat(nines)}", notation.write(Number(1, nines))))
  inputs = "input x in [1, 3]; input z in [-1, 4]; c = {constant}"
  found = found_in("{inputs}; t = {sim.one_of(factors)}; y = t * x - t * c")
  expect found.split_text(", ").has("t * x - t * c: {expected}")
}

test "a factor that the operands share makes none up" {
  inputs = "input x in [1, 3]; input z in [-1, 4]"
  expect not found_in("{inputs}; t = {each(factors)}; y = t * x - t / 3").contains("t * x - t / 3")
}

test "one isn't listed in a routine that never rounds" {
  expect found_in("input x in [1, 1e6] digits 6; y = (x + 1) - x") == ""
}

test "one in an arm only counts where that arm may run" {
  branch = each("if(x < 0.01, 0, d)", "if(x >= 0.01, d, 0)", "if(x > 0.5, d, if(x > 0.01, d, 0))")
  expect found_in("input x in [0, 1]; d = sqrt(1 + x) - 1; y = {branch}") == "sqrt(1 + x) - 1: 200"
  expect found_in("input b in [-100, 100]; r = sqrt(b*b + 4); y = if(b < 0, r - b, r + b)") == ""
  expect found_in("input x in [0, 2]; input z in [1, 2]; y = if(z < 3, x, x - 1)") == ""
  expect found_in("input x in [0, 2]; y = if(x > 1.5, x - 1, 2) * (x - 1)") == "x - 1: all"
}

test "one counts in an arm that only the calculator takes" {
  expect found_in("t = 1/3; y = if(t > 0.3333333333, 1, t - 0.33)") == "t - 0.33: 100"
}

test "one isn't listed if its operands are exact wherever it runs" {
  start = "input x in [1, 1e20] digits 6; d = (x + 1) - x"
  expect found_in("{start}; y = if(x < 1e6, d, 1)") == ""
  expect found_in("{start}; y = if(x < 1e12, d, 1)") == "(x + 1) - x: 1e12"
}

test "none is made up between the arms of a jump" {
  expect found_in("input x in [0, 2]; y = if(x < 1, 1, 100)/3 - 5") == ""
}
