import random { Rng }
import ./errors { errors_over }
import ./machine { Machine }
import ./ranges
import ./samples { formula_of }

// A value that's a whole number of 10^-places, and is at most `size`.
data Fixed { places: Int, size: Int }

// Returns a line that uses the values named a and b, and what a fixed-point machine knows of it.
fn random_line(edit rng: Rng, a: Str, x: Fixed, b: Str, y: Fixed) -> (Text, Fixed) {
  sum = Fixed { places: max(x.places, y.places), size: x.size + y.size }
  match rng.below(10) {
    0 | 1 => ("{a} + {b}", sum)
    2..=4 => ("{a} - {b}", sum)
    5 => (["-{a}", "abs({a})"][rng.below(2)], x)
    6 => ("{a} * 3", Fixed { ..x, size: 3 * x.size })
    7 => ("{a} / 4", Fixed { ..x, places: x.places + 2 })
    8 => ("{a} * if({b} < 1.5, 1, -1)", x)
    else => ("if({a} < {b}, {a}, 0)", x)
  }
}

test "a routine that fits in fixed point has no error, whatever its values' signs" (seed: u32) {
  var rng = random.new(seed)
  var lines = "input v0 in [1, 9] digits 4; input v1 in [1, 90] digits 3; v2 = 4.5"
  var values = [(3, 9), (2, 90), (1, 5)].map(((places, size)) => Fixed { places, size })
  for at in 3..=3 + rng.below(8) {
    other = rng.below(at)
    (line, value) = random_line(edit rng, "v{at - 1}", values[at - 1], "v{other}", values[other])
    lines.add("; v{at} = {line}")
    values.push(value)
  }

  // A product is taken to have all of its factors' digits, which may be one too many.
  digits = values.map(value => value.places + "{value.size}".size).max() else panic("it has values")
  machine = Machine { precision: digits + lines.count("*"), rounding: :half_even }
  formula = formula_of(lines)
  for case in errors_over(formula, ranges.whole_box(formula), machine, 50) {
    expect case.of_result.absolute.is_zero()
  }
}
