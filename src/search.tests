import ./interval { Interval }
import ./samples { formula_of, number_of }

// Searches for the largest absolute value of a formula. Plain intervals leave it plenty to cut.
fn largest(lines: Str, options: Options = Options { max_boxes: 500 }) -> Search {
  formula = formula_of(lines)
  maximize(ranges.whole_box(formula), options, box => {
    var values = List<Interval>()
    for step in formula.steps {
      values.push(ranges.next_range(step.operation, values, box, :exact, 30))
    }

    values[values.size - 1].magnitude()
  })
}

// Its largest value is 0.25, but over the whole range it seems to reach 1.
const hump = "input x in [0, 1]; y = x * (1 - x)"

test "cutting tightens a bound to within 5% of the truth" {
  outcome = largest(hump).worst.outcome
  expect outcome.is_within(number_of("0.2625")) and not outcome.is_within(number_of("0.2499"))
}

test "a target that's in reach is reached" {
  target = number_of("0.2501")
  expect largest(hump, Options { max_boxes: 500, target }).worst.outcome.is_within(target)
}

test "a search that runs out of boxes says so" {
  search = largest(hump, Options { max_boxes: 3 })
  expect search.ran_out_of_boxes and search.pieces.size == 3
  expect not largest(hump).ran_out_of_boxes
}

test "an input that doesn't matter isn't cut" {
  search = largest("input z in [1, 2]; input x in [0, 1]; y = x * (1 - x) + 0 * z")
  expect search.pieces.all(found => "{found.box[0]}" == "[1, 2]")
}

test "cutting clears a false obstacle, and closes in on a real one" {
  expect largest("input x in [0, 1]; y = 1 / (x * x - x + 1)").worst.outcome
    .is_within(number_of("1.4"))
  search = largest("input x in [0, 1]; y = 1 / (3 * x - 1)")
  expect search.worst.outcome is :blocked(_) and not search.ran_out_of_boxes
  expect "{search.worst.box[0].widened(6)}" == "[0.333333, 0.333334]"
}

type Tenths = Int where -30 <= it <= 30
type Budget = Int where 1 <= it <= 20

test "every input is in some box" (x: Tenths, z: Tenths, max_boxes: Budget) {
  search =
    largest("input x in [-3, 3]; input z in [-3, 3]; y = x * z - z * x", Options { max_boxes })
  expect search.pieces.any(
    found => found.box[0].has(Number(x, -1)) and found.box[1].has(Number(z, -1))
  )
}

// Calculators hold numbers up to 1e99, 1e499 or 1e999.
type Reach = Int where 0 <= it <= 999
type Scale = Int where -999 <= it <= 999

// The lines for a constant c of any size, and an input that runs from zero to well beyond it.
fn at_scale(scale: Scale, reach: Reach) -> Text {
  "input x in [0, 1e{max(scale + 1, reach)}]; c = 1e{scale}"
}

// Far from c, the first seems to divide by zero, and the second's bound doesn't move with a cut.
test "a bound is tight at any scale, however wide its range" (scale: Scale, reach: Reach) {
  (formula, limit) =
    each(("c * c / (x * x - c * x + c * c)", "1.41"), ("c / (x + c) * (1 - c / (x + c))", "0.2626"))
  search = largest("{at_scale(scale, reach)}; y = {formula}")
  expect search.worst.outcome.is_within(number_of(limit))
}

test "an obstacle is cornered at any scale, however wide its range" (scale: Scale, reach: Reach) {
  search = largest("{at_scale(scale, reach)}; y = 1 / (3 * x - c)")
  expect search.worst.outcome is :blocked(_)
  expect search.worst.box[0].widened(2).text()
    == Interval(Number(33, scale - 2), Number(34, scale - 2)).text()
}

test "a search that can't cut its way out names the box where it's stuck" {
  search = largest("input x in [0, 0.5]; input z in [1, 2]; y = sqrt(z * x - x * x)")
  expect search.worst.outcome is :blocked(_) and not search.ran_out_of_boxes
  expect search.worst.box.all(side => boxes.cut_point(side) is none)
}
