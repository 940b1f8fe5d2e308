import random
import ./model { fraction }
import ./notation
import ./ranges { Obstacle }
import ./routine
import ./samples { formula_of }

// Describes the absolute error at 4 digits, with what each step adds to it in each case.
fn absolute_error(lines: Str) -> Text {
  formula = formula_of(lines)
  machine = Machine { precision: 4, rounding: :half_even }
  cases = errors_over(formula, ranges.whole_box(formula), machine, 30) catch Obstacle(obstacle) {
    return "{obstacle.world} {obstacle.hazard} in {formula.steps[obstacle.step].text}"
  }

  described = cases.map(
    errors => errors.of_result.absolute.by_step(errors.stand_ins)
      .map((at, size) => "{formula.steps[at].text}: {notation.write_bound(size)}")
      .join(", ")
  )
  described.join(" | ")
}

test absolute_error {
  "input x in [1, 2]; y = -abs(x)"                    => "x: 5e-4"
  "input x in [1, 2]; input z in [20, 30]; y = x * z" => "x: 0.015, z: 0.01, x * z: 0.005"
  "input x in [1, 2]; input z in [4, 5]; y = x / z"   => "x: 1.25e-4, z: 6.25e-5, x / z: 5e-5"
  "input x in [4, 9]; y = sqrt(x)"                    => "x: 1.25e-4, sqrt(x): 5e-4"
  "input x in [0, 1]; y = sqrt(x)"                    => "sqrt(x): 0.00713"
}

test "an error that reaches a step by two routes cancels" {
  expect absolute_error("input x in [1, 2]; input z in [30, 40]; y = (x + z) - x")
    == "z: 0.005, x + z: 0.005, (x + z) - x: 0.005"
}

test "two routes add up or cancel by their slopes" {
  expect absolute_error("input x in [1, 2]; y = x - -x") == "x: 0.001"
  expect absolute_error("input x in [-2, 2]; y = x - abs(x)").starts_with("x: 0.001,")
  expect absolute_error("input x in [2, 2.001]; y = x / (x + 1)").starts_with("x: 5.56e-5,")
}

test "a step whose answer fits doesn't round" {
  short = "input x in [0.5, 2] digits 4; input z in [-9, 9] digits 2"
  expect absolute_error(
    "{short}; y = {each("x - 1", "x * 1000", "x / 0.1", "z * z", "z / 4", "0.1 + 0.2")}"
  ) == ""
  expect absolute_error("{short}; y = x + 1") == "x + 1: 5e-4"
  expect absolute_error("{short}; y = x / 2") == "x / 2: 5e-5"
  expect absolute_error("{short}; y = z + 1") == "z + 1: 5e-4"
}

test "a constant's error is what its rounding really changes" {
  expect absolute_error("y = 3.14159265") == "3.14159265: 4.08e-4"
  expect absolute_error("y = 1 / 3") == "1 / 3: 3.34e-5"
  expect absolute_error("y = 1.{"0".repeat(99)}1") == "1.0000000000 ... {"0".repeat(30)}1: 1e-100"
}

test "a hazard that only the calculator meets is an obstacle" {
  expect absolute_error("y = 1 / (1.00001 - 1)") == "computed zero_divisor in 1 / (1.00001 - 1)"
  expect absolute_error("y = sqrt(1.0004 - 1 - 0.0003)")
    == "computed negative_root in sqrt(1.0004 - 1 - 0.0003)"
}

test "a value less itself is zero, however many digits it has" {
  value = each("t = sqrt(3.141592653589793238)", "t = 1 / 3", "input x in [1, 2]; t = sqrt(x)")
  expect not absolute_error("{value}; y = sqrt(t - t)").contains("negative_root")
}

test "a branch has the error of the calculator's arm, and of taking the wrong one" {
  expect absolute_error("t = 1/3; y = if(t > 0.3, t, 2/3)") == "1/3: 3.34e-5"
  expect absolute_error("t = 1/3; y = if(t > 0.3333, 5, t)") == "1/3: 3.34e-5, t > 0.3333: 4.67"
}

test "a branch that goes both ways has the roundings of its worse arm" {
  branch = each("if(x < 2, x/3, x/7 + 1)", "if(x > 2, x/7 + 1, x/3)")
  expect absolute_error("input x in [1, 4] digits 4; y = 10 * if(x < 2.5, {branch}, 1)")
    == "x/7: 5e-4, x/7 + 1: 0.005"
}

test "arms that are apart each have a case" {
  expect absolute_error("input x in [1, 3] digits 4; y = 10 * if(x < 2, x/3, x/7 + 1)")
    == "x/3: 5e-4 | x/7: 5e-4, x/7 + 1: 0.005"
  expect absolute_error("input x in [1, 3]; y = if(x < 2, 5, 8)") == " | x < 2: 3 | x < 2: 3 | "
}

test "an arm that has no true value is charged to its comparison" {
  expect absolute_error("u = 1.00004 - 1 - 4e-5; y = if(u < 0, 1/u, 0)") == "u < 0: 25000"
}

test "rounding an input doesn't change its sign" {
  expect absolute_error("input x in [-1, 1]; y = if({each("x < 0", "0 >= x")}, -1, 1)") == " | "
}

test "two wrong arms can cancel" {
  expect absolute_error("t = 1/3; y = if(t > 0.3333, 5, 2) + if(t > 0.3333, 1, 4)") == ""
}

fn relative_error(lines: Str) -> Text? {
  formula = formula_of(lines)
  machine = Machine { precision: 10, rounding: :half_even }
  [errors] =
    errors_over(formula, ranges.whole_box(formula), machine, 30) else panic("there's no branch")
  notation.write_bound((try errors.of_result.relative).total)
}

test "a relative bound is tight over a range of any width" {
  wide = "input x in [1e-99, 1e99] digits 10; input z in [1e-99, 1e99] digits 10"
  expect relative_error("{wide}; y = x * z") == "5e-10"
  expect relative_error("{wide}; y = -abs(x / z * x)") == "1.01e-9"
  expect relative_error("{wide}; y = sqrt(x + z)") == "7.51e-10"
  expect relative_error("{wide}; y = x * x + 1") == "1.01e-9"
}

// The true t is 1e-10 and the computed one is -3e-10, so the first y is out by 60%, and the second
// is -1 for 1.
test "an absolute value's error allows for a computed operand of the wrong sign" {
  expect relative_error("t = 1.0000000004 - 1 - 3e-10; y = abs(t) + 1e-9 - t") == "0.8"
  expect relative_error("t = 1.0000000004 - 1 - 3e-10; y = abs(t) / t") == "2.67"
}

test "there's no relative bound where the true result may be zero" {
  expect relative_error(each("y = 0", "input x in [0, 1]; y = x", "input x in [1, 2]; y = x - 2"))
    is none
  expect relative_error("input x in [-1, 1] digits 10; y = x + 2") == "5e-10"
}

fn covers(errors: CaseErrors, run: model.Run, formula: Formula) -> Bool {
  exact = run.exact else panic("there's a bound, but no true result")
  error = run.error() else panic("there's a bound, but the calculator fails")
  if errors.of_result.relative is some(relative) {
    if exact.top.is_zero() { return false }
    if not error.is_at_most(fraction(relative.total).mul(exact.abs())) { return false }
  }

  for at, step in formula.steps {
    if run.underflows.has(step.line) and not errors.underflows.has(at) { return false }
  }

  exact.is_in(errors.of_result.exact)
    and error.is_at_most(fraction(errors.of_result.absolute.total))
}

// Holds some runs of a routine against its bounds. Returns false if it has none.
fn check_bounds(case: model.Case, digits: Digits, edit rng: random.Rng) -> Bool {
  parsed = routine.parse(case.text())
  box = ranges.whole_box(parsed.formula)
  cases = errors_over(parsed.formula, box, parsed.machine, digits) catch _ {
    expect case.span() is none
    return false
  }

  if case.span()?.has_zero() == false {
    expect cases.all(errors => errors.of_result.relative is not none)
  }

  for _ in 0..10 {
    run = case.run(edit rng)
    expect cases.any(errors => covers(errors, run, parsed.formula))
  }

  true
}

test "no run of a random routine is outside its bounds" (seed: u32) {
  var rng = random.new(seed)
  _ = check_bounds(model.random_case(edit rng), 30, edit rng)
}

test "most random routines get bounds to be checked against" {
  var rng = random.new(1), bounded = 0
  for _ in 0..100 {
    if check_bounds(model.random_case(edit rng), 30, edit rng) { bounded += 1 }
  }

  expect bounded >= 65
}

test "a long routine at a real precision has bounds, and no run is outside them" (seed: u32) {
  var rng = random.new(seed)
  expect check_bounds(model.long_case(edit rng), 45, edit rng)
}

test "no run on a calculator with few exponents is outside its bounds" (seed: u32) {
  var rng = random.new(seed)
  _ = check_bounds(model.cramped_case(edit rng), 30, edit rng)
}

test "routines with few exponents often overflow, and often get bounds in spite of an underflow" {
  var rng = random.new(1), overflowing = 0, underflowing = 0
  for _ in 0..200 {
    parsed = routine.parse(model.cramped_case(edit rng).text())
    box = ranges.whole_box(parsed.formula)
    cases = errors_over(parsed.formula, box, parsed.machine, 30) catch Obstacle(obstacle) {
      if obstacle.hazard == :overflow { overflowing += 1 }
      continue
    }

    if not cases[0].underflows.is_empty() { underflowing += 1 }
  }

  expect overflowing >= 30 and underflowing >= 30
}

test "no run of a routine that branches is outside its bounds" (seed: u32) {
  var rng = random.new(seed)
  for _ in 0..5 {
    _ = check_bounds(model.branching_case(edit rng), 30, edit rng)
  }
}

test "no run of a routine with guarded quotients is outside its bounds" (seed: u32) {
  var rng = random.new(seed)
  for _ in 0..3 { _ = check_bounds(model.guarded_case(edit rng), 30, edit rng) }
}

test "routines with guarded quotients often get bounds to be checked against" {
  var rng = random.new(1), bounded = 0
  for _ in 0..100 {
    if check_bounds(model.guarded_case(edit rng), 30, edit rng) { bounded += 1 }
  }

  expect bounded >= 20
}
