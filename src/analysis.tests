import random
import ./model { fraction }
import ./notation
import ./samples { routine_of }

const effort = Effort { digits: 30, max_boxes: 200 }

fn bound_of(found: Bound) -> Text {
  match found.outcome {
    :bounded(bound) => notation.write_bound(bound)
    :blocked(obstacle) => "{obstacle.world} {obstacle.hazard}"
  }
}

test "a goal is met by a bound that equals it, and not by one just above it" {
  product = "precision 10; input x in [1, 9] digits 10; y = x * x"
  expect analyze(routine_of("{product}; goal absolute 5e-9"), 1, effort).meets_goal
  expect not analyze(routine_of("{product}; goal absolute 4.99999e-9"), 1, effort).meets_goal
  expect analyze(routine_of("{product}; goal 9 digits"), 1, effort).meets_goal
  expect not analyze(routine_of("{product}; goal 10 digits"), 1, effort).meets_goal
}

test "a zero anywhere in the range leaves only an absolute bound" {
  formula = each("x", "x - 1", "3 * x - 1", "x * x - 0.5", "(3 * x - 1) * (3 * x - 1)", "x - x")
  found =
    analyze(routine_of("precision 10; goal 1 digit; input x in [0, 1]; y = {formula}"), 1, effort)
  expect bound_of(found.bounds.relative) == "exact zero_result"
  expect found.bounds.absolute.outcome.is_within(Number(1, -7))
  expect not found.meets_goal and found.breakdown?.measure == :absolute
}

test "the largest share of a bound is listed first" {
  lines = "precision 4; goal absolute 1; input x in [1, 2] digits 4; y = x / 3 + 1000 / x"
  parsed = routine_of(lines)
  breakdown = analyze(parsed, 1, effort).breakdown else panic("there's a bound")
  expect breakdown.shares.map(share => parsed.formula.steps[share.step].text)
    == ["x / 3 + 1000 / x", "1000 / x", "x / 3"]
}

fn expect_within(run: model.Run, measure: Measure, bound: Number) {
  exact = run.exact else panic("there's a bound, but no true result")
  if measure == :relative { expect not exact.top.is_zero() }
  limit = if measure == :relative { fraction(bound).mul(exact.abs()) } else { fraction(bound) }
  expect run.error()?.is_at_most(limit) == true
}

// This allows for the analyzer's own rounding, which is far finer than a printed figure's.
fn is_about_at_most(a: model.Fraction, b: model.Fraction) -> Bool {
  a.is_at_most(b.mul(fraction(Number(1_000_000_001, -9))))
}

// Holds the figures of an analysis against each other.
fn expect_agreement(found: Analysis) {
  if found.bounds.relative.outcome is :bounded(part) and found.range is some(range) {
    :bounded(bound) = found.bounds.absolute.outcome else panic("there's only a relative bound")
    expect is_about_at_most(fraction(bound), fraction(part).mul(fraction(range.magnitude())))
  }

  Breakdown { measure, total, shares, .. } = found.breakdown else return
  reported = if measure == :absolute { found.bounds.absolute } else { found.bounds.relative }
  expect reported.outcome == :bounded(total)
  var sum = fraction(Number(0))
  for share in shares { sum = sum.add(fraction(share.size)) }
  expect is_about_at_most(sum, fraction(total)) and is_about_at_most(fraction(total), sum)
}

fn analyze_roughly(case: model.Case) -> Analysis {
  analyze(routine.parse(case.text("absolute 0.01")), 6, Effort { digits: 30, max_boxes: 3 })
}

test "a report's figures agree, and its lowest precision has the same bound by itself" (seed: u32) {
  set_time_limit(120s)
  var rng = random.new(seed)
  case = if each(false, true) { model.branching_case(edit rng) } else { model.wide_case(edit rng) }

  found = analyze_roughly(case)
  expect_agreement(found)
  :found(precision, bound) = found.sweep.lowest else return
  lowest = model.Case { ..case, precision }
  expect analyze_roughly(lowest).bounds.absolute.outcome == :bounded(bound)
  for _ in 0..10 { expect_within(lowest.run(edit rng), :absolute, bound) }
  if precision > 1 {
    expect not analyze_roughly(model.Case { ..case, precision: precision - 1 }).meets_goal
  }
}

// Holds some runs of a routine against its analysis. Returns false if it gets no bound.
fn check_case(case: model.Case, edit rng: random.Rng) -> Bool {
  found = analyze(routine.parse(case.text()), 5, Effort { digits: 30, max_boxes: 6 })
  expect_agreement(found)
  if case.span() is some(span) {
    expect found.range is not none and found.bounds.absolute.outcome is :bounded(_)
    expect span.has_zero() or found.bounds.relative.outcome is :bounded(_)
  }

  for _ in 0..10 {
    run = case.run(edit rng)
    if found.range is some(range) { expect run.exact?.is_in(range) == true }
    if found.bounds.absolute.outcome is :bounded(bound) { expect_within(run, :absolute, bound) }
    if found.bounds.relative.outcome is :bounded(bound) { expect_within(run, :relative, bound) }
    if found.sweep.lowest is :found(precision, bound) {
      expect_within(model.Case { ..case, precision }.run(edit rng), :relative, bound)
    }
  }

  found.bounds.absolute.outcome is :bounded(_)
}

test "no run of a random routine is outside what's reported" (seed: u32) {
  var rng = random.new(seed)
  _ = check_case(model.random_case(edit rng), edit rng)
}

test "no run on a calculator with few exponents is outside what's reported" (seed: u32) {
  var rng = random.new(seed)
  _ = check_case(model.cramped_case(edit rng), edit rng)
}

test "no run of a routine that branches is outside what's reported" (seed: u32) {
  var rng = random.new(seed)
  _ = check_case(model.branching_case(edit rng), edit rng)
}

test "most random routines get a report with bounds to be checked against" {
  set_time_limit(120s)
  var rng = random.new(1), bounded = 0
  for _ in 0..30 {
    if check_case(model.random_case(edit rng), edit rng) { bounded += 1 }
  }

  expect bounded >= 20
}

type Power = Int where 0 <= it <= 9
type Typed = Int where 1 <= it <= 10

test "a subtraction is listed just when its operand's own report shows an error" (
  reach: Power,
  digits: Typed,
) {
  start = "precision 10; goal absolute 0; input x in [1, 2e{reach}] digits {digits}"
  operand = each("x + 0.5", "x + x / 8", "x + x * x / 1e10", "x + x / 3")
  is_exact = analyze(routine_of("{start}; y = {operand}"), 1, effort).meets_goal
  found = analyze(routine_of("{start}; y = {operand} - x"), 1, effort)
  expect found.cancellations.is_empty() == is_exact
}

test "an absolute goal is proved if the relative bound and the result's size prove it" {
  set_time_limit(120s)
  inputs = "input a in [1e-99, 1e99] digits 10; input b in [1e-99, 1e99] digits 10"
  parsed = routine_of("precision 14; goal absolute 1e-10; {inputs}; y = a/(a + b)")
  found = analyze(parsed, 14, Effort { digits: 30, max_boxes: 600 })
  expect found.meets_goal
  expect found.sweep.lowest is :found(precision, _) and precision <= 12
}

test "a search settles when the bound is worst along an edge where a value gains a digit" {
  inputs = "input b in [100, 101] digits 10; input c in [1, 9] digits 10"
  parsed = routine_of("precision 14; goal 10 digits; {inputs}; y = 1 / (sqrt(b * b - c) + b)")
  found = analyze(parsed, 1, Effort { digits: 30, max_boxes: 100 })
  expect not found.bounds.absolute.search.ran_out_of_boxes
    and not found.bounds.relative.search.ran_out_of_boxes
}

test "the true result's range is tight, even where the error bounds needed no cuts" {
  found = analyze(
    routine_of("precision 9; goal 1 digit; input x in [1, 1e6]; y = sqrt(x + 1) - sqrt(x)"),
    1,
    effort,
  )
  range = found.range else panic("there's a range")
  expect "{range.widened(1)}" == "[4e-4, 0.5]"
}

test "a hazard in the formula itself isn't blamed on rounding" {
  found = analyze(
    routine_of("precision 5; goal 1 digit; input x in [0, 1]; y = 1 / (3 * x - 1)"),
    1,
    effort,
  )
  expect bound_of(found.bounds.absolute) == "exact zero_divisor"
  expect bound_of(found.bounds.relative) == "exact zero_divisor"
}

test "a wrong arm does no harm if a later step undoes it" {
  scaled = "k = if(x > 1e40, 1e-55, 1); z = x*k; y = sqrt(z*z + k*k)/k"
  start = "precision 14; goal 10 digits; exponents [-99, 99]; input x in [1, 1e99]"
  expect analyze(routine_of("{start}; {scaled}"), 1, effort).meets_goal
}

test "an underflow is only marked where its step may run" {
  (edge, is_marked) = each(("1e-40", false), ("1e-60", true))
  start = "precision 14; goal absolute 1; exponents [-99, 99]; input x in [1e-99, 1] digits 10"
  found = analyze(routine_of("{start}; y = if(x < {edge}, x, x*x)"), 1, effort)
  expect found.breakdown?.shares.map(share => share.may_underflow) == [is_marked]
}
