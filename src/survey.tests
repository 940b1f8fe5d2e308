import random
import ./model
import ./routine
import ./samples { formula_of }

const effort = Effort { digits: 30, max_boxes: 200 }

fn slips_in(lines: Str) -> Text {
  formula = formula_of(lines)
  slips(formula, Machine { precision: 6, rounding: :half_even }, effort)
    .map(slip => formula.steps[slip.step].text)
    .join(", ")
}

test slips_in {
  "input x in [1, 5]; y = if(x < 2, 1, 1)"                           => "x < 2"
  "input x in [1, 5]; y = if(x < 6, 1, 2)"                           => ""
  "input x in [1, 5]; y = if(x >= 1, 1, 2)"                          => ""
  "input x in [1, 5]; y = if(x/3 < x/3, 1, 2)"                       => ""
  "input x in [1e-9, 1e9]; y = if(x/3 < x, 1, 2)"                    => ""
  "input x in [1, 5] digits 6; y = if(x < 2, 1, 2)"                  => ""
  "input x in [1, 5] digits 7; y = if(x < 2, 1, 2)"                  => "x < 2"
  "input x in [1, 1e4] digits 5; y = if(x + 1 < 50, 1, 2)"           => ""
  "input x in [1, 5] digits 6; y = if(x < 2, if(x/3 < 1, 1, 2), 3)"  => ""
  "input x in [1, 5] digits 6; y = if(if(x < 2, -1, 1)/3 > 0, 1, 2)" => ""
  "t = 1/3; y = if(t > 0.333333, if(3*t < 0.9999999, 1, 2), if(t <= 0.333333, 3, 4))" => "t > 0.333333"
}

test "comparisons are listed once each, in the file's order" {
  first = "u = if(x < 4, x, 1) + if(x<4.0, 2, 3)"
  expect slips_in("input x in [1, 5]; {first}; y = if(if(x < 3, x, 5) < 2, if(x < 1.5, 1, 2), u)")
    == "x < 4, if(x < 3, x, 5) < 2, x < 3, x < 1.5"
}

// Holds some runs of a routine against its list. Returns false if none of them has a slip.
fn check_list(case: model.Case, edit rng: random.Rng) -> Bool {
  var seen = Set<Int>()
  for _ in 0..30 { seen.extend(case.run(edit rng).slips) }
  if seen.is_empty() { return false }
  parsed = routine.parse(case.text())
  listed = slips(parsed.formula, parsed.machine, Effort { digits: 30, max_boxes: 6 })
  for step in parsed.formula.steps {
    if seen.has(step.line) and step.operation is :choose(choice) {
      expect listed.any(slip => slip.step == choice.condition)
    }
  }

  true
}

test "no run of a random routine has a slip that isn't listed" (seed: u32) {
  var rng = random.new(seed)
  _ = check_list(model.branching_case(edit rng), edit rng)
}

test "no run of a routine with guarded quotients has a slip that isn't listed" (seed: u32) {
  var rng = random.new(seed)
  _ = check_list(model.guarded_case(edit rng), edit rng)
}

test "random routines often have slips to be listed" {
  set_time_limit(120s)
  var rng = random.new(1), slipping = 0
  for _ in 0..50 {
    if check_list(model.branching_case(edit rng), edit rng) { slipping += 1 }
  }

  expect slipping >= 10
}
