// What a flow takes for granted of a run's values, which holds in both worlds.
part of flow

// Whether each comparison is right, and no rounding makes a difference negative.
pub spec fn is_orderly(formula: Formula, values: [Real]) -> Bool {
  opaque

  every at in 0..formula.steps.size {
    keeps_order(formula.steps[at].operation, values, item(values, at))
  }
}

spec fn keeps_order(operation: Operation, values: [Real], value: Real) -> Bool {
  match operation {
    :compare(comparison) => value == outcome_of(
      comparison.relation,
      item(values, comparison.left),
      item(values, comparison.right),
    )
    :binary(:subtract, x, y) => item(values, x).is_below(item(values, y)) or not value.is_negative()
    :unary(:negate, x) => item(values, x).is_positive() or not value.is_negative()
    else => true
  }
}

pub inline spec fn goes(values: [Real], condition: Int, holds: Bool) -> Bool {
  (item(values, condition) != whole(0)) == holds
}

// Whether these values are among those that `may_go` counts.
inline spec fn Flow.counts(self, values: [Real], negative: Size?) -> Bool {
  @holds(values)
    and if negative is some(step) {
      is_clear(@obstacles, step) and item(values, step).is_negative()
    } else {
      true
    }
}

spec fn marks_needs_from(formula: Formula, values: [Real], marks: [Bool], start: Int) -> Bool {
  every user: Size, step: Size {
    if start <= user
        and user < formula.steps.size
        and step < user
        and step < marks.size
        and runs(formula, values, user)
        and needs(formula.steps[user].operation, values, step) {
      marks[step]
    }
  }
}

proof fn step_is_orderly(formula: Formula, values: [Real], at: Int) {
  require is_orderly(formula, values), 0 <= at < formula.steps.size
  claim keeps_order(formula.steps[at].operation, values, item(values, at))
}

proof fn answer_keeps_order(operation: Operation, inputs: [Real], values: [Real]) {
  claim keeps_order(operation, values, answer_of(operation, inputs, values))

  if operation is :binary(_, x, y) { real.sign_of_difference(item(values, x), item(values, y)) }
  if operation is :unary(_, x) { real.negate_both(item(values, x), whole(0)) }
}

pub proof fn truth_is_orderly(formula: Formula, run: Run) {
  require run.is_true_to(formula)
  claim is_orderly(formula, run.exact)

  prove every at in 0..formula.steps.size {
    keeps_order(formula.steps[at].operation, run.exact, item(run.exact, at))
  } by {
    answer_keeps_order(formula.steps[at].operation, run.inputs, run.exact)
  }
}

pub proof fn calculator_is_orderly(formula: Formula, calculator: Machine, run: Run) {
  require run.follows(formula, calculator)
  claim is_orderly(formula, run.computed)

  prove every at in 0..formula.steps.size {
    keeps_order(formula.steps[at].operation, run.computed, item(run.computed, at))
  } by {
    operation = formula.steps[at].operation
    answer_keeps_order(operation, run.inputs, run.computed)
    machine.storing_keeps_sign(calculator, run.answer(operation), run.computed[at])
  }
}
