// What a formula means, in truth and on the calculator. The claims about bounds are in these terms,
// so nothing here uses the analyzer's arithmetic.
import ./formula { Choice, Comparison, Formula, Operation, Relation }
import ./goal { Measure }
import ./machine { Machine }
import ./math/decimals { has_length }
import ./math/real { Real, whole }

part proofs/meaning

// One choice of the inputs, with each step's true value and what the calculator gets for it. A step
// that doesn't run has the values that it would have had, which never reach the result.
pub spec data Run { inputs: List<Real>, exact: List<Real>, computed: List<Real> }

pub inline spec fn item(values: [Real], at: Int) -> Real {
  if 0 <= at < values.size { values[at] } else { whole(0) }
}

// The value of a comparison of x with y.
pub spec fn outcome_of(relation: Relation, x: Real, y: Real) -> Real {
  holds = match relation {
    :below => x.is_below(y)
    :at_most => x.is_at_most(y)
    :above => y.is_below(x)
    :at_least => y.is_at_most(x)
  }

  if holds { whole(1) } else { whole(0) }
}

pub spec fn chosen_arm(choice: Choice, values: [Real]) -> Size {
  if item(values, choice.condition) == whole(0) { choice.no } else { choice.yes }
}

// The exact answer of an operation, when the steps have these values.
pub spec fn answer_of(operation: Operation, inputs: [Real], values: [Real]) -> Real {
  match operation {
    :input(input) => item(inputs, input)
    :constant(value) => value.real()
    :unary(:negate, x) => item(values, x).neg()
    :unary(:abs, x) => item(values, x).abs()
    :unary(:sqrt, x) => item(values, x).sqrt()
    :binary(:add, x, y) => item(values, x).add(item(values, y))
    :binary(:subtract, x, y) => item(values, x).sub(item(values, y))
    :binary(:multiply, x, y) => item(values, x).mul(item(values, y))
    :binary(:divide, x, y) => item(values, x).div(item(values, y))
    :compare(Comparison { relation, left, right }) =>
      outcome_of(relation, item(values, left), item(values, right))
    :choose(choice) => item(values, chosen_arm(choice, values))
  }
}

pub spec fn is_defined(operation: Operation, values: [Real]) -> Bool {
  if operation is :unary(:sqrt, square) { return not item(values, square).is_negative() }
  not divides_by_zero(operation, values)
}

pub spec fn divides_by_zero(operation: Operation, values: [Real]) -> Bool {
  operation is :binary(:divide, _, divisor) and item(values, divisor) == whole(0)
}

// Whether an operation needs a step's value. A choice only needs the arm that it takes.
pub spec fn needs(operation: Operation, values: [Real], step: Int) -> Bool {
  :choose(choice) = operation else return operation.uses(step)
  step == choice.condition or step == chosen_arm(choice, values)
}

// Whether a step runs: it's the last one, or a step that runs needs it.
pub spec fn runs(formula: Formula, values: [Real], step: Int) -> Bool {
  opaque

  decreases formula.steps.size - step

  step == formula.steps.size - 1
    or step >= 0 and any user in step + 1..formula.steps.size {
      needs(formula.steps[user].operation, values, step) and runs(formula, values, user)
    }
}

// Whether no step that runs divides by zero or takes the root of a negative number.
pub spec fn is_safe(formula: Formula, values: [Real]) -> Bool {
  every at in 0..formula.steps.size {
    if runs(formula, values, at) { is_defined(formula.steps[at].operation, values) }
  }
}

// Whether each input has no more digits than it was declared to have.
pub spec fn are_short_enough(formula: Formula, inputs: [Real]) -> Bool {
  every at in 0..formula.inputs.size {
    if formula.inputs[at].digits is some(count) { has_length(item(inputs, at), count) }
  }
}

pub spec fn Run.is_true_to(self, formula: Formula) -> Bool {
  @exact.size == formula.steps.size and every at in 0..formula.steps.size {
    @exact[at] == answer_of(formula.steps[at].operation, @inputs, @exact)
  }
}

pub spec fn Run.follows(self, formula: Formula, machine: Machine) -> Bool {
  @is_true_to(formula)
    and are_short_enough(formula, @inputs)
    and @computed.size == formula.steps.size
    and every at in 0..formula.steps.size {
      @gives(formula.steps[at].operation, machine, @computed[at])
    }
}

// Whether the calculator goes on with `held` after an operation.
pub spec fn Run.gives(self, operation: Operation, machine: Machine, held: Real) -> Bool {
  answer = @answer(operation)
  if is_rounded(operation) { machine.stores(answer, held) } else { held == answer }
}

// Comparing and choosing never round, overflow or underflow.
pub spec fn is_rounded(operation: Operation) -> Bool { operation is not :compare(_) | :choose(_) }

// What the calculator gets for an operation, before it rounds that.
pub inline spec fn Run.answer(self, operation: Operation) -> Real {
  answer_of(operation, @inputs, @computed)
}

pub spec fn Run.true_result(self) -> Real { item(@exact, @exact.size - 1) }

pub spec fn Run.error(self) -> Real { item(@computed, @computed.size - 1).sub(@true_result()) }

pub spec fn Run.is_safe(self, formula: Formula, machine: Machine) -> Bool {
  is_safe(formula, @exact) and @is_safe_on(formula, machine)
}

pub spec fn Run.is_safe_on(self, formula: Formula, machine: Machine) -> Bool {
  is_safe(formula, @computed) and every at in 0..formula.steps.size {
    if runs(formula, @computed, at) and is_rounded(formula.steps[at].operation) {
      not machine.overflows(item(@computed, at))
    }
  }
}

pub spec fn Run.is_in_ranges(self, formula: Formula) -> Bool {
  @inputs.size == formula.inputs.size
    and every at in 0..@inputs.size { formula.inputs[at].range.holds(@inputs[at]) }
}

pub spec fn Run.is_within(self, measure: Measure, limit: Real) -> Bool {
  match measure {
    :absolute => @error().abs().is_at_most(limit)
    :relative => @true_result() != whole(0) and @error().div(@true_result()).abs().is_at_most(limit)
  }
}

// This is the program's promise. For any inputs in their ranges, no step that runs overflows,
// divides by zero or takes a negative root, and the error is within the limit. If that's relative,
// the true result isn't 0.
pub spec fn is_bound(formula: Formula, machine: Machine, measure: Measure, limit: Real) -> Bool {
  every run: Run {
    if run.is_in_ranges(formula) and run.follows(formula, machine) {
      run.is_safe(formula, machine) and run.is_within(measure, limit)
    }
  }
}

// Whether the formula has a true result for all its inputs, and that's never outside these ends.
pub spec fn is_range(formula: Formula, low: Real, high: Real) -> Bool {
  every run: Run {
    if run.is_in_ranges(formula) and run.is_true_to(formula) {
      is_safe(formula, run.exact) and run.true_result().is_between(low, high)
    }
  }
}

// Whether the truth and the calculator both reach a comparison, and decide it differently.
pub spec fn Run.slips_at(self, formula: Formula, step: Int) -> Bool {
  runs(formula, @exact, step)
    and runs(formula, @computed, step)
    and item(@exact, step) != item(@computed, step)
}

pub spec fn never_slips(formula: Formula, machine: Machine, step: Int) -> Bool {
  every run: Run {
    if run.is_in_ranges(formula) and run.follows(formula, machine) {
      not run.slips_at(formula, step)
    }
  }
}
