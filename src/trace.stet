// Follows the calculator through a formula a step at a time, for all the inputs in a box, and
// records what it holds and how far that is from the truth.
import ./boxes
import ./exactness { Register, Registers }
import ./flow { Flow, can_run }
import ./forks { Assumption, are_kept, as_assumed }
import ./formula { Choice, Comparison, Formula, Operation }
import ./interval { Interval }
import ./machine { Machine }
import ./math/decimals
import ./math/real { Real, Unknowns, whole }
import ./meaning { Run, answer_of, chosen_arm, divides_by_zero, item, outcome_of }
import ./number { Digits, Number, OutOfRange }
import ./ranges { Obstacle, Truth }
import ./step_errors {
  StepErrors, errors_between, holds_relative, holds_with_one_more, is_next, padded,
  tighter_relative,
}
import ./storing { StoredAnswer, store }
import ./terms { Source, StandIn, Terms, extended, term_digits }

part choices, operations, proofs/operations, proofs/trace

// `truth`, `exact` and `last_uses` cover every step, and the other lists grow a step at a time.
pub type Trace {
  pub readonly formula: read Formula,
  box: [Interval],
  machine: Machine,
  digits: Digits,
  assumed: List<Assumption>,  // of the calculator's values
  pub readonly truth: read Truth,
  pub readonly exact: [Interval],  // the truth's ranges
  last_uses: List<Size>,
  pub readonly computed: Registers = Registers {},
  pub readonly is_measured: List<Bool> = [],  // whether it has errors, which needs both its ranges
  pub readonly is_exact: List<Bool> = [],
  absolute: List<Terms> = [],
  relative: List<Terms?> = [],
  pub readonly underflows: List<Size> = [],
  pub readonly stand_ins: List<StandIn> = [],
}

// Returns a trace for each case that the calculator has, within one case of the truth.
pub fn traces(
  formula: Formula,
  box: [Interval],
  machine: Machine,
  digits: Digits,
  truth: Truth,
  assumed: [Assumption] = [],
) -> List<Trace> {
  from formula, box, truth

  claim if succeeds {
    every trace in result { trace.is_for(formula, machine, formula.steps.size) }
  }

  claim if succeeds {
    every run: Run {
      if is_run_in(run, box, formula, machine, truth) and are_kept(assumed, run.computed) {
        any trace in result { trace.explains(run, formula.steps.size) }
      }
    }
  }

  trace = trace_of(formula, box, machine, digits, truth, assumed)

  // An exact comparison already goes the truth's way.
  useful = forks.worth_trying(trace.flow(), assumed, digits)
    .filter(fork => not (fork is :comparison(condition) and trace.is_exact[condition]))
  if useful.first() is some(fork) {
    (yes, no) = forks.both_ways(assumed, fork)
    return traces(formula, box, machine, digits, truth, yes)
      + traces(formula, box, machine, digits, truth, no)
  }

  [trace]
}

// Without a branch every step runs, so then this fails at the first Obstacle.
fn trace_of(
  formula: Formula,
  box: [Interval],
  machine: Machine,
  digits: Digits,
  truth: Truth,
  assumed: [Assumption],
) -> Trace {
  from formula, box, truth

  claim if succeeds { result.is_for(formula, machine, formula.steps.size) }
  claim if succeeds {
    every run: Run {
      if is_run_in(run, box, formula, machine, truth) and are_kept(assumed, run.computed) {
        result.explains(run, formula.steps.size)
      }
    }
  }

  var trace = Trace {
    formula,
    box,
    machine,
    digits,
    assumed,
    truth,
    exact: truth.ranges,
    last_uses: formula.last_uses(),
  }

  prove every run: Run {
    if is_run_in(run, box, formula, machine, truth) and are_kept(assumed, run.computed) {
      trace.explains(run, 0)
    }
  } by {
    prove trace.is_right(run, Unknowns { values: [] }, 0)
  }

  for at, step in formula.steps {
    invariant trace.is_for(formula, machine, at)
    invariant every run: Run {
      if is_run_in(run, box, formula, machine, truth) and are_kept(assumed, run.computed) {
        trace.explains(run, at)
      }
    }

    met = flow.try_step(formula, at, :computed, () => {
      traced = trace.next_step(at, step.operation)
      trace.advance(at, step.operation, traced)
    })

    if take met is some(obstacle) { trace.skip(at, step.operation, obstacle) }
  }

  trace
}

// Fails with the first Obstacle at a step that the calculator may run.
pub fn Trace.check(self) {
  claim if succeeds {
    every run: Run, noise: Unknowns {
      if @is_right(run, noise, @formula.steps.size) { run.is_safe_on(@formula, @machine) }
    }
  } by {
    flows_hold(self, run, noise, @formula.steps.size)
  }

  @flow().check(@digits)
}

pub fn Trace.result(self) -> StepErrors {
  claim if @is_complete() and @relative.size == @formula.steps.size { result.is_complete() }
  claim every run: Run, noise: Unknowns {
    if @is_right(run, noise, @formula.steps.size) { result.cover(run) }
  } by {
    step_errors.totals_cover(result, run, noise)
  }

  last = @formula.steps.size - 1
  if not @is_measured[last] { panic("the result has a range in both worlds") }
  StepErrors { exact: @exact[last], absolute: @absolute[last], relative: @relative[last] }
}

pub fn Trace.flow(self) -> Flow {
  Flow {
    formula: @formula,
    world: :computed,
    ranges: @computed.ranges,
    obstacles: @computed.obstacles,
  }
}

fn Trace.advance(edit self, at: Size, operation: Operation, take traced: TracedStep) {
  proved require at < @formula.steps.size and identical(operation, @formula.steps[at].operation)
  claim if (old self).is_for(old @formula, old @machine, at)
      and (old traced).is_complete(@exact, at) {
    @is_for(old @formula, old @machine, at + 1)
  }

  claim every run: Run, noise: Unknowns, more: Unknowns {
    if (old self).is_right(run, noise, at)
        and is_harmless(operation, run, @machine, at)
        and (old traced).is_complete(@exact, at)
        and (old traced).describes_with(run, noise, more, at) {
      @is_right(run, more, at + 1)
    }
  } by {
    // This step is as it was traced, and the earlier ones hold with more noise.
    step_follows(old self, run, noise, at)
    step_is_recorded(old self, self, (old traced).errors, run, noise, more, at)
  }

  traced.register.range = forks.within_margins(@assumed, at, traced.register.range)
  TracedStep { register, errors, may_underflow, stand_ins } = take traced
  @computed.push(register)
  @record(at, operation, errors)
  if may_underflow { @underflows.push(at) }
  @stand_ins.append(stand_ins)
}

fn Trace.skip(edit self, at: Size, operation: Operation, take obstacle: Obstacle) {
  proved require at < @formula.steps.size
  claim if (old self).is_for(old @formula, old @machine, at) {
    @is_for(old @formula, old @machine, at + 1)
  }

  claim every run: Run, noise: Unknowns {
    if (old self).is_right(run, noise, at) { @explains(run, at + 1) }
  } by {
    // Nothing is said of this step, so any noise will do for it.
    step_follows(old self, run, noise, at)
    step_is_recorded(old self, self, none, run, noise, padded(noise), at)
  }

  @computed.skip(obstacle)
  @record(at, operation, none)
}

fn Trace.record(edit self, at: Size, operation: Operation, take errors: StepErrors?) {
  claim @has_recorded(old self, at, old errors)

  @forget_operands(at, operation)
  @is_measured.push(errors is not none)
  @is_exact.push(errors?.absolute.is_zero() == true)
  if take errors is some(found) {
    @relative.push(found.relative)
    @absolute.push(found.absolute)
  } else {
    @relative.push(none)
    @absolute.push(Terms.zero())
  }
}

// Whether a step's errors can be worked out from those of these operands.
fn Trace.can_measure(self, at: Size, operands: [Size]) -> Bool {
  claim if result { flow.is_clear(@truth.obstacles, at) }
  claim every operand: Size {
    if result and operands.has(operand) { operand < @is_measured.size and @is_measured[operand] }
  }

  @truth.obstacles[at] is none and operands.all(operand => @is_measured[operand])
}

// All that a trace learns of one step.
data TracedStep {
  register: Register,
  errors: StepErrors?,
  may_underflow: Bool = false,
  stand_ins: List<StandIn> = [],
}

fn Trace.next_step(self, at: Size, operation: Operation) -> TracedStep {
  proved require at < @formula.steps.size and identical(operation, @formula.steps[at].operation)
  claim if succeeds { result.is_complete(@exact, at) }
  claim if succeeds {
    every run: Run, noise: Unknowns {
      if @is_right(run, noise, at) {
        is_harmless(operation, run, @machine, at) and result.describes(run, noise, at)
      }
    }
  }

  unrounded = @flow().next_range(operation, @box, @digits)
  prove every run: Run, noise: Unknowns {
    if @is_right(run, noise, at) { @is_at(run, noise, at, operation, unrounded) }
  } by {
    flows_hold(self, run, noise, at)
  }

  match operation {
    :compare(comparison) => @compared(at, comparison, unrounded)
    :choose(choice) => @chosen(at, choice, unrounded)
    else => @rounded(at, operation, unrounded)
  }
}

fn Trace.rounded(self, at: Size, operation: Operation, unrounded: Interval) -> TracedStep {
  proved require meaning.is_rounded(operation)
  claim if succeeds { result.is_complete(@exact, at) }
  claim if succeeds {
    every run: Run, noise: Unknowns {
      if @is_at(run, noise, at, operation, unrounded) {
        not @machine.overflows(item(run.computed, at)) and result.describes(run, noise, at)
      }
    }
  } by {
    step_follows(self, run, noise, at)
    if result.errors is none { prove result.describes_with(run, noise, padded(noise), at) }
  }

  if not @can_measure(at, operation.operands()) {
    StoredAnswer { register, may_underflow, .. } =
      store(operation, unrounded, @computed, @formula, @machine, @digits)
    return TracedStep { register, errors: none, may_underflow }
  }

  prove every run: Run, noise: Unknowns {
    if @is_at(run, noise, at, operation, unrounded) { @is_ready(run, noise, at, operation) }
  } by {
    step_follows(self, run, noise, at)
    if operation is :unary(_, x) { operand_is_known(self, run, noise, at, x) }
    if operation is :binary(_, x, y) {
      operand_is_known(self, run, noise, at, x)
      operand_is_known(self, run, noise, at, y)
    }
  }

  carried = @carried(at, operation, unrounded)
  answer = carried.narrow(unrounded, @digits)
  StoredAnswer { register, change, may_underflow } =
    store(operation, answer, @computed, @formula, @machine, @digits)
  spec incoming = carried
  errors = carried.with_rounding(at, answer, change)
  spec found = errors
  traced = TracedStep { register, errors, may_underflow }
  prove every run: Run, noise: Unknowns, next: Real {
    if @is_at(run, noise, at, operation, unrounded)
        and incoming.describe(extended(noise, next), item(run.exact, at), run.answer(operation)) {
      not @machine.overflows(item(run.computed, at)) and traced.describes(run, noise, at)
    }
  } by {
    step_follows(self, run, noise, at)
    prove answer.holds(run.answer(operation))
    prove traced.register.holds(run.computed[at])
    prove not @machine.overflows(run.computed[at])
    step_errors.rounding_ends_step(found, noise, next, run.exact[at], run.computed[at])
    traced_step_describes(traced, run, noise, at)
  }

  traced
}

// Keeping every step's terms would take memory in proportion to the square of their number.
fn Trace.forget_operands(edit self, at: Size, operation: Operation) {
  claim @absolute.size == old @absolute.size, @relative.size == old @relative.size
  claim @keeps_live_steps(old self, at)

  for operand in operation.operands() {
    if @last_uses[operand] == at {
      @absolute[operand] = Terms.zero()
      @relative[operand] = none
    }
  }
}
