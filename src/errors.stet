// Follows the calculator's errors through a formula, for all the inputs in a box.
import ./boxes
import ./exactness { Register, Registers }
import ./flow { Assumption, Flow, are_kept, as_assumed, can_run }
import ./formula { Choice, Comparison, Formula, Operation }
import ./interval { Interval }
import ./machine { Machine }
import ./math/decimals
import ./math/real { Real, Unknowns, whole }
import ./meaning { Run, answer_of, chosen_arm, divides_by_zero, item, outcome_of, runs }
import ./number { Digits, Number, OutOfRange }
import ./ranges { Obstacle, Truth }
import ./step_errors {
  StepErrors, errors_between, holds_relative, holds_with_one_more, is_next, padded,
  tighter_relative,
}
import ./storing { StoredAnswer, store }
import ./terms { Source, StandIn, Terms, extended, term_digits }

part choices, operations, proofs/errors, proofs/operations

// The result's errors in one case of a box, with what's needed to say which steps they come from.
pub data CaseErrors {
  of_result: StepErrors,
  underflows: List<Size>,    // the steps that may underflow
  stand_ins: List<StandIn>,  // for the result's terms that aren't roundings
}

// `truth`, `exact` and `last_uses` cover every step, and the other lists grow a step at a time.
type Trace {
  formula: read Formula,
  box: [Interval],
  machine: Machine,
  digits: Digits,
  assumed: List<Assumption>,  // of the calculator's values
  truth: read Truth,
  exact: [Interval],  // the truth's ranges
  last_uses: List<Size>,
  computed: Registers = Registers {},
  is_measured: List<Bool> = [],  // a step only has errors if it has a range in both worlds
  is_exact: List<Bool> = [],
  absolute: List<Terms> = [],
  relative: List<Terms?> = [],
  underflows: List<Size> = [],
  stand_ins: List<StandIn> = [],
}

// Returns the errors in each case of the box (flow.stet). `digits` is the analyzer's own precision.
// Fails with an Obstacle if there's no bound.
pub fn errors_over(
  formula: Formula,
  box: [Interval],
  machine: Machine,
  digits: Digits,
) -> List<CaseErrors> {
  claim if succeeds {
    every run: Run {
      if boxes.holds(box, run.inputs) and run.follows(formula, machine) {
        run.is_safe(formula, machine) and any case in result { case.of_result.cover(run) }
      }
    }
  }

  claim if succeeds {
    every case in result {
      (case.of_result.relative is none) == case.of_result.exact.holds(whole(0))
    }
  }

  truths = ranges.truths(formula, box, digits)
  var cases = List<CaseErrors>()
  for at, truth in truths {
    invariant every case in cases { case.of_result.is_complete() }
    invariant every run: Run, done: Size {
      if done < at and is_run_in(run, box, formula, machine, truths[done]) {
        run.is_safe(formula, machine) and any case in cases { case.of_result.cover(run) }
      }
    }

    cases.append(errors_given(truth, formula, box, machine, digits))
  }

  cases
}

fn errors_given(
  truth: Truth,
  formula: Formula,
  box: [Interval],
  machine: Machine,
  digits: Digits,
) -> List<CaseErrors> {
  claim if succeeds {
    every case in result { case.of_result.is_complete() }
  }

  claim if succeeds {
    every run: Run {
      if is_run_in(run, box, formula, machine, truth) {
        run.is_safe(formula, machine) and any case in result { case.of_result.cover(run) }
      }
    }
  }

  truth.check(formula, digits)
  all = traces(formula, box, machine, digits, truth)
  var cases = List<CaseErrors>()
  for at, trace in all {
    invariant cases.size == at and every case in cases { case.of_result.is_complete() }
    invariant every run: Run, done: Size {
      if done < at and all[done].explains(run, formula.steps.size) {
        run.is_safe_on(formula, machine) and cases[done].of_result.cover(run)
      }
    }

    trace.check()
    cases.push(trace.after_slip(trace.result()))
  }

  cases
}

// What may happen at each step, in one case of a box.
pub data Survey {
  truth: Truth,
  truth_runs: List<Bool>,
  calculator_runs: List<Bool>,
  is_exact: List<Bool>,
  underflows: List<Size>,
}

pub spec fn Survey.covers(self, formula: Formula, run: Run) -> Bool {
  size = formula.steps.size
  @truth_runs.size == size
    and @calculator_runs.size == size
    and @is_exact.size == size
    and (every at in 0..size {
      if runs(formula, run.exact, at) { @truth_runs[at] }
    })
    and (every at in 0..size {
      if runs(formula, run.computed, at) { @calculator_runs[at] }
    })
    and every at in 0..size {
      if @is_exact[at] { item(run.computed, at) == item(run.exact, at) }
    }
}

// No hazard prevents these, in a formula that has a branch.
pub fn surveys(
  formula: Formula,
  box: [Interval],
  machine: Machine,
  digits: Digits,
) -> List<Survey> {
  claim if succeeds {
    every run: Run {
      if boxes.holds(box, run.inputs) and run.follows(formula, machine) {
        any case in result { case.covers(formula, run) }
      }
    }
  }

  truths = ranges.truths(formula, box, digits)
  var cases = List<Survey>()
  for at, truth in truths {
    invariant every run: Run, done: Size {
      if done < at and is_run_in(run, box, formula, machine, truths[done]) {
        any case in cases { case.covers(formula, run) }
      }
    }

    more = traces(formula, box, machine, digits, truth).map(trace => trace.survey())
    prove every run: Run {
      if is_run_in(run, box, formula, machine, truth) {
        any case in more { case.covers(formula, run) }
      }
    }

    cases.append(more)
  }

  cases
}

fn Trace.survey(self) -> Survey {
  claim every run: Run, noise: Unknowns {
    if @is_right(run, noise, @formula.steps.size) { result.covers(@formula, run) }
  } by {
    flows_hold(self, run, noise, @formula.steps.size)
  }

  Survey {
    truth: @truth,
    truth_runs: @truth.flow(@formula).may_run(),
    calculator_runs: @flow().may_run(),
    is_exact: @is_exact,
    underflows: @underflows,
  }
}

// Returns a trace for each case that the calculator has, within one case of the truth.
fn traces(
  formula: Formula,
  box: [Interval],
  machine: Machine,
  digits: Digits,
  truth: Truth,
  assumed: [Assumption] = [],
) -> List<Trace> {
  from formula, box, truth

  claim if succeeds {
    every trace in result { trace.is_for(formula, machine, formula.steps.size) }
  }

  claim if succeeds {
    every run: Run {
      if is_run_in(run, box, formula, machine, truth) and are_kept(assumed, run.computed) {
        any trace in result { trace.explains(run, formula.steps.size) }
      }
    }
  }

  trace = trace_of(formula, box, machine, digits, truth, assumed)

  // An exact comparison already goes the truth's way.
  forks = trace.flow()
    .forks(assumed, digits)
    .filter(fork => not (fork is :comparison(condition) and trace.is_exact[condition]))
  if forks.first() is some(fork) {
    (yes, no) = flow.both_ways(assumed, fork)
    return traces(formula, box, machine, digits, truth, yes)
      + traces(formula, box, machine, digits, truth, no)
  }

  [trace]
}

// Without a branch every step runs, so then this fails at the first Obstacle.
fn trace_of(
  formula: Formula,
  box: [Interval],
  machine: Machine,
  digits: Digits,
  truth: Truth,
  assumed: [Assumption],
) -> Trace {
  from formula, box, truth

  claim if succeeds { result.is_for(formula, machine, formula.steps.size) }
  claim if succeeds {
    every run: Run {
      if is_run_in(run, box, formula, machine, truth) and are_kept(assumed, run.computed) {
        result.explains(run, formula.steps.size)
      }
    }
  }

  var trace = Trace {
    formula,
    box,
    machine,
    digits,
    assumed,
    truth,
    exact: truth.ranges,
    last_uses: formula.last_uses(),
  }

  prove every run: Run {
    if is_run_in(run, box, formula, machine, truth) and are_kept(assumed, run.computed) {
      trace.explains(run, 0)
    }
  } by {
    prove trace.is_right(run, Unknowns { values: [] }, 0)
  }

  for at, step in formula.steps {
    invariant trace.is_for(formula, machine, at)
    invariant every run: Run {
      if is_run_in(run, box, formula, machine, truth) and are_kept(assumed, run.computed) {
        trace.explains(run, at)
      }
    }

    traced = trace.next_step(at, step.operation) catch e {
      obstacle = match e {
        Obstacle(met) => met
        OutOfRange(_) => ranges.out_of_range(at, :computed)
      }

      if not formula.has_branch() { fail obstacle }
      trace.skip(at, step.operation, obstacle)
      continue
    }

    trace.advance(at, step.operation, traced)
  }

  trace
}

// Fails with the first Obstacle at a step that the calculator may run.
fn Trace.check(self) {
  claim if succeeds {
    every run: Run, noise: Unknowns {
      if @is_right(run, noise, @formula.steps.size) { run.is_safe_on(@formula, @machine) }
    }
  } by {
    flows_hold(self, run, noise, @formula.steps.size)
  }

  @flow().check(@digits)
}

fn Trace.result(self) -> StepErrors {
  claim if @is_complete() and @relative.size == @formula.steps.size { result.is_complete() }
  claim every run: Run, noise: Unknowns {
    if @is_right(run, noise, @formula.steps.size) { result.cover(run) }
  } by {
    step_errors.totals_cover(result, run, noise)
  }

  last = @formula.steps.size - 1
  if not @is_measured[last] { panic("the result has a range in both worlds") }
  StepErrors { exact: @exact[last], absolute: @absolute[last], relative: @relative[last] }
}

fn Trace.flow(self) -> Flow {
  Flow {
    formula: @formula,
    world: :computed,
    ranges: @computed.ranges,
    obstacles: @computed.obstacles,
  }
}

fn Trace.advance(edit self, at: Size, operation: Operation, take traced: TracedStep) {
  proved require at < @formula.steps.size and identical(operation, @formula.steps[at].operation)
  claim if (old self).is_for(old @formula, old @machine, at)
      and (old traced).is_complete(@exact, at) {
    @is_for(old @formula, old @machine, at + 1)
  }

  claim every run: Run, noise: Unknowns, more: Unknowns {
    if (old self).is_right(run, noise, at)
        and is_harmless(operation, run, @machine, at)
        and (old traced).is_complete(@exact, at)
        and (old traced).describes_with(run, noise, more, at) {
      @is_right(run, more, at + 1)
    }
  } by {
    // This step is as it was traced, and the earlier ones hold with more noise.
    step_follows(old self, run, noise, at)
    step_is_recorded(old self, self, (old traced).errors, run, noise, more, at)
  }

  traced.register.range = flow.within_cuts(@assumed, at, traced.register.range)
  TracedStep { register, errors, may_underflow, stand_ins } = take traced
  @computed.push(register)
  @record(at, operation, errors)
  if may_underflow { @underflows.push(at) }
  @stand_ins.append(stand_ins)
}

fn Trace.skip(edit self, at: Size, operation: Operation, take obstacle: Obstacle) {
  proved require at < @formula.steps.size
  claim if (old self).is_for(old @formula, old @machine, at) {
    @is_for(old @formula, old @machine, at + 1)
  }

  claim every run: Run, noise: Unknowns {
    if (old self).is_right(run, noise, at) { @explains(run, at + 1) }
  } by {
    // Nothing is said of this step, so any noise will do for it.
    step_follows(old self, run, noise, at)
    step_is_recorded(old self, self, none, run, noise, padded(noise), at)
  }

  @computed.skip(obstacle)
  @record(at, operation, none)
}

fn Trace.record(edit self, at: Size, operation: Operation, take errors: StepErrors?) {
  claim @has_recorded(old self, at, old errors)

  @forget_operands(at, operation)
  @is_measured.push(errors is not none)
  @is_exact.push(errors?.absolute.is_zero() == true)
  if take errors is some(found) {
    @relative.push(found.relative)
    @absolute.push(found.absolute)
  } else {
    @relative.push(none)
    @absolute.push(Terms.zero())
  }
}

// Whether a step's errors can be worked out from those of these operands.
fn Trace.can_measure(self, at: Size, operands: [Size]) -> Bool {
  claim if result { flow.is_clear(@truth.obstacles, at) }
  claim every operand: Size {
    if result and operands.has(operand) { operand < @is_measured.size and @is_measured[operand] }
  }

  @truth.obstacles[at] is none and operands.all(operand => @is_measured[operand])
}

// All that a trace learns of one step.
data TracedStep {
  register: Register,
  errors: StepErrors?,
  may_underflow: Bool = false,
  stand_ins: List<StandIn> = [],
}

fn Trace.next_step(self, at: Size, operation: Operation) -> TracedStep {
  proved require at < @formula.steps.size and identical(operation, @formula.steps[at].operation)
  claim if succeeds { result.is_complete(@exact, at) }
  claim if succeeds {
    every run: Run, noise: Unknowns {
      if @is_right(run, noise, at) {
        is_harmless(operation, run, @machine, at) and result.describes(run, noise, at)
      }
    }
  }

  unrounded = @flow().next_range(operation, @box, @digits)
  prove every run: Run, noise: Unknowns {
    if @is_right(run, noise, at) { @is_at(run, noise, at, operation, unrounded) }
  } by {
    flows_hold(self, run, noise, at)
  }

  match operation {
    :compare(comparison) => @compared(at, comparison, unrounded)
    :choose(choice) => @chosen(at, choice, unrounded)
    else => @rounded(at, operation, unrounded)
  }
}

fn Trace.rounded(self, at: Size, operation: Operation, unrounded: Interval) -> TracedStep {
  proved require meaning.is_rounded(operation)
  claim if succeeds { result.is_complete(@exact, at) }
  claim if succeeds {
    every run: Run, noise: Unknowns {
      if @is_at(run, noise, at, operation, unrounded) {
        not @machine.overflows(item(run.computed, at)) and result.describes(run, noise, at)
      }
    }
  } by {
    step_follows(self, run, noise, at)
    if result.errors is none { prove result.describes_with(run, noise, padded(noise), at) }
  }

  if not @can_measure(at, operation.operands()) {
    StoredAnswer { register, may_underflow, .. } =
      store(operation, unrounded, @computed, @formula, @machine, @digits)
    return TracedStep { register, errors: none, may_underflow }
  }

  prove every run: Run, noise: Unknowns {
    if @is_at(run, noise, at, operation, unrounded) { @is_ready(run, noise, at, operation) }
  } by {
    step_follows(self, run, noise, at)
    if operation is :unary(_, x) { operand_is_known(self, run, noise, at, x) }
    if operation is :binary(_, x, y) {
      operand_is_known(self, run, noise, at, x)
      operand_is_known(self, run, noise, at, y)
    }
  }

  carried = @carried(at, operation, unrounded)
  answer = carried.narrow(unrounded, @digits)
  StoredAnswer { register, change, may_underflow } =
    store(operation, answer, @computed, @formula, @machine, @digits)
  spec incoming = carried
  errors = carried.with_rounding(at, answer, change)
  spec found = errors
  traced = TracedStep { register, errors, may_underflow }
  prove every run: Run, noise: Unknowns, next: Real {
    if @is_at(run, noise, at, operation, unrounded)
        and incoming.describe(extended(noise, next), item(run.exact, at), run.answer(operation)) {
      not @machine.overflows(item(run.computed, at)) and traced.describes(run, noise, at)
    }
  } by {
    step_follows(self, run, noise, at)
    prove answer.holds(run.answer(operation))
    prove traced.register.holds(run.computed[at])
    prove not @machine.overflows(run.computed[at])
    step_errors.rounding_ends_step(found, noise, next, run.exact[at], run.computed[at])
    traced_step_describes(traced, run, noise, at)
  }

  traced
}

// Keeping every step's terms would take memory in proportion to the square of their number.
fn Trace.forget_operands(edit self, at: Size, operation: Operation) {
  claim @absolute.size == old @absolute.size, @relative.size == old @relative.size
  claim @keeps_live_steps(old self, at)

  for operand in operation.operands() {
    if @last_uses[operand] == at {
      @absolute[operand] = Terms.zero()
      @relative[operand] = none
    }
  }
}
