// Follows the calculator's errors through a formula, for all the inputs in a box.
//
// No step drops a higher-order term. Each rule is an identity between the true and the computed
// values, which is then evaluated over their ranges.
//
// In the claims, each step adds three unknowns to the noise (terms.stet): one for a steep root, and
// then one for each measure of its rounding.
import ./boxes
import ./exactness { Register, Registers }
import ./flow { Assumption, Flow, are_kept, as_assumed, can_run }
import ./formula { Choice, Comparison, Formula, Operation }
import ./interval { Interval }
import ./machine { Machine }
import ./math/decimals
import ./math/real { Real, Unknowns, whole }
import ./meaning { Run, answer_of, chosen_arm, divides_by_zero, item, outcome_of, runs }
import ./number { Digits, Number, OutOfRange }
import ./ranges { Obstacle, Truth }
import ./step_errors {
  StepErrors, errors_between, holds_relative, holds_with_one_more, is_next, padded,
  tighter_relative,
}
import ./storing { StoredAnswer, store }
import ./terms { Source, StandIn, Terms, extended, term_digits }

part choices, proofs/errors

// The result's errors in one case of a box, with what's needed to say which steps they come from.
pub data CaseErrors {
  of_result: StepErrors,
  underflows: List<Size>,    // the steps that may underflow
  stand_ins: List<StandIn>,  // for the result's terms that aren't roundings
}

// `truth`, `exact` and `last_uses` cover every step, and the other lists grow a step at a time.
type Trace {
  formula: read Formula,
  box: [Interval],
  machine: Machine,
  digits: Digits,
  assumed: List<Assumption>,  // of the calculator's values
  truth: read Truth,
  exact: [Interval],  // the truth's ranges
  last_uses: List<Size>,
  computed: Registers = Registers {},
  is_measured: List<Bool> = [],  // a step only has errors if it has a range in both worlds
  is_exact: List<Bool> = [],
  absolute: List<Terms> = [],
  relative: List<Terms?> = [],
  underflows: List<Size> = [],
  stand_ins: List<StandIn> = [],
}

// Returns the errors in each case of the box (flow.stet). `digits` is the analyzer's own precision.
// Fails with an Obstacle if there's no bound.
pub fn errors_over(
  formula: Formula,
  box: [Interval],
  machine: Machine,
  digits: Digits,
) -> List<CaseErrors> {
  claim if succeeds {
    every run: Run {
      if boxes.holds(box, run.inputs) and run.follows(formula, machine) {
        run.is_safe(formula, machine) and any case in result { case.of_result.cover(run) }
      }
    }
  }

  claim if succeeds {
    every case in result {
      (case.of_result.relative is none) == case.of_result.exact.holds(whole(0))
    }
  }

  truths = ranges.truths(formula, box, digits)
  var cases = List<CaseErrors>()
  for at, truth in truths {
    invariant every case in cases { case.of_result.is_complete() }
    invariant every run: Run, done: Size {
      if done < at and is_run_in(run, box, formula, machine, truths[done]) {
        run.is_safe(formula, machine) and any case in cases { case.of_result.cover(run) }
      }
    }

    cases.append(errors_given(truth, formula, box, machine, digits))
  }

  cases
}

fn errors_given(
  truth: Truth,
  formula: Formula,
  box: [Interval],
  machine: Machine,
  digits: Digits,
) -> List<CaseErrors> {
  claim if succeeds {
    every case in result { case.of_result.is_complete() }
  }

  claim if succeeds {
    every run: Run {
      if is_run_in(run, box, formula, machine, truth) {
        run.is_safe(formula, machine) and any case in result { case.of_result.cover(run) }
      }
    }
  }

  truth.check(formula, digits)
  all = traces(formula, box, machine, digits, truth)
  var cases = List<CaseErrors>()
  for at, trace in all {
    invariant cases.size == at and every case in cases { case.of_result.is_complete() }
    invariant every run: Run, done: Size {
      if done < at and all[done].explains(run, formula.steps.size) {
        run.is_safe_on(formula, machine) and cases[done].of_result.cover(run)
      }
    }

    trace.check()
    cases.push(trace.after_slip(trace.result()))
  }

  cases
}

// What may happen at each step, in one case of a box.
pub data Survey {
  truth: Truth,
  truth_runs: List<Bool>,
  calculator_runs: List<Bool>,
  is_exact: List<Bool>,
  underflows: List<Size>,
}

pub spec fn Survey.covers(self, formula: Formula, run: Run) -> Bool {
  size = formula.steps.size
  @truth_runs.size == size
    and @calculator_runs.size == size
    and @is_exact.size == size
    and (every at in 0..size {
      if runs(formula, run.exact, at) { @truth_runs[at] }
    })
    and (every at in 0..size {
      if runs(formula, run.computed, at) { @calculator_runs[at] }
    })
    and every at in 0..size {
      if @is_exact[at] { item(run.computed, at) == item(run.exact, at) }
    }
}

// No hazard prevents these, in a formula that has a branch.
pub fn surveys(
  formula: Formula,
  box: [Interval],
  machine: Machine,
  digits: Digits,
) -> List<Survey> {
  claim if succeeds {
    every run: Run {
      if boxes.holds(box, run.inputs) and run.follows(formula, machine) {
        any case in result { case.covers(formula, run) }
      }
    }
  }

  truths = ranges.truths(formula, box, digits)
  var cases = List<Survey>()
  for at, truth in truths {
    invariant every run: Run, done: Size {
      if done < at and is_run_in(run, box, formula, machine, truths[done]) {
        any case in cases { case.covers(formula, run) }
      }
    }

    more = traces(formula, box, machine, digits, truth).map(trace => trace.survey())
    prove every run: Run {
      if is_run_in(run, box, formula, machine, truth) {
        any case in more { case.covers(formula, run) }
      }
    }

    cases.append(more)
  }

  cases
}

fn Trace.survey(self) -> Survey {
  claim every run: Run, noise: Unknowns {
    if @is_right(run, noise, @formula.steps.size) { result.covers(@formula, run) }
  } by {
    flows_hold(self, run, noise, @formula.steps.size)
  }

  Survey {
    truth: @truth,
    truth_runs: @truth.flow(@formula).may_run(),
    calculator_runs: @flow().may_run(),
    is_exact: @is_exact,
    underflows: @underflows,
  }
}

// Returns a trace for each case that the calculator has, within one case of the truth.
fn traces(
  formula: Formula,
  box: [Interval],
  machine: Machine,
  digits: Digits,
  truth: Truth,
  assumed: [Assumption] = [],
) -> List<Trace> {
  from formula, box, truth

  claim if succeeds {
    every trace in result { trace.is_for(formula, machine, formula.steps.size) }
  }

  claim if succeeds {
    every run: Run {
      if is_run_in(run, box, formula, machine, truth) and are_kept(assumed, run.computed) {
        any trace in result { trace.explains(run, formula.steps.size) }
      }
    }
  }

  trace = trace_of(formula, box, machine, digits, truth, assumed)

  // An exact comparison already goes the truth's way.
  forks = trace.flow()
    .forks(assumed, digits)
    .filter(fork => not (fork is :comparison(condition) and trace.is_exact[condition]))
  if forks.first() is some(fork) {
    (yes, no) = flow.both_ways(assumed, fork)
    return traces(formula, box, machine, digits, truth, yes)
      + traces(formula, box, machine, digits, truth, no)
  }

  [trace]
}

// Without a branch every step runs, so then this fails at the first Obstacle.
fn trace_of(
  formula: Formula,
  box: [Interval],
  machine: Machine,
  digits: Digits,
  truth: Truth,
  assumed: [Assumption],
) -> Trace {
  from formula, box, truth

  claim if succeeds { result.is_for(formula, machine, formula.steps.size) }
  claim if succeeds {
    every run: Run {
      if is_run_in(run, box, formula, machine, truth) and are_kept(assumed, run.computed) {
        result.explains(run, formula.steps.size)
      }
    }
  }

  var trace = Trace {
    formula,
    box,
    machine,
    digits,
    assumed,
    truth,
    exact: truth.ranges,
    last_uses: formula.last_uses(),
  }

  prove every run: Run {
    if is_run_in(run, box, formula, machine, truth) and are_kept(assumed, run.computed) {
      trace.explains(run, 0)
    }
  } by {
    prove trace.is_right(run, Unknowns { values: [] }, 0)
  }

  for at, step in formula.steps {
    invariant trace.is_for(formula, machine, at)
    invariant every run: Run {
      if is_run_in(run, box, formula, machine, truth) and are_kept(assumed, run.computed) {
        trace.explains(run, at)
      }
    }

    traced = trace.next_step(at, step.operation) catch e {
      obstacle = match e {
        Obstacle(met) => met
        OutOfRange(_) => ranges.out_of_range(at, :computed)
      }

      if not formula.has_branch() { fail obstacle }
      trace.skip(at, step.operation, obstacle)
      continue
    }

    trace.advance(at, step.operation, traced)
  }

  trace
}

// Fails with the first Obstacle at a step that the calculator may run.
fn Trace.check(self) {
  claim if succeeds {
    every run: Run, noise: Unknowns {
      if @is_right(run, noise, @formula.steps.size) { run.is_safe_on(@formula, @machine) }
    }
  } by {
    flows_hold(self, run, noise, @formula.steps.size)
  }

  @flow().check(@digits)
}

fn Trace.result(self) -> StepErrors {
  claim if @is_complete() and @relative.size == @formula.steps.size { result.is_complete() }
  claim every run: Run, noise: Unknowns {
    if @is_right(run, noise, @formula.steps.size) { result.cover(run) }
  } by {
    step_errors.totals_cover(result, run, noise)
  }

  last = @formula.steps.size - 1
  if not @is_measured[last] { panic("the result has a range in both worlds") }
  StepErrors { exact: @exact[last], absolute: @absolute[last], relative: @relative[last] }
}

fn Trace.flow(self) -> Flow {
  Flow {
    formula: @formula,
    world: :computed,
    ranges: @computed.ranges,
    obstacles: @computed.obstacles,
  }
}

fn Trace.advance(edit self, at: Size, operation: Operation, take traced: TracedStep) {
  proved require at < @formula.steps.size and identical(operation, @formula.steps[at].operation)
  claim if (old self).is_for(old @formula, old @machine, at)
      and (old traced).is_complete(@exact, at) {
    @is_for(old @formula, old @machine, at + 1)
  }

  claim every run: Run, noise: Unknowns, more: Unknowns {
    if (old self).is_right(run, noise, at)
        and is_harmless(operation, run, @machine, at)
        and (old traced).is_complete(@exact, at)
        and (old traced).describes_with(run, noise, more, at) {
      @is_right(run, more, at + 1)
    }
  } by {
    // This step is as it was traced, and the earlier ones hold with more noise.
    step_follows(old self, run, noise, at)
    step_is_recorded(old self, self, (old traced).errors, run, noise, more, at)
  }

  traced.register.range = flow.within_cuts(@assumed, at, traced.register.range)
  TracedStep { register, errors, may_underflow, stand_ins } = take traced
  @computed.push(register)
  @record(at, operation, errors)
  if may_underflow { @underflows.push(at) }
  @stand_ins.append(stand_ins)
}

fn Trace.skip(edit self, at: Size, operation: Operation, take obstacle: Obstacle) {
  proved require at < @formula.steps.size
  claim if (old self).is_for(old @formula, old @machine, at) {
    @is_for(old @formula, old @machine, at + 1)
  }

  claim every run: Run, noise: Unknowns {
    if (old self).is_right(run, noise, at) { @explains(run, at + 1) }
  } by {
    // Nothing is said of this step, so any noise will do for it.
    step_follows(old self, run, noise, at)
    step_is_recorded(old self, self, none, run, noise, padded(noise), at)
  }

  @computed.skip(obstacle)
  @record(at, operation, none)
}

fn Trace.record(edit self, at: Size, operation: Operation, take errors: StepErrors?) {
  claim @has_recorded(old self, at, old errors)

  @forget_operands(at, operation)
  @is_measured.push(errors is not none)
  @is_exact.push(errors?.absolute.is_zero() == true)
  if take errors is some(found) {
    @relative.push(found.relative)
    @absolute.push(found.absolute)
  } else {
    @relative.push(none)
    @absolute.push(Terms.zero())
  }
}

// Whether a step's errors can be worked out from those of these operands.
fn Trace.can_measure(self, at: Size, operands: [Size]) -> Bool {
  claim if result { flow.is_clear(@truth.obstacles, at) }
  claim every operand: Size {
    if result and operands.has(operand) { operand < @is_measured.size and @is_measured[operand] }
  }

  @truth.obstacles[at] is none and operands.all(operand => @is_measured[operand])
}

// All that a trace learns of one step.
data TracedStep {
  register: Register,
  errors: StepErrors?,
  may_underflow: Bool = false,
  stand_ins: List<StandIn> = [],
}

fn Trace.next_step(self, at: Size, operation: Operation) -> TracedStep {
  proved require at < @formula.steps.size and identical(operation, @formula.steps[at].operation)
  claim if succeeds { result.is_complete(@exact, at) }
  claim if succeeds {
    every run: Run, noise: Unknowns {
      if @is_right(run, noise, at) {
        is_harmless(operation, run, @machine, at) and result.describes(run, noise, at)
      }
    }
  }

  unrounded = @flow().next_range(operation, @box, @digits)
  prove every run: Run, noise: Unknowns {
    if @is_right(run, noise, at) { @is_at(run, noise, at, operation, unrounded) }
  } by {
    flows_hold(self, run, noise, at)
  }

  match operation {
    :compare(comparison) => @compared(at, comparison, unrounded)
    :choose(choice) => @chosen(at, choice, unrounded)
    else => @rounded(at, operation, unrounded)
  }
}

fn Trace.rounded(self, at: Size, operation: Operation, unrounded: Interval) -> TracedStep {
  proved require meaning.is_rounded(operation)
  claim if succeeds { result.is_complete(@exact, at) }
  claim if succeeds {
    every run: Run, noise: Unknowns {
      if @is_at(run, noise, at, operation, unrounded) {
        not @machine.overflows(item(run.computed, at)) and result.describes(run, noise, at)
      }
    }
  } by {
    step_follows(self, run, noise, at)
    if result.errors is none { prove result.describes_with(run, noise, padded(noise), at) }
  }

  if not @can_measure(at, operation.operands()) {
    StoredAnswer { register, may_underflow, .. } =
      store(operation, unrounded, @computed, @formula, @machine, @digits)
    return TracedStep { register, errors: none, may_underflow }
  }

  prove every run: Run, noise: Unknowns {
    if @is_at(run, noise, at, operation, unrounded) { @is_ready(run, noise, at, operation) }
  } by {
    step_follows(self, run, noise, at)
    if operation is :unary(_, x) { operand_is_known(self, run, noise, at, x) }
    if operation is :binary(_, x, y) {
      operand_is_known(self, run, noise, at, x)
      operand_is_known(self, run, noise, at, y)
    }
  }

  carried = @carried(at, operation, unrounded)
  answer = carried.narrow(unrounded, @digits)
  StoredAnswer { register, change, may_underflow } =
    store(operation, answer, @computed, @formula, @machine, @digits)
  spec incoming = carried
  errors = carried.with_rounding(at, answer, change)
  spec found = errors
  traced = TracedStep { register, errors, may_underflow }
  prove every run: Run, noise: Unknowns, next: Real {
    if @is_at(run, noise, at, operation, unrounded)
        and incoming.describe(extended(noise, next), item(run.exact, at), run.answer(operation)) {
      not @machine.overflows(item(run.computed, at)) and traced.describes(run, noise, at)
    }
  } by {
    step_follows(self, run, noise, at)
    prove answer.holds(run.answer(operation))
    prove traced.register.holds(run.computed[at])
    prove not @machine.overflows(run.computed[at])
    step_errors.rounding_ends_step(found, noise, next, run.exact[at], run.computed[at])
    traced_step_describes(traced, run, noise, at)
  }

  traced
}

// Returns the errors that a step has from its operands, before its own rounding.
fn Trace.carried(self, at: Size, operation: Operation, unrounded: Interval) -> StepErrors {
  claim if succeeds { at < @exact.size and identical(result.exact, @exact[at]) }
  claim if succeeds {
    every run: Run, noise: Unknowns {
      if @is_ready(run, noise, at, operation) and unrounded.holds(run.answer(operation)) {
        any next: Real {
          result.describe(extended(noise, next), run.exact[at], run.answer(operation))
        }
      }
    }
  } by {
    if operation is not :unary(:sqrt, _) {
      prove result.describe(extended(noise, whole(0)), run.exact[at], run.answer(operation))
    }
  }

  exact = @exact[at]
  StepErrors {
    exact,
    absolute: @carried_absolute(at, operation, unrounded),
    relative: if exact.has_zero() { none } else { @carried_relative(at, operation) },
  }
}

// Keeping every step's terms would take memory in proportion to the square of their number.
fn Trace.forget_operands(edit self, at: Size, operation: Operation) {
  claim @absolute.size == old @absolute.size, @relative.size == old @relative.size
  claim @keeps_live_steps(old self, at)

  for operand in operation.operands() {
    if @last_uses[operand] == at {
      @absolute[operand] = Terms.zero()
      @relative[operand] = none
    }
  }
}

// Returns the error that a step has from its operands, before its own rounding. In the comments,
// x and y are the operands' true values, and X and Y are the computed ones.
fn Trace.carried_absolute(self, at: Size, operation: Operation, unrounded: Interval) -> Terms {
  claim if succeeds and operation is :unary(:sqrt, _) {
    every run: Run, noise: Unknowns {
      if @is_ready(run, noise, at, operation) and unrounded.holds(run.answer(operation)) {
        holds_with_one_more(result, noise, run.answer(operation).sub(run.exact[at]))
      }
    }
  }

  claim if succeeds {
    every run: Run, noise: Unknowns {
      if @is_ready(run, noise, at, operation) and operation is not :unary(:sqrt, _) {
        result.hold(noise, run.answer(operation).sub(run.exact[at]))
      }
    }
  } by {
    (truth, mine) = (run.exact, run.computed)
    if operation is :unary(:negate, x) { real.neg_of_sum(mine[x], truth[x].neg()) }
    if operation is :unary(:abs, x) {
      abs_rule(@exact[x].hull(@computed.ranges[x]), mine[x], truth[x])
    }

    if operation is :binary(:add | :subtract, x, y) {
      sum_rule(truth[x], mine[x], truth[y], mine[y])
    }

    if operation is :binary(:multiply, x, y) { product_rule(truth[x], mine[x], truth[y], mine[y]) }
    if operation is :binary(:divide, x, y) { quotient_rule(truth[x], mine[x], truth[y], mine[y]) }
  }

  match operation {
    :input(_) | :constant(_) => Terms.zero()
    :unary(:negate, x) => @absolute[x].neg()
    :unary(:abs, x) => @absolute[x].times(slope_of_abs(@exact[x].hull(@computed.ranges[x])))
    :unary(:sqrt, x) => error_of_root(at, @absolute[x], @exact[at].add(unrounded, term_digits))
    :binary(:add, x, y) => @absolute[x].plus(@absolute[y])
    :binary(:subtract, x, y) => @absolute[y].neg().plus(@absolute[x])
    // XY - xy = (X - x) Y + (Y - y) x
    :binary(:multiply, x, y) =>
      @absolute[x].times(@computed.ranges[y]).plus(@absolute[y].times(@exact[x]))
    // X/Y - x/y = ((X - x) - (Y - y) x/y) / Y
    :binary(:divide, x, y) =>
      @absolute[y].times(@exact[at].neg()).plus(@absolute[x]).over(@computed.ranges[y])
    :compare(_) | :choose(_) => panic("the step is rounded")
  }
}

// Does the same for the relative error, of a step whose true value isn't zero. In the comments, r
// and s are the operands' relative errors. Returns none if one that's needed isn't known.
fn Trace.carried_relative(self, at: Size, operation: Operation) -> Terms? {
  claim if succeeds and result is some(carried) {
    every run: Run, noise: Unknowns {
      if @is_ready(run, noise, at, operation) and run.exact[at] != whole(0) {
        holds_relative(carried, noise, run.exact[at], run.answer(operation))
      }
    }
  } by {
    // Each operation has its identity, and a root that isn't zero has a positive operand.
    (truth, mine) = (run.exact, run.computed)
    if operation is :unary(:negate, x) { relative_neg_rule(truth[x], mine[x]) }
    if operation is :unary(:sqrt, x) { real.sqrt_of_negative(truth[x]) }
    if operation is :binary(:add, x, y) { relative_sum_rule(truth[x], mine[x], truth[y], mine[y]) }
    if operation is :binary(:subtract, x, y) {
      relative_difference_rule(truth[x], mine[x], truth[y], mine[y])
    }

    if operation is :binary(:multiply, x, y) {
      relative_product_rule(truth[x], mine[x], truth[y], mine[y])
    }

    if operation is :binary(:divide, x, y) {
      relative_quotient_rule(truth[x], mine[x], truth[y], mine[y])
    }
  }

  match operation {
    :input(_) | :constant(_) => Terms.zero()
    :unary(:negate, x) => @relative[x]
    :unary(:abs, x) => relative_of_abs(try @relative[x], @ratio(x))
    :unary(:sqrt, x) if @computed.ranges[x].low.sign() < 0 => none
    :unary(:sqrt, x) => relative_of_root(try @relative[x], @ratio(x))
    :binary(:add, x, y) =>
      @part_of_sum(x, @exact[y], @exact[at]).plus(@part_of_sum(y, @exact[x], @exact[at]))
    :binary(:subtract, x, y) => @part_of_sum(x, @exact[y].neg(), @exact[at])
      .plus(@part_of_sum(y, @exact[x].neg(), @exact[at].neg()))
    // (1 + r) (1 + s) - 1 = r (1 + s) + s
    :binary(:multiply, x, y) => {
      (r, s) = (try @relative[x], try @relative[y])
      r.times(@ratio(y)).plus(s)
    }
    // (1 + r) / (1 + s) - 1 = (r - s) / (1 + s)
    :binary(:divide, x, y) => (try @relative[y]).neg().plus(try @relative[x]).over(@ratio(y))
    :compare(_) | :choose(_) => panic("the step is rounded")
  }
}

// The range of an earlier step's computed value over its true one, which mustn't be zero.
fn Trace.ratio(self, step: Size) -> Interval {
  claim if succeeds {
    every run: Run, noise: Unknowns {
      if @knows(run, noise, step) { result.holds(run.computed[step].div(run.exact[step])) }
    }
  }

  relative = @relative[step] else panic("the step's true value isn't zero")
  @computed.ranges[step].div(@exact[step], term_digits)
    .intersect(step_errors.ratio_of(relative, term_digits))
}

// Returns an operand's error over `sum`, which is the true value of that operand plus `other`.
fn Trace.part_of_sum(self, operand: Size, other: Interval, sum: Interval) -> Terms {
  claim if succeeds {
    every run: Run, noise: Unknowns, y: Real {
      if @knows(run, noise, operand) and other.holds(y) and sum.holds(run.exact[operand].add(y)) {
        result.hold(
          noise,
          run.computed[operand].sub(run.exact[operand]).div(run.exact[operand].add(y)),
        )
      }
    }
  } by {
    real.ratios_chain(
      run.computed[operand].sub(run.exact[operand]),
      run.exact[operand],
      run.exact[operand].add(y),
    )
  }

  weighted = @relative[operand].map(
    relative => relative.times(ranges.weight(@exact[operand], other, sum, term_digits))
  )
  tighter_relative(weighted, @absolute[operand], sum) else panic("the sum isn't zero")
}

// sqrt(1 + r) - 1 = r / (sqrt(1 + r) + 1)
fn relative_of_root(relative: Terms, ratio: Interval) -> Terms {
  claim if succeeds {
    every noise: Unknowns, x: Real, computed: Real {
      if holds_relative(relative, noise, x, computed)
          and ratio.holds(computed.div(x))
          and not x.is_negative()
          and not computed.is_negative() {
        holds_relative(result, noise, x.sqrt(), computed.sqrt())
      }
    }
  } by {
    real.root_of_quotient(computed, x)
    relative_root_rule(x, computed)
  }

  relative.over(ratio.sqrt(term_digits).add(Interval.whole(1), term_digits))
}

// |1 + r| - |1| is r times a slope of abs between the two.
fn relative_of_abs(relative: Terms, ratio: Interval) -> Terms {
  claim if succeeds {
    every noise: Unknowns, x: Real, computed: Real {
      if holds_relative(relative, noise, x, computed) and ratio.holds(computed.div(x)) {
        holds_relative(result, noise, x.abs(), computed.abs())
      }
    }
  } by {
    real.abs_is_size(x)
    relative_abs_rule(x, computed)
  }

  between = ratio.hull(Interval.whole(1))
  scaled = relative.times(slope_of_abs(between))
  prove every noise: Unknowns, a: Real {
    if ratio.holds(a) and relative.hold(noise, a.sub(whole(1))) {
      scaled.hold(noise, a.abs().sub(whole(1)))
    }
  } by {
    abs_rule(between, a, whole(1))
  }

  scaled
}

// The range of (|a| - |b|) / (a - b), for any a and b in `range`.
fn slope_of_abs(range: Interval) -> Interval {
  claim every a: Real, b: Real {
    if range.holds(a) and range.holds(b) { result.holds(slope_between(range, a, b)) }
  } by {
    decimals.of_whole(1)
    abs_rule(range, a, b)
  }

  if range.low.sign() >= 0 { return Interval.whole(1) }
  if range.high.sign() <= 0 { return Interval.whole(-1) }
  Interval.plus_or_minus(Number(1))
}

// The difference of two roots is that of their squares over their sum. It's also never more than
// the root of that difference, which is the better bound near zero.
fn error_of_root(at: Size, error: Terms, sum_of_roots: Interval) -> Terms {
  claim if succeeds {
    every noise: Unknowns, x: Real, computed: Real {
      if noise.values.size == 3 * at
          and error.hold(noise, computed.sub(x))
          and sum_of_roots.holds(x.sqrt().add(computed.sqrt())) {
        holds_with_one_more(result, noise, computed.sqrt().sub(x.sqrt()))
      }
    }
  } by {
    if not x.is_negative() and not computed.is_negative() { root_rule(x, computed) }
    real.sqrt_of_negative(x)
    real.sqrt_of_negative(computed)
  }

  root = error.total.sqrt(term_digits, :ceiling)
  prove every noise: Unknowns, x: Real, computed: Real {
    if error.hold(noise, computed.sub(x)) {
      computed.sqrt().sub(x.sqrt()).is_within(root.real())
        and (not x.is_negative() and not computed.is_negative()
          or x.sqrt().add(computed.sqrt()).is_at_most(root.real()))
    }
  } by {
    terms.within_total(error, noise, computed.sub(x))
    number.compare_with_product(error.total, root, root)
    any_root_rule(x, computed, error.total.real(), root.real())
  }

  if root.is_below(sum_of_roots.low) { return error.over(sum_of_roots) }
  Terms.single(Source { step: at, kind: :steep_root }, root)
}
