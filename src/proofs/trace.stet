// What a trace knows of a run. A name that starts with `my` is the calculator's value, and the same
// name without it is the true one.
part of trace

// Whether the trace is right about one step of a run.
spec fn Trace.knows(self, run: Run, noise: Unknowns, step: Int) -> Bool {
  0 <= step
    and step < run.exact.size
    and step < run.computed.size
    and step < @exact.size
    and step < @computed.ranges.size
    and step < @absolute.size
    and step < @relative.size
    and @exact[step].holds(run.exact[step])
    and @computed.ranges[step].holds(run.computed[step])
    and @absolute[step].hold(noise, run.computed[step].sub(run.exact[step]))
    and if @relative[step] is some(relative) {
      holds_relative(relative, noise, run.exact[step], run.computed[step])
    } else {
      true
    }
}

// Whether the trace is right about all that the step at `at` uses.
spec fn Trace.is_ready(self, run: Run, noise: Unknowns, at: Int, operation: Operation) -> Bool {
  0 <= at
    and at < run.exact.size
    and at < @exact.size
    and noise.values.size == 3 * at
    and run.exact[at] == answer_of(operation, run.inputs, run.exact)
    and @exact[at].holds(run.exact[at])
    and not divides_by_zero(operation, run.exact)
    and not divides_by_zero(operation, run.computed)
    and match operation {
      :input(_) | :constant(_) => true
      :unary(_, x) => @knows(run, noise, x)
      :binary(_, x, y) => @knows(run, noise, x) and @knows(run, noise, y)
      :compare(_) | :choose(_) => false
    }
}

spec fn TracedStep.is_complete(self, exact: [Interval], at: Int) -> Bool {
  if @errors is some(errors) { errors.is_complete_at(exact, at) } else { true }
}

// Whether the latest step has a relative error just if its true value isn't zero.
spec fn Trace.is_complete(self) -> Bool {
  last = @relative.size - 1
  @is_measured.size == @relative.size
    and (last < 0
      or not @is_measured[last]
      or last < @exact.size and (@relative[last] is none) == @exact[last].holds(whole(0)))
}

spec fn Trace.is_for(self, formula: Formula, machine: Machine, count: Int) -> Bool {
  identical(@formula, formula)
    and @machine == machine
    and @relative.size == count
    and @is_complete()
}

// Whether a run is in this case of the box.
pub inline spec fn is_run_in(
  run: Run,
  box: [Interval],
  formula: Formula,
  machine: Machine,
  truth: Truth,
) -> Bool {
  boxes.holds(box, run.inputs) and run.follows(formula, machine) and truth.holds(formula, run.exact)
}

spec fn is_harmless(operation: Operation, run: Run, machine: Machine, at: Int) -> Bool {
  not divides_by_zero(operation, run.computed)
    and not (meaning.is_rounded(operation) and machine.overflows(item(run.computed, at)))
}

spec fn TracedStep.describes(self, run: Run, noise: Unknowns, at: Int) -> Bool {
  any more: Unknowns { @describes_with(run, noise, more, at) }
}

spec fn TracedStep.describes_with(
  self,
  run: Run,
  noise: Unknowns,
  more: Unknowns,
  at: Int,
) -> Bool {
  (x, my_x) = (item(run.exact, at), item(run.computed, at))
  is_next(more, noise)
    and @register.holds(my_x)
    and if @errors is some(errors) { errors.describe(more, x, my_x) } else { true }
}

proof fn traced_step_describes(traced: TracedStep, run: Run, noise: Unknowns, at: Int) {
  spec x = item(run.exact, at)
  spec my_x = item(run.computed, at)

  require traced.register.holds(my_x)
  require if traced.errors is some(errors) { errors.describe_next(noise, x, my_x) }

  claim traced.describes(run, noise, at)

  if traced.errors is some(errors) {
    prove every more: Unknowns {
      if is_next(more, noise) and errors.describe(more, x, my_x) {
        traced.describes_with(run, noise, more, at)
      }
    }
  } else {
    prove traced.describes_with(run, noise, padded(noise), at)
  }
}

// Whether the trace has come to this operation, whose answer on the calculator is in `answer`.
spec fn Trace.is_at(
  self,
  run: Run,
  noise: Unknowns,
  at: Int,
  operation: Operation,
  answer: Interval,
) -> Bool {
  @is_right(run, noise, at)
    and 0 <= at
    and at < @formula.steps.size
    and identical(operation, @formula.steps[at].operation)
    and can_run(operation, @computed.obstacles, run.computed)
    and answer.holds(run.answer(operation))
}

// Whether the calculator takes this arm, at a choice whose true value is x.
inline spec fn Trace.takes_arm(
  self,
  run: Run,
  noise: Unknowns,
  at: Size,
  arm: Size,
  detour: Terms,
  x: Real,
) -> Bool {
  noise.values.size == 3 * at
    and at < @exact.size
    and @exact[at].holds(x)
    and @knows(run, noise, arm)
    and detour.hold(noise, item(run.exact, arm).sub(x))
}

spec fn Trace.keeps_live_steps(self, before: Trace, at: Int) -> Bool {
  every step in 0..min(before.absolute.size, before.relative.size) {
    if step < @last_uses.size and @last_uses[step] > at {
      step < @absolute.size
        and step < @relative.size
        and identical(@absolute[step], before.absolute[step])
        and identical(@relative[step], before.relative[step])
    }
  }
}

spec fn Trace.has_recorded(self, before: Trace, at: Int, errors: StepErrors?) -> Bool {
  @absolute.size == before.absolute.size + 1
    and @relative.size == before.relative.size + 1
    and @keeps_live_steps(before, at)
    and @is_measured == before.is_measured + [errors is not none]
    and @is_exact == before.is_exact + [errors is some(found) and found.absolute.is_zero()]
    and if errors is some(added) {
      identical(@absolute[before.absolute.size], added.absolute)
        and identical(@relative[before.relative.size], added.relative)
    } else {
      true
    }
}

// Whether some noise makes the trace right about the first `count` steps of a run.
pub spec fn Trace.explains(self, run: Run, count: Int) -> Bool {
  any noise: Unknowns { @is_right(run, noise, count) }
}

pub spec fn Trace.is_right(self, run: Run, noise: Unknowns, count: Int) -> Bool {
  opaque

  is_run_in(run, @box, @formula, @machine, @truth)
    and are_kept(@assumed, run.computed)
    and identical(@exact, @truth.ranges)
    and @formula.is_last_used_by(@last_uses)
    and count <= @formula.steps.size
    and @has_size(count)
    and @computed.hold(run.computed)
    and noise.values.size == 3 * count
    and (every step in 0..count { @has_run(run, step) })
    and every step in 0..count {
      if @is_measured[step] and (@last_uses[step] >= count or step == count - 1) {
        @knows(run, noise, step)
      }
    }
}

inline spec fn Trace.has_size(self, count: Int) -> Bool {
  @absolute.size == count
    and @relative.size == count
    and @is_measured.size == count
    and @is_exact.size == count
    and @computed.ranges.size == count
    and @computed.obstacles.size == count
}

// What the trace remembers of a step even after it has forgotten its terms.
pub spec fn Trace.has_run(self, run: Run, step: Int) -> Bool {
  0 <= step
    and step < @formula.steps.size
    and step < @is_exact.size
    and step < @computed.obstacles.size
    and (@computed.obstacles[step] is not none
      or is_harmless(@formula.steps[step].operation, run, @machine, step))
    and step < @is_measured.size
    and (not @is_measured[step] or @computed.obstacles[step] is none)
    and (not @is_exact[step] or item(run.computed, step) == item(run.exact, step))
}

pub proof fn flows_hold(trace: Trace, run: Run, noise: Unknowns, count: Int) {
  require trace.is_right(run, noise, count)
  claim boxes.holds(trace.box, run.inputs), trace.has_size(count), noise.values.size == 3 * count
  claim trace.computed.hold(run.computed), trace.truth.holds(trace.formula, run.exact)
  claim every step in 0..count { trace.has_run(run, step) }
  claim flow.all_hold(trace.formula, trace.computed.ranges, trace.computed.obstacles, run.computed)
  claim flow.is_orderly(trace.formula, run.exact), flow.is_orderly(trace.formula, run.computed)

  unfold trace.is_right(run, noise, count)
  flow.truth_is_orderly(trace.formula, run)
  flow.calculator_is_orderly(trace.formula, trace.machine, run)
}

// What the run does at any step, whether or not the trace has come to it.
proof fn run_follows(trace: Trace, run: Run, noise: Unknowns, count: Int, at: Int) {
  require 0 <= at < trace.formula.steps.size, trace.is_right(run, noise, count)
  claim run.exact.size == trace.formula.steps.size, run.computed.size == trace.formula.steps.size
  claim run.exact[at] == answer_of(trace.formula.steps[at].operation, run.inputs, run.exact)
  claim run.gives(trace.formula.steps[at].operation, trace.machine, run.computed[at])

  unfold trace.is_right(run, noise, count)
}

proof fn step_follows(trace: Trace, run: Run, noise: Unknowns, at: Int) {
  require 0 <= at < trace.formula.steps.size, trace.is_right(run, noise, at)

  spec operation = trace.formula.steps[at].operation
  claim at < run.exact.size, noise.values.size == 3 * at, trace.has_size(at)
  claim run.computed.size == trace.formula.steps.size, boxes.holds(trace.box, run.inputs)
  claim trace.computed.hold(run.computed), meaning.are_short_enough(trace.formula, run.inputs)
  claim run.exact[at] == answer_of(operation, run.inputs, run.exact)
  claim run.gives(operation, trace.machine, run.computed[at]), are_kept(trace.assumed, run.computed)
  claim if flow.is_clear(trace.truth.obstacles, at) {
    ranges.holds_at(trace.exact, run.exact, at) and not divides_by_zero(operation, run.exact)
  }

  claim if at < trace.truth.gaps.size and trace.truth.gaps[at] is some(gap) {
    gap.holds(ranges.gap_of(operation, run.exact))
  }

  unfold trace.is_right(run, noise, at)
}

proof fn operand_is_known(trace: Trace, run: Run, noise: Unknowns, at: Int, operand: Size) {
  require 0 <= at < trace.formula.steps.size, trace.is_right(run, noise, at)
  require trace.formula.steps[at].operation.uses(operand)
  claim if operand < trace.is_measured.size and trace.is_measured[operand] {
    trace.knows(run, noise, operand)
  }

  unfold trace.is_right(run, noise, at)
}

proof fn step_is_recorded(
  before: Trace,
  after: Trace,
  errors: StepErrors?,
  run: Run,
  noise: Unknowns,
  more: Unknowns,
  at: Int,
) {
  require 0 <= at < before.formula.steps.size, before.is_right(run, noise, at), is_next(more, noise)
  require identical(after.formula, before.formula), identical(after.box, before.box)
  require after.machine == before.machine, after.assumed == before.assumed
  require identical(after.truth, before.truth), identical(after.exact, before.exact)
  require after.last_uses == before.last_uses, after.has_recorded(before, at, errors)
  require after.computed.hold(run.computed), after.computed.obstacles.size == at + 1
  require identical(after.computed.obstacles[..at], before.computed.obstacles)
  require if after.computed.obstacles[at] is none {
    is_harmless(before.formula.steps[at].operation, run, before.machine, at)
  }

  require if errors is some(found) {
    after.computed.obstacles[at] is none
      and found.is_complete_at(before.exact, at)
      and found.describe(more, item(run.exact, at), item(run.computed, at))
  }

  claim after.is_right(run, more, at + 1)

  unfold before.is_right(run, noise, at)
  prove after.has_size(at + 1)
  prove after.has_run(run, at)
  prove not after.is_measured[at] or after.knows(run, more, at)
  prove every step in 0..at + 1 { after.has_run(run, step) }
  prove every step in 0..at {
    if after.is_measured[step] and after.last_uses[step] > at { after.knows(run, more, step) }
  } by {
    prove before.knows(run, noise, step) and after.has_run(run, step)
    prove after.computed.ranges[step].holds(run.computed[step])
  }

  unfold after.is_right(run, more, at + 1)
}
