// What a trace knows of a run, and the algebra behind the rules that carry errors. A name that
// starts with `my` is the calculator's value, and the same name without it is the true one.
part of errors

// Whether the trace is right about one step of a run.
spec fn Trace.knows(self, run: Run, noise: Unknowns, step: Int) -> Bool {
  0 <= step
    and step < run.exact.size
    and step < run.computed.size
    and step < @exact.size
    and step < @computed.ranges.size
    and step < @absolute.size
    and step < @relative.size
    and @exact[step].holds(run.exact[step])
    and @computed.ranges[step].holds(run.computed[step])
    and @absolute[step].hold(noise, run.computed[step].sub(run.exact[step]))
    and if @relative[step] is some(relative) {
      holds_relative(relative, noise, run.exact[step], run.computed[step])
    } else {
      true
    }
}

// Whether the trace is right about all that the step at `at` uses.
spec fn Trace.is_ready(self, run: Run, noise: Unknowns, at: Int, operation: Operation) -> Bool {
  0 <= at
    and at < run.exact.size
    and at < @exact.size
    and noise.values.size == 3 * at
    and run.exact[at] == answer_of(operation, run.inputs, run.exact)
    and @exact[at].holds(run.exact[at])
    and not divides_by_zero(operation, run.exact)
    and not divides_by_zero(operation, run.computed)
    and match operation {
      :input(_) | :constant(_) => true
      :unary(_, x) => @knows(run, noise, x)
      :binary(_, x, y) => @knows(run, noise, x) and @knows(run, noise, y)
      :compare(_) | :choose(_) => false
    }
}

spec fn TracedStep.is_complete(self, exact: [Interval], at: Int) -> Bool {
  if @errors is some(errors) { errors.is_complete_at(exact, at) } else { true }
}

// Whether the latest step has a relative error just if its true value isn't zero.
spec fn Trace.is_complete(self) -> Bool {
  last = @relative.size - 1
  @is_measured.size == @relative.size
    and (last < 0
      or not @is_measured[last]
      or last < @exact.size and (@relative[last] is none) == @exact[last].holds(whole(0)))
}

spec fn Trace.is_for(self, formula: Formula, machine: Machine, count: Int) -> Bool {
  identical(@formula, formula)
    and @machine == machine
    and @relative.size == count
    and @is_complete()
}

// Whether a run is in this case of the box.
inline spec fn is_run_in(
  run: Run,
  box: [Interval],
  formula: Formula,
  machine: Machine,
  truth: Truth,
) -> Bool {
  boxes.holds(box, run.inputs) and run.follows(formula, machine) and truth.holds(formula, run.exact)
}

spec fn is_harmless(operation: Operation, run: Run, machine: Machine, at: Int) -> Bool {
  not divides_by_zero(operation, run.computed)
    and not (meaning.is_rounded(operation) and machine.overflows(item(run.computed, at)))
}

spec fn TracedStep.describes(self, run: Run, noise: Unknowns, at: Int) -> Bool {
  any more: Unknowns { @describes_with(run, noise, more, at) }
}

spec fn TracedStep.describes_with(
  self,
  run: Run,
  noise: Unknowns,
  more: Unknowns,
  at: Int,
) -> Bool {
  (x, my_x) = (item(run.exact, at), item(run.computed, at))
  is_next(more, noise)
    and @register.holds(my_x)
    and if @errors is some(errors) { errors.describe(more, x, my_x) } else { true }
}

proof fn traced_step_describes(traced: TracedStep, run: Run, noise: Unknowns, at: Int) {
  spec x = item(run.exact, at)
  spec my_x = item(run.computed, at)

  require traced.register.holds(my_x)
  require if traced.errors is some(errors) { errors.describe_next(noise, x, my_x) }

  claim traced.describes(run, noise, at)

  if traced.errors is some(errors) {
    prove every more: Unknowns {
      if is_next(more, noise) and errors.describe(more, x, my_x) {
        traced.describes_with(run, noise, more, at)
      }
    }
  } else {
    prove traced.describes_with(run, noise, padded(noise), at)
  }
}

// Whether the trace has come to this operation, whose answer on the calculator is in `answer`.
spec fn Trace.is_at(
  self,
  run: Run,
  noise: Unknowns,
  at: Int,
  operation: Operation,
  answer: Interval,
) -> Bool {
  @is_right(run, noise, at)
    and 0 <= at
    and at < @formula.steps.size
    and identical(operation, @formula.steps[at].operation)
    and can_run(operation, @computed.obstacles, run.computed)
    and answer.holds(run.answer(operation))
}

// Whether the calculator takes this arm, at a choice whose true value is x.
inline spec fn Trace.takes_arm(
  self,
  run: Run,
  noise: Unknowns,
  at: Size,
  arm: Size,
  detour: Terms,
  x: Real,
) -> Bool {
  noise.values.size == 3 * at
    and at < @exact.size
    and @exact[at].holds(x)
    and @knows(run, noise, arm)
    and detour.hold(noise, item(run.exact, arm).sub(x))
}

spec fn Trace.keeps_live_steps(self, before: Trace, at: Int) -> Bool {
  every step in 0..min(before.absolute.size, before.relative.size) {
    if step < @last_uses.size and @last_uses[step] > at {
      step < @absolute.size
        and step < @relative.size
        and identical(@absolute[step], before.absolute[step])
        and identical(@relative[step], before.relative[step])
    }
  }
}

spec fn Trace.has_recorded(self, before: Trace, at: Int, errors: StepErrors?) -> Bool {
  @absolute.size == before.absolute.size + 1
    and @relative.size == before.relative.size + 1
    and @keeps_live_steps(before, at)
    and @is_measured == before.is_measured + [errors is not none]
    and @is_exact == before.is_exact + [errors is some(found) and found.absolute.is_zero()]
    and if errors is some(added) {
      identical(@absolute[before.absolute.size], added.absolute)
        and identical(@relative[before.relative.size], added.relative)
    } else {
      true
    }
}

// Whether some noise makes the trace right about the first `count` steps of a run.
spec fn Trace.explains(self, run: Run, count: Int) -> Bool {
  any noise: Unknowns { @is_right(run, noise, count) }
}

spec fn Trace.is_right(self, run: Run, noise: Unknowns, count: Int) -> Bool {
  opaque

  is_run_in(run, @box, @formula, @machine, @truth)
    and are_kept(@assumed, run.computed)
    and identical(@exact, @truth.ranges)
    and @formula.is_last_used_by(@last_uses)
    and count <= @formula.steps.size
    and @has_size(count)
    and @computed.hold(run.computed)
    and noise.values.size == 3 * count
    and (every step in 0..count { @has_run(run, step) })
    and every step in 0..count {
      if @is_measured[step] and (@last_uses[step] >= count or step == count - 1) {
        @knows(run, noise, step)
      }
    }
}

inline spec fn Trace.has_size(self, count: Int) -> Bool {
  @absolute.size == count
    and @relative.size == count
    and @is_measured.size == count
    and @is_exact.size == count
    and @computed.ranges.size == count
    and @computed.obstacles.size == count
}

// What the trace remembers of a step even after it has forgotten its terms.
spec fn Trace.has_run(self, run: Run, step: Int) -> Bool {
  0 <= step
    and step < @formula.steps.size
    and step < @is_exact.size
    and step < @computed.obstacles.size
    and (@computed.obstacles[step] is not none
      or is_harmless(@formula.steps[step].operation, run, @machine, step))
    and step < @is_measured.size
    and (not @is_measured[step] or @computed.obstacles[step] is none)
    and (not @is_exact[step] or item(run.computed, step) == item(run.exact, step))
}

proof fn flows_hold(trace: Trace, run: Run, noise: Unknowns, count: Int) {
  require trace.is_right(run, noise, count)
  claim boxes.holds(trace.box, run.inputs), trace.has_size(count), noise.values.size == 3 * count
  claim trace.computed.hold(run.computed), trace.truth.holds(trace.formula, run.exact)
  claim every step in 0..count { trace.has_run(run, step) }
  claim flow.all_hold(trace.formula, trace.computed.ranges, trace.computed.obstacles, run.computed)
  claim flow.is_orderly(trace.formula, run.exact), flow.is_orderly(trace.formula, run.computed)

  unfold trace.is_right(run, noise, count)
  flow.truth_is_orderly(trace.formula, run)
  flow.calculator_is_orderly(trace.formula, trace.machine, run)
}

// What the run does at any step, whether or not the trace has come to it.
proof fn run_follows(trace: Trace, run: Run, noise: Unknowns, count: Int, at: Int) {
  require 0 <= at < trace.formula.steps.size, trace.is_right(run, noise, count)
  claim run.exact.size == trace.formula.steps.size, run.computed.size == trace.formula.steps.size
  claim run.exact[at] == answer_of(trace.formula.steps[at].operation, run.inputs, run.exact)
  claim run.gives(trace.formula.steps[at].operation, trace.machine, run.computed[at])

  unfold trace.is_right(run, noise, count)
}

proof fn step_follows(trace: Trace, run: Run, noise: Unknowns, at: Int) {
  require 0 <= at < trace.formula.steps.size, trace.is_right(run, noise, at)

  spec operation = trace.formula.steps[at].operation
  claim at < run.exact.size, noise.values.size == 3 * at, trace.has_size(at)
  claim run.computed.size == trace.formula.steps.size, boxes.holds(trace.box, run.inputs)
  claim trace.computed.hold(run.computed), meaning.are_short_enough(trace.formula, run.inputs)
  claim run.exact[at] == answer_of(operation, run.inputs, run.exact)
  claim run.gives(operation, trace.machine, run.computed[at]), are_kept(trace.assumed, run.computed)
  claim if flow.is_clear(trace.truth.obstacles, at) {
    ranges.holds_at(trace.exact, run.exact, at) and not divides_by_zero(operation, run.exact)
  }

  claim if at < trace.truth.gaps.size and trace.truth.gaps[at] is some(gap) {
    gap.holds(ranges.gap_of(operation, run.exact))
  }

  unfold trace.is_right(run, noise, at)
}

proof fn operand_is_known(trace: Trace, run: Run, noise: Unknowns, at: Int, operand: Size) {
  require 0 <= at < trace.formula.steps.size, trace.is_right(run, noise, at)
  require trace.formula.steps[at].operation.uses(operand)
  claim if operand < trace.is_measured.size and trace.is_measured[operand] {
    trace.knows(run, noise, operand)
  }

  unfold trace.is_right(run, noise, at)
}

proof fn step_is_recorded(
  before: Trace,
  after: Trace,
  errors: StepErrors?,
  run: Run,
  noise: Unknowns,
  more: Unknowns,
  at: Int,
) {
  require 0 <= at < before.formula.steps.size, before.is_right(run, noise, at), is_next(more, noise)
  require identical(after.formula, before.formula), identical(after.box, before.box)
  require after.machine == before.machine, after.assumed == before.assumed
  require identical(after.truth, before.truth), identical(after.exact, before.exact)
  require after.last_uses == before.last_uses, after.has_recorded(before, at, errors)
  require after.computed.hold(run.computed), after.computed.obstacles.size == at + 1
  require identical(after.computed.obstacles[..at], before.computed.obstacles)
  require if after.computed.obstacles[at] is none {
    is_harmless(before.formula.steps[at].operation, run, before.machine, at)
  }

  require if errors is some(found) {
    after.computed.obstacles[at] is none
      and found.is_complete_at(before.exact, at)
      and found.describe(more, item(run.exact, at), item(run.computed, at))
  }

  claim after.is_right(run, more, at + 1)

  unfold before.is_right(run, noise, at)
  prove after.has_size(at + 1)
  prove after.has_run(run, at)
  prove not after.is_measured[at] or after.knows(run, more, at)
  prove every step in 0..at + 1 { after.has_run(run, step) }
  prove every step in 0..at {
    if after.is_measured[step] and after.last_uses[step] > at { after.knows(run, more, step) }
  } by {
    prove before.knows(run, noise, step) and after.has_run(run, step)
    prove after.computed.ranges[step].holds(run.computed[step])
  }

  unfold after.is_right(run, more, at + 1)
}

proof fn sum_rule(x: Real, my_x: Real, y: Real, my_y: Real) {
  claim my_x.add(my_y).sub(x.add(y)) == my_x.sub(x).add(my_y.sub(y))
  claim my_x.sub(my_y).sub(x.sub(y)) == my_y.sub(y).neg().add(my_x.sub(x))

  real.neg_of_sum(x, y)
  real.regroup_sum(my_x, my_y, x.neg(), y.neg())
  real.neg_of_sum(x, y.neg())
  real.neg_of_sum(my_y, y.neg())
  real.regroup_sum(my_x, my_y.neg(), x.neg(), y)
}

proof fn product_rule(x: Real, my_x: Real, y: Real, my_y: Real) {
  claim my_x.mul(my_y).sub(x.mul(y)) == my_x.sub(x).mul(my_y).add(my_y.sub(y).mul(x))

  real.distribute(my_x, x.neg(), my_y)
  real.distribute(my_y, y.neg(), x)
  real.differences_chain(my_x.mul(my_y), x.mul(my_y), x.mul(y))
}

proof fn quotient_rule(x: Real, my_x: Real, y: Real, my_y: Real) {
  require y != whole(0), my_y != whole(0)
  claim my_x.div(my_y).sub(x.div(y)) == my_y.sub(y).mul(x.div(y).neg()).add(my_x.sub(x)).div(my_y)

  (q, my_q) = (x.div(y), my_x.div(my_y))
  product_rule(q, my_q, y, my_y)
  real.sub_undoes_add(my_q.sub(q).mul(my_y), my_y.sub(y).mul(q))
  real.div_undoes_mul(my_q.sub(q), my_y)
}

spec fn slope_between(range: Interval, a: Real, b: Real) -> Real {
  opaque

  if range.low.value() >= 0 { return whole(1) }
  if range.high.value() <= 0 { return whole(-1) }
  a.abs().sub(b.abs()).div(a.sub(b))
}

proof fn abs_rule(range: Interval, a: Real, b: Real) {
  claim slope_between(range, a, b).is_within(whole(1))
  claim if range.holds(a) and range.holds(b) {
    a.sub(b).mul(slope_between(range, a, b)) == a.abs().sub(b.abs())
  }

  unfold slope_between(range, a, b)
  real.neg_of_sum(a, b.neg())
  real.sizes_differ_less(a, b)
  real.quotient_is_within_one(a.abs().sub(b.abs()), a.sub(b))
  real.mul_minus_one(a.sub(b))
  real.neg_of_whole(0)
}

proof fn root_rule(x: Real, my_x: Real) {
  spec sum = x.sqrt().add(my_x.sqrt())

  require not x.is_negative(), not my_x.is_negative()

  claim my_x.sqrt().sub(x.sqrt()).mul(sum) == my_x.sub(x)
  claim if sum != whole(0) { my_x.sqrt().sub(x.sqrt()) == my_x.sub(x).div(sum) }

  real.sqrt_is_root(x)
  real.difference_of_squares(my_x.sqrt(), x.sqrt())
  real.div_undoes_mul(my_x.sqrt().sub(x.sqrt()), sum)
}

proof fn steep_root_rule(x: Real, my_x: Real, limit: Real, root: Real) {
  require not x.is_negative(), not my_x.is_negative(), my_x.sub(x).is_within(limit)
  require not root.is_negative(), limit.is_at_most(root.mul(root))
  claim my_x.sqrt().sub(x.sqrt()).is_within(root)

  (gap, sum) = (my_x.sqrt().sub(x.sqrt()), x.sqrt().add(my_x.sqrt()))
  prove gap.abs().is_at_most(sum.abs()) by {
    real.sqrt_is_root(x)
    real.sqrt_is_root(my_x)
    real.abs_is_size(x.sqrt())
    real.sizes_differ_less(my_x.sqrt(), x.sqrt().neg())
    real.within_by_size(gap, sum.abs())
  }

  prove gap.abs().mul(sum.abs()).is_at_most(limit) by {
    root_rule(x, my_x)
    real.abs_of_product(gap, sum)
    real.within_by_size(my_x.sub(x), limit)
  }

  real.abs_is_size(gap)
  real.multiply_both(gap.abs(), sum.abs(), gap.abs())
  real.square_both(gap.abs(), root)
  real.within_by_size(gap, root)
}

// The root of a negative number counts as zero, which is no further from any other root.
proof fn any_root_rule(x: Real, my_x: Real, limit: Real, root: Real) {
  require my_x.sub(x).is_within(limit), not root.is_negative(), limit.is_at_most(root.mul(root))
  claim my_x.sqrt().sub(x.sqrt()).is_within(root)
  claim if x.is_negative() or my_x.is_negative() { x.sqrt().add(my_x.sqrt()).is_at_most(root) }

  a = if x.is_negative() { whole(0) } else { x }
  my_a = if my_x.is_negative() { whole(0) } else { my_x }
  prove my_a.sub(a).is_within(limit) by {
    real.negate_both(whole(0), limit)
    real.negate_both(whole(0), x)
    real.add_to_both(whole(0), x.neg(), my_x)
    real.add_to_both(my_x, whole(0), x.neg())
  }

  steep_root_rule(a, my_a, limit, root)
  real.sqrt_of_negative(x)
  real.sqrt_of_negative(my_x)
  real.sqrt_of_negative(whole(0))
  real.within_by_size(x.sqrt(), root)
}

proof fn relative_neg_rule(x: Real, my_x: Real) {
  require x != whole(0)
  claim my_x.neg().sub(x.neg()).div(x.neg()) == my_x.sub(x).div(x)

  real.neg_of_sum(my_x, x.neg())
}

proof fn relative_abs_rule(x: Real, my_x: Real) {
  require x != whole(0)
  claim my_x.sub(x).div(x) == my_x.div(x).sub(whole(1))
  claim my_x.abs().sub(x.abs()).div(x.abs()) == my_x.div(x).abs().sub(whole(1))

  real.abs_is_size(x)
  step_errors.ratio_from_error(x, my_x)
  step_errors.ratio_from_error(x.abs(), my_x.abs())
  real.div_undoes_mul(my_x, x)
  real.abs_of_product(my_x.div(x), x)
  real.div_undoes_mul(my_x.div(x).abs(), x.abs())
}

proof fn relative_root_rule(x: Real, my_x: Real) {
  require x.is_positive(), not my_x.is_negative()
  claim my_x.sqrt().sub(x.sqrt()).div(x.sqrt())
    == my_x.sub(x).div(x).div(my_x.div(x).sqrt().add(whole(1)))

  root = my_x.div(x).sqrt()
  real.root_of_quotient(my_x, x)
  real.sqrt_is_root(my_x.div(x))
  step_errors.ratio_from_error(x, my_x)
  step_errors.ratio_from_error(x.sqrt(), my_x.sqrt())
  real.difference_of_squares(root, whole(1))
  real.add_to_both(whole(0), root, whole(1))
  real.div_undoes_mul(root.sub(whole(1)), root.add(whole(1)))
}

proof fn relative_sum_rule(x: Real, my_x: Real, y: Real, my_y: Real) {
  claim my_x.add(my_y).sub(x.add(y)).div(x.add(y))
    == my_x.sub(x).div(x.add(y)).add(my_y.sub(y).div(y.add(x)))

  sum_rule(x, my_x, y, my_y)
  real.distribute(my_x.sub(x), my_y.sub(y), x.add(y).inverse())
}

proof fn relative_difference_rule(x: Real, my_x: Real, y: Real, my_y: Real) {
  require x.sub(y) != whole(0)
  claim x.sub(y).neg() == y.sub(x)
  claim my_x.sub(my_y).sub(x.sub(y)).div(x.sub(y))
    == my_x.sub(x).div(x.sub(y)).add(my_y.sub(y).div(y.sub(x)))

  sum_rule(x, my_x, y, my_y)
  real.neg_of_sum(x, y.neg())
  real.inverse_of_neg(x.sub(y))
  real.distribute(my_x.sub(x), my_y.sub(y).neg(), x.sub(y).inverse())
}

proof fn relative_product_rule(x: Real, my_x: Real, y: Real, my_y: Real) {
  require x != whole(0), y != whole(0)
  claim my_x.mul(my_y).sub(x.mul(y)).div(x.mul(y))
    == my_x.sub(x).div(x).mul(my_y.div(y)).add(my_y.sub(y).div(y))

  real.inverse_of_product(x, y)
  real.regroup_product(my_x, my_y, x.inverse(), y.inverse())
  step_errors.ratio_from_error(x, my_x)
  step_errors.ratio_from_error(y, my_y)
  step_errors.ratio_from_error(x.mul(y), my_x.mul(my_y))
  product_rule(whole(1), my_x.div(x), whole(1), my_y.div(y))
}

proof fn relative_quotient_rule(x: Real, my_x: Real, y: Real, my_y: Real) {
  require x != whole(0), y != whole(0), my_y != whole(0)
  claim my_x.div(my_y).sub(x.div(y)).div(x.div(y))
    == my_y.sub(y).div(y).neg().add(my_x.sub(x).div(x)).div(my_y.div(y))

  (q, my_q) = (x.div(y), my_x.div(my_y))
  real.div_undoes_mul(x, y)
  real.div_undoes_mul(my_x, my_y)
  real.div_undoes_mul(my_y, y)
  relative_product_rule(q, my_q, y, my_y)
  real.sub_undoes_add(my_q.sub(q).div(q).mul(my_y.div(y)), my_y.sub(y).div(y))
  real.div_undoes_mul(my_q.sub(q).div(q), my_y.div(y))
}

// x and y are the arms' true values, and c is the comparison's.
proof fn detour_rule(c: Real, my_c: Real, x: Real, y: Real) {
  spec arm = if c == whole(0) { y } else { x }
  spec my_arm = if my_c == whole(0) { y } else { x }

  require c == whole(0) or c == whole(1), my_c == whole(0) or my_c == whole(1)

  claim my_arm.sub(arm) == my_c.sub(c).mul(x.sub(y))

  real.neg_of_sum(x, y.neg())
  real.mul_minus_one(x.sub(y))
}
