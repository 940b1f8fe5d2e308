// What a trace knows of a run, and the algebra behind the rules that carry errors. A name that
// starts with `my` is the calculator's value, and the same name without it is the true one.
part of errors

spec fn holds_relative(relative: Terms, noise: Unknowns, x: Real, my_x: Real) -> Bool {
  x != whole(0) and relative.hold(noise, my_x.sub(x).div(x))
}

spec fn holds_with_one_more(errors: Terms, noise: Unknowns, error: Real) -> Bool {
  any next: Real { errors.hold(extended(noise, next), error) }
}

spec fn Errors.describe(self, noise: Unknowns, x: Real, my_x: Real) -> Bool {
  @exact.holds(x)
    and @absolute.hold(noise, my_x.sub(x))
    and if @relative is some(relative) { holds_relative(relative, noise, x, my_x) } else { true }
}

// A rounding adds two unknowns, one for each way to measure it.
spec fn Errors.describe_with_more(self, noise: Unknowns, x: Real, my_x: Real) -> Bool {
  any more: Unknowns {
    extends(more, noise) and more.values.size == noise.values.size + 2 and @describe(more, x, my_x)
  }
}

spec fn Change.allows(self, x: Real, held: Real) -> Bool {
  @relative.value() >= 0
    and held.sub(x).is_within(@absolute.real())
    and held.sub(x).is_within(@relative.real().mul(x.abs()))
}

spec fn is_rounding(answer: Interval, change: Change, x: Real, rounded: Real) -> Bool {
  answer.holds(x) and change.allows(x, rounded)
}

spec fn Stored.describes(self, x: Real, held: Real) -> Bool {
  @range.holds(held) and has_length(held, @length) and @change.allows(x, held)
}

// Whether the trace is right about one step of a run.
spec fn Trace.knows(self, run: Run, noise: Unknowns, step: Int) -> Bool {
  0 <= step
    and step < run.exact.size
    and step < run.computed.size
    and step < @exact.size
    and step < @computed.ranges.size
    and step < @absolute.size
    and step < @relative.size
    and @exact[step].holds(run.exact[step])
    and @computed.ranges[step].holds(run.computed[step])
    and @absolute[step].hold(noise, run.computed[step].sub(run.exact[step]))
    and if @relative[step] is some(relative) {
      holds_relative(relative, noise, run.exact[step], run.computed[step])
    } else {
      true
    }
}

// Whether the trace is right about all that the step at `at` uses.
spec fn Trace.is_ready(self, run: Run, noise: Unknowns, at: Int, operation: Operation) -> Bool {
  0 <= at
    and at < run.exact.size
    and at < @exact.size
    and noise.values.size == 3 * at
    and run.exact[at] == answer_of(operation, run.inputs, run.exact)
    and @exact[at].holds(run.exact[at])
    and is_defined(operation, run.exact)
    and is_defined(operation, run.computed)
    and match operation {
      :input(_) | :constant(_) => true
      :unary(_, x) => @knows(run, noise, x)
      :binary(_, x, y) => @knows(run, noise, x) and @knows(run, noise, y)
      :compare(_) | :choose(_) => false
    }
}

spec fn Trace.is_for(self, formula: Formula, box: [Interval], machine: Machine) -> Bool {
  identical(@formula, formula) and identical(@box, box) and @machine == machine
}

spec fn Trace.keeps_live_steps(self, before: Trace, at: Int) -> Bool {
  every step in 0..min(before.absolute.size, before.relative.size) {
    if step < @last_uses.size and @last_uses[step] > at {
      step < @absolute.size
        and step < @relative.size
        and identical(@absolute[step], before.absolute[step])
        and identical(@relative[step], before.relative[step])
    }
  }
}

// Whether some noise makes the trace right about the first `count` steps of a run.
spec fn Trace.explains(self, run: Run, count: Int) -> Bool {
  any noise: Unknowns { @is_right(run, noise, count) }
}

spec fn Trace.is_right(self, run: Run, noise: Unknowns, count: Int) -> Bool {
  opaque

  boxes.holds(@box, run.inputs)
    and run.follows(@formula, @machine)
    and @exact.size == @formula.steps.size
    and ranges.all_hold(@exact, run.exact)
    and meaning.is_safe(@formula, run.exact)
    and @formula.is_last_used_by(@last_uses)
    and count <= @formula.steps.size
    and @absolute.size == count
    and @relative.size == count
    and @computed.ranges.size == count
    and @computed.hold(run.computed)
    and noise.values.size == 3 * count
    and (every step in 0..count { is_defined(@formula.steps[step].operation, run.computed) })
    and (every step in 0..count { not @machine.overflows(run.computed[step]) })
    and every step in 0..count {
      if @last_uses[step] >= count or step == count - 1 { @knows(run, noise, step) }
    }
}

proof fn step_rounds(trace: Trace, run: Run, noise: Unknowns, at: Int) {
  require 0 <= at < trace.formula.steps.size, trace.is_right(run, noise, at)
  claim at < run.exact.size, at < run.computed.size, noise.values.size == 3 * at
  claim trace.computed.ranges.size == at, trace.absolute.size == at, trace.relative.size == at
  claim run.computed.size == trace.formula.steps.size, boxes.holds(trace.box, run.inputs)
  claim trace.computed.hold(run.computed), meaning.are_short_enough(trace.formula, run.inputs)
  claim trace.machine.stores(run.answer(trace.formula.steps[at].operation), run.computed[at])
}

proof fn step_is_recorded(
  before: Trace,
  after: Trace,
  run: Run,
  noise: Unknowns,
  more: Unknowns,
  at: Int,
) {
  require 0 <= at < before.formula.steps.size, before.is_right(run, noise, at)
  require extends(more, noise), more.values.size == 3 * at + 3
  require after.is_for(before.formula, before.box, before.machine)
  require identical(after.exact, before.exact), after.last_uses == before.last_uses
  require after.absolute.size == at + 1,
    after.relative.size == at + 1,
    after.computed.ranges.size == at + 1
  require after.computed.hold(run.computed), after.keeps_live_steps(before, at)
  require is_defined(before.formula.steps[at].operation, run.computed), after.knows(run, more, at)
  require not before.machine.overflows(run.computed[at])
  claim after.is_right(run, more, at + 1)
}

proof fn totals_cover(errors: Errors, run: Run, noise: Unknowns) {
  require errors.describe(noise, run.true_result(), item(run.computed, run.computed.size - 1))
  claim errors.cover(run)

  terms.within_total(errors.absolute, noise, run.error())
}

proof fn larger_change_allows(change: Change, larger: Change, x: Real, held: Real) {
  require change.absolute.value() <= larger.absolute.value()
  require change.relative.value() <= larger.relative.value()
  claim if change.allows(x, held) { larger.allows(x, held) }

  (part, larger_part) = (change.relative.real(), larger.relative.real())
  real.abs_is_size(x)
  real.multiply_both(part, larger_part, x.abs())
  real.negate_both(part.mul(x.abs()), larger_part.mul(x.abs()))
  real.negate_both(change.absolute.real(), larger.absolute.real())
}

proof fn rounding_rule(part: Real, x: Real, my_x: Real, rounded: Real) {
  require rounded.sub(my_x).is_within(part.mul(my_x.abs()))
  claim rounded.sub(x).div(x)
    == my_x.sub(x).div(x).add(rounded.sub(my_x).div(my_x).mul(my_x.div(x)))

  real.ratios_chain(rounded.sub(my_x), my_x, x)
  real.distribute(rounded.sub(my_x), my_x.sub(x), x.inverse())
  real.differences_chain(rounded, my_x, x)
}

proof fn sum_rule(x: Real, my_x: Real, y: Real, my_y: Real) {
  claim my_x.add(my_y).sub(x.add(y)) == my_x.sub(x).add(my_y.sub(y))
  claim my_x.sub(my_y).sub(x.sub(y)) == my_y.sub(y).neg().add(my_x.sub(x))

  real.neg_of_sum(x, y)
  real.regroup_sum(my_x, my_y, x.neg(), y.neg())
  real.neg_of_sum(x, y.neg())
  real.neg_of_sum(my_y, y.neg())
  real.regroup_sum(my_x, my_y.neg(), x.neg(), y)
}

proof fn product_rule(x: Real, my_x: Real, y: Real, my_y: Real) {
  claim my_x.mul(my_y).sub(x.mul(y)) == my_x.sub(x).mul(my_y).add(my_y.sub(y).mul(x))

  real.distribute(my_x, x.neg(), my_y)
  real.distribute(my_y, y.neg(), x)
  real.differences_chain(my_x.mul(my_y), x.mul(my_y), x.mul(y))
}

proof fn quotient_rule(x: Real, my_x: Real, y: Real, my_y: Real) {
  require y != whole(0), my_y != whole(0)
  claim my_x.div(my_y).sub(x.div(y)) == my_y.sub(y).mul(x.div(y).neg()).add(my_x.sub(x)).div(my_y)

  (q, my_q) = (x.div(y), my_x.div(my_y))
  product_rule(q, my_q, y, my_y)
  real.sub_undoes_add(my_q.sub(q).mul(my_y), my_y.sub(y).mul(q))
  real.div_undoes_mul(my_q.sub(q), my_y)
}

spec fn slope_between(range: Interval, a: Real, b: Real) -> Real {
  opaque

  if range.low.value() >= 0 { return whole(1) }
  if range.high.value() <= 0 { return whole(-1) }
  a.abs().sub(b.abs()).div(a.sub(b))
}

proof fn abs_rule(range: Interval, a: Real, b: Real) {
  claim slope_between(range, a, b).is_within(whole(1))
  claim if range.holds(a) and range.holds(b) {
    a.sub(b).mul(slope_between(range, a, b)) == a.abs().sub(b.abs())
  }

  unfold slope_between(range, a, b)
  real.neg_of_sum(a, b.neg())
  real.sizes_differ_less(a, b)
  real.quotient_is_within_one(a.abs().sub(b.abs()), a.sub(b))
  real.mul_minus_one(a.sub(b))
  real.neg_of_whole(0)
}

proof fn root_rule(x: Real, my_x: Real) {
  spec sum = x.sqrt().add(my_x.sqrt())

  require not x.is_negative(), not my_x.is_negative()

  claim my_x.sqrt().sub(x.sqrt()).mul(sum) == my_x.sub(x)
  claim if sum != whole(0) { my_x.sqrt().sub(x.sqrt()) == my_x.sub(x).div(sum) }

  real.sqrt_is_root(x)
  real.difference_of_squares(my_x.sqrt(), x.sqrt())
  real.div_undoes_mul(my_x.sqrt().sub(x.sqrt()), sum)
}

proof fn steep_root_rule(x: Real, my_x: Real, limit: Real, root: Real) {
  require not x.is_negative(), not my_x.is_negative(), my_x.sub(x).is_within(limit)
  require not root.is_negative(), limit.is_at_most(root.mul(root))
  claim my_x.sqrt().sub(x.sqrt()).is_within(root)

  (gap, sum) = (my_x.sqrt().sub(x.sqrt()), x.sqrt().add(my_x.sqrt()))
  prove gap.abs().is_at_most(sum.abs()) by {
    real.sqrt_is_root(x)
    real.sqrt_is_root(my_x)
    real.abs_is_size(x.sqrt())
    real.sizes_differ_less(my_x.sqrt(), x.sqrt().neg())
    real.within_by_size(gap, sum.abs())
  }

  prove gap.abs().mul(sum.abs()).is_at_most(limit) by {
    root_rule(x, my_x)
    real.abs_of_product(gap, sum)
    real.within_by_size(my_x.sub(x), limit)
  }

  real.abs_is_size(gap)
  real.multiply_both(gap.abs(), sum.abs(), gap.abs())
  real.square_both(gap.abs(), root)
  real.within_by_size(gap, root)
}

proof fn ratio_from_error(x: Real, my_x: Real) {
  require x != whole(0)
  claim my_x.sub(x).div(x) == my_x.div(x).sub(whole(1))
  claim whole(1).add(my_x.sub(x).div(x)) == my_x.div(x)

  real.inverse_inverts(x)
  real.distribute(my_x, x.neg(), x.inverse())
  real.sub_undoes_add(my_x.div(x), whole(1))
}

proof fn relative_neg_rule(x: Real, my_x: Real) {
  require x != whole(0)
  claim my_x.neg().sub(x.neg()).div(x.neg()) == my_x.sub(x).div(x)

  real.neg_of_sum(my_x, x.neg())
}

proof fn relative_abs_rule(x: Real, my_x: Real) {
  require x != whole(0)
  claim my_x.sub(x).div(x) == my_x.div(x).sub(whole(1))
  claim my_x.abs().sub(x.abs()).div(x.abs()) == my_x.div(x).abs().sub(whole(1))

  real.abs_is_size(x)
  ratio_from_error(x, my_x)
  ratio_from_error(x.abs(), my_x.abs())
  real.div_undoes_mul(my_x, x)
  real.abs_of_product(my_x.div(x), x)
  real.div_undoes_mul(my_x.div(x).abs(), x.abs())
}

proof fn relative_root_rule(x: Real, my_x: Real) {
  require x.is_positive(), not my_x.is_negative()
  claim my_x.sqrt().sub(x.sqrt()).div(x.sqrt())
    == my_x.sub(x).div(x).div(my_x.div(x).sqrt().add(whole(1)))

  root = my_x.div(x).sqrt()
  real.root_of_quotient(my_x, x)
  real.sqrt_is_root(my_x.div(x))
  ratio_from_error(x, my_x)
  ratio_from_error(x.sqrt(), my_x.sqrt())
  real.difference_of_squares(root, whole(1))
  real.add_to_both(whole(0), root, whole(1))
  real.div_undoes_mul(root.sub(whole(1)), root.add(whole(1)))
}

proof fn relative_sum_rule(x: Real, my_x: Real, y: Real, my_y: Real) {
  claim my_x.add(my_y).sub(x.add(y)).div(x.add(y))
    == my_x.sub(x).div(x.add(y)).add(my_y.sub(y).div(y.add(x)))

  sum_rule(x, my_x, y, my_y)
  real.distribute(my_x.sub(x), my_y.sub(y), x.add(y).inverse())
}

proof fn relative_difference_rule(x: Real, my_x: Real, y: Real, my_y: Real) {
  require x.sub(y) != whole(0)
  claim x.sub(y).neg() == y.sub(x)
  claim my_x.sub(my_y).sub(x.sub(y)).div(x.sub(y))
    == my_x.sub(x).div(x.sub(y)).add(my_y.sub(y).div(y.sub(x)))

  sum_rule(x, my_x, y, my_y)
  real.neg_of_sum(x, y.neg())
  real.inverse_of_neg(x.sub(y))
  real.distribute(my_x.sub(x), my_y.sub(y).neg(), x.sub(y).inverse())
}

proof fn relative_product_rule(x: Real, my_x: Real, y: Real, my_y: Real) {
  require x != whole(0), y != whole(0)
  claim my_x.mul(my_y).sub(x.mul(y)).div(x.mul(y))
    == my_x.sub(x).div(x).mul(my_y.div(y)).add(my_y.sub(y).div(y))

  real.inverse_of_product(x, y)
  real.regroup_product(my_x, my_y, x.inverse(), y.inverse())
  ratio_from_error(x, my_x)
  ratio_from_error(y, my_y)
  ratio_from_error(x.mul(y), my_x.mul(my_y))
  product_rule(whole(1), my_x.div(x), whole(1), my_y.div(y))
}

proof fn relative_quotient_rule(x: Real, my_x: Real, y: Real, my_y: Real) {
  require x != whole(0), y != whole(0), my_y != whole(0)
  claim my_x.div(my_y).sub(x.div(y)).div(x.div(y))
    == my_y.sub(y).div(y).neg().add(my_x.sub(x).div(x)).div(my_y.div(y))

  (q, my_q) = (x.div(y), my_x.div(my_y))
  real.div_undoes_mul(x, y)
  real.div_undoes_mul(my_x, my_y)
  real.div_undoes_mul(my_y, y)
  relative_product_rule(q, my_q, y, my_y)
  real.sub_undoes_add(my_q.sub(q).div(q).mul(my_y.div(y)), my_y.sub(y).div(y))
  real.div_undoes_mul(my_q.sub(q).div(q), my_y.div(y))
}
