// The algebra behind the rules that carry errors. A name that starts with `my` is the calculator's
// value, and the same name without it is the true one.
part of trace

proof fn sum_rule(x: Real, my_x: Real, y: Real, my_y: Real) {
  claim my_x.add(my_y).sub(x.add(y)) == my_x.sub(x).add(my_y.sub(y))
  claim my_x.sub(my_y).sub(x.sub(y)) == my_y.sub(y).neg().add(my_x.sub(x))

  real.neg_of_sum(x, y)
  real.regroup_sum(my_x, my_y, x.neg(), y.neg())
  real.neg_of_sum(x, y.neg())
  real.neg_of_sum(my_y, y.neg())
  real.regroup_sum(my_x, my_y.neg(), x.neg(), y)
}

proof fn product_rule(x: Real, my_x: Real, y: Real, my_y: Real) {
  claim my_x.mul(my_y).sub(x.mul(y)) == my_x.sub(x).mul(my_y).add(my_y.sub(y).mul(x))

  real.distribute(my_x, x.neg(), my_y)
  real.distribute(my_y, y.neg(), x)
  real.differences_chain(my_x.mul(my_y), x.mul(my_y), x.mul(y))
}

proof fn quotient_rule(x: Real, my_x: Real, y: Real, my_y: Real) {
  require y != whole(0), my_y != whole(0)
  claim my_x.div(my_y).sub(x.div(y)) == my_y.sub(y).mul(x.div(y).neg()).add(my_x.sub(x)).div(my_y)

  (q, my_q) = (x.div(y), my_x.div(my_y))
  product_rule(q, my_q, y, my_y)
  real.sub_undoes_add(my_q.sub(q).mul(my_y), my_y.sub(y).mul(q))
  real.div_undoes_mul(my_q.sub(q), my_y)
}

spec fn slope_between(range: Interval, a: Real, b: Real) -> Real {
  opaque

  if range.low.value() >= 0 { return whole(1) }
  if range.high.value() <= 0 { return whole(-1) }
  a.abs().sub(b.abs()).div(a.sub(b))
}

proof fn abs_rule(range: Interval, a: Real, b: Real) {
  claim slope_between(range, a, b).is_within(whole(1))
  claim if range.holds(a) and range.holds(b) {
    a.sub(b).mul(slope_between(range, a, b)) == a.abs().sub(b.abs())
  }

  unfold slope_between(range, a, b)
  real.neg_of_sum(a, b.neg())
  real.sizes_differ_less(a, b)
  real.quotient_is_within_one(a.abs().sub(b.abs()), a.sub(b))
  real.mul_minus_one(a.sub(b))
  real.neg_of_whole(0)
}

proof fn root_rule(x: Real, my_x: Real) {
  spec sum = x.sqrt().add(my_x.sqrt())

  require not x.is_negative(), not my_x.is_negative()

  claim my_x.sqrt().sub(x.sqrt()).mul(sum) == my_x.sub(x)
  claim if sum != whole(0) { my_x.sqrt().sub(x.sqrt()) == my_x.sub(x).div(sum) }

  real.sqrt_is_root(x)
  real.difference_of_squares(my_x.sqrt(), x.sqrt())
  real.div_undoes_mul(my_x.sqrt().sub(x.sqrt()), sum)
}

proof fn steep_root_rule(x: Real, my_x: Real, limit: Real, root: Real) {
  require not x.is_negative(), not my_x.is_negative(), my_x.sub(x).is_within(limit)
  require not root.is_negative(), limit.is_at_most(root.mul(root))
  claim my_x.sqrt().sub(x.sqrt()).is_within(root)

  (gap, sum) = (my_x.sqrt().sub(x.sqrt()), x.sqrt().add(my_x.sqrt()))
  prove gap.abs().is_at_most(sum.abs()) by {
    real.sqrt_is_root(x)
    real.sqrt_is_root(my_x)
    real.abs_is_size(x.sqrt())
    real.sizes_differ_less(my_x.sqrt(), x.sqrt().neg())
    real.within_by_size(gap, sum.abs())
  }

  prove gap.abs().mul(sum.abs()).is_at_most(limit) by {
    root_rule(x, my_x)
    real.abs_of_product(gap, sum)
    real.within_by_size(my_x.sub(x), limit)
  }

  real.abs_is_size(gap)
  real.multiply_both(gap.abs(), sum.abs(), gap.abs())
  real.square_both(gap.abs(), root)
  real.within_by_size(gap, root)
}

// The root of a negative number counts as zero, which is no further from any other root.
proof fn any_root_rule(x: Real, my_x: Real, limit: Real, root: Real) {
  require my_x.sub(x).is_within(limit), not root.is_negative(), limit.is_at_most(root.mul(root))
  claim my_x.sqrt().sub(x.sqrt()).is_within(root)
  claim if x.is_negative() or my_x.is_negative() { x.sqrt().add(my_x.sqrt()).is_at_most(root) }

  a = if x.is_negative() { whole(0) } else { x }
  my_a = if my_x.is_negative() { whole(0) } else { my_x }
  prove my_a.sub(a).is_within(limit) by {
    real.negate_both(whole(0), limit)
    real.negate_both(whole(0), x)
    real.add_to_both(whole(0), x.neg(), my_x)
    real.add_to_both(my_x, whole(0), x.neg())
  }

  steep_root_rule(a, my_a, limit, root)
  real.sqrt_of_negative(x)
  real.sqrt_of_negative(my_x)
  real.sqrt_of_negative(whole(0))
  real.within_by_size(x.sqrt(), root)
}

proof fn relative_neg_rule(x: Real, my_x: Real) {
  require x != whole(0)
  claim my_x.neg().sub(x.neg()).div(x.neg()) == my_x.sub(x).div(x)

  real.neg_of_sum(my_x, x.neg())
}

proof fn relative_abs_rule(x: Real, my_x: Real) {
  require x != whole(0)
  claim my_x.sub(x).div(x) == my_x.div(x).sub(whole(1))
  claim my_x.abs().sub(x.abs()).div(x.abs()) == my_x.div(x).abs().sub(whole(1))

  real.abs_is_size(x)
  step_errors.ratio_from_error(x, my_x)
  step_errors.ratio_from_error(x.abs(), my_x.abs())
  real.div_undoes_mul(my_x, x)
  real.abs_of_product(my_x.div(x), x)
  real.div_undoes_mul(my_x.div(x).abs(), x.abs())
}

proof fn relative_root_rule(x: Real, my_x: Real) {
  require x.is_positive(), not my_x.is_negative()
  claim my_x.sqrt().sub(x.sqrt()).div(x.sqrt())
    == my_x.sub(x).div(x).div(my_x.div(x).sqrt().add(whole(1)))

  root = my_x.div(x).sqrt()
  real.root_of_quotient(my_x, x)
  real.sqrt_is_root(my_x.div(x))
  step_errors.ratio_from_error(x, my_x)
  step_errors.ratio_from_error(x.sqrt(), my_x.sqrt())
  real.difference_of_squares(root, whole(1))
  real.add_to_both(whole(0), root, whole(1))
  real.div_undoes_mul(root.sub(whole(1)), root.add(whole(1)))
}

proof fn relative_sum_rule(x: Real, my_x: Real, y: Real, my_y: Real) {
  claim my_x.add(my_y).sub(x.add(y)).div(x.add(y))
    == my_x.sub(x).div(x.add(y)).add(my_y.sub(y).div(y.add(x)))

  sum_rule(x, my_x, y, my_y)
  real.distribute(my_x.sub(x), my_y.sub(y), x.add(y).inverse())
}

proof fn relative_difference_rule(x: Real, my_x: Real, y: Real, my_y: Real) {
  require x.sub(y) != whole(0)
  claim x.sub(y).neg() == y.sub(x)
  claim my_x.sub(my_y).sub(x.sub(y)).div(x.sub(y))
    == my_x.sub(x).div(x.sub(y)).add(my_y.sub(y).div(y.sub(x)))

  sum_rule(x, my_x, y, my_y)
  real.neg_of_sum(x, y.neg())
  real.inverse_of_neg(x.sub(y))
  real.distribute(my_x.sub(x), my_y.sub(y).neg(), x.sub(y).inverse())
}

proof fn relative_product_rule(x: Real, my_x: Real, y: Real, my_y: Real) {
  require x != whole(0), y != whole(0)
  claim my_x.mul(my_y).sub(x.mul(y)).div(x.mul(y))
    == my_x.sub(x).div(x).mul(my_y.div(y)).add(my_y.sub(y).div(y))

  real.inverse_of_product(x, y)
  real.regroup_product(my_x, my_y, x.inverse(), y.inverse())
  step_errors.ratio_from_error(x, my_x)
  step_errors.ratio_from_error(y, my_y)
  step_errors.ratio_from_error(x.mul(y), my_x.mul(my_y))
  product_rule(whole(1), my_x.div(x), whole(1), my_y.div(y))
}

proof fn relative_quotient_rule(x: Real, my_x: Real, y: Real, my_y: Real) {
  require x != whole(0), y != whole(0), my_y != whole(0)
  claim my_x.div(my_y).sub(x.div(y)).div(x.div(y))
    == my_y.sub(y).div(y).neg().add(my_x.sub(x).div(x)).div(my_y.div(y))

  (q, my_q) = (x.div(y), my_x.div(my_y))
  real.div_undoes_mul(x, y)
  real.div_undoes_mul(my_x, my_y)
  real.div_undoes_mul(my_y, y)
  relative_product_rule(q, my_q, y, my_y)
  real.sub_undoes_add(my_q.sub(q).div(q).mul(my_y.div(y)), my_y.sub(y).div(y))
  real.div_undoes_mul(my_q.sub(q).div(q), my_y.div(y))
}

// x and y are the arms' true values, and c is the comparison's.
proof fn detour_rule(c: Real, my_c: Real, x: Real, y: Real) {
  spec arm = if c == whole(0) { y } else { x }
  spec my_arm = if my_c == whole(0) { y } else { x }

  require c == whole(0) or c == whole(1), my_c == whole(0) or my_c == whole(1)

  claim my_arm.sub(arm) == my_c.sub(c).mul(x.sub(y))

  real.neg_of_sum(x, y.neg())
  real.mul_minus_one(x.sub(y))
}
