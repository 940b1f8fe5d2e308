// School algebra, derived from the basic laws. The prover applies a lemma that has an `about`
// wherever it fits.
part of real

pub proof fn add_zero(x: Real, y: Real) {
  about x.add(y)
  claim if y == whole(0) { x.add(y) == x }
  claim if x == whole(0) { x.add(y) == y }

  identities(x)
  identities(y)
  add_commutes(x, y)
}

pub proof fn neg_cancels(x: Real) {
  about x.add(x.neg())
  claim x.add(x.neg()) == whole(0)

  identities(x)
}

pub proof fn mul_one(x: Real, y: Real) {
  about x.mul(y)
  claim if y == whole(1) { x.mul(y) == x }
  claim if x == whole(1) { x.mul(y) == y }

  identities(x)
  identities(y)
  mul_commutes(x, y)
}

proof fn times_zero(x: Real) {
  claim x.mul(whole(0)) == whole(0), whole(0).mul(x) == whole(0)

  product = whole(0).mul(x)
  mul_commutes(x, whole(0))
  identities(whole(0))
  identities(product)
  distribute(whole(0), whole(0), x)
  add_associates(product, product, product.mul(whole(-1)))
}

pub proof fn mul_zero(x: Real, y: Real) {
  about x.mul(y)
  claim if x == whole(0) or y == whole(0) { x.mul(y) == whole(0) }

  times_zero(x)
  times_zero(y)
}

pub proof fn neg_twice(x: Real) {
  about x.neg().neg()
  claim x.neg().neg() == x

  add_associates(x, x.neg(), x.neg().neg())
}

pub proof fn neg_of_whole(a: Int) {
  about whole(a).neg()
  claim whole(a).neg() == whole(-a)

  wholes(a, -1)
}

pub proof fn order_of_wholes(a: Int, b: Int) {
  about whole(a), whole(b)
  claim whole(a).is_at_most(whole(b)) == (a <= b), (whole(a) == whole(b)) == (a == b)

  wholes(a, b)
  wholes(b, a)
}

pub proof fn mul_minus_one(x: Real) {
  about x.mul(whole(-1))
  claim x.mul(whole(-1)) == x.neg()
}

pub proof fn neg_of_product(x: Real, y: Real) {
  about x.mul(y.neg())
  about y.neg().mul(x)
  claim x.mul(y.neg()) == x.mul(y).neg(), y.neg().mul(x) == y.mul(x).neg()

  mul_associates(x, y, whole(-1))
}

pub proof fn sub_undoes_add(x: Real, y: Real) {
  claim x.add(y).sub(y) == x, x.sub(y).add(y) == x

  add_associates(x, y, y.neg())
}

pub proof fn neg_of_sum(x: Real, y: Real) {
  claim x.add(y).neg() == x.neg().add(y.neg())

  distribute(x, y, whole(-1))
}

pub proof fn regroup_sum(a: Real, b: Real, c: Real, d: Real) {
  claim a.add(b).add(c.add(d)) == a.add(c).add(b.add(d))

  add_associates(a, b, c.add(d))
  add_associates(c, b, d)
}

pub proof fn regroup_product(a: Real, b: Real, c: Real, d: Real) {
  claim a.mul(b).mul(c.mul(d)) == a.mul(c).mul(b.mul(d))

  mul_associates(a, b, c.mul(d))
  mul_associates(c, b, d)
}

pub proof fn swap_addends(x: Real, y: Real, z: Real) {
  claim x.add(y).add(z) == x.add(z).add(y)

  add_associates(x, y, z)
}

pub proof fn swap_factors(x: Real, y: Real, z: Real) {
  claim x.mul(y).mul(z) == x.mul(z).mul(y)

  mul_associates(x, y, z)
}

pub proof fn add_to_both(x: Real, y: Real, z: Real) {
  claim x.add(z).is_at_most(y.add(z)) == x.is_at_most(y)

  add_keeps_order(x.add(z), y.add(z), z.neg())
}

pub proof fn sums_in_order(a: Real, b: Real, c: Real, d: Real) {
  claim if a.is_at_most(b) and c.is_at_most(d) { a.add(c).is_at_most(b.add(d)) }

  add_keeps_order(c, d, b)
}

pub proof fn negate_both(x: Real, y: Real) {
  claim y.neg().is_at_most(x.neg()) == x.is_at_most(y)
  claim x.neg().is_at_most(y.neg()) == y.is_at_most(x)

  add_to_both(x, y, x.neg().add(y.neg()))
  add_to_both(y, x, x.neg().add(y.neg()))
  sub_undoes_add(x.neg(), y)
}

pub proof fn multiply_both(x: Real, y: Real, factor: Real) {
  claim if x.is_at_most(y) and not factor.is_negative() { x.mul(factor).is_at_most(y.mul(factor)) }

  if x.is_at_most(y) and not factor.is_negative() {
    mul_keeps_sign(y.sub(x), factor)
    sub_undoes_add(y, x)
    distribute(y.sub(x), x, factor)
    add_keeps_order(whole(0), y.sub(x).mul(factor), x.mul(factor))
  }
}

pub proof fn product_is_between(low: Real, x: Real, high: Real, factor: Real) {
  require x.is_between(low, high)
  claim x.mul(factor).is_between(low.mul(factor), high.mul(factor))
    or x.mul(factor).is_between(high.mul(factor), low.mul(factor))

  if factor.is_negative() {
    negate_both(factor, whole(0))
    multiply_both(low, x, factor.neg())
    multiply_both(x, high, factor.neg())
    negate_both(x.mul(factor), low.mul(factor))
    negate_both(high.mul(factor), x.mul(factor))
  } else {
    multiply_both(low, x, factor)
    multiply_both(x, high, factor)
  }
}

pub proof fn abs_is_size(x: Real) {
  claim not x.abs().is_negative(), x.is_within(x.abs()), x.neg().abs() == x.abs()
  claim x.abs().mul(x.abs()) == x.mul(x), (x.abs() == whole(0)) == (x == whole(0))

  negate_both(x, whole(0))
}

pub proof fn within_by_size(x: Real, limit: Real) {
  claim x.is_within(limit) == x.abs().is_at_most(limit)
  claim x.neg().is_within(limit) == x.is_within(limit)

  negate_both(x, whole(0))
  negate_both(x, limit)
  negate_both(x.neg(), limit)
}

proof fn square_is_positive(x: Real) {
  require x != whole(0)
  claim x.mul(x).is_positive()

  size = x.abs()
  abs_is_size(x)
  mul_keeps_sign(size, size)
  inverse_root_inverts(size)
  mul_associates(size.inverse_root().mul(size.inverse_root()), size, size)
}

pub proof fn inverse_inverts(x: Real) {
  claim if x != whole(0) { x.mul(x.inverse()) == whole(1) }

  if x != whole(0) {
    square_is_positive(x)
    root = x.mul(x).inverse_root()
    inverse_root_inverts(x.mul(x))
    mul_associates(root.mul(root), x, x)
  }
}

pub proof fn div_undoes_mul(x: Real, y: Real) {
  claim if y != whole(0) { x.mul(y).div(y) == x and x.div(y).mul(y) == x }

  mul_associates(x, y, y.inverse())
  inverse_inverts(y)
}

pub proof fn scale_both(x: Real, y: Real, factor: Real) {
  require factor.is_positive()
  claim x.mul(factor).is_at_most(y.mul(factor)) == x.is_at_most(y)
  claim y.mul(factor).is_at_most(x.mul(factor)) == y.is_at_most(x)

  multiply_both(x, y, factor)
  multiply_both(y, x, factor)
  div_undoes_mul(x, factor)
  div_undoes_mul(y, factor)
}

pub proof fn inverse_is_positive(x: Real) {
  require x.is_positive()
  claim x.inverse().is_positive()

  inverse_inverts(x)
}

pub proof fn inverse_of_product(x: Real, y: Real) {
  require x != whole(0), y != whole(0)
  claim x.mul(y) != whole(0), x.mul(y).inverse() == x.inverse().mul(y.inverse())

  regroup_product(x, y, x.inverse(), y.inverse())
  div_undoes_mul(x.inverse().mul(y.inverse()), x.mul(y))
  inverse_inverts(x)
}

pub proof fn inverse_twice(x: Real) {
  require x != whole(0)
  claim x.inverse() != whole(0), x.inverse().inverse() == x

  div_undoes_mul(x, x.inverse())
  inverse_inverts(x)
}

pub proof fn inverse_of_neg(x: Real) {
  require x != whole(0)
  claim x.neg() != whole(0), x.neg().inverse() == x.inverse().neg()

  neg_twice(x)
  div_undoes_mul(x.inverse().neg(), x.neg())
  inverse_inverts(x)
}

pub proof fn abs_of_product(x: Real, y: Real) {
  claim x.mul(y).abs() == x.abs().mul(y.abs())

  negate_both(x, whole(0))
  negate_both(y, whole(0))
  negate_both(x.mul(y), whole(0))
  mul_keeps_sign(x.abs(), y.abs())
}

pub proof fn product_is_within(x: Real, x_limit: Real, y: Real, y_limit: Real) {
  require x.is_within(x_limit), y.is_within(y_limit)
  claim x.mul(y).is_within(x_limit.mul(y_limit))

  negate_both(x_limit, whole(0))
  product_is_between(x_limit.neg(), x, x_limit, y)
  multiply_both(y, y_limit, x_limit)
  multiply_both(y_limit.neg(), y, x_limit)
  within_by_size(y.mul(x_limit), x_limit.mul(y_limit))
}

pub proof fn square_both(x: Real, y: Real) {
  require not x.is_negative(), not y.is_negative()
  claim x.mul(x).is_at_most(y.mul(y)) == x.is_at_most(y)

  multiply_both(x, y, y)
  multiply_both(y, x, y)
  if x.is_positive() { scale_both(x, y, x) }
}

pub proof fn sqrt_is_root(x: Real) {
  require not x.is_negative()
  claim not x.sqrt().is_negative(), x.sqrt().mul(x.sqrt()) == x

  root = x.inverse_root()
  abs_is_size(x.mul(root))
  if x.is_positive() {
    inverse_root_inverts(x)
    regroup_product(root, x, root, x)
    mul_associates(root.mul(root), x, x)
  }
}

pub proof fn sqrt_of_negative(x: Real) {
  claim if not x.is_positive() { x.sqrt() == whole(0) }

  unfold x.sqrt()
  unfold x.inverse_root()
}

pub proof fn sign_of_difference(x: Real, y: Real) {
  claim x.sub(y).is_negative() == x.is_below(y), x.sub(y).is_positive() == y.is_below(x)

  add_to_both(x, y, y.neg())
  add_to_both(y, x, y.neg())
}

pub proof fn distance_is_within(center: Real, x: Real, limit: Real) {
  require x.is_between(center.sub(limit), center.add(limit))
  claim center.sub(x).is_within(limit)

  sub_undoes_add(x, center)
  add_to_both(x.sub(center), limit, center)
  add_to_both(limit.neg(), x.sub(center), center)
  neg_of_sum(x, center.neg())
  within_by_size(x.sub(center), limit)
}

pub proof fn sum_is_within(x: Real, x_limit: Real, y: Real, y_limit: Real, limit: Real) {
  require x.is_within(x_limit), y.is_within(y_limit), x_limit.add(y_limit).is_at_most(limit)
  claim x.add(y).is_within(limit)

  sums_in_order(x, x_limit, y, y_limit)
  sums_in_order(x_limit.neg(), x, y_limit.neg(), y)
  neg_of_sum(x_limit, y_limit)
  negate_both(x_limit.add(y_limit), limit)
}

// This holds even if the limit is zero.
pub proof fn part_of_limit(x: Real, limit: Real) {
  require x.is_within(limit)
  claim x.div(limit).is_within(whole(1)), limit.mul(x.div(limit)) == x

  negate_both(limit, whole(0))
  div_undoes_mul(x, limit)
  if limit.is_positive() {
    scale_both(x.div(limit), whole(1), limit)
    scale_both(x.div(limit), whole(-1), limit)
  }
}

pub proof fn differences_chain(x: Real, y: Real, z: Real) {
  claim x.sub(y).add(y.sub(z)) == x.sub(z)

  add_associates(x.sub(y), y, z.neg())
}

pub proof fn difference_of_squares(x: Real, y: Real) {
  claim x.sub(y).mul(x.add(y)) == x.mul(x).sub(y.mul(y))

  distribute(x, y, x.sub(y))
  distribute(x, y.neg(), x)
  distribute(x, y.neg(), y)
  differences_chain(x.mul(x), x.mul(y), y.mul(y))
}

pub proof fn ratios_chain(x: Real, y: Real, z: Real) {
  claim if y != whole(0) { x.div(y).mul(y.div(z)) == x.div(z) }

  mul_associates(x.div(y), y, z.inverse())
  div_undoes_mul(x, y)
}

pub proof fn quotient_is_within_one(x: Real, y: Real) {
  require x.is_within(y.abs())
  claim x.div(y).is_within(whole(1)), y.mul(x.div(y)) == x

  part_of_limit(x, y.abs())
  if y.is_negative() {
    inverse_of_neg(y)
    neg_of_product(x, y.inverse())
    within_by_size(x.div(y), whole(1))
  }
}

pub proof fn sizes_differ_less(x: Real, y: Real) {
  claim x.abs().sub(y.abs()).is_within(x.sub(y).abs())

  size_after_step(x, y)
  size_after_step(y, x)
  neg_of_sum(x, y.neg())
  abs_is_size(x.sub(y))
  neg_of_sum(y.abs(), x.abs().neg())
  negate_both(y.abs().sub(x.abs()), x.sub(y).abs())
}

proof fn size_after_step(x: Real, y: Real) {
  claim x.abs().sub(y.abs()).is_at_most(x.sub(y).abs())

  step = x.sub(y)
  prove x.abs().is_at_most(step.abs().add(y.abs())) by {
    abs_is_size(step)
    abs_is_size(y)
    sub_undoes_add(x, y)
    sum_is_within(step, step.abs(), y, y.abs(), step.abs().add(y.abs()))
    within_by_size(x, step.abs().add(y.abs()))
  }

  sub_undoes_add(x.abs(), y.abs())
  add_to_both(x.abs().sub(y.abs()), step.abs(), y.abs())
}

pub proof fn root_of_quotient(x: Real, y: Real) {
  require not x.is_negative(), y.is_positive()
  claim not x.div(y).is_negative(), y.sqrt() != whole(0), x.div(y).sqrt() == x.sqrt().div(y.sqrt())

  root = x.sqrt().div(y.sqrt())
  sqrt_is_root(y)
  inverse_is_positive(y.sqrt())
  mul_keeps_sign(x.sqrt(), y.sqrt().inverse())
  inverse_of_product(y.sqrt(), y.sqrt())
  regroup_product(x.sqrt(), x.sqrt(), y.sqrt().inverse(), y.sqrt().inverse())
  sqrt_is_root(x.div(y))
  square_both(root, x.div(y).sqrt())
  square_both(x.div(y).sqrt(), root)
}

pub proof fn quotient_is_within(x: Real, y: Real, limit: Real) {
  claim if y == whole(0) {
    limit.is_negative() or x != y or x.div(y).is_within(limit)
  } else {
    x.div(y).is_within(limit) == x.abs().is_at_most(limit.mul(y.abs()))
  }

  within_by_size(x.div(y), limit)
  if y != whole(0) {
    abs_is_size(y)
    div_undoes_mul(x, y)
    abs_of_product(x.div(y), y)
    scale_both(x.div(y).abs(), limit, y.abs())
  }
}
