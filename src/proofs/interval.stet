// Each operation is at its least and its greatest where its operands are at their ends.
part of interval

proof fn sum_is_between_ends(range: Interval, a: Interval, b: Interval, x: Real, y: Real) {
  require range.low.value() <= a.low.value() + b.low.value()
  require range.high.value() >= a.high.value() + b.high.value()
  claim if a.holds(x) and b.holds(y) { range.holds(x.add(y)) }

  number.compare_with_sum(range.low, a.low, b.low)
  number.compare_with_sum(range.high, a.high, b.high)
  real.sums_in_order(a.low.real(), x, b.low.real(), y)
  real.sums_in_order(x, a.high.real(), y, b.high.real())
}

// These are in the unit of `Number.value`, so a product of two has an extra `scale(0)`.
spec fn Interval.holds_product(self, x: Int, y: Int) -> Bool {
  @low.value() * scale(0) <= x * y <= @high.value() * scale(0)
}

spec fn holds_corners(range: Interval, a: Interval, b: Interval) -> Bool {
  range.holds_product(a.low.value(), b.low.value())
    and range.holds_product(a.low.value(), b.high.value())
    and range.holds_product(a.high.value(), b.low.value())
    and range.holds_product(a.high.value(), b.high.value())
}

proof fn product_is_between_corners(range: Interval, a: Interval, b: Interval, x: Real, y: Real) {
  require holds_corners(range, a, b), a.holds(x), b.holds(y)
  claim range.holds(x.mul(y))

  product_is_on_edge(range, a, x, b.low)
  product_is_on_edge(range, a, x, b.high)
  real.product_is_between(b.low.real(), y, b.high.real(), x)
}

proof fn product_is_on_edge(range: Interval, a: Interval, x: Real, factor: Number) {
  require a.holds(x)
  require range.holds_product(a.low.value(), factor.value())
  require range.holds_product(a.high.value(), factor.value())
  claim range.holds(x.mul(factor.real()))

  number.compare_with_product(range.low, a.low, factor)
  number.compare_with_product(range.low, a.high, factor)
  number.compare_with_product(range.high, a.low, factor)
  number.compare_with_product(range.high, a.high, factor)
  real.product_is_between(a.low.real(), x, a.high.real(), factor.real())
}

// Whether `range` reaches the least and the greatest quotient of the ends, for a positive divisor.
spec fn holds_extremes(range: Interval, a: Interval, divisor: Interval) -> Bool {
  (least, greatest) = (divisor.low.value(), divisor.high.value())
  is_below_quotients(range.low.value(), a.low.value() * scale(0), least, greatest)
    and is_below_quotients(-range.high.value(), -a.high.value() * scale(0), least, greatest)
}

spec fn is_below_quotients(bound: Int, dividend: Int, least: Int, greatest: Int) -> Bool {
  least > 0 and if dividend >= 0 { bound * greatest <= dividend } else { bound * least <= dividend }
}

proof fn quotient_is_between_extremes(
  range: Interval,
  a: Interval,
  divisor: Interval,
  x: Real,
  y: Real,
) {
  require holds_extremes(range, a, divisor), a.holds(x), divisor.holds(y)
  claim range.holds(x.div(y))

  (least, greatest) = (divisor.low.value(), divisor.high.value())
  real.div_undoes_mul(x, y)
  prove range.low.real().is_at_most(x.div(y)) by {
    stays_below_quotient(range.low.value(), a.low.value() * scale(0), least, greatest)
    number.compare_with_product(a.low, divisor.low, range.low)
    number.compare_with_product(a.low, divisor.high, range.low)
    real.product_is_between(divisor.low.real(), y, divisor.high.real(), range.low.real())
    real.scale_both(range.low.real(), x.div(y), y)
  }

  // The high end is the low end of the negated range.
  prove x.div(y).is_at_most(range.high.real()) by {
    stays_below_quotient(-range.high.value(), -a.high.value() * scale(0), least, greatest)
    number.compare_with_product(a.high, divisor.low, range.high)
    number.compare_with_product(a.high, divisor.high, range.high)
    real.product_is_between(divisor.low.real(), y, divisor.high.real(), range.high.real())
    real.scale_both(range.high.real(), x.div(y), y)
  }
}

proof fn stays_below_quotient(bound: Int, dividend: Int, least: Int, greatest: Int) {
  require is_below_quotients(bound, dividend, least, greatest), least <= greatest
  claim least * bound <= dividend, greatest * bound <= dividend
}

proof fn root_is_between_ends(range: Interval, square: Interval, x: Real) {
  require square.holds(x), square.low.value() >= 0, range.low.value() >= 0
  require range.low.value() * range.low.value() <= square.low.value() * scale(0)
  require range.high.value() * range.high.value() >= square.high.value() * scale(0)
  claim range.holds(x.sqrt())

  real.sqrt_is_root(x)
  number.compare_with_product(square.low, range.low, range.low)
  number.compare_with_product(square.high, range.high, range.high)
  real.square_both(range.low.real(), x.sqrt())
  real.square_both(x.sqrt(), range.high.real())
}
