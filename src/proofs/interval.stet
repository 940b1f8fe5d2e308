// A product or a quotient is at its least and its greatest where its operands are at their ends.
part of interval

spec fn holds_corners(range: Interval, a: Interval, b: Interval) -> Bool {
  range.holds_product(a.low.value(), b.low.value())
    and range.holds_product(a.low.value(), b.high.value())
    and range.holds_product(a.high.value(), b.low.value())
    and range.holds_product(a.high.value(), b.high.value())
}

proof fn product_is_between_corners(range: Interval, a: Interval, b: Interval, x: Int, y: Int) {
  require holds_corners(range, a, b)
  claim if a.holds(x) and b.holds(y) { range.holds_product(x, y) }

  product_is_between(a.low.value(), x, a.high.value(), b.low.value())
  product_is_between(a.low.value(), x, a.high.value(), b.high.value())
  product_is_between(b.low.value(), y, b.high.value(), x)
}

proof fn product_is_between(low: Int, x: Int, high: Int, factor: Int) {
  claim if low <= x <= high {
    low * factor <= x * factor <= high * factor or high * factor <= x * factor <= low * factor
  }
}

// Whether `range` reaches the least and the greatest quotient of the ends, for a positive divisor.
spec fn holds_extremes(range: Interval, a: Interval, divisor: Interval) -> Bool {
  (least, greatest) = (divisor.low.value(), divisor.high.value())
  is_below_quotients(range.low.value(), a.low.value() * scale(0), least, greatest)
    and is_below_quotients(-range.high.value(), -a.high.value() * scale(0), least, greatest)
}

spec fn is_below_quotients(bound: Int, dividend: Int, least: Int, greatest: Int) -> Bool {
  least > 0 and if dividend >= 0 { bound * greatest <= dividend } else { bound * least <= dividend }
}

proof fn quotient_is_between_extremes(
  range: Interval,
  a: Interval,
  divisor: Interval,
  x: Int,
  y: Int,
) {
  claim if holds_extremes(range, a, divisor) and a.holds(x) and divisor.holds(y) {
    range.holds_quotient(x, y)
  }

  (least, greatest) = (divisor.low.value(), divisor.high.value())

  // The high end is the low end of the negated range.
  stays_below_quotient(range.low.value(), a.low.value() * scale(0), least, y, greatest)
  stays_below_quotient(-range.high.value(), -a.high.value() * scale(0), least, y, greatest)
}

proof fn stays_below_quotient(bound: Int, dividend: Int, least: Int, y: Int, greatest: Int) {
  claim if is_below_quotients(bound, dividend, least, greatest) and least <= y <= greatest {
    bound * y <= dividend
  }
}
