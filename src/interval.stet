// Closed ranges of numbers. Each operation rounds its ends outward, keeping at least `digits`
// digits, so its result holds every value that the exact operation could give.
import ./math/decimals
import ./math/real { Real, whole }
import ./notation
import ./number { Digits, Number, greater, lesser, scale }

part proofs/interval

pub type Interval { pub readonly low: Number, pub readonly high: Number }
  claim @low.value() <= @high.value()

pub spec fn Interval.holds(self, x: Real) -> Bool { x.is_between(@low.real(), @high.real()) }

pub Interval is Shown {
  fn text(self) -> Text { "[{notation.write(@low)}, {notation.write(@high)}]" }
}

pub fn Interval.new(take low: Number, take high: Number) -> Interval {
  require low.is_at_most(high)

  Interval { low, high }
}

pub fn Interval.point(take value: Number) -> Interval {
  claim every x: Real { result.holds(x) == (x == (old value).real()) }
  claim result.holds((old value).real())

  Interval { low: value, high: value }
}

pub fn Interval.whole(value: Int) -> Interval {
  claim result.holds(whole(value)) by { decimals.of_whole(value) }

  Interval.point(Number(value))
}

pub fn Interval.plus_or_minus(radius: Number) -> Interval {
  claim every x: Real {
    if x.is_within(radius.real()) { result.holds(x) }
  }

  Interval { low: radius.abs().neg(), high: radius.abs() }
}

pub fn Interval.has(self, value: Number) -> Bool {
  claim result == @holds(value.real())

  @low.is_at_most(value) and value.is_at_most(@high)
}

pub fn Interval.has_zero(self) -> Bool {
  claim result == @holds(whole(0))

  @low.sign() <= 0 <= @high.sign()
}

pub fn Interval.is_zero(self) -> Bool { @low.is_zero() and @high.is_zero() }

pub fn Interval.is_point(self) -> Bool { @low.compare(@high) == 0 }

pub fn Interval.is_apart_from(self, other: Interval) -> Bool {
  @high.is_below(other.low) or other.high.is_below(@low)
}

// The largest absolute value in the range.
pub fn Interval.magnitude(self) -> Number {
  claim result.value() == max(-@low.value(), @high.value())
  claim every x: Real {
    if @holds(x) { x.is_within(result.real()) }
  } by {
    number.opposite_reals(result, @low)
  }

  if @low.sign() >= 0 { @high } else { greater(@low.neg(), @high) }
}

// The smallest absolute value in the range.
pub fn Interval.least_magnitude(self) -> Number {
  claim result.value() == max(max(@low.value(), -@high.value()), 0)
  claim every x: Real {
    if @holds(x) { result.real().is_at_most(x.abs()) }
  } by {
    real.abs_is_size(x)
    real.negate_both(x, @high.real())
  }

  if @low.sign() > 0 { @low } else if @high.sign() < 0 { @high.neg() } else { Number(0) }
}

pub fn Interval.width(self, digits: Digits) -> Number { @high.sub(@low, digits, :ceiling) }

// Returns a value in the range that's halfway along it, as nearly as `digits` allows.
pub fn Interval.middle(self, digits: Digits) -> Number {
  halfway = @low.add(@high, digits, :ceiling).mul(Number(5, -1), digits, :ceiling)
  lesser(halfway, @high)
}

pub fn Interval.hull(self, other: Interval) -> Interval {
  claim every x: Real {
    if @holds(x) or other.holds(x) { result.holds(x) }
  }

  claim result.low.value() == min(@low.value(), other.low.value())
  claim result.high.value() == max(@high.value(), other.high.value())

  Interval { low: lesser(@low, other.low), high: greater(@high, other.high) }
}

// Returns the values that are in both ranges, or none if the ranges are apart.
pub fn Interval.intersect(self, other: Interval) -> Interval? {
  claim every x: Real {
    (result is some(both) and both.holds(x)) == (@holds(x) and other.holds(x))
  }

  claim (result is none) == (@high.value() < other.low.value() or other.high.value() < @low.value())

  if @is_apart_from(other) { return none }
  Interval { low: greater(@low, other.low), high: lesser(@high, other.high) }
}

// Combines two ranges that are known to hold the same value. They can only be apart in a case of a
// box that no input is in (forks.stet), where any range is right, so then this keeps the first.
pub fn Interval.intersect_or_keep(take self, other: Interval) -> Interval {
  spec are_apart = old @high.value() < other.low.value() or other.high.value() < old @low.value()
  claim every x: Real {
    result.holds(x) == ((old self).holds(x) and (other.holds(x) or are_apart))
  }

  @intersect(other) else self
}

// Moves each value that's below `floor` up to it.
pub fn Interval.at_least(self, floor: Number) -> Interval {
  claim every x: Real {
    if @holds(x) {
      result.holds(if x.is_below(floor.real()) { floor.real() } else { x })
    }
  }

  Interval { low: greater(@low, floor), high: greater(@high, floor) }
}

// Moves each value that's above `ceiling` down to it.
pub fn Interval.at_most(self, ceiling: Number) -> Interval {
  claim every x: Real {
    if @holds(x) {
      result.holds(if ceiling.real().is_below(x) { ceiling.real() } else { x })
    }
  }

  Interval { low: lesser(@low, ceiling), high: lesser(@high, ceiling) }
}

// Widens the range until each end has no more than `digits` digits.
pub fn Interval.widened(self, digits: Digits) -> Interval {
  claim if succeeds {
    every x: Real {
      if @holds(x) { result.holds(x) }
    }
  }

  Interval { low: @low.rounded(digits, :floor), high: @high.rounded(digits, :ceiling) }
}

// Narrows the range to the numbers in it that have so few digits, or returns none if it has none.
pub fn Interval.narrowed(self, digits: Digits) -> Interval? {
  claim if succeeds {
    every x: Real {
      if @holds(x) and decimals.has_length(x, digits) { result is some(narrow) and narrow.holds(x) }
    }
  }

  (low, high) = (@low.rounded(digits, :ceiling), @high.rounded(digits, :floor))
  prove every x: Real {
    if @holds(x) and decimals.has_length(x, digits) { x.is_between(low.real(), high.real()) }
  } by {
    number.skips_no_short_number(@low, low, digits, :ceiling, x)
    number.skips_no_short_number(@high, high, digits, :floor, x)
  }

  if high.is_below(low) { none } else { Interval { low, high } }
}

pub fn Interval.neg(self) -> Interval {
  claim every x: Real {
    if result.holds(x) { @holds(x.neg()) }
  } by {
    real.negate_both(@low.real().neg(), x)
    real.negate_both(x, @high.real().neg())
  }

  claim every x: Real {
    if @holds(x) { result.holds(x.neg()) }
  } by {
    real.negate_both(@low.real(), x)
    real.negate_both(x, @high.real())
  }

  claim result.low.value() == -@high.value(), result.high.value() == -@low.value()

  Interval { low: @high.neg(), high: @low.neg() }
}

pub fn Interval.abs(self) -> Interval {
  claim every x: Real {
    if @holds(x) { result.holds(x.abs()) }
  } by {
    real.within_by_size(x, result.high.real())
  }

  Interval { low: @least_magnitude(), high: @magnitude() }
}

pub fn Interval.add(self, other: Interval, digits: Digits) -> Interval {
  claim if succeeds {
    every x: Real, y: Real {
      if @holds(x) and other.holds(y) { result.holds(x.add(y)) }
    }
  } by {
    sum_is_between_ends(result, self, other, x, y)
  }

  Interval {
    low: @low.add(other.low, digits, :floor),
    high: @high.add(other.high, digits, :ceiling),
  }
}

pub fn Interval.sub(self, other: Interval, digits: Digits) -> Interval {
  claim if succeeds {
    every x: Real, y: Real {
      if @holds(x) and other.holds(y) { result.holds(x.sub(y)) }
    }
  }

  @add(other.neg(), digits)
}

pub fn Interval.mul(self, other: Interval, digits: Digits) -> Interval {
  claim if succeeds { holds_corners(result, self, other) }
  claim if succeeds {
    every x: Real, y: Real {
      if @holds(x) and other.holds(y) { result.holds(x.mul(y)) }
    }
  } by {
    product_is_between_corners(result, self, other, x, y)
  }

  if @low.sign() >= 0 { return scaled(other, self, digits) }
  if other.low.sign() >= 0 { return scaled(self, other, digits) }
  if @high.sign() <= 0 { return scaled(other, @neg(), digits).neg() }
  scaled_across_zero(other, self, digits)
}

fn scaled_across_zero(range: Interval, factor: Interval, digits: Digits) -> Interval {
  proved require factor.low.value() < 0 < factor.high.value()
  claim if succeeds { holds_corners(result, range, factor) }

  above = Interval { low: Number(0), high: factor.high }
  below = Interval { low: Number(0), high: factor.low.neg() }
  scaled(range, above, digits).hull(scaled(range, below, digits).neg())
}

// Multiplies by a range that has no negative numbers.
fn scaled(range: Interval, factor: Interval, digits: Digits) -> Interval {
  proved require factor.low.value() >= 0
  claim if succeeds { holds_corners(result, range, factor) }

  for_low = if range.low.sign() >= 0 { factor.low } else { factor.high }
  for_high = if range.high.sign() >= 0 { factor.high } else { factor.low }
  Interval {
    low: range.low.mul(for_low, digits, :floor),
    high: range.high.mul(for_high, digits, :ceiling),
  }
}

// This is narrower than `mul` of the range with itself, which lets the two factors differ.
pub fn Interval.square(self, digits: Digits) -> Interval {
  claim if succeeds {
    every x: Real {
      if @holds(x) { result.holds(x.mul(x)) }
    }
  } by {
    real.abs_is_size(x)
  }

  size = @abs()
  size.mul(size, digits)
}

pub fn Interval.div(self, divisor: Interval, digits: Digits) -> Interval {
  require not divisor.has_zero()

  claim if succeeds {
    every x: Real, y: Real {
      if @holds(x) and divisor.holds(y) { result.holds(x.div(y)) }
    }
  } by {
    if y.is_positive() {
      quotient_is_between_extremes(result, self, divisor, x, y)
    } else {
      real.inverse_of_neg(y)
      quotient_is_between_extremes(result, @neg(), divisor.neg(), x.neg(), y.neg())
    }
  }

  if divisor.low.sign() > 0 {
    divided(self, divisor, digits)
  } else {
    divided(@neg(), divisor.neg(), digits)
  }
}

// Divides by a range of positive numbers.
fn divided(range: Interval, divisor: Interval, digits: Digits) -> Interval {
  proved require divisor.low.value() > 0
  claim if succeeds { holds_extremes(result, range, divisor) }

  for_low = if range.low.sign() >= 0 { divisor.high } else { divisor.low }
  for_high = if range.high.sign() >= 0 { divisor.low } else { divisor.high }
  Interval {
    low: range.low.div(for_low, digits, :floor),
    high: range.high.div(for_high, digits, :ceiling),
  }
}

pub fn Interval.sqrt(self, digits: Digits) -> Interval {
  require @low.sign() >= 0

  claim if succeeds {
    every x: Real {
      if @holds(x) { result.holds(x.sqrt()) }
    }
  } by {
    root_is_between_ends(result, self, x)
  }

  Interval { low: @low.sqrt(digits, :floor), high: @high.sqrt(digits, :ceiling) }
}
