// The calculator's arithmetic: each operation's exact answer is rounded to a number of digits, and
// may then be too large or too small for its exponents.
import big { Integer, power }
import ./interval { Interval }
import ./math/decimals { decimal_of, has_least_order, has_length }
import ./math/lengths { digit_count }
import ./math/real { Real, whole }
import ./math/recipe { Whole }
import ./number { Exponent, Number, lesser, max_exponent }

part proofs/machine

// The analyzer works with more digits than this, so it bounds the cost of every operation.
pub type Precision = Int where 1 <= it <= 1000

pub table Rounding | word: Str   | mode: Round {
  half_even        | "half-even" | :half_even
  half_up          | "half-up"   | :half_up
  truncate         | "truncate"  | :down
}

// The calculator holds zero, and sizes from 10^low to just under 10^(high + 1).
pub data Exponents { low: Exponent, high: Exponent } where low <= high

// Without `exponents`, it holds any size.
pub data Machine { precision: Precision, rounding: Rounding, exponents: Exponents? = none }

// Whether the calculator goes on with `held` when an exact answer is x, unless that overflows.
pub spec fn Machine.stores(self, x: Real, held: Real) -> Bool {
  opaque

  any rounded: Real { @rounds(x, rounded) and held == @after_underflow(rounded) }
}

pub spec fn Machine.after_underflow(self, rounded: Real) -> Real {
  exponents = @exponents else return rounded
  if rounded.abs().is_below(decimal_of(1, exponents.low)) { whole(0) } else { rounded }
}

pub spec fn Machine.overflows(self, rounded: Real) -> Bool {
  opaque

  @exponents is some(exponents) and decimal_of(1, exponents.high + 1).is_at_most(rounded.abs())
}

// Whether the calculator rounds an exact answer x to `rounded`. This is what the claims mean by
// rounding, so it uses none of the code below.
pub spec fn Machine.rounds(self, x: Real, rounded: Real) -> Bool {
  opaque

  if x == whole(0) { return rounded == x }
  if x.is_negative() {
    @rounds_positive(x.neg(), rounded.neg())
  } else {
    @rounds_positive(x, rounded)
  }
}

spec fn Machine.rounds_positive(self, x: Real, rounded: Real) -> Bool {
  opaque

  any units: Whole, place: Whole {
    @rounds_at(x, units.value, place.value) and rounded == decimal_of(units.value, place.value)
  }
}

// Whether the last digit that's kept of x is worth 10^place, and x rounds to `units` of those.
spec fn Machine.rounds_at(self, x: Real, units: Int, place: Int) -> Bool {
  opaque

  half_below = decimal_of(10 * units - 5, place - 1)
  half_above = decimal_of(10 * units + 5, place - 1)
  is_from(x, decimal_of(1, place + @precision - 1), decimal_of(1, place + @precision))
    and match @rounding {
      :truncate => is_from(x, decimal_of(units, place), decimal_of(units + 1, place))
      :half_up => is_from(x, half_below, half_above)
      :half_even => x.is_between(half_below, half_above)
        and (units % 2 == 0 or x != half_below and x != half_above)
    }
}

inline spec fn is_from(x: Real, start: Real, end: Real) -> Bool {
  start.is_at_most(x) and x.is_below(end)
}

// The most that a rounding changes a value, in tenths of a unit in the last place.
fn Machine.tenths_of_unit(self) -> Int {
  if @rounding == :truncate { 10 } else { 5 }
}

// The most that rounding changes any value, as a part of that value.
pub fn Machine.relative_error(self) -> Number {
  claim every x: Real, rounded: Real {
    if @rounds(x, rounded) { rounded.sub(x).is_within(result.real().mul(x.abs())) }
  } by {
    within_relative_error(self, x, rounded)
  }

  claim result.value() > 0

  Number(@tenths_of_unit(), -@precision)
}

// The most that rounding changes any value in the range.
pub fn Machine.absolute_error(self, range: Interval) -> Number {
  claim if succeeds {
    every x: Real, rounded: Real {
      if range.holds(x) and @rounds(x, rounded) { rounded.sub(x).is_within(result.real()) }
    }
  } by {
    if not range.is_zero() {
      real.within_by_size(x, range.magnitude().real())
      within_absolute_error(self, x, rounded, range.magnitude().ceiling_order())
    }
  }

  if range.is_zero() { return Number(0) }
  Number.of(Integer.from_int(@tenths_of_unit()), range.magnitude().ceiling_order() - @precision - 1)
}

// Rounding never swaps the order of two values, so the ends of a range round to the ends.
pub fn Machine.round(self, range: Interval) -> Interval {
  claim if succeeds {
    every x: Real, rounded: Real {
      if range.holds(x) and @rounds(x, rounded) { result.holds(rounded) }
    }
  } by {
    // The ends round as the calculator would round them.
    number_rounds_alike(self, range.low, result.low)
    number_rounds_alike(self, range.high, result.high)
    keeps_order(self, range.low.real(), result.low.real(), x, rounded)
    keeps_order(self, x, rounded, range.high.real(), result.high.real())
  }

  Interval(
    range.low.rounded(@precision, @rounding.mode),
    range.high.rounded(@precision, @rounding.mode),
  )
}

// Whether a range of rounded answers reaches a size that's too large to hold.
pub fn Machine.may_overflow(self, rounded: Interval) -> Bool {
  claim every x: Real {
    if rounded.holds(x) and @overflows(x) { result }
  } by {
    real.within_by_size(x, rounded.magnitude().real())
    if @exponents is some(limits) {
      decimals.sign(1, limits.high + 1)
      if not rounded.is_zero() {
        decimals.raise_exponent(1, rounded.magnitude().order() + 1, limits.high + 1)
      }
    }
  }

  exponents = @exponents else return false
  not rounded.is_zero() and rounded.magnitude().order() > exponents.high
}

// Whether a range of rounded answers reaches a size that's too small to hold, other than zero.
// `least_order` is what's known of those answers, as in underflow.stet.
pub fn Machine.may_underflow(self, rounded: Interval, least_order: Int?) -> Bool {
  claim every x: Real {
    if rounded.holds(x) and is_as_known(x, least_order) and @after_underflow(x) != x { result }
  } by {
    if @exponents is some(limits) and least_order is some(known) {
      decimals.raise_exponent(1, limits.low, known)
    }
  }

  exponents = @exponents else return false
  if least_order is some(order) and order >= exponents.low { return false }
  not rounded.is_zero() and rounded.least_magnitude().is_below(Number(1, exponents.low))
}

pub spec fn is_as_known(x: Real, least_order: Int?) -> Bool {
  if least_order is some(order) { has_least_order(x, order) } else { true }
}

// Returns a least order for what's held of those answers, or none if nothing can underflow.
pub fn Machine.held_order(self, held: Interval, least_order: Int?) -> Int? {
  claim every x: Real {
    if held.holds(@after_underflow(x)) and is_as_known(x, least_order) {
      is_as_known(@after_underflow(x), result)
    }
  } by {
    if @exponents is some(limits) and result is some(found) {
      kept = @after_underflow(x)
      prove has_least_order(kept, limits.low) and is_as_known(kept, least_order)
      decimals.lower_least_order(kept, least_order else limits.low, found)
      if not held.has_zero() {
        prove has_least_order(kept, held.least_magnitude().order())
        decimals.lower_least_order(kept, held.least_magnitude().order(), found)
      }
    }
  }

  Exponents { low, high } = try @exponents
  var order = least_order else low
  if not held.has_zero() { order = max(order, held.least_magnitude().order()) }

  // Zero has every least order, so without `high`, its squares' would grow for ever.
  order.clamp(low, high)
}

// Takes each value that underflows to zero. Like rounding, that never swaps the order of two.
pub fn Machine.flush(self, rounded: Interval) -> Interval {
  claim every x: Real {
    if rounded.holds(x) { result.holds(@after_underflow(x)) }
  } by {
    // x stays between the two ends.
    underflow_keeps_order(self, rounded.low.real(), x)
    underflow_keeps_order(self, x, rounded.high.real())
  }

  Interval(@flush_end(rounded.low), @flush_end(rounded.high))
}

fn Machine.flush_end(self, end: Number) -> Number {
  claim result.real() == @after_underflow(end.real()) by { number.opposite_reals(end, end.abs()) }

  exponents = @exponents else return end
  if end.abs().is_below(Number(1, exponents.low)) { Number(0) } else { end }
}

// An error is multiplied on its way to the result, so it has to leave room in a Number's exponent.
const least_error_order = -max_exponent / 2

// The most that any answer in the range loses if it underflows.
pub fn Machine.underflow_error(self, range: Interval) -> Number {
  claim every x: Real, rounded: Real {
    if range.holds(x) and @rounds(x, rounded) and @after_underflow(rounded) != rounded {
      x.neg().is_within(result.real())
    }
  } by {
    real.within_by_size(x, range.magnitude().real())
    real.within_by_size(x, result.real())
    if @exponents is some(limits) {
      keeps_least_order(self, x, rounded, limits.low)
      prove not has_least_order(rounded, limits.low)
      prove x.abs().is_at_most(decimal_of(1, limits.low))
      decimals.raise_exponent(1, limits.low, least_error_order)
    }
  }

  exponents = @exponents else return Number(0)
  lesser(range.magnitude(), Number(1, max(exponents.low, least_error_order)))
}
