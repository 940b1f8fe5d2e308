// Decimals as real numbers, with no limit on their digits or exponents.
import big { power }
import ./estimates
import ./lengths
import ./real { Real, whole }
import ./recipe { Whole }

pub spec fn ten_to(exponent: Int) -> Real {
  opaque

  decreases exponent.abs()

  if exponent == 0 { return whole(1) }
  if exponent > 0 {
    ten_to(exponent - 1).mul(whole(10))
  } else {
    ten_to(exponent + 1).div(whole(10))
  }
}

pub spec fn decimal_of(mantissa: Int, exponent: Int) -> Real {
  opaque

  claim if mantissa == 0 { result == whole(0) }

  whole(mantissa).mul(ten_to(exponent))
}

// Whether x is a whole number that's within 10^length of zero, times a power of ten. Unless the
// length is 0, that says that x has at most so many significant digits.
pub spec fn has_length(x: Real, length: Int) -> Bool {
  opaque

  any mantissa: Whole, exponent: Whole {
    x == decimal_of(mantissa.value, exponent.value) and mantissa.value.abs() <= power(10, length)
  }
}

// Whether x is a multiple of 10^place.
pub spec fn ends_by(x: Real, place: Int) -> Bool {
  opaque

  any units: Whole { x == decimal_of(units.value, place) }
}

// Whether x is either zero or at least 10^order in size.
pub spec fn has_least_order(x: Real, order: Int) -> Bool {
  opaque

  x == whole(0) or decimal_of(1, order).is_at_most(x.abs())
}

proof fn next_power(exponent: Int) {
  claim ten_to(exponent + 1) == ten_to(exponent).mul(whole(10))
  claim ten_to(exponent) == ten_to(exponent + 1).div(whole(10))

  real.div_undoes_mul(ten_to(exponent), whole(10))
  real.div_undoes_mul(ten_to(exponent + 1), whole(10))
}

proof fn power_is_positive(exponent: Int) {
  decreases exponent.abs()
  claim ten_to(exponent).is_positive()

  if exponent > 0 {
    power_is_positive(exponent - 1)
    next_power(exponent - 1)
  }

  if exponent < 0 {
    power_is_positive(exponent + 1)
    next_power(exponent)
  }
}

proof fn exponents_add(a: Int, b: Int) {
  decreases b.abs()
  claim ten_to(a + b) == ten_to(a).mul(ten_to(b))

  if b > 0 {
    exponents_add(a, b - 1)
    next_power(a + b - 1)
    real.mul_associates(ten_to(a), ten_to(b - 1), whole(10))
  }

  if b < 0 {
    exponents_add(a, b + 1)
    next_power(a + b)
    real.mul_associates(ten_to(a), ten_to(b + 1), whole(10).inverse())
  }
}

pub proof fn compare(a: Int, b: Int, exponent: Int) {
  claim decimal_of(a, exponent).is_at_most(decimal_of(b, exponent)) == (a <= b)
  claim decimal_of(b, exponent).is_at_most(decimal_of(a, exponent)) == (b <= a)

  power_is_positive(exponent)
  real.scale_both(whole(a), whole(b), ten_to(exponent))
}

pub proof fn sign(a: Int, exponent: Int) {
  claim decimal_of(a, exponent).is_negative() == (a < 0),
    decimal_of(a, exponent).is_positive() == (a > 0)
  claim (decimal_of(a, exponent) == whole(0)) == (a == 0)

  compare(a, 0, exponent)
}

pub proof fn negate(a: Int, exponent: Int) {
  claim decimal_of(a, exponent).neg() == decimal_of(-a, exponent)
  claim decimal_of(a, exponent).abs() == decimal_of(a.abs(), exponent)

  sign(a, exponent)
}

pub proof fn add(a: Int, b: Int, exponent: Int) {
  claim decimal_of(a, exponent).add(decimal_of(b, exponent)) == decimal_of(a + b, exponent)

  real.wholes(a, b)
  real.distribute(whole(a), whole(b), ten_to(exponent))
}

pub proof fn multiply(a: Int, a_exponent: Int, b: Int, b_exponent: Int) {
  claim decimal_of(a, a_exponent).mul(decimal_of(b, b_exponent))
    == decimal_of(a * b, a_exponent + b_exponent)

  real.wholes(a, b)
  exponents_add(a_exponent, b_exponent)
  real.regroup_product(whole(a), ten_to(a_exponent), whole(b), ten_to(b_exponent))
}

pub proof fn of_whole(a: Int) { claim decimal_of(a, 0) == whole(a) }

// Moving powers of ten from the exponent to the mantissa keeps the value.
pub proof fn shift(a: Int, exponent: Int, places: Int) {
  require places >= 0
  decreases places
  claim decimal_of(a, exponent) == decimal_of(a * power(10, places), exponent - places)

  if places > 0 {
    shift_once(a, exponent)
    shift(a * 10, exponent - 1, places - 1)
  }
}

pub proof fn shift_once(a: Int, exponent: Int) {
  claim decimal_of(a, exponent) == decimal_of(a * 10, exponent - 1)

  next_power(exponent - 1)
  real.wholes(a, 10)
  real.mul_associates(whole(a), whole(10), ten_to(exponent - 1))
}

pub proof fn raise_exponent(a: Int, low: Int, high: Int) {
  claim if a >= 0 and low <= high { decimal_of(a, low).is_at_most(decimal_of(a, high)) }
  claim if a > 0 and low < high { decimal_of(a, low).is_below(decimal_of(a, high)) }

  if low < high {
    shift(a, high, high - low)
    compare(a, a * power(10, high - low), low)
  }
}

pub proof fn has_length_by(mantissa: Int, exponent: Int, length: Int) {
  require mantissa.abs() <= power(10, length)
  claim has_length(decimal_of(mantissa, exponent), length)
}

pub proof fn multiple_ends_by(mantissa: Int, exponent: Int, place: Int) {
  require place <= exponent
  claim ends_by(decimal_of(mantissa, exponent), place)

  shift(mantissa, exponent, exponent - place)
}

// A number's last digit is no further from its first than its length allows.
pub proof fn short_number_ends_by(x: Real, length: Int, place: Int) {
  require length > 0, has_length(x, length), decimal_of(1, place + length - 1).is_at_most(x.abs())
  claim ends_by(x, place)

  prove every m: Whole, e: Whole {
    if x == decimal_of(m.value, e.value) and m.value.abs() <= power(10, length) {
      ends_by(x, place)
    }
  } by {
    if place <= e.value {
      multiple_ends_by(m.value, e.value, place)
    } else {
      negate(m.value, e.value)
      shift(1, e.value + length, length)
      compare(m.value.abs(), power(10, length), e.value)
      raise_exponent(1, e.value + length, place + length - 1)
      multiple_ends_by(1, place + length - 1, place)
      multiple_ends_by(-1, place + length - 1, place)
    }
  }
}

pub proof fn length_of_neg(x: Real, length: Int) {
  require has_length(x, length)
  claim has_length(x.neg(), length)

  prove every m: Whole, e: Whole {
    if x == decimal_of(m.value, e.value) and m.value.abs() <= power(10, length) {
      has_length(x.neg(), length)
    }
  } by {
    negate(m.value, e.value)
  }
}

pub proof fn length_of_zero(length: Int) { claim has_length(whole(0), length) }

pub proof fn lengthen(x: Real, length: Int, longer: Int) {
  require has_length(x, length), length <= longer
  claim has_length(x, longer)

  lengths.powers_grow(length, longer)
}

pub proof fn length_of_product(x: Real, x_length: Int, y: Real, y_length: Int) {
  require has_length(x, x_length), has_length(y, y_length), x_length >= 0, y_length >= 0
  claim has_length(x.mul(y), x_length + y_length)

  prove every a: Whole, e: Whole, b: Whole, f: Whole {
    if x == decimal_of(a.value, e.value)
        and a.value.abs() <= power(10, x_length)
        and y == decimal_of(b.value, f.value)
        and b.value.abs() <= power(10, y_length) {
      has_length(x.mul(y), x_length + y_length)
    }
  } by {
    multiply(a.value, e.value, b.value, f.value)
    big.exponents_add(10, x_length, y_length)
    has_length_by(a.value * b.value, e.value + f.value, x_length + y_length)
  }
}

pub proof fn place_of_neg(x: Real, place: Int) {
  require ends_by(x, place)
  claim ends_by(x.neg(), place)

  multiple_ends_by(0, place, place)
  place_of_sum(whole(0), x, place)
}

// A sum has no digits beyond its operands' last place.
pub proof fn place_of_sum(x: Real, y: Real, place: Int) {
  require ends_by(x, place), ends_by(y, place)
  claim ends_by(x.add(y), place), ends_by(x.sub(y), place)

  prove every a: Whole, b: Whole {
    if x == decimal_of(a.value, place) and y == decimal_of(b.value, place) {
      ends_by(x.add(y), place) and ends_by(x.sub(y), place)
    }
  } by {
    negate(b.value, place)
    add(a.value, b.value, place)
    add(a.value, -b.value, place)
  }
}

pub proof fn place_of_product(x: Real, x_place: Int, y: Real, y_place: Int) {
  require ends_by(x, x_place), ends_by(y, y_place)
  claim ends_by(x.mul(y), x_place + y_place)

  prove every a: Whole, b: Whole {
    if x == decimal_of(a.value, x_place) and y == decimal_of(b.value, y_place) {
      ends_by(x.mul(y), x_place + y_place)
    }
  } by {
    multiply(a.value, x_place, b.value, y_place)
  }
}

pub proof fn length_of_sum(x: Real, y: Real, place: Int, top: Int) {
  spec length = max(top - place, 0)

  require ends_by(x, place), ends_by(y, place)

  claim if x.add(y).abs().is_at_most(decimal_of(1, top)) { has_length(x.add(y), length) }
  claim if x.sub(y).abs().is_at_most(decimal_of(1, top)) { has_length(x.sub(y), length) }

  place_of_sum(x, y, place)
  raise_exponent(1, top, place + length)
  length_of_multiple(x.add(y), place, length)
  length_of_multiple(x.sub(y), place, length)
}

proof fn length_of_multiple(x: Real, place: Int, length: Int) {
  spec fits = x.abs().is_at_most(decimal_of(1, place + length))

  require ends_by(x, place), length >= 0

  claim if fits { has_length(x, length) }

  prove every units: Whole {
    if x == decimal_of(units.value, place) and fits { has_length(x, length) }
  } by {
    negate(units.value, place)
    shift(1, place + length, length)
    compare(units.value.abs(), power(10, length), place)
  }
}

pub proof fn ends_by_finer_place(x: Real, place: Int, finer: Int) {
  require ends_by(x, place), finer <= place
  claim ends_by(x, finer)

  prove every units: Whole {
    if x == decimal_of(units.value, place) { ends_by(x, finer) }
  } by {
    multiple_ends_by(units.value, place, finer)
  }
}

pub proof fn lower_least_order(x: Real, order: Int, lower: Int) {
  claim if has_least_order(x, order) and lower <= order { has_least_order(x, lower) }

  raise_exponent(1, lower, order)
}

pub proof fn least_order_of_neg(x: Real, order: Int) {
  require has_least_order(x, order)
  claim has_least_order(x.neg(), order)

  real.abs_is_size(x)
}

pub proof fn least_order_of_product(x: Real, x_order: Int, y: Real, y_order: Int) {
  require has_least_order(x, x_order), has_least_order(y, y_order)
  claim has_least_order(x.mul(y), x_order + y_order)

  sign(1, y_order)
  multiply(1, x_order, 1, y_order)
  real.abs_is_size(x)
  real.abs_of_product(x, y)
  real.multiply_both(decimal_of(1, x_order), x.abs(), decimal_of(1, y_order))
  real.multiply_both(decimal_of(1, y_order), y.abs(), x.abs())
}

pub proof fn least_order_of_quotient(x: Real, order: Int, y: Real, top: Int) {
  require has_least_order(x, order), y != whole(0), y.abs().is_at_most(decimal_of(1, top))
  claim has_least_order(x.div(y), order - top)

  quotient = x.div(y)
  sign(1, top)
  multiply(1, order - top, 1, top)
  real.div_undoes_mul(x, y)
  real.abs_is_size(quotient)
  real.abs_of_product(quotient, y)
  real.multiply_both(y.abs(), decimal_of(1, top), quotient.abs())
  real.scale_both(decimal_of(1, order - top), quotient.abs(), decimal_of(1, top))
}

pub proof fn least_order_of_root(x: Real, order: Int) {
  require has_least_order(x, order), not x.is_negative()
  claim has_least_order(x.sqrt(), order.floor_div(2))

  half = order.floor_div(2)
  sign(1, half)
  multiply(1, half, 1, half)
  raise_exponent(1, half + half, order)
  real.sqrt_is_root(x)
  real.square_both(decimal_of(1, half), x.sqrt())
  real.square_both(x.sqrt(), whole(0))
}

pub proof fn least_order_of_like_signs(x: Real, y: Real, order: Int) {
  require x != whole(0), has_least_order(x, order)
  require if x.is_negative() { not y.is_positive() } else { not y.is_negative() }
  claim has_least_order(x.add(y), order)

  real.add_to_both(whole(0), y, x)
  real.negate_both(x.add(y), x)
}

pub proof fn least_order_of_sum(x: Real, y: Real, order: Int, length: Int) {
  require x != whole(0), has_least_order(x, order)
  require length > 0, has_length(x, length), has_length(y, length)
  claim has_least_order(x.add(y), order - length)

  (place, tenth) = (order - length, decimal_of(1, order - 1))
  if tenth.is_at_most(y.abs()) {
    raise_exponent(1, order - 1, order)

    // Neither operand has a digit beyond `place`.
    short_number_ends_by(x, length, place)
    short_number_ends_by(y, length, place)
    least_order_of_multiples(x, y, place)
  } else {
    least_order_beside_small(x, y, order)
    lower_least_order(x.add(y), order - 1, place)
  }
}

proof fn least_order_of_multiples(x: Real, y: Real, place: Int) {
  require ends_by(x, place), ends_by(y, place)
  claim has_least_order(x.add(y), place)

  prove every a: Whole, b: Whole {
    if x == decimal_of(a.value, place) and y == decimal_of(b.value, place) {
      has_least_order(x.add(y), place)
    }
  } by {
    units = a.value + b.value
    add(a.value, b.value, place)
    negate(units, place)
    compare(1, units.abs(), place)
  }
}

proof fn least_order_beside_small(x: Real, y: Real, order: Int) {
  spec tenth = decimal_of(1, order - 1)

  require decimal_of(1, order).is_at_most(x.abs()), y.abs().is_at_most(tenth)

  claim has_least_order(x.add(y), order - 1)

  // If the sum were within a tenth too, x would be within two tenths.
  if x.add(y).abs().is_at_most(tenth) {
    real.within_by_size(x.add(y), tenth)
    real.within_by_size(y, tenth)
    add(1, 1, order - 1)
    real.sum_is_within(x.add(y), tenth, y.neg(), tenth, decimal_of(2, order - 1))
    real.sub_undoes_add(x, y)
    real.within_by_size(x, decimal_of(2, order - 1))
    shift_once(1, order)
    compare(2, 10, order - 1)
  }
}

pub spec fn is_floor(x: Real, units: Int, place: Int) -> Bool {
  decimal_of(units, place).is_at_most(x) and x.is_below(decimal_of(units + 1, place))
}

pub proof fn has_floor(x: Real, place: Int) {
  require not x.is_negative()
  claim any units: Whole { is_floor(x, units.value, place) }

  scaled = x.div(ten_to(place))
  real.some_whole_is_above(scaled)
  prove every most: Whole {
    if scaled.is_at_most(whole(most.value)) {
      any units: Whole { is_floor(x, units.value, place) }
    }
  } by {
    power_is_positive(place)
    real.div_undoes_mul(x, ten_to(place))
    real.scale_both(scaled, whole(most.value), ten_to(place))
    compare(most.value, most.value + 1, place)
    has_floor_up_to(x, place, most)
  }
}

proof fn has_floor_up_to(x: Real, place: Int, most: Whole) {
  require not x.is_negative(), x.is_below(decimal_of(most.value + 1, place))
  decreases max(most.value, 0)
  claim any units: Whole { is_floor(x, units.value, place) }

  sign(most.value, place)
  if not is_floor(x, most.value, place) {
    has_floor_up_to(x, place, Whole { value: most.value - 1 })
  }
}

pub spec fn is_order(x: Real, order: Int) -> Bool {
  decimal_of(1, order).is_at_most(x) and x.is_below(decimal_of(1, order + 1))
}

pub proof fn has_order(x: Real) {
  require x.is_positive()
  claim any order: Whole { is_order(x, order.value) }

  real.some_whole_is_above(x)
  real.some_whole_is_above(x.inverse())
  prove every a: Whole, b: Whole {
    if x.is_at_most(whole(a.value)) and x.inverse().is_at_most(whole(b.value)) {
      any order: Whole { is_order(x, order.value) }
    }
  } by {
    (high, low) = (lengths.digit_count(a.value), -lengths.digit_count(b.value))
    below_power(b.value)
    prove decimal_of(1, low).is_at_most(x) by {
      real.inverse_inverts(x)
      real.multiply_both(x.inverse(), decimal_of(1, -low), x)
      multiply(1, low, 1, -low)
      of_whole(1)
      real.scale_both(decimal_of(1, low), x, decimal_of(1, -low))
    }

    has_order_from(x, Whole { value: low }, high)
  }
}

proof fn below_power(a: Int) {
  spec count = lengths.digit_count(a)
  claim whole(a).is_below(decimal_of(1, count))

  shift(1, count, count)
  compare(a, power(10, count), 0)
}

proof fn has_order_from(x: Real, low: Whole, high: Int) {
  require decimal_of(1, low.value).is_at_most(x), x.is_below(decimal_of(1, high))
  decreases max(high - low.value, 0)
  claim any order: Whole { is_order(x, order.value) }

  raise_exponent(1, high, low.value)
  if not is_order(x, low.value) { has_order_from(x, Whole { value: low.value + 1 }, high) }
}
