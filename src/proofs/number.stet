// Lemmas about powers of ten, and about how counts of units relate to real numbers.
part of number

// Moving powers of ten from the exponent to the mantissa keeps the value.
proof fn rescale(mantissa: Int, exponent: Int, places: Int) {
  require exponent >= -2 * max_exponent, places >= 0
  claim mantissa * scale(exponent + places) == mantissa * power(10, places) * scale(exponent)
}

proof fn scale_of_sum(a: Int, b: Int, c: Int, places: Int) {
  require a >= -2 * max_exponent, b >= -2 * max_exponent, c >= -2 * max_exponent
  require places >= 0, c == a + b + places
  claim scale(c) * scale(0) == scale(a) * scale(b) * power(10, places)

  offset = 2 * max_exponent
  big.exponents_add(10, a + offset, b + offset)
  big.exponents_add(10, a + b + 2 * offset, places)
  big.exponents_add(10, c + offset, offset)
}

proof fn product_of_values(a: Int, a_exponent: Int, b: Int, b_exponent: Int) {
  require a_exponent >= -max_exponent, b_exponent >= -max_exponent
  claim (a * scale(a_exponent)) * (b * scale(b_exponent))
    == a * b * scale(a_exponent + b_exponent) * scale(0)

  scale_of_sum(a_exponent, b_exponent, a_exponent + b_exponent, 0)
}

// A product of two numbers compares with a third as their mantissas do, once that one's is shifted.
proof fn unshift_product(
  toward: Direction,
  a: Int,
  a_exponent: Int,
  b: Int,
  b_exponent: Int,
  c: Int,
  c_exponent: Int,
) {
  require c_exponent >= -max_exponent, c_exponent >= a_exponent + b_exponent
  claim if is_toward(toward, a * b, c * power(10, c_exponent - a_exponent - b_exponent))
      and (a == 0 or a_exponent >= -max_exponent and b_exponent >= -max_exponent) {
    is_toward(
      toward,
      (a * scale(a_exponent)) * (b * scale(b_exponent)),
      c * scale(c_exponent) * scale(0),
    )
  }

  places = c_exponent - a_exponent - b_exponent
  if a_exponent >= -max_exponent and b_exponent >= -max_exponent {
    scale_of_sum(a_exponent, b_exponent, c_exponent, places)
  }
}

// A number is below 10 to the power of its count of bits.
proof fn below_power_of_ten(whole: Int, bits: Int, places: Int) {
  require bits >= 0, -power(2, bits) < whole < power(2, bits)
  claim if places >= bits { -power(10, places) < whole < power(10, places) }

  if places >= bits { tens_outgrow_twos(bits, places) }
}

proof fn tens_outgrow_twos(twos: Int, tens: Int) {
  require 0 <= twos <= tens
  claim power(2, twos) <= power(10, tens)

  if twos > 0 { tens_outgrow_twos(twos - 1, tens - 1) }
}

proof fn in_units(a: Number) {
  claim a.real() == decimal_of(a.value(), -2 * max_exponent)

  decimals.shift(a.mantissa.value(), a.exponent, a.exponent + 2 * max_exponent)
}

pub proof fn compare_reals(a: Number, b: Number) {
  about a.real(), b.real()
  claim a.real().is_at_most(b.real()) == (a.value() <= b.value())

  in_units(a)
  decimals.compare(a.value(), b.value(), -2 * max_exponent)
}

pub proof fn opposite_reals(a: Number, b: Number) {
  claim b.real().is_at_most(a.real().neg()) == (b.value() <= -a.value())
  claim a.real().neg().is_at_most(b.real()) == (-a.value() <= b.value())

  in_units(a)
  decimals.negate(a.value(), -2 * max_exponent)
  decimals.compare(-a.value(), b.value(), -2 * max_exponent)
}

pub proof fn compare_with_sum(bound: Number, a: Number, b: Number) {
  claim bound.real().is_at_most(a.real().add(b.real())) == (bound.value() <= a.value() + b.value())
  claim a.real().add(b.real()).is_at_most(bound.real()) == (a.value() + b.value() <= bound.value())

  in_units(bound)
  decimals.add(a.value(), b.value(), -2 * max_exponent)
  decimals.compare(bound.value(), a.value() + b.value(), -2 * max_exponent)
}

pub proof fn compare_with_product(bound: Number, a: Number, b: Number) {
  claim bound.real().is_at_most(a.real().mul(b.real()))
    == (bound.value() * scale(0) <= a.value() * b.value())
  claim a.real().mul(b.real()).is_at_most(bound.real())
    == (a.value() * b.value() <= bound.value() * scale(0))

  in_units(a)
  in_units(b)
  in_finer_units(bound)
  decimals.multiply(a.value(), -2 * max_exponent, b.value(), -2 * max_exponent)
  decimals.compare(bound.value() * scale(0), a.value() * b.value(), -4 * max_exponent)
}

proof fn in_finer_units(a: Number) {
  claim a.real() == decimal_of(a.value() * scale(0), -4 * max_exponent)

  in_units(a)
  decimals.shift(a.value(), -2 * max_exponent, 2 * max_exponent)
}

proof fn compare_with_power(a: Number, places: Int) {
  require places >= 0
  claim a.real().abs().is_at_most(decimal_of(1, a.exponent + places))
    == (a.mantissa.value().abs() <= power(10, places))
  claim decimal_of(1, a.exponent + places).is_at_most(a.real().abs())
    == (power(10, places) <= a.mantissa.value().abs())

  decimals.negate(a.mantissa.value(), a.exponent)
  decimals.shift(1, a.exponent + places, places)
  decimals.compare(a.mantissa.value().abs(), power(10, places), a.exponent)
}

proof fn exact_quotient(rounded: Int, exact: Int, divisor: Int) {
  require -divisor < rounded * divisor - exact * divisor < divisor
  claim rounded == exact
}

// Rounding never carries a number past one that has few enough digits.
pub proof fn skips_no_short_number(
  a: Number,
  rounded: Number,
  digits: Digits,
  rounding: Round,
  x: Real,
) {
  require a.rounds_to(rounded, digits, rounding), decimals.has_length(x, digits)
  claim stays_on_side(a.real(), rounded.real(), x)

  count = digit_count(a.mantissa.value().abs())
  if count <= digits { return }
  (order, place) = (a.exponent + count - 1, a.exponent + count - digits)
  if decimal_of(1, order).is_at_most(x.abs()) {
    decimals.short_number_ends_by(x, digits, place)
    skips_no_multiple(a, rounded, digits, rounding, x)
  } else {
    // A power of ten lies between the two, and rounding doesn't pass that.
    sign = if a.value() < 0 { -1 } else { 1 }
    compare_with_power(a, count - 1)
    decimals.negate(1, order)
    real.abs_is_size(x)
    real.negate_both(decimal_of(1, order), a.real().abs())
    real.negate_both(decimal_of(1, order), x.abs())
    real.neg_twice(a.real())
    decimals.multiple_ends_by(sign, order, place)
    skips_no_multiple(a, rounded, digits, rounding, decimal_of(sign, order))
  }
}

pub spec fn stays_on_side(before: Real, after: Real, x: Real) -> Bool {
  (x.is_below(before) or after.is_at_most(x)) and (before.is_below(x) or x.is_at_most(after))
}

proof fn skips_no_multiple(a: Number, rounded: Number, digits: Digits, rounding: Round, x: Real) {
  spec excess = digit_count(a.mantissa.value().abs()) - digits

  require excess > 0,
    a.rounds_to(rounded, digits, rounding),
    decimals.ends_by(x, a.exponent + excess)

  claim stays_on_side(a.real(), rounded.real(), x)

  (kept, place, unit) = (rounded.mantissa.value(), a.exponent + excess, power(10, excess))
  prove every units: Whole {
    if x == decimal_of(units.value, place) { stays_on_side(a.real(), rounded.real(), x) }
  } by {
    decimals.shift(units.value, place, excess)
    decimals.compare(units.value * unit, a.mantissa.value(), a.exponent)
    decimals.compare(units.value, kept, place)
    estimates.scale_up(kept, units.value - 1, unit)
  }
}
