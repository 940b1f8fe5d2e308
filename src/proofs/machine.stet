// What follows from the definition of rounding. A lemma whose name ends in `_at` is about a
// positive number whose last place is known, and the one after it is about any number.
part of machine

// Whether x's size rounds to `units` of 10^place, and `rounded` is that with x's sign.
spec fn Machine.rounds_by(self, x: Real, rounded: Real, units: Int, place: Int) -> Bool {
  size = decimal_of(units, place)
  @rounds_at(x.abs(), units, place) and rounded == if x.is_negative() { size.neg() } else { size }
}

proof fn has_units(machine: Machine, x: Real, rounded: Real) {
  require machine.rounds(x, rounded)
  claim if x == whole(0) {
    rounded == x
  } else {
    any units: Whole, place: Whole { machine.rounds_by(x, rounded, units.value, place.value) }
  }
}

proof fn rounds_by_units(machine: Machine, x: Real, rounded: Real, units: Int, place: Int) {
  require x != whole(0), machine.rounds_by(x, rounded, units, place)
  claim machine.rounds(x, rounded)
}

proof fn is_near_at(machine: Machine, x: Real, units: Int, place: Int) {
  require machine.rounds_at(x, units, place)
  claim is_from(
    x,
    decimal_of(1, place + machine.precision - 1),
    decimal_of(1, place + machine.precision),
  )
  claim decimal_of(units - 1, place).is_below(x), x.is_below(decimal_of(units + 1, place))

  decimals.shift_once(units - 1, place)
  decimals.compare(units - 1, units, place)
  decimals.compare((units - 1) * 10, 10 * units - 5, place - 1)
  decimals.compare((units + 1) * 10, 10 * units + 5, place - 1)
}

proof fn stays_in_decade_at(machine: Machine, x: Real, units: Int, place: Int) {
  require machine.rounds_at(x, units, place)
  claim 0 < units <= power(10, machine.precision), decimal_of(units, place).is_positive()
  claim decimal_of(units, place).is_between(
    decimal_of(1, place + machine.precision - 1),
    decimal_of(1, place + machine.precision),
  )

  digits = machine.precision
  is_near_at(machine, x, units, place)
  decimals.shift(1, place + digits - 1, digits - 1)
  decimals.shift(1, place + digits, digits)
  decimals.compare(power(10, digits - 1), units + 1, place)
  decimals.compare(power(10, digits - 1), units, place)
  decimals.compare(power(10, digits), units - 1, place)
  decimals.compare(power(10, digits), units, place)
  decimals.sign(units, place)
}

// What the calculator holds has no more digits than its precision, and has the answer's sign.
pub proof fn shortens(machine: Machine, x: Real, rounded: Real) {
  require machine.rounds(x, rounded)
  claim has_length(rounded, machine.precision)
  claim rounded.is_negative() == x.is_negative(), rounded.is_positive() == x.is_positive()

  has_units(machine, x, rounded)
  prove every units: Whole, place: Whole {
    if x != whole(0) and machine.rounds_by(x, rounded, units.value, place.value) {
      has_length(rounded, machine.precision)
        and rounded != whole(0)
        and rounded.is_negative() == x.is_negative()
    }
  } by {
    size = decimal_of(units.value, place.value)
    stays_in_decade_at(machine, x.abs(), units.value, place.value)
    decimals.length_of_neg(size, machine.precision)
    real.negate_both(size, whole(0))
  }
}

proof fn keeps_short_at(machine: Machine, x: Real, units: Int, place: Int) {
  require machine.rounds_at(x, units, place), has_length(x, machine.precision)
  claim decimal_of(units, place) == x

  is_near_at(machine, x, units, place)
  real.abs_is_size(x)
  decimals.short_number_ends_by(x, machine.precision, place)
  unfold decimals.ends_by(x, place)
  prove every count: Whole {
    if x == decimal_of(count.value, place) { count.value == units }
  } by {
    decimals.compare(units - 1, count.value, place)
    decimals.compare(units + 1, count.value, place)
  }
}

// Only an underflow changes a sign, and then to zero.
pub proof fn storing_keeps_sign(machine: Machine, x: Real, held: Real) {
  claim if machine.stores(x, held) and held.is_negative() { x.is_negative() }
  claim if machine.stores(x, held) and machine.exponents is none {
    held.is_negative() == x.is_negative() and held.is_positive() == x.is_positive()
  }

  unfold machine.stores(x, held)
  prove every rounded: Real {
    if machine.rounds(x, rounded) {
      rounded.is_negative() == x.is_negative() and rounded.is_positive() == x.is_positive()
    }
  } by {
    shortens(machine, x, rounded)
  }
}

// An answer that fits isn't changed.
pub proof fn keeps_short(machine: Machine, x: Real, rounded: Real) {
  require machine.rounds(x, rounded), has_length(x, machine.precision)
  claim rounded == x

  has_units(machine, x, rounded)
  decimals.length_of_neg(x, machine.precision)
  real.neg_twice(x)
  prove every units: Whole, place: Whole {
    if machine.rounds_by(x, rounded, units.value, place.value) { rounded == x }
  } by {
    keeps_short_at(machine, x.abs(), units.value, place.value)
  }
}

proof fn error_at(machine: Machine, x: Real, units: Int, place: Int) {
  require machine.rounds_at(x, units, place)
  claim decimal_of(units, place).sub(x).is_within(decimal_of(machine.tenths_of_unit(), place - 1))

  tenths = machine.tenths_of_unit()
  is_near_at(machine, x, units, place)
  decimals.shift_once(units - 1, place)
  decimals.shift_once(units, place)
  decimals.shift_once(units + 1, place)
  decimals.negate(tenths, place - 1)
  decimals.add(units * 10, tenths, place - 1)
  decimals.add(units * 10, -tenths, place - 1)
  real.distance_is_within(decimal_of(units, place), x, decimal_of(tenths, place - 1))
}

proof fn error_by(machine: Machine, x: Real, rounded: Real, units: Int, place: Int) {
  require machine.rounds_by(x, rounded, units, place)
  claim rounded.sub(x).abs().is_at_most(decimal_of(machine.tenths_of_unit(), place - 1))

  limit = decimal_of(machine.tenths_of_unit(), place - 1)
  error_at(machine, x.abs(), units, place)
  real.neg_of_sum(decimal_of(units, place), x)
  real.within_by_size(rounded.sub(x), limit)
}

proof fn within_relative_error(machine: Machine, x: Real, rounded: Real) {
  require machine.rounds(x, rounded)
  claim rounded.sub(x)
    .is_within(decimal_of(machine.tenths_of_unit(), -machine.precision).mul(x.abs()))

  part = decimal_of(machine.tenths_of_unit(), -machine.precision)
  has_units(machine, x, rounded)
  real.within_by_size(rounded.sub(x), part.mul(x.abs()))
  prove every units: Whole, place: Whole {
    if machine.rounds_by(x, rounded, units.value, place.value) {
      rounded.sub(x).abs().is_at_most(part.mul(x.abs()))
    }
  } by {
    order = place.value + machine.precision - 1
    error_by(machine, x, rounded, units.value, place.value)
    is_near_at(machine, x.abs(), units.value, place.value)
    decimals.multiply(machine.tenths_of_unit(), -machine.precision, 1, order)
    decimals.sign(machine.tenths_of_unit(), -machine.precision)
    real.multiply_both(decimal_of(1, order), x.abs(), part)
  }
}

proof fn within_absolute_error(machine: Machine, x: Real, rounded: Real, top: Int) {
  require machine.rounds(x, rounded), x.abs().is_at_most(decimal_of(1, top))
  claim rounded.sub(x).is_within(decimal_of(machine.tenths_of_unit(), top - machine.precision - 1))

  last = top - machine.precision - 1
  limit = decimal_of(machine.tenths_of_unit(), last)
  has_units(machine, x, rounded)
  real.neg_cancels(x)
  decimals.sign(machine.tenths_of_unit(), last)
  real.within_by_size(rounded.sub(x), limit)
  prove every units: Whole, place: Whole {
    if machine.rounds_by(x, rounded, units.value, place.value) {
      rounded.sub(x).abs().is_at_most(limit)
    }
  } by {
    if place.value - 1 <= last {
      error_by(machine, x, rounded, units.value, place.value)
      decimals.raise_exponent(machine.tenths_of_unit(), place.value - 1, last)
    } else {
      // Only 10^top itself has a coarser last place, and it isn't changed.
      is_near_at(machine, x.abs(), units.value, place.value)
      decimals.raise_exponent(1, top, place.value + machine.precision - 1)
      decimals.has_length_by(1, top, machine.precision)
      keeps_short_at(machine, x.abs(), units.value, place.value)
      real.neg_twice(x)
    }
  }
}

proof fn keeps_order_at(
  machine: Machine,
  x: Real,
  x_units: Int,
  x_place: Int,
  y: Real,
  y_units: Int,
  y_place: Int,
) {
  require machine.rounds_at(x, x_units, x_place), machine.rounds_at(y, y_units, y_place)
  claim if x.is_at_most(y) {
    decimal_of(x_units, x_place).is_at_most(decimal_of(y_units, y_place))
  }

  if x_place == y_place {
    decimals.compare(x_units, y_units, x_place)
    decimals.compare(x_units, y_units + 1, x_place)
    decimals.compare(10 * x_units - 5, 10 * y_units + 5, x_place - 1)
  } else {
    stays_in_decade_at(machine, x, x_units, x_place)
    stays_in_decade_at(machine, y, y_units, y_place)
    decimals.raise_exponent(1, x_place + machine.precision, y_place + machine.precision - 1)
    decimals.raise_exponent(1, y_place + machine.precision, x_place + machine.precision - 1)
  }
}

// So a number also rounds in only one way.
pub proof fn keeps_order(machine: Machine, x: Real, x_rounded: Real, y: Real, y_rounded: Real) {
  require machine.rounds(x, x_rounded), machine.rounds(y, y_rounded), x.is_at_most(y)
  claim x_rounded.is_at_most(y_rounded)

  if not x.is_positive() and not y.is_negative() {
    shortens(machine, x, x_rounded)
    shortens(machine, y, y_rounded)
    return
  }

  has_units(machine, x, x_rounded)
  has_units(machine, y, y_rounded)
  prove every a: Whole, a_place: Whole, b: Whole, b_place: Whole {
    if machine.rounds_by(x, x_rounded, a.value, a_place.value)
        and machine.rounds_by(y, y_rounded, b.value, b_place.value) {
      x_rounded.is_at_most(y_rounded)
    }
  } by {
    if x.is_positive() {
      keeps_order_at(machine, x, a.value, a_place.value, y, b.value, b_place.value)
    } else {
      keeps_order_at(machine, y.neg(), b.value, b_place.value, x.neg(), a.value, a_place.value)
      real.negate_both(x, y)
      real.negate_both(decimal_of(a.value, a_place.value), decimal_of(b.value, b_place.value))
    }
  }
}

// A power of ten rounds to itself, so nothing rounds past one.
pub proof fn keeps_least_order(machine: Machine, x: Real, rounded: Real, order: Int) {
  require machine.rounds(x, rounded)
  claim if has_least_order(x, order) { has_least_order(rounded, order) }

  if x == whole(0) or not has_least_order(x, order) { return }

  has_units(machine, x, rounded)
  prove every units: Whole, place: Whole {
    if machine.rounds_by(x, rounded, units.value, place.value) { has_least_order(rounded, order) }
  } by {
    top = place.value + machine.precision
    stays_in_decade_at(machine, x.abs(), units.value, place.value)
    decimals.raise_exponent(1, top, order)
    decimals.raise_exponent(1, order, top - 1)
    decimals.least_order_of_neg(decimal_of(units.value, place.value), order)
  }
}

proof fn underflow_keeps_order(machine: Machine, x: Real, y: Real) {
  require x.is_at_most(y)
  claim machine.after_underflow(x).is_at_most(machine.after_underflow(y))

  real.negate_both(x, y)
}

// `Number.rounded` rounds as the calculator does.
proof fn number_rounds_alike(machine: Machine, a: Number, rounded: Number) {
  require a.rounds_to(rounded, machine.precision, machine.rounding.mode)
  claim machine.rounds(a.real(), rounded.real())

  (mantissa, kept) = (a.mantissa.value(), rounded.mantissa.value())
  excess = digit_count(mantissa.abs()) - machine.precision
  place = a.exponent + excess
  decimals.sign(mantissa, a.exponent)
  decimals.negate(mantissa, a.exponent)
  if mantissa == 0 { return }

  if excess <= 0 {
    units = mantissa.abs() * power(10, -excess)
    decimals.shift(mantissa.abs(), a.exponent, -excess)
    in_decade(mantissa.abs(), a.exponent)
    quotient_rounds_at(machine, units, place, units, 0)
    rounds_by_units(machine, a.real(), rounded.real(), units, place)
  } else {
    units = if mantissa < 0 { -kept } else { kept }
    decimals.negate(units, place)
    in_decade(mantissa.abs(), a.exponent)
    quotient_rounds_at(machine, mantissa.abs(), a.exponent, units, excess)
  }
}

proof fn in_decade(mantissa: Int, exponent: Int) {
  require mantissa > 0
  claim decimal_of(1, exponent + digit_count(mantissa) - 1)
    .is_at_most(decimal_of(mantissa, exponent))
  claim decimal_of(mantissa, exponent).is_below(decimal_of(1, exponent + digit_count(mantissa)))

  count = digit_count(mantissa)
  decimals.shift(1, exponent + count - 1, count - 1)
  decimals.shift(1, exponent + count, count)
  decimals.compare(power(10, count - 1), mantissa, exponent)
  decimals.compare(power(10, count), mantissa, exponent)
}

proof fn quotient_rounds_at(
  machine: Machine,
  mantissa: Int,
  exponent: Int,
  units: Int,
  excess: Int,
) {
  spec top = exponent + excess + machine.precision

  require mantissa > 0, excess >= 0
  require is_from(decimal_of(mantissa, exponent), decimal_of(1, top - 1), decimal_of(1, top))
  require big.is_rounded_quotient(units, mantissa, power(10, excess), machine.rounding.mode)

  claim machine.rounds_at(decimal_of(mantissa, exponent), units, exponent + excess)

  (place, unit) = (exponent + excess, power(10, excess))
  if machine.rounding == :truncate {
    decimals.shift(units, place, excess)
    decimals.shift(units + 1, place, excess)
    decimals.compare(units * unit, mantissa, exponent)
    decimals.compare((units + 1) * unit, mantissa, exponent)
  } else {
    decimals.shift_once(mantissa, exponent)
    decimals.shift(10 * units - 5, place - 1, excess)
    decimals.shift(10 * units + 5, place - 1, excess)
    decimals.compare((10 * units - 5) * unit, mantissa * 10, exponent - 1)
    decimals.compare((10 * units + 5) * unit, mantissa * 10, exponent - 1)
  }
}

pub proof fn every_number_rounds(machine: Machine, x: Real) {
  claim any rounded: Real { machine.rounds(x, rounded) }

  if x == whole(0) { return }

  real.abs_is_size(x)
  decimals.has_order(x.abs())
  prove every order: Whole {
    if decimals.is_order(x.abs(), order.value) {
      any rounded: Real { machine.rounds(x, rounded) }
    }
  } by {
    place = order.value + 1 - machine.precision
    decimals.has_floor(x.abs(), place - 1)
    prove every tenths: Whole {
      if decimals.is_floor(x.abs(), tenths.value, place - 1) {
        any rounded: Real { machine.rounds(x, rounded) }
      }
    } by {
      units = units_from_tenths(machine, x.abs(), tenths.value, place)
      size = decimal_of(units, place)
      tenths_round_at(machine, x.abs(), tenths.value, place)
      rounds_by_units(machine, x, if x.is_negative() { size.neg() } else { size }, units, place)
    }
  }
}

spec fn units_from_tenths(machine: Machine, x: Real, tenths: Int, place: Int) -> Int {
  if machine.rounding == :truncate { return tenths.floor_div(10) }
  nearest = (tenths + 5).floor_div(10)
  is_tie = x == decimal_of(10 * nearest - 5, place - 1)
  if machine.rounding == :half_even and is_tie and nearest % 2 != 0 { nearest - 1 } else { nearest }
}

proof fn tenths_round_at(machine: Machine, x: Real, tenths: Int, place: Int) {
  spec units = units_from_tenths(machine, x, tenths, place)

  require decimals.is_order(x, place + machine.precision - 1),
    decimals.is_floor(x, tenths, place - 1)

  claim machine.rounds_at(x, units, place)

  start = if machine.rounding == :truncate { 10 * units } else { 10 * units - 5 }
  decimals.shift_once(units + 1, place)
  decimals.compare(start, tenths, place - 1)
  decimals.compare(start + 10, tenths + 1, place - 1)
}
