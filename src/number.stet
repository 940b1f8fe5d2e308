// Decimal numbers of any length. An operation that can't keep every digit is told which way to
// round, so that its result is a bound on the exact one.
import big { Integer, power }
import ./math/decimals { decimal_of }
import ./math/estimates
import ./math/lengths { digit_count }
import ./math/numerals
import ./math/real { Real }
import ./math/recipe { Whole }

part proofs/number

// This is far beyond any calculator, and keeps sums of exponents well inside an Int.
pub const max_exponent = 1_000_000_000

pub type Exponent = Int where -max_exponent <= it <= max_exponent

// A count of significant digits.
pub type Digits = Int where 1 <= it <= max_exponent

// The number `mantissa * 10^exponent`. A value has many spellings, so use `compare` and not `==`.
pub data Number { mantissa: Integer, exponent: Exponent }

pub table Direction | rounding: Round {
  floor             | :floor
  ceiling           | :ceiling
}

// A result's exponent would be beyond `max_exponent`.
pub data OutOfRange {}

// Whole numbers are the easiest to prove things of, so most claims here count in a unit that every
// Number is a multiple of. This is how many of those make 10^exponent.
pub spec fn scale(exponent: Int) -> Int {
  opaque

  claim result > 0

  power(10, exponent + 2 * max_exponent)
}

// The number's exact value, in that unit.
pub spec fn Number.value(self) -> Int { @mantissa.value() * scale(@exponent) }

// The same value, as a real number.
pub spec fn Number.real(self) -> Real {
  opaque

  claim result.is_negative() == (@value() < 0), result.is_positive() == (@value() > 0)
  claim (result == real.whole(0)) == (@value() == 0)

  proof decimals.sign(@mantissa.value(), @exponent)

  decimal_of(@mantissa.value(), @exponent)
}

pub spec fn is_toward(toward: Direction, rounded: Int, exact: Int) -> Bool {
  if toward == :floor { rounded <= exact } else { rounded >= exact }
}

pub spec fn sign_of(value: Int) -> Int {
  if value < 0 { -1 } else if value == 0 { 0 } else { 1 }
}

pub fn Number.new(mantissa: Int, exponent: Exponent = 0) -> Number {
  claim result.value() == mantissa * scale(exponent)
  claim result.real() == decimal_of(mantissa, exponent)

  Number { mantissa: Integer.from_int(mantissa), exponent }
}

pub fn Number.of(take mantissa: Integer, exponent: Int) -> Number {
  claim if succeeds { result.mantissa.value() == (old mantissa).value() }
  claim if succeeds { result.value() == (old mantissa).value() * scale(exponent) }
  claim if succeeds {
    result.real() == decimal_of((old mantissa).value(), exponent)
  }

  claim fails == ((old mantissa).value() != 0 and not (-max_exponent <= exponent <= max_exponent))

  if mantissa.is_zero() { return Number { mantissa, exponent: 0 } }
  Number { mantissa, exponent: Exponent.of(exponent) else fail OutOfRange {} }
}

pub fn Number.sign(self) -> Int {
  claim result == sign_of(@value())

  @mantissa.sign()
}

pub fn Number.is_zero(self) -> Bool {
  claim result == (@value() == 0)

  @mantissa.is_zero()
}

pub fn Number.neg(self) -> Number {
  claim result.value() == -@value()
  claim result.real() == @real().neg() by { opposite_reals(self, result) }

  Number { mantissa: @mantissa.neg(), exponent: @exponent }
}

pub fn Number.abs(self) -> Number {
  claim result.value() == max(@value(), -@value())

  Number { mantissa: @mantissa.abs(), exponent: @exponent }
}

// Returns -1, 0 or 1 as this number is less than, equal to or greater than `other`.
pub fn Number.compare(self, other: Number) -> Int {
  claim result == sign_of(@value() - other.value())

  if @exponent >= other.exponent {
    compare_aligned(self, other)
  } else {
    -compare_aligned(other, self)
  }
}

fn compare_aligned(coarse: Number, fine: Number) -> Int {
  require coarse.exponent >= fine.exponent

  claim result == sign_of(coarse.value() - fine.value())

  if coarse.is_zero() { return -fine.sign() }
  gap = coarse.exponent - fine.exponent
  proof rescale(coarse.mantissa.value(), fine.exponent, gap)
  proof below_power_of_ten(fine.mantissa.value(), fine.mantissa.magnitude.bit_length(), gap)
  if gap >= fine.mantissa.magnitude.bit_length() { return coarse.sign() }
  shifted(coarse.mantissa, gap).compare(fine.mantissa)
}

pub fn Number.is_below(self, other: Number) -> Bool {
  claim result == (@value() < other.value())

  @compare(other) < 0
}

pub fn Number.is_at_most(self, other: Number) -> Bool {
  claim result == (@value() <= other.value())

  @compare(other) <= 0
}

pub fn lesser(take a: Number, take b: Number) -> Number {
  claim result.real().is_at_most((old a).real()), result.real().is_at_most((old b).real())
  claim result.real() == (old a).real() or result.real() == (old b).real()
  claim result.value() == min((old a).value(), (old b).value())

  if a.is_at_most(b) { a } else { b }
}

pub fn greater(take a: Number, take b: Number) -> Number {
  claim result.value() == max((old a).value(), (old b).value())

  if a.is_at_most(b) { b } else { a }
}

// Returns the power of ten of the first digit, which is 2 for 345 and -1 for 0.5.
pub fn Number.order(self) -> Int {
  require not @is_zero()

  claim decimal_of(1, result).is_at_most(@real().abs())
  claim @real().abs().is_below(decimal_of(1, result + 1))
  claim result == @exponent + digit_count(@mantissa.value().abs()) - 1

  proof compare_with_power(self, digit_count(@mantissa.value().abs()))
  proof compare_with_power(self, digit_count(@mantissa.value().abs()) - 1)
  @exponent + length(@mantissa) - 1
}

// Returns the least n for which the number is within 10^n of zero, which is 3 for 345 and for 1000.
pub fn Number.ceiling_order(self) -> Int {
  require not @is_zero()

  claim result == @exponent + digit_count(@mantissa.value().abs() - 1)
  claim @real().abs().is_at_most(decimal_of(1, result))

  proof compare_with_power(self, digit_count(@mantissa.value().abs() - 1))
  @exponent + length(@mantissa.abs().sub_int(1))
}

pub fn Number.without_trailing_zeros(self) -> Number {
  claim if succeeds { result.value() == @value() }

  digits = @mantissa.magnitude.decimal()
  zeros = digits.size - digits.trim_chars("0").size
  kept = divided(@mantissa, power_of_ten(zeros), :down)
  proof if not @is_zero() {
    numerals.trim_number(@mantissa.value().abs())
    size = value_of_digits(digits.trim_chars("0"), 10)
    exact_quotient(kept.value(), if @mantissa.value() < 0 { -size } else { size }, power(10, zeros))
  }

  proof rescale(kept.value(), @exponent, zeros)
  Number.of(kept, @exponent + zeros)
}

pub spec fn Number.rounds_to(self, rounded: Number, digits: Int, rounding: Round) -> Bool {
  excess = digit_count(@mantissa.value().abs()) - digits
  if excess <= 0 { return rounded.real() == @real() }
  kept = rounded.mantissa.value()
  rounded.real() == decimal_of(kept, @exponent + excess)
    and big.is_rounded_quotient(kept, @mantissa.value(), power(10, excess), rounding)
}

// Rounds to exactly `digits` significant digits, as a calculator or a printed figure does.
pub fn Number.rounded(self, digits: Digits, rounding: Round) -> Number {
  claim if succeeds { @rounds_to(result, digits, rounding) }
  claim if succeeds and rounding == :floor { result.value() <= @value() }
  claim if succeeds and rounding == :ceiling { result.value() >= @value() }

  excess = length(@mantissa) - digits
  if excess <= 0 { return self }
  kept = divided(@mantissa, power_of_ten(excess), rounding)
  proof rescale(kept.value(), @exponent, excess)
  Number.of(kept, @exponent + excess)
}

// Each operation below keeps at least `digits` significant digits, and is exact if those are
// enough.

pub fn Number.add(self, other: Number, digits: Digits, toward: Direction) -> Number {
  claim if succeeds { is_toward(toward, result.value(), @value() + other.value()) }

  if @is_zero() { return other }
  if other.is_zero() { return self }
  if @exponent >= other.exponent {
    add_aligned(self, other, digits, toward)
  } else {
    add_aligned(other, self, digits, toward)
  }
}

fn add_aligned(coarse: Number, fine: Number, digits: Digits, toward: Direction) -> Number {
  require coarse.exponent >= fine.exponent

  claim if succeeds {
    is_toward(toward, result.value(), coarse.value() + fine.value())
  }

  gap = coarse.exponent - fine.exponent
  proof rescale(coarse.mantissa.value(), fine.exponent, gap)
  if gap - digits < fine.mantissa.magnitude.bit_length() {
    return shorten(shifted(coarse.mantissa, gap).add(fine.mantissa), fine.exponent, digits, toward)
  }

  // The exact sum might have a billion digits, but `fine` is less than one in the last place kept.
  last_place = match toward {
    :floor => min(fine.sign(), 0)
    :ceiling => max(fine.sign(), 0)
  }

  proof below_power_of_ten(
    fine.mantissa.value(),
    fine.mantissa.magnitude.bit_length(),
    gap - digits,
  )
  proof rescale(1, fine.exponent, gap - digits)
  proof rescale(coarse.mantissa.value(), coarse.exponent - digits, digits)
  prove -scale(coarse.exponent - digits) < fine.value() < scale(coarse.exponent - digits)
  sum = shifted(coarse.mantissa, digits).add_int(last_place)
  shorten(sum, coarse.exponent - digits, digits, toward)
}

pub fn Number.sub(self, other: Number, digits: Digits, toward: Direction) -> Number {
  claim if succeeds { is_toward(toward, result.value(), @value() - other.value()) }

  @add(other.neg(), digits, toward)
}

pub fn Number.mul(self, other: Number, digits: Digits, toward: Direction) -> Number {
  claim if succeeds {
    is_toward(toward, result.value() * scale(0), @value() * other.value())
  }

  proof product_of_values(@mantissa.value(), @exponent, other.mantissa.value(), other.exponent)
  shorten(@mantissa.mul(other.mantissa), @exponent + other.exponent, digits, toward)
}

pub fn Number.div(self, divisor: Number, digits: Digits, toward: Direction) -> Number {
  require not divisor.is_zero()

  claim if succeeds and divisor.value() > 0 {
    is_toward(toward, result.value() * divisor.value(), @value() * scale(0))
  }

  places = max(digits + 2 + rough_length(divisor.mantissa) - rough_length(@mantissa), 0)
  quotient = divided(shifted(@mantissa, places), divisor.mantissa, toward.rounding)
  proof unshift_product(
    toward,
    quotient.value(),
    @exponent - places - divisor.exponent,
    divisor.mantissa.value(),
    divisor.exponent,
    @mantissa.value(),
    @exponent,
  )
  Number.of(quotient, @exponent - places - divisor.exponent)
}

pub fn Number.sqrt(self, digits: Digits, toward: Direction) -> Number {
  require @sign() >= 0

  claim if succeeds { result.value() >= 0 }
  claim if succeeds {
    is_toward(toward, result.value() * result.value(), @value() * scale(0))
  }

  wanted = max(2 * digits + 1 - rough_length(@mantissa), 0)
  exponent = (@exponent - wanted).floor_div(2)
  root = whole_root(shifted(@mantissa, @exponent - 2 * exponent), toward)
  proof unshift_product(
    toward,
    root.value(),
    exponent,
    root.value(),
    exponent,
    @mantissa.value(),
    @exponent,
  )
  Number.of(root, exponent)
}

fn whole_root(square: Integer, toward: Direction) -> Integer {
  claim result.value() >= 0
  claim is_toward(toward, result.value() * result.value(), square.value())

  below = square.magnitude.sqrt().to_integer()
  above = below.add_int(1)
  side = below.mul(below).compare(square)

  // The library's square root isn't proved, so its answer is checked.
  if side > 0 or above.mul(above).compare(square) <= 0 { panic("a square root is wrong") }
  if side == 0 or toward == :floor { below } else { above }
}

fn shorten(take mantissa: Integer, exponent: Int, digits: Digits, toward: Direction) -> Number {
  proved require exponent >= -2 * max_exponent
  claim if succeeds {
    is_toward(toward, result.value(), (old mantissa).value() * scale(exponent))
  }

  excess = rough_length(mantissa) - digits
  if excess <= 0 { return Number.of(mantissa, exponent) }
  kept = divided(mantissa, power_of_ten(excess), toward.rounding)
  proof rescale(kept.value(), exponent, excess)
  Number.of(kept, exponent + excess)
}

fn divided(dividend: Integer, divisor: Integer, rounding: Round) -> Integer {
  claim if divisor.value() > 0 {
    big.is_rounded_quotient(result.value(), dividend.value(), divisor.value(), rounding)
  }

  claim if divisor.value() > 0 and rounding == :floor {
    result.value() * divisor.value() <= dividend.value()
  }

  claim if divisor.value() > 0 and rounding == :ceiling {
    result.value() * divisor.value() >= dividend.value()
  }

  dividend.div_rounded(divisor, rounding) else panic("the divisor isn't zero")
}

// Returns `whole * 10^places`.
fn shifted(whole: Integer, places: Size) -> Integer {
  claim result.value() == whole.value() * power(10, places)

  if places == 0 { whole } else { whole.mul(power_of_ten(places)) }
}

fn power_of_ten(places: Size) -> Integer {
  claim result.value() == power(10, places)

  Integer.from_int(10).pow(places)
}

fn length(whole: Integer) -> Size {
  claim result == digit_count(whole.value().abs())

  var count = rough_length(whole)
  while whole.magnitude.compare(power_of_ten(count).magnitude) >= 0 {
    // The count only goes up, so it mustn't start too high.
    invariant count <= digit_count(whole.value().abs())

    count += 1
  }

  proof lengths.count_is_at_most(whole.value().abs(), count)
  count
}

// Returns how many digits `whole` has, or one fewer. It's quick, as it only counts bits.
fn rough_length(whole: Integer) -> Size {
  claim result <= digit_count(whole.value().abs()) by {
    if whole.value() != 0 {
      lengths.digits_from_bits(whole.value().abs(), whole.magnitude.bit_length(), result)
    }
  }

  Int(i128(whole.magnitude.bit_length()) * 30_102_999_566 / 100_000_000_000)
}
