// How many digits a whole number has, and how that follows from how many bits it has.
import big { power }
import ./estimates { scale_up }

// Zero has none.
pub spec fn digit_count(n: Int) -> Int {
  claim result >= 0 and n < power(10, result)
  claim if n > 0 { result > 0 and power(10, result - 1) <= n } else { result == 0 }

  if n <= 0 { 0 } else { digit_count(n / 10) + 1 }
}

pub proof fn powers_grow(low: Int, high: Int) {
  claim if low <= high { power(10, low) <= power(10, high) }

  if 0 < low <= high { powers_grow(low - 1, high - 1) }
}

pub proof fn count_is_at_most(n: Int, count: Int) {
  require count >= 0
  claim (digit_count(n) <= count) == (n < power(10, count))
}

// A bit is worth more than 0.30102999566 digits.
pub proof fn digits_from_bits(n: Int, bits: Int, count: Int) {
  require bits > 0, power(2, bits - 1) <= n, count >= 0
  require count * 100_000_000_000 <= bits * 30_102_999_566
  claim count <= digit_count(n)

  leading_is_under(100_000_000_000)
  same_ratio(leading(100_000_000_000).order, 100_000_000_000, count, bits)
  if count > 0 { count_is_at_most(n, count - 1) }
}

// This is opaque so that nothing tries to work out the powers.
spec fn tens_fit(tens: Int, twos: Int) -> Bool {
  opaque

  power(10, tens) <= power(2, twos)
}

proof fn same_ratio(tens: Int, twos: Int, count: Int, bits: Int) {
  require tens >= 0, twos > 0, count >= 0, bits >= 0
  require tens_fit(tens, twos), count * twos <= bits * tens
  claim power(10, count) <= power(2, bits)

  power_of_power(10, count, twos)
  powers_grow(count * twos, tens * bits)
  raise_both(power(10, tens), power(2, twos), bits)
  raise_both(power(2, bits), power(10, count), twos)
}

proof fn power_of_power(base: Int, a: Int, b: Int) {
  require a >= 0, b >= 0
  claim power(power(base, a), b) == power(base, a * b)

  if b > 0 {
    power_of_power(base, a, b - 1)
    big.exponents_add(base, a, a * (b - 1))
  }
}

proof fn raise_both(a: Int, b: Int, n: Int) {
  require a > 0
  claim if a <= b { power(a, n) <= power(b, n) }
  claim if a < b and n > 0 { power(a, n) < power(b, n) }

  if n > 0 { raise_both(a, b, n - 1) }
}

const one = 1_000_000_000_000_000

// The number `mantissa / one * 10^order`.
spec data Leading { mantissa: Int, order: Int }

spec fn Leading.is_under(self, twos: Int) -> Bool {
  opaque

  claim if result { @order >= 0 and @mantissa >= one }

  @order >= 0 and @mantissa >= one and @mantissa * power(10, @order) <= one * power(2, twos)
}

// The first digits of 2^twos, by repeated squaring.
spec fn leading(twos: Int) -> Leading {
  require twos >= 0

  if twos == 0 { Leading { mantissa: one, order: 0 } } else { leading(twos / 2).squared(twos % 2) }
}

spec fn Leading.squared(self, doublings: Int) -> Leading {
  mantissa = @mantissa * @mantissa / one * (1 + doublings)
  if mantissa >= 100 * one {
    return Leading { mantissa: mantissa / 100, order: 2 * @order + 2 }
  }

  if mantissa >= 10 * one {
    return Leading { mantissa: mantissa / 10, order: 2 * @order + 1 }
  }

  Leading { mantissa, order: 2 * @order }
}

proof fn square_stays_under(half: Leading, twos: Int, doublings: Int) {
  require half.is_under(twos), twos >= 0, 0 <= doublings <= 1
  claim half.squared(doublings).is_under(2 * twos + doublings)

  square = half.mantissa * half.mantissa / one
  tens = power(10, 2 * half.order)
  prove square >= one and square * tens <= one * power(2, 2 * twos) by {
    big.exponents_add(10, half.order, half.order)
    big.exponents_add(2, twos, twos)
    (low, high) = (half.mantissa * power(10, half.order), one * power(2, twos))
    scale_up(low, high, low + high)
  }

  mantissa = square * (1 + doublings)
  prove mantissa >= one and mantissa * tens <= one * power(2, 2 * twos + doublings)

  scale_up(mantissa / 10 * 10, mantissa, tens)
  scale_up(mantissa / 100 * 100, mantissa, tens)
}

proof fn leading_is_under(twos: Int) {
  require twos >= 0
  claim leading(twos).is_under(twos), tens_fit(leading(twos).order, twos)

  if twos > 0 {
    leading_is_under(twos / 2)
    square_stays_under(leading(twos / 2), twos / 2, twos % 2)
  }

  unfold leading(twos).is_under(twos)
}
