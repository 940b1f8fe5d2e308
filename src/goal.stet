// How accurate a routine has to be.
import ./machine { Precision }
import ./math/decimals { decimal_of }
import ./math/real
import ./number { Number, scale }

pub type Measure = absolute | relative

pub type Goal = at_most(Measure, Number) | digits(Precision)

pub fn Goal.measure(self) -> Measure {
  match self {
    :at_most(measure, _) => measure
    :digits(_) => :relative
  }
}

pub spec fn Goal.allows(self, error: Number) -> Bool {
  match self {
    :at_most(_, limit) => error.value() <= limit.value()
    :digits(count) => error.value() <= 5 * scale(-count - 1)
  }
}

// The largest error that meets the goal. For a number of digits, that's half a unit in the last of
// them, at 9.99..., where a unit is the smallest part of the result.
pub fn Goal.limit(self) -> Number {
  claim every error: Number { @allows(error) == (error.value() <= result.value()) }

  match self {
    :at_most(_, limit) => limit
    :digits(count) => Number(5, -count - 1)
  }
}

// Returns the most digits whose goal this relative error meets.
pub fn digits_within(relative_error: Number) -> Size {
  require relative_error.sign() > 0

  claim if succeeds and result > 0 {
    relative_error.real().is_at_most(decimal_of(5, -result - 1))
  } by {
    (error, half) = (relative_error.real(), decimal_of(5, -result - 1))
    number.compare_with_sum(
      relative_error.add(relative_error, 1, :ceiling),
      relative_error,
      relative_error,
    )
    decimals.add(5, 5, -result - 1)
    decimals.shift_once(1, -result)
    real.add_to_both(half, error, error)
    real.add_to_both(error, half, half)
  }

  // Rounding up to one digit never takes a number past a power of ten.
  max(-relative_error.add(relative_error, 1, :ceiling).ceiling_order(), 0)
}
