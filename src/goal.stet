// How accurate a routine has to be.
import ./machine { Precision }
import ./number { Number }

pub type Measure = absolute | relative

pub type Goal = at_most(Measure, Number) | digits(Precision)

pub fn Goal.measure(self) -> Measure {
  match self {
    :at_most(measure, _) => measure
    :digits(_) => :relative
  }
}

// The largest error that meets the goal. For a number of digits, that's half a unit in the last of
// them, at 9.99..., where a unit is the smallest part of the result.
pub fn Goal.limit(self) -> Number {
  match self {
    :at_most(_, limit) => limit
    :digits(count) => Number(5, -count - 1)
  }
}
