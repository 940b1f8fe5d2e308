// The calculator's arithmetic: each operation's exact answer is rounded to a number of digits.
import big { Integer }
import ./interval { Interval }
import ./number { Number }

// The analyzer works with more digits than this, so it bounds the cost of every operation.
pub type Precision = Int where 1 <= it <= 1000

pub table Rounding | word: Str   | mode: Round {
  half_even        | "half-even" | :half_even
  half_up          | "half-up"   | :half_up
  truncate         | "truncate"  | :down
}

pub data Machine { precision: Precision, rounding: Rounding }

// The most that a rounding changes a value, in tenths of a unit in the last place.
fn Machine.tenths_of_unit(self) -> Int {
  if @rounding == :truncate { 10 } else { 5 }
}

// The most that rounding changes any value, as a part of that value.
pub fn Machine.relative_error(self) -> Number { Number(@tenths_of_unit(), -@precision) }

// The most that rounding changes any value in the range.
pub fn Machine.absolute_error(self, range: Interval) -> Number {
  if range.is_zero() { return Number(0) }
  Number.of(Integer.from_int(@tenths_of_unit()), range.magnitude().ceiling_order() - @precision - 1)
}

// Rounding never swaps the order of two values, so the ends of a range round to the ends.
pub fn Machine.round(self, range: Interval) -> Interval {
  Interval(
    range.low.rounded(@precision, @rounding.mode),
    range.high.rounded(@precision, @rounding.mode),
  )
}
