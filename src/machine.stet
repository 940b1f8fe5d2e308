// The calculator's arithmetic: each operation's exact answer is rounded to a number of digits.

// The analyzer works with more digits than this, so it bounds the cost of every operation.
pub type Precision = Int where 1 <= it <= 1000

pub table Rounding | word: Str   | mode: Round {
  half_even        | "half-even" | :half_even
  half_up          | "half-up"   | :half_up
  truncate         | "truncate"  | :down
}

pub data Machine { precision: Precision, rounding: Rounding }
