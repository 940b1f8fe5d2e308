// Helpers for the other modules' tests.
import ./formula { Formula }
import ./notation
import ./number { Number }
import ./routine

// Reads a formula whose lines are separated by semicolons.
pub fn formula_of(lines: Str) -> Formula {
  routine.parse("{lines.replace(";", "\n")}\nprecision 1\ngoal 1 digit").formula
}

pub fn number_of(text: Str) -> Number { notation.read(text) else panic("that isn't a number") }
