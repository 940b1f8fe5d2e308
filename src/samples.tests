// Helpers for the other modules' tests.
import ./formula { Formula }
import ./notation
import ./number { Number }
import ./routine { Routine }

// Returns the file whose lines are separated here by semicolons, as they are in most tests.
pub fn file_of(lines: Str) -> Text { lines.replace(";", "\n") }

pub fn routine_of(lines: Str) -> Routine { routine.parse(file_of(lines)) }

pub fn formula_of(lines: Str) -> Formula {
  routine_of("{lines}; precision 1; goal 1 digit").formula
}

pub fn number_of(text: Str) -> Number { notation.read(text) else panic("that isn't a number") }
