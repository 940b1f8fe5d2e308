// Numbers as people write them. Nothing here goes through a float.
import big { Integer }
import decimal
import system
import ./number { Number }

// Reads text such as "-12.5" or "1e-7" exactly, or returns none if it isn't a number. The mantissa
// has no trailing zeros.
pub fn read(text: Str) -> Number? {
  written = try decimal.split(text)
  (digits, exponent) = written.significant()
  if digits.is_empty() { return Number(0) }
  magnitude = Integer.parse_decimal(digits, system.no_limit) else panic("those are all digits")
  Number.of(if written.is_negative { magnitude.neg() } else { magnitude }, exponent)
}

// Writes every digit, with an exponent if the number is very large or very small.
pub fn write(value: Number) -> Text {
  if value.is_zero() { return "0" }
  sign = if value.sign() < 0 { "-" } else { "" }
  padded = value.mantissa.magnitude.decimal()
  digits = padded.trim_chars("0")
  order = value.order()
  if order < -3 or order > 5 { return "{sign}{with_point(digits, 1)}e{order}" }
  if order < 0 { return "{sign}0.{"0".repeat(-order - 1)}{digits}" }
  "{sign}{with_point(digits, order + 1)}"
}

fn with_point(digits: Str, whole_count: Size) -> Text {
  if digits.size <= whole_count { return digits.pad_end(whole_count, '0') }
  "{digits[..whole_count]}.{digits[whole_count..]}"
}

// Writes an upper bound briefly. It's rounded up, so that the figure is still a bound.
pub fn write_bound(bound: Number) -> Text { write(bound.rounded(3, :ceiling)) }
