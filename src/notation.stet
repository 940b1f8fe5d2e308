// Numbers as people write them. Nothing here goes through a float.
import big { Nat }
import decimal as decimal_text { Written }
import system
import ./math/decimals { decimal_of }
import ./math/lengths
import ./math/numerals { are_digits }
import ./math/real { Real }
import ./number { Number }

part proofs/notation

const exponent_marks = ascii_set("eE")

// The number that a person takes text such as "-12.5e3" for.
pub spec fn as_written(text: [u8]) -> Real {
  if text.first() == '-' { return unsigned_as_written(text[1..]).neg() }
  unsigned_as_written(if text.first() == '+' { text[1..] } else { text })
}

spec fn unsigned_as_written(text: [u8]) -> Real {
  opaque

  mark = text.find_in_or_end(exponent_marks)
  exponent = if mark < text.size { parsed_int(text[mark + 1..]) else 0 } else { 0 }
  mantissa_as_written(text[..mark], exponent)
}

spec fn mantissa_as_written(text: [u8], exponent: Int) -> Real {
  (whole, after_point) = text.cut('.')
  fraction = after_point else []
  decimal_of(value_of_digits(whole + fraction, 10), exponent - fraction.size)
}

// Reads text such as "-12.5" or "1e-7" exactly, or returns none if it isn't a number. The mantissa
// has no trailing zeros.
pub fn read(text: Str) -> Number? {
  claim if succeeds and result is some(value) { value.real() == as_written(text) }

  written = try split(text)
  proof parts_agree(text, written)
  value_of(written)
}

fn split(text: Str) -> Written? {
  claim if result is some(written) { is_split_as(text, written) }

  decimal_text.split(text)
}

fn value_of(written: Written) -> Number {
  claim if succeeds {
    result.real() == parts_as_written(written) and not is_clamped(written)
  }

  spec all_digits = written.whole.bytes + written.fraction.bytes
  (digits, exponent) = written.significant()
  proof significant_digits_suffice(all_digits, written.exponent - written.fraction.size)
  if digits.is_empty() { return Number(0) }
  magnitude = Nat.parse_decimal(digits, system.no_limit) else panic("those are all digits")
  size = Number.of(magnitude.to_integer(), exponent)
  if written.is_negative { size.neg() } else { size }
}

// Writes every digit, with an exponent if the number is very large or very small.
pub fn write(value: Number) -> Text {
  claim as_written(result) == value.real()

  if value.is_zero() { return "0" }
  padded = value.mantissa.magnitude.decimal()
  proof digits_give_size(value)
  size = write_digits(padded.trim_chars("0"), value.order())
  if value.sign() < 0 { "-{size}" } else { size }
}

// `order` is the power of ten of the first digit.
fn write_digits(digits: Str, order: Int) -> Text {
  proved require are_digits(digits) and digits.size > 0
  claim result.size > 0 and '0' <= result[0] <= '9'
  claim unsigned_as_written(result)
    == decimal_of(value_of_digits(digits, 10), order + 1 - digits.size)

  if order < -3 or order > 5 {
    mantissa = with_point(digits, 1)
    proof with_exponent(mantissa, order)
    return "{mantissa}e{order}"
  }

  zeros = "0".repeat(-order)
  proof numerals.zeros(zeros)
  proof numerals.join(zeros, digits)
  plain = with_point("{zeros}{digits}", max(order, 0) + 1)
  proof point_scales(zeros.bytes + digits.bytes, max(order, 0) + 1, 0)
  plain
}

fn with_point(digits: Str, whole_count: Size) -> Text {
  claim if are_digits(digits) { result == pointed(digits, whole_count) }

  if digits.size <= whole_count { return digits.pad_end(whole_count, '0') }
  "{digits[..whole_count]}.{digits[whole_count..]}"
}

// Writes an upper bound briefly. It's rounded up, so that the figure is still a bound.
pub fn write_bound(bound: Number) -> Text {
  claim if succeeds { bound.real().is_at_most(as_written(result)) }

  write(bound.rounded(3, :ceiling))
}
