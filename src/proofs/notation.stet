// What each way of writing a number stands for.
part of notation

spec fn parts_as_written(written: Written) -> Real {
  all_digits = written.whole.bytes + written.fraction.bytes
  size = decimal_of(value_of_digits(all_digits, 10), written.exponent - written.fraction.size)
  if written.is_negative { size.neg() } else { size }
}

// Whether the library may have changed the number, by clamping a huge exponent.
spec fn is_clamped(written: Written) -> Bool {
  written.exponent.abs() == 1 << 56
    and value_of_digits(written.whole.bytes + written.fraction.bytes, 10) != 0
}

spec fn is_split_as(text: [u8], written: Written) -> Bool {
  unsigned = if text.first() == '-' or text.first() == '+' { text[1..] } else { text }
  mark = unsigned.find_in_or_end(exponent_marks)
  exponent = if mark < unsigned.size { parsed_int(unsigned[mark + 1..]) else 0 } else { 0 }
  (whole, fraction) = unsigned[..mark].cut('.')
  written.is_negative == (text.first() == '-')
    and written.whole == whole
    and written.fraction == (fraction else [])
    and (written.exponent == exponent or written.exponent.abs() == 1 << 56)
}

proof fn parts_agree(text: [u8], written: Written) {
  require is_split_as(text, written)
  claim is_clamped(written) or parts_as_written(written) == as_written(text)

  unfold unsigned_as_written(text)
  if text.size > 0 { unfold unsigned_as_written(text[1..]) }
}

proof fn significant_digits_suffice(digits: [u8], exponent: Int) {
  spec significant = value_of_digits(digits.trim_chars("0"), 10)
  spec dropped = digits.size - digits.trim_end_chars("0").size
  claim decimal_of(value_of_digits(digits, 10), exponent)
    == decimal_of(significant, exponent + dropped)
  claim if significant == 0 { value_of_digits(digits, 10) == 0 }

  numerals.trim(digits)
  decimals.shift(significant, exponent + dropped, dropped)
}

proof fn digits_give_size(value: Number) {
  spec size = value.mantissa.value().abs()
  spec digits = decimal(size).trim_chars("0")

  require size > 0

  claim are_digits(digits), digits.size > 0
  claim value.real().abs() == decimal_of(
    value_of_digits(digits, 10),
    value.exponent + lengths.digit_count(size) - digits.size,
  )

  decimals.negate(value.mantissa.value(), value.exponent)
  numerals.trim_number(size)
  numerals.count_digits(size)
  decimals.shift(
    value_of_digits(digits, 10),
    value.exponent + lengths.digit_count(size) - digits.size,
    lengths.digit_count(size) - digits.size,
  )
}

spec fn is_mantissa(text: [u8]) -> Bool {
  text.size > 0 and text[0] != '.' and every c in text { c == '.' or '0' <= c <= '9' }
}

proof fn with_exponent(mantissa: [u8], exponent: Int) {
  spec text = mantissa + ['e'] + signed_decimal(exponent)

  require is_mantissa(mantissa)

  claim unsigned_as_written(text) == mantissa_as_written(mantissa, exponent)
}

proof fn with_zeros_after(digits: [u8], count: Int, exponent: Int) {
  spec zeros = repeated_byte('0', count)

  require are_digits(digits), count >= 0

  claim mantissa_as_written(digits + zeros, exponent)
    == decimal_of(value_of_digits(digits, 10), exponent + count)

  numerals.zeros(zeros)
  numerals.join(digits, zeros)
  decimals.shift(value_of_digits(digits, 10), exponent + count, count)
}

spec fn pointed(digits: [u8], whole_count: Size) -> [u8] {
  if digits.size <= whole_count {
    return digits + repeated_byte('0', whole_count - digits.size)
  }

  digits[..whole_count] + ['.'] + digits[whole_count..]
}

proof fn point_scales(digits: [u8], whole_count: Size, exponent: Int) {
  spec text = pointed(digits, whole_count)

  require are_digits(digits), whole_count > 0

  claim is_mantissa(text)
  claim mantissa_as_written(text, exponent)
    == decimal_of(value_of_digits(digits, 10), exponent + whole_count - digits.size)

  if digits.size <= whole_count {
    with_zeros_after(digits, whole_count - digits.size, exponent)
  }
}
