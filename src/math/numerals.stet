// What strings of decimal digits are worth.
import big { power }
import ./lengths { digit_count }

pub spec fn are_digits(text: [u8]) -> Bool {
  every c in text { '0' <= c <= '9' }
}

pub proof fn count_digits(n: Int) {
  require n > 0
  claim decimal(n).size == digit_count(n)

  if n >= 10 { count_digits(n / 10) }
}

pub proof fn join(front: [u8], back: [u8]) {
  decreases back.size
  claim value_of_digits(front + back, 10)
    == value_of_digits(front, 10) * power(10, back.size) + value_of_digits(back, 10)

  if back.size > 0 { join(front, back[..back.size - 1]) }
}

pub proof fn zeros(digits: [u8]) {
  require every digit in digits { digit == '0' }
  decreases digits.size
  claim value_of_digits(digits, 10) == 0

  if digits.size > 0 { zeros(digits[..digits.size - 1]) }
}

pub proof fn trim(digits: [u8]) {
  spec dropped = digits.size - digits.trim_end_chars("0").size
  claim value_of_digits(digits, 10)
    == value_of_digits(digits.trim_chars("0"), 10) * power(10, dropped)

  front = digits.trim_end_chars("0")
  join(front, digits[front.size..])
  zeros(digits[front.size..])
  kept = front.trim_start_chars("0")
  join(front[..front.size - kept.size], kept)
  zeros(front[..front.size - kept.size])
}

pub proof fn trim_number(n: Int) {
  spec kept = decimal(n).trim_chars("0")

  require n > 0

  claim n == value_of_digits(kept, 10) * power(10, decimal(n).size - kept.size)

  trim(decimal(n))
  decimal_back(n)
}
