test "the good digits are the most whose goal is met" (mantissa: u16, places: u8) {
  error = Number(Int(mantissa) + 1, -Int(places))
  count = digits_within(error)
  if count > 0 { expect error.is_at_most(Goal.digits(count).limit()) }
  expect Goal.digits(count + 1).limit().is_below(error)
}
