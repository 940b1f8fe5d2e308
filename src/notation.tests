import ./number { OutOfRange }

fn parsed(text: Str) -> Number { read(text) else panic("that isn't a number") }

fn rewritten(text: Str) -> Text? { write(try read(text)) }

test rewritten {
  "0.1"     => "0.1"
  "-0.000"  => "0"
  "+012.50" => "12.5"
  ".001"    => "0.001"
  "0.00012" => "1.2e-4"
  "1200e2"  => "120000"
  "-1E6"    => "-1e6"
  "3.14159265358979323846264338327950288419716939937510" => "3.1415926535897932384626433832795028841971693993751"
  "1.2.3"   => none
  "1e"      => none
  ""        => none
}

expect read("1e1000000001") fails OutOfRange {}
expect read("1e-99999999999999999999999") fails OutOfRange {}

test "a constant of ten thousand digits loses none" {
  text = "1.{"0".repeat(10_000)}1"
  expect rewritten(text) == text
  expect parsed(text).sub(Number(1), 1, :floor).compare(Number(1, -10_001)) == 0
}

test "what's written reads back the same" (mantissa: Int, exponent: i8) {
  value = Number(mantissa, exponent)
  expect parsed(write(value)).compare(value) == 0
}

test "a printed bound is never below the bound, and is within 1% of it" (
  mantissa: u32,
  exponent: i8,
) {
  bound = Number(mantissa, exponent)
  printed = parsed(write_bound(bound))
  expect bound.is_at_most(printed)
  expect printed.is_at_most(bound.mul(Number(101, -2), 20, :floor))
}
