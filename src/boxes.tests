import ./notation
import ./samples { number_of }

fn cut_between(low: Str, high: Str) -> Text? {
  notation.write(try cut_point(Interval(number_of(low), number_of(high))))
}

test cut_between {
  "-1", "1e9"                      => "0"
  "1e-99", "1e99"                  => "1"
  "-1e6", "-1"                     => "-1000"
  "0", "5"                         => "1"
  "0", "1e99"                      => "1e49"
  "-1e-7", "0"                     => "-1e-15"
  "0", "1e-10001"                  => none
  "9", "11"                        => "10"
  "1", "2"                         => "1.5"
  "1.2345", "1.2399"               => "1.2372"
  "2", "2"                         => none
  "1", "1.00000000000000000000001" => none
}

test "a cut is strictly inside its range" (low: i32, width: u16, exponent: i8) {
  range = Interval(Number(low, exponent), Number(Int(low) + Int(width), exponent))
  expect range.has(spot_in(range, each(Spot.all)).low)
  if width > 0 {
    cut = cut_point(range) else panic("the range is wide enough to cut")
    expect range.low.is_below(cut) and cut.is_below(range.high)
  }
}
