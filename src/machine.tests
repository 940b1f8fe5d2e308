import ./notation
import ./samples { number_of }

type Few = Int where 1 <= it <= 5

test "a rounding stays within both of its bounds" (
  value: i32,
  beyond: u16,
  precision: Few,
  rounding: Rounding,
) {
  machine = Machine { precision, rounding }
  point = Interval.whole(value)
  range = point.hull(Interval.whole(Int(value) + Int(beyond)))
  rounded = machine.round(point)
  error = rounded.sub(point, 30).magnitude()
  expect machine.round(range).has(rounded.low)
  expect error.is_at_most(machine.absolute_error(range))
  expect error.is_at_most(machine.relative_error().mul(point.magnitude(), 30, :floor))
}

fn error_up_to(high: Str, rounding: Rounding) -> Text {
  range = Interval(Number(0), number_of(high))
  notation.write(Machine { precision: 3, rounding }.absolute_error(range))
}

test error_up_to {
  "0", :half_up        => "0"
  "9.99", :half_up     => "0.005"
  "10", :half_even     => "0.005"
  "10.001", :half_even => "0.05"
  "10", :truncate      => "0.01"
}
