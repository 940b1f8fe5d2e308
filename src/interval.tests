type Few = Int where 1 <= it <= 4

// A range, and a value in it.
data Sample { value: i16, below: u16, above: u16 }

fn Sample.number(self) -> Number { Number(@value) }

fn Sample.ends(self) -> [Int; 2] { [Int(@value) - Int(@below), Int(@value) + Int(@above)] }

fn Sample.range(self) -> Interval { between(@ends()[0], @ends()[1]) }

fn between(low: Int, high: Int) -> Interval { Interval(Number(low), Number(high)) }

test "a result holds the exact answer, however few digits it keeps" (
  a: Sample,
  b: Sample,
  digits: Few,
) {
  (x, y) = (Int(a.value), Int(b.value))
  expect a.range().add(b.range(), digits).has(Number(x + y))
  expect a.range().sub(b.range(), digits).has(Number(x - y))
  expect a.range().mul(b.range(), digits).has(Number(x * y))
  expect a.range().square(digits).has(Number(x * x))
  expect a.range().square(digits).sqrt(digits).has(Number(x.abs()))
  expect a.range().widened(digits).has(a.number())
  expect a.range().has(a.range().middle(digits))
  if not b.range().has_zero() {
    expect Interval.whole(x * y).div(b.range(), digits).has(a.number())
  }
}

test "a product's ends are products of ends" (a: Sample, b: Sample) {
  products = a.ends().flat_map(x => b.ends().map(y => x * y)).sorted()
  expect "{a.range().mul(b.range(), 20)}" == "{between(products[0], products[3])}"
}

test "results are no wider than they must be" {
  expect "{between(1, 2).div(between(3, 4), 9).widened(3)}" == "[0.25, 0.667]"
  expect "{between(-1, 2).div(between(-4, -2), 9)}" == "[-1, 0.5]"
  expect "{between(-3, 2).square(9)}" == "[0, 9]"
  expect "{between(2, 9).sqrt(9).widened(3)}" == "[1.41, 3]"
  expect between(-3, 2).intersect(between(1, 5))?.text() == "[1, 2]"
  expect "{between(-3, 2).intersect_or_keep(between(1, 5))}" == "[1, 2]"
}

test "ranges that touch have an intersection, and those that are apart have none" {
  expect between(1, 2).intersect(between(2, 5))?.text() == "[2, 2]"

  apart = each(between(3, 5), between(-1, 0))
  expect between(1, 2).intersect(apart) is none
  expect "{between(1, 2).intersect_or_keep(apart)}" == "[1, 2]"
}

test "a range that only touches zero has it" {
  expect between(0, 1).has_zero() and between(-1, 0).has_zero()
  expect not between(1, 2).has_zero() and not between(-2, -1).has_zero()
}
