type Small = Int where -99_999 <= it <= 99_999
type Shift = Int where 0 <= it <= 4
type Few = Int where 1 <= it <= 6

// A number that's also an Int, so that a result can be compared with plain arithmetic.
data Sample { mantissa: Small, exponent: Shift }

fn Sample.number(self) -> Number { Number(@mantissa, @exponent) }

fn Sample.whole(self) -> Int { @mantissa * Int(10).pow(@exponent) }

fn is_same(a: Number, b: Number) -> Bool { a.compare(b) == 0 }

fn exact_product(a: Number, b: Number) -> Number { a.mul(b, 100, :floor) }

test "numbers compare by value" (a: Sample, b: Sample) {
  expect a.number().compare(b.number()) == (a.whole() - b.whole()).sign()
}

test "a sum or a product lies between its two roundings" (a: Sample, b: Sample, digits: Few) {
  (x, y) = (a.number(), b.number())
  sum = Number(a.whole() + b.whole())
  expect x.add(y, digits, :floor).is_at_most(sum) and sum.is_at_most(x.add(y, digits, :ceiling))
  expect is_same(x.add(y, 10, each(Direction.all)), sum)

  product = Number(a.whole() * b.whole())
  expect x.mul(y, digits, :floor).is_at_most(product)
  expect product.is_at_most(x.mul(y, digits, :ceiling))
  expect is_same(x.mul(y, 10, :ceiling), product)
}

test "a quotient lies between its two roundings" (a: Sample, b: Sample, digits: Few) {
  (x, y) = (a.number(), b.number())
  if y.is_zero() { return }
  expect exact_product(x.div(y, digits, :floor), y).compare(x) * y.sign() <= 0
  expect exact_product(x.div(y, digits, :ceiling), y).compare(x) * y.sign() >= 0
}

test "a root lies between its two roundings" (a: Sample, digits: Few) {
  x = a.number().abs()
  (low, high) = (x.sqrt(digits, :floor), x.sqrt(digits, :ceiling))
  expect exact_product(low, low).is_at_most(x) and x.is_at_most(exact_product(high, high))
}

test "results that fit are exact" {
  toward = each(Direction.all)
  expect is_same(Number(1, -1).add(Number(2, -1), 1, toward), Number(3, -1))
  expect is_same(Number(1).div(Number(-8), 3, toward), Number(-125, -3))
  expect is_same(Number(144, -4).sqrt(2, toward), Number(12, -2))
}

test "a tiny addend is neither lost nor written out" {
  (one, tiny) = (Number(1), Number(1, -max_exponent))
  expect is_same(one.add(tiny, 3, :floor), one)
  expect is_same(one.add(tiny, 3, :ceiling), Number(1001, -3))
  expect is_same(one.sub(tiny, 3, :floor), Number(999, -3))
  expect is_same(one.sub(tiny, 3, :ceiling), one)
  expect tiny.is_below(one)
}

test "an exponent that's out of range is a failure" {
  extreme = Number(1, each(max_exponent, -max_exponent))
  expect extreme.mul(extreme, 5, :floor) fails OutOfRange {}
}

test "the order is right on both sides of each power of ten" {
  for places in 1..400 {
    expect Number.of(power_of_ten(places), -3).order() == places - 3
    expect Number.of(power_of_ten(places).sub_int(1).neg(), 0).order() == places - 1
  }
}

test "rounding keeps exactly the digits that were asked for" {
  expect is_same(Number(1245).rounded(3, :half_even), Number(1240))
  expect is_same(Number(1245).rounded(3, :half_up), Number(1250))
  expect is_same(Number(-1249).rounded(3, :down), Number(-1240))
  expect is_same(Number(-1241).rounded(3, :floor), Number(-1250))
  expect is_same(Number(9991).rounded(3, :ceiling), Number(10_000))
  expect is_same(Number(999).rounded(3, :ceiling), Number(999))
}
