// Products of unknowns, which are listed by their positions.
import ./real { Real, Unknowns, whole }

pub spec fn product_of(factors: [Size], point: Unknowns) -> Real {
  opaque

  claim if factors.size == 0 { result == whole(1) }

  last = factors.last() else return whole(1)
  product_of(factors[..factors.size - 1], point).mul(point.at(last))
}

pub proof fn is_within_one(factors: [Size], point: Unknowns) {
  decreases factors.size
  claim product_of(factors, point).is_within(whole(1))

  if factors.last() is some(last) {
    front = factors[..factors.size - 1]
    is_within_one(front, point)
    real.product_is_within(product_of(front, point), whole(1), point.at(last), whole(1))
  }
}

pub spec fn are_paired(factors: [Size]) -> Bool {
  factors.size % 2 == 0 and every at in 0..factors.size - 1 {
    if at % 2 == 0 { factors[at] == factors[at + 1] }
  }
}

pub proof fn square_is_not_negative(factors: [Size], point: Unknowns) {
  require are_paired(factors)
  decreases factors.size
  claim not product_of(factors, point).is_negative()

  if factors.last() is some(last) {
    (front, x) = (factors[..factors.size - 2], point.at(last))
    prove factors[..factors.size - 1][..factors.size - 2] == front,
      factors[factors.size - 2] == last
    unfold product_of(factors, point) 2
    square_is_not_negative(front, point)
    real.mul_associates(product_of(front, point), x, x)
    real.abs_is_size(x)
    real.multiply_both(whole(0), x.abs(), x.abs())
    real.multiply_both(whole(0), product_of(front, point), x.mul(x))
  }
}

pub proof fn join(front: [Size], back: [Size], point: Unknowns) {
  decreases back.size
  claim product_of(front + back, point) == product_of(front, point).mul(product_of(back, point))

  if back.last() is some(last) {
    middle = back[..back.size - 1]
    join(front, middle, point)
    real.mul_associates(product_of(front, point), product_of(middle, point), point.at(last))
  }
}

pub proof fn reorder(a: [Size], b: [Size], point: Unknowns) {
  require is_permutation(a, b)
  decreases a.size
  claim product_of(a, point) == product_of(b, point)

  if a.last() is some(last) {
    at = b.find(last) else 0
    (before, after) = (b[..at], b[at + 1..])
    prove a == a[..a.size - 1] + [last], b == before + [last] + after
    reorder(a[..a.size - 1], before + after, point)
    join(before + [last], after, point)
    join(before, after, point)
    real.swap_factors(product_of(before, point), point.at(last), product_of(after, point))
  }
}
