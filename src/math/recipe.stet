// Recipes for working out a number as closely as you like, from which real.stet builds its numbers.
//
// A recipe is a formula of whole numbers, sums, products and inverse roots. It's packed into one
// whole number, so that of all the recipes for the same value, one is the least.
import ./estimates { is_within }

// An `every` or an `any` over Int only covers 64 bits, but over this it covers all whole numbers.
pub spec data Whole { value: Int }

spec fn pair(a: Int, b: Int) -> Int {
  claim result > 0
  claim if a >= 0 and b >= 0 { first(result) == a and second(result) == b }

  if a <= 0 { 2 * max(b, 0) + 1 } else { 2 * pair(a - 1, b) }
}

spec fn first(packed: Int) -> Int {
  claim 0 <= result <= max(packed, 0)

  if packed <= 0 or packed % 2 == 1 { 0 } else { 1 + first(packed / 2) }
}

spec fn second(packed: Int) -> Int {
  claim 0 <= result <= max(packed, 0)

  if packed <= 0 { 0 } else if packed % 2 == 1 { packed / 2 } else { second(packed / 2) }
}

// Roughly how many nths are in the recipe's value.
pub spec fn nths(recipe: Int, n: Int) -> Int {
  opaque

  decreases recipe

  if recipe <= 0 { return 0 }
  (a, b) = (first(recipe / 4), second(recipe / 4))
  match recipe % 4 {
    0 => (a - b) * n
    1 => nths(a, n) + nths(b, n)
    2 => estimates.product(nths(a, n), nths(b, n), n)
    else => estimates.inverse_root(max(nths(a, n), 1), n)
  }
}

pub spec fn whole(value: Int) -> Int {
  opaque

  claim result >= 0

  4 * pair(max(value, 0), max(-value, 0))
}

pub spec fn sum(a: Int, b: Int) -> Int {
  opaque

  claim result >= 0

  4 * pair(a, b) + 1
}

pub spec fn product(a: Int, b: Int) -> Int {
  opaque

  claim result >= 0

  4 * pair(a, b) + 2
}

pub spec fn inverse_root(a: Int) -> Int {
  opaque

  claim result >= 0

  4 * pair(a, 0) + 3
}

pub proof fn nths_of_whole(value: Int, n: Int) {
  about nths(whole(value), n)
  claim nths(whole(value), n) == value * n
}

pub proof fn nths_of_sum(a: Int, b: Int, n: Int) {
  about nths(sum(a, b), n)
  claim if a >= 0 and b >= 0 { nths(sum(a, b), n) == nths(a, n) + nths(b, n) }
}

pub proof fn nths_of_product(a: Int, b: Int, n: Int) {
  about nths(product(a, b), n)
  claim if a >= 0 and b >= 0 {
    nths(product(a, b), n) == estimates.product(nths(a, n), nths(b, n), n)
  }
}

proof fn nths_of_inverse_root(a: Int, n: Int) {
  about nths(inverse_root(a), n)
  claim if a >= 0 {
    nths(inverse_root(a), n) == estimates.inverse_root(max(nths(a, n), 1), n)
  }
}

// Whether the value is within k of zero, and counting in smaller parts moves it by at most k nths.
spec fn is_steady(recipe: Int, k: Int) -> Bool {
  opaque

  claim if result { recipe >= 0 and k > 0 }

  recipe >= 0 and k > 0 and every n: Whole, m: Whole { is_steady_at(recipe, k, n.value, m.value) }
}

spec fn is_steady_at(recipe: Int, k: Int, n: Int, m: Int) -> Bool {
  n <= 0
    or m <= 0
    or is_within(nths(recipe, n), k * n)
      and is_within(nths(recipe, n * m) - nths(recipe, n) * m, k * m)
}

proof fn steady_at(recipe: Int, k: Int, n: Int, m: Int) {
  require is_steady(recipe, k), n > 0, m > 0
  claim is_within(nths(recipe, n), k * n)
  claim is_within(nths(recipe, n * m) - nths(recipe, n) * m, k * m)
}

// Whether the recipe closes in on a value.
pub spec fn converges(recipe: Int) -> Bool {
  opaque

  claim if result { recipe >= 0 }

  any k: Whole { is_steady(recipe, k.value) }
}

proof fn converges_by(recipe: Int, k: Int) {
  require recipe >= 0, k > 0
  require every n: Whole, m: Whole { is_steady_at(recipe, k, n.value, m.value) }
  claim converges(recipe)
}

pub proof fn whole_converges(value: Int) {
  claim converges(whole(value))

  k = value.abs() + 1
  prove every n: Whole, m: Whole { is_steady_at(whole(value), k, n.value, m.value) }
}

pub proof fn sum_converges(a: Int, b: Int) {
  require converges(a), converges(b)
  claim converges(sum(a, b))

  prove every j: Whole, k: Whole {
    if is_steady(a, j.value) and is_steady(b, k.value) { converges(sum(a, b)) }
  } by {
    converges_by(sum(a, b), j.value + k.value)
  }
}

pub proof fn product_converges(a: Int, b: Int) {
  require converges(a), converges(b)
  claim converges(product(a, b))

  prove every j: Whole, k: Whole {
    if is_steady(a, j.value) and is_steady(b, k.value) { converges(product(a, b)) }
  } by {
    slack = 2 * j.value * k.value + 1
    prove every n: Whole, m: Whole { is_steady_at(product(a, b), slack, n.value, m.value) } by {
      product_is_steady_at(a, j.value, b, k.value, n.value, m.value)
    }

    converges_by(product(a, b), slack)
  }
}

proof fn product_is_steady_at(a: Int, j: Int, b: Int, k: Int, n: Int, m: Int) {
  require is_steady(a, j), is_steady(b, k), n > 0, m > 0
  claim is_steady_at(product(a, b), 2 * j * k + 1, n, m)

  estimates.product_is_limited(nths(a, n), nths(b, n), n, j, k)
  estimates.product_refines(nths(a, n), nths(b, n), nths(a, n * m), nths(b, n * m), n, m, j, k)
}

spec fn stays_under(a: Int, b: Int, gap: Int) -> Bool {
  opaque

  claim if result { gap >= 0 }

  gap >= 0 and every n: Whole { is_under_at(a, b, gap, n.value) }
}

spec fn is_under_at(a: Int, b: Int, gap: Int, n: Int) -> Bool {
  n <= 0 or nths(a, n) <= nths(b, n) + gap
}

spec fn is_close_at(a: Int, b: Int, gap: Int, n: Int) -> Bool {
  is_under_at(a, b, gap, n) and is_under_at(b, a, gap, n)
}

// One value is at most another if it's never more than a few nths ahead, however small those are.
pub spec fn is_at_most(a: Int, b: Int) -> Bool {
  opaque

  any gap: Whole { stays_under(a, b, gap.value) }
}

pub spec fn is_same(a: Int, b: Int) -> Bool { is_at_most(a, b) and is_at_most(b, a) }

proof fn under_at(a: Int, b: Int, gap: Int, n: Int) {
  require stays_under(a, b, gap), n > 0
  claim nths(a, n) <= nths(b, n) + gap
}

proof fn at_most_by(a: Int, b: Int, gap: Int) {
  require gap >= 0, every n: Whole { is_under_at(a, b, gap, n.value) }
  claim is_at_most(a, b)
}

proof fn same_by(a: Int, b: Int, gap: Int) {
  require gap >= 0, every n: Whole { is_close_at(a, b, gap, n.value) }
  claim is_same(a, b)

  at_most_by(b, a, gap)
}

pub proof fn order_is_reflexive(a: Int) {
  about is_at_most(a, a)
  claim is_at_most(a, a)
}

pub proof fn order_is_transitive(a: Int, b: Int, c: Int) {
  about is_at_most(a, b), is_at_most(b, c)
  claim if is_at_most(a, b) and is_at_most(b, c) { is_at_most(a, c) }

  prove every j: Whole, k: Whole {
    if stays_under(a, b, j.value) and stays_under(b, c, k.value) { is_at_most(a, c) }
  } by {
    prove every n: Whole { is_under_at(a, c, j.value + k.value, n.value) }
  }
}

// A recipe that's once well ahead of another stays ahead.
pub proof fn order_is_total(a: Int, b: Int) {
  require converges(a), converges(b)
  claim is_at_most(a, b) or is_at_most(b, a)

  prove every j: Whole, k: Whole {
    if is_steady(a, j.value) and is_steady(b, k.value) { is_at_most(a, b) or is_at_most(b, a) }
  } by {
    gap = j.value + k.value
    prove every n: Whole { is_under_at(a, b, gap, n.value) } by {
      prove every m: Whole { is_under_at(b, a, gap, m.value) } by {
        lead_grows(a, j.value, b, k.value, n.value, m.value)
      }

      at_most_by(b, a, gap)
    }
  }
}

proof fn lead_grows(a: Int, j: Int, b: Int, k: Int, n: Int, m: Int) {
  require is_steady(a, j), is_steady(b, k), n > 0, m > 0, nths(a, n) > nths(b, n) + j + k
  claim (nths(a, m) - nths(b, m) + j + k) * n >= m
  claim nths(a, m) - nths(b, m) + j + k >= 0

  steady_at(a, j, n, m)
  steady_at(a, j, m, n)
  steady_at(b, k, n, m)
  steady_at(b, k, m, n)
}

pub proof fn wholes_are_in_order(a: Int, b: Int) {
  claim is_at_most(whole(a), whole(b)) == (a <= b)

  if a > b {
    prove every gap: Whole { not stays_under(whole(a), whole(b), gap.value) } by {
      under_at(whole(a), whole(b), gap.value, gap.value + 1)
    }
  }
}

pub proof fn some_whole_is_above(a: Int) {
  require converges(a)
  claim any k: Whole { is_at_most(a, whole(k.value)) }

  prove every k: Whole {
    if is_steady(a, k.value) { is_at_most(a, whole(k.value)) }
  }
}

pub proof fn wholes_combine(a: Int, b: Int) {
  claim is_same(sum(whole(a), whole(b)), whole(a + b))
  claim is_same(product(whole(a), whole(b)), whole(a * b))

  prove every n: Whole {
    is_close_at(product(whole(a), whole(b)), whole(a * b), 0, n.value)
  } by {
    estimates.product_by_whole(a * n.value, b, n.value)
  }

  same_by(product(whole(a), whole(b)), whole(a * b), 0)
}

pub proof fn laws_of_sums(a: Int, b: Int, c: Int) {
  require a >= 0, b >= 0, c >= 0
  claim is_same(sum(a, b), sum(b, a))
  claim is_same(sum(sum(a, b), c), sum(a, sum(b, c)))
  claim is_same(sum(a, whole(0)), a)
  claim is_same(sum(a, product(a, whole(-1))), whole(0))

  prove every n: Whole {
    is_close_at(sum(a, product(a, whole(-1))), whole(0), 0, n.value)
  }

  same_by(sum(a, product(a, whole(-1))), whole(0), 0)
}

pub proof fn laws_of_products(a: Int, b: Int, c: Int) {
  require a >= 0, b >= 0, c >= 0
  claim is_same(product(a, b), product(b, a))
  claim is_same(product(a, whole(1)), a)
  claim is_same(product(sum(a, b), c), sum(product(a, c), product(b, c)))

  same_by(product(a, whole(1)), a, 0)
  (joined, apart) = (product(sum(a, b), c), sum(product(a, c), product(b, c)))
  prove every n: Whole { is_close_at(joined, apart, 2, n.value) } by {
    estimates.product_distributes(nths(a, n.value), nths(b, n.value), nths(c, n.value), n.value)
  }

  same_by(joined, apart, 2)
}

pub proof fn product_associates(a: Int, b: Int, c: Int) {
  require converges(a), b >= 0, converges(c)
  claim is_same(product(product(a, b), c), product(a, product(b, c)))

  (left, right) = (product(product(a, b), c), product(a, product(b, c)))
  prove every j: Whole, k: Whole {
    if is_steady(a, j.value) and is_steady(c, k.value) { is_same(left, right) }
  } by {
    prove every count: Whole { is_close_at(left, right, j.value + k.value + 1, count.value) } by {
      n = count.value
      estimates.product_associates(nths(a, n), nths(b, n), nths(c, n), n, j.value, k.value)
    }

    same_by(left, right, j.value + k.value + 1)
  }
}

pub proof fn sum_keeps_order(a: Int, b: Int, c: Int) {
  require a >= 0, b >= 0, c >= 0, is_at_most(a, b)
  claim is_at_most(sum(a, c), sum(b, c))
}

pub proof fn product_stays_the_same(a: Int, b: Int, c: Int) {
  require a >= 0, b >= 0, converges(c), is_same(a, b)
  claim is_same(product(a, c), product(b, c))

  prove every over: Whole, under: Whole, k: Whole {
    if stays_under(a, b, over.value) and stays_under(b, a, under.value) and is_steady(c, k.value) {
      is_same(product(a, c), product(b, c))
    }
  } by {
    gap = over.value + under.value
    prove every count: Whole {
      is_close_at(product(a, c), product(b, c), gap * k.value + 1, count.value)
    } by {
      n = count.value
      estimates.product_stays_close(nths(a, n), nths(b, n), nths(c, n), n, gap, k.value)
    }

    same_by(product(a, c), product(b, c), gap * k.value + 1)
  }
}

pub proof fn product_keeps_sign(a: Int, b: Int) {
  require converges(a), converges(b), is_at_most(whole(0), a), is_at_most(whole(0), b)
  claim is_at_most(whole(0), product(a, b))

  prove every a_gap: Whole, b_gap: Whole, j: Whole, k: Whole {
    if stays_under(whole(0), a, a_gap.value)
        and stays_under(whole(0), b, b_gap.value)
        and is_steady(a, j.value)
        and is_steady(b, k.value) {
      is_at_most(whole(0), product(a, b))
    }
  } by {
    gap = a_gap.value + b_gap.value
    slack = gap * (j.value + k.value) + 1
    prove every count: Whole { is_under_at(whole(0), product(a, b), slack, count.value) } by {
      n = count.value
      estimates.product_keeps_sign(nths(a, n), nths(b, n), n, gap, j.value, k.value)
    }

    at_most_by(whole(0), product(a, b), slack)
  }
}

pub spec fn has_inverse_root(a: Int) -> Bool {
  root = inverse_root(a)
  converges(root) and is_same(product(product(root, root), a), whole(1))
}

pub proof fn positive_has_inverse_root(a: Int) {
  require converges(a), not is_at_most(a, whole(0))
  claim has_inverse_root(a)

  prove every j: Whole, k: Whole {
    if is_steady(a, j.value) and is_steady(whole(0), k.value) { has_inverse_root(a) }
  } by {
    gap = j.value + k.value
    prove every n: Whole { is_under_at(a, whole(0), gap, n.value) } by {
      clear_has_inverse_root(a, j.value, (gap + 1) * n.value, gap)
    }

    at_most_by(a, whole(0), gap)
  }
}

// Whether the count shows a value of at least 1/c, as well as a count that's so coarse can.
spec fn is_clear_at(a: Int, c: Int, gap: Int, n: Int) -> Bool {
  n <= 0 or n <= c * max(nths(a, n), 1) and nths(a, n) >= -gap
}

proof fn clear_has_inverse_root(a: Int, k: Int, c: Int, gap: Int) {
  require is_steady(a, k), c > 0, gap >= k, every n: Whole { is_clear_at(a, c, gap, n.value) }
  claim has_inverse_root(a)

  root = inverse_root(a)
  slack = (c + 1) * c * (3 * gap + 2) + 1 + c
  prove every n: Whole, m: Whole { is_steady_at(root, slack, n.value, m.value) } by {
    root_is_steady_at(a, k, c, gap, n.value, m.value)
  }

  one = product(product(root, root), a)
  miss = 3 * c * gap + c * c * (gap + 1) + gap + 1
  prove every count: Whole { is_close_at(one, whole(1), miss, count.value) } by {
    n = count.value
    steady_at(a, k, n, 1)
    estimates.root_inverts(nths(root, n), nths(a, n), max(nths(a, n), 1), n, c, gap)
  }

  same_by(one, whole(1), miss)
}

proof fn root_is_steady_at(a: Int, k: Int, c: Int, gap: Int, n: Int, m: Int) {
  require is_steady(a, k), c > 0, gap >= k, n > 0, m > 0
  require is_clear_at(a, c, gap, n), is_clear_at(a, c, gap, n * m)
  claim is_steady_at(inverse_root(a), (c + 1) * c * (3 * gap + 2) + 1 + c, n, m)

  (coarse, fine) = (max(nths(a, n), 1), max(nths(a, n * m), 1))
  (r, fine_r) = (nths(inverse_root(a), n), nths(inverse_root(a), n * m))
  steady_at(a, k, n, m)
  estimates.root_is_limited(r, coarse, n, c)
  estimates.root_refines(r, coarse, fine_r, fine, n, m, c, 3 * gap + 2)
}
