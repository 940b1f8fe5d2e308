// Real numbers for claims to speak of: all those that sums, products, quotients and square roots
// can make from whole numbers, such as 1/3 and sqrt(2). None of this is compiled.
//
// Nothing is assumed of them. laws.stet proves that they obey the laws of arithmetic, so a reader
// of the claims needn't know how they're built.
import ./recipe { Whole, converges, is_same }

part laws, algebra

// A number is kept as the least recipe for its value, so `==` compares values.
pub spec type Real { tally: Tally }
  claim is_least(count(@tally))

// The prover follows equations between tallies better than between Ints, which it tries to solve.
spec type Tally = empty | one_more(Tally)

spec fn tally_of(n: Int) -> Tally {
  if n <= 0 { :empty } else { :one_more(tally_of(n - 1)) }
}

spec fn count(tally: Tally) -> Int {
  claim result >= 0

  if tally is :one_more(rest) { count(rest) + 1 } else { 0 }
}

inline spec fn Real.recipe(self) -> Int { count(@tally) }

spec fn is_least(a: Int) -> Bool {
  opaque

  claim if result { converges(a) }

  converges(a) and every b in 0..a { not (converges(b) and is_same(a, b)) }
}

// Returns the least recipe below `end` that has the same value as `a`, or else `end`.
spec fn least_before(a: Int, end: Int) -> Int {
  require end >= 0
  claim 0 <= result <= end
  claim result == end or converges(result) and is_same(a, result)
  claim every b in 0..result { not (converges(b) and is_same(a, b)) }

  if end == 0 { return 0 }
  found = least_before(a, end - 1)
  if converges(found) and is_same(a, found) { found } else { end }
}

spec fn value_of(a: Int) -> Real {
  opaque

  require converges(a)
  claim is_same(result.recipe(), a)

  proof recipe.order_is_reflexive(a)
  proof unfold is_least(least_before(a, a))

  proof count_of_tally(least_before(a, a))

  Real { tally: tally_of(least_before(a, a)) }
}

pub spec fn whole(value: Int) -> Real {
  opaque

  proof recipe.whole_converges(value)

  value_of(recipe.whole(value))
}

pub spec fn Real.add(self, other: Real) -> Real {
  opaque

  proof recipe.sum_converges(@recipe(), other.recipe())

  value_of(recipe.sum(@recipe(), other.recipe()))
}

pub spec fn Real.mul(self, other: Real) -> Real {
  opaque

  proof recipe.product_converges(@recipe(), other.recipe())

  value_of(recipe.product(@recipe(), other.recipe()))
}

pub spec fn Real.is_at_most(self, other: Real) -> Bool {
  opaque

  recipe.is_at_most(@recipe(), other.recipe())
}

// One over the square root, or zero if the number isn't positive.
spec fn Real.inverse_root(self) -> Real {
  opaque

  if recipe.is_at_most(@recipe(), recipe.whole(0)) { return whole(0) }
  proof recipe.positive_has_inverse_root(@recipe())
  value_of(recipe.inverse_root(@recipe()))
}

pub inline spec fn Real.is_below(self, other: Real) -> Bool { not other.is_at_most(self) }

pub inline spec fn Real.is_between(self, low: Real, high: Real) -> Bool {
  low.is_at_most(self) and @is_at_most(high)
}

pub inline spec fn Real.is_negative(self) -> Bool { @is_below(whole(0)) }

pub inline spec fn Real.is_positive(self) -> Bool { whole(0).is_below(self) }

pub spec fn Real.neg(self) -> Real {
  opaque

  @mul(whole(-1))
}

pub inline spec fn Real.sub(self, other: Real) -> Real { @add(other.neg()) }

pub inline spec fn Real.abs(self) -> Real {
  if @is_negative() { @neg() } else { self }
}

// Whether the number is no further than `limit` from zero.
pub inline spec fn Real.is_within(self, limit: Real) -> Bool { @is_between(limit.neg(), limit) }

// Zero's is zero, so a claim has to say separately that a divisor isn't zero.
pub spec fn Real.inverse(self) -> Real {
  opaque

  root = @mul(self).inverse_root()
  root.mul(root).mul(self)
}

pub inline spec fn Real.div(self, divisor: Real) -> Real { @mul(divisor.inverse()) }

// A negative number's is zero, so that has to be ruled out separately too.
pub spec fn Real.sqrt(self) -> Real {
  opaque

  @mul(@inverse_root()).abs()
}

// Some unknown numbers, each from -1 to 1.
pub spec data Unknowns { values: List<Real> }

// One that's missing or out of range counts as zero.
pub spec fn Unknowns.at(self, at: Int) -> Real {
  opaque

  claim result.is_within(whole(1))

  if 0 <= at < @values.size and @values[at].is_within(whole(1)) { @values[at] } else { whole(0) }
}
