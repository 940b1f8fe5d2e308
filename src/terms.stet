// An error, kept as a sum with a separate term for each rounding.
//
// Each source stands for an unknown number from -1 to 1, which is the same wherever that source
// appears, and its term is that number times some value in the term's range. So a rounding that
// reaches a step by two routes can cancel itself there.
import ./interval { Interval }
import ./math/real { Real, Unknowns, whole }
import ./number { Number }

part proofs/terms

// A term says how large an error is, so it needs few digits however small that error is.
pub const term_digits = 18

// `steep_root` is the error that a square root makes of its operand's near zero, where the root has
// no slope to multiply by. The others are a step's own rounding, measured one way or the other.
// choices.stet says what they are for a step that doesn't round.
pub type Kind = steep_root | absolute | relative

pub data Source { step: Size, kind: Kind }

fn Source.rank(self) -> (Int, Int) { (@step, Int(@kind)) }

// Claims keep the unknown numbers in a list called the noise, which has three for each step.
pub spec fn Source.slot(self) -> Int { 3 * @step + Int(@kind) }

pub spec fn extends(more: Unknowns, noise: Unknowns) -> Bool {
  opaque

  noise.values.size <= more.values.size
    and every at in 0..noise.values.size { more.values[at] == noise.values[at] }
}

pub spec fn extended(noise: Unknowns, next: Real) -> Unknowns {
  opaque

  claim extends(result, noise), result.values.size == noise.values.size + 1
  claim if next.is_within(whole(1)) { result.at(noise.values.size) == next }

  Unknowns { values: noise.values + [next] }
}

data Term { source: Source, range: Interval }

// The terms are in order of their sources. `total` is the most that they can add up to.
pub type Terms { terms: List<Term>, pub readonly total: Number }
  claim is_total(@terms, @total)

// Whether the terms can add up to `error`, with this noise.
pub spec fn Terms.hold(self, noise: Unknowns, error: Real) -> Bool {
  opaque

  add_up(@terms, noise, error)
}

spec fn add_up(terms: [Term], noise: Unknowns, error: Real) -> Bool {
  opaque

  any choice: Choice {
    can_have(terms, noise, choice.sizes) and error == sum_with(terms, noise, choice.sizes)
  }
}

// A value from each term's range.
spec data Choice { sizes: List<Real> }

spec fn can_have(terms: [Term], noise: Unknowns, sizes: [Real]) -> Bool {
  sizes.size == terms.size and every at in 0..terms.size {
    terms[at].range.holds(sizes[at]) and terms[at].source.slot() < noise.values.size
  }
}

spec fn sum_with(terms: [Term], noise: Unknowns, sizes: [Real]) -> Real {
  decreases terms.size

  last = min(terms.size, sizes.size) - 1
  if last < 0 { return whole(0) }
  sum_with(terms[..last], noise, sizes[..last]).add(terms[last].part(noise, sizes[last]))
}

inline spec fn Term.part(self, noise: Unknowns, size: Real) -> Real {
  size.mul(noise.at(@source.slot()))
}

spec fn is_total(terms: [Term], total: Number) -> Bool {
  opaque

  every noise: Unknowns, error: Real {
    if add_up(terms, noise, error) { error.is_within(total.real()) }
  }
}

pub fn Terms.zero() -> Terms {
  claim every noise: Unknowns { result.hold(noise, whole(0)) } by {
    none_add_up(result.terms, noise)
  }

  proof total_of_none([], Number(0))
  Terms { terms: [], total: Number(0) }
}

pub fn Terms.single(source: Source, size: Number) -> Terms {
  claim if succeeds {
    every noise: Unknowns, error: Real {
      if noise.values.size == source.slot() and error.is_within(size.real()) {
        result.hold(extended(noise, error.div(size.real())), error)
      }
    }
  } by {
    more = extended(noise, error.div(size.real()))
    real.part_of_limit(error, size.real())
    none_add_up([], more)
    one_more([], Term { source, range: Interval.point(size) }, more, whole(0), size.real())
  }

  Terms.of([Term { source, range: Interval.point(size) }])
}

fn Terms.of(take terms: List<Term>) -> Terms {
  claim if succeeds {
    every noise: Unknowns, error: Real {
      if add_up(old terms, noise, error) { result.hold(noise, error) }
    }
  } by {
    drop_zeros(old terms, noise, error)
  }

  terms.retain(term => not term.range.is_zero())
  var total = Number(0)
  proof total_of_none(terms[..0], total)
  for at, term in terms {
    spec before = total
    total = total.add(term.range.magnitude(), term_digits, :ceiling)
    proof total_grows(terms, at, before, term.range.magnitude(), total)
  }

  Terms { terms, total }
}

pub fn Terms.is_zero(self) -> Bool {
  claim every noise: Unknowns, x: Real, y: Real {
    if result and @hold(noise, x.sub(y)) { x == y }
  } by {
    none_add_up(@terms, noise)
    unfold @hold(noise, x.sub(y))
    real.sub_undoes_add(x, y)
  }

  @terms.is_empty()
}

// All the values that the error may have.
pub fn Terms.range(self) -> Interval {
  claim every noise: Unknowns, error: Real {
    if @hold(noise, error) { result.holds(error) }
  }

  Interval.plus_or_minus(@total)
}

pub fn Terms.neg(self) -> Terms {
  claim every noise: Unknowns, error: Real {
    if @hold(noise, error) { result.hold(noise, error.neg()) }
  } by {
    scale_each(@terms, result.terms, noise, error, whole(-1))
  }

  terms = @terms.map(term => Term { source: term.source, range: term.range.neg() })
  proof total_of_negated(@terms, terms, @total)
  Terms { terms, total: @total }
}

pub fn Terms.times(self, factor: Interval) -> Terms {
  claim if succeeds {
    every noise: Unknowns, error: Real, x: Real {
      if @hold(noise, error) and factor.holds(x) { result.hold(noise, error.mul(x)) }
    }
  }

  short = factor.widened(term_digits)
  terms =
    @terms.map(term => Term { source: term.source, range: term.range.mul(short, term_digits) })
  prove every noise: Unknowns, error: Real, x: Real {
    if @hold(noise, error) and short.holds(x) { add_up(terms, noise, error.mul(x)) }
  } by {
    scale_each(@terms, terms, noise, error, x)
  }

  Terms.of(terms)
}

pub fn Terms.over(self, divisor: Interval) -> Terms {
  claim if succeeds {
    every noise: Unknowns, error: Real, x: Real {
      if @hold(noise, error) and divisor.holds(x) {
        x != whole(0) and result.hold(noise, error.div(x))
      }
    }
  }

  @times(Interval.whole(1).div(divisor, term_digits))
}

pub fn Terms.plus(take self, other: Terms) -> Terms {
  claim if succeeds {
    every noise: Unknowns, x: Real, y: Real {
      if (old self).hold(noise, x) and other.hold(noise, y) { result.hold(noise, x.add(y)) }
    }
  }

  spec mine = @terms
  var merged = List<Term>(), next = 0
  proof merge_none(mine, other.terms, merged)
  for at, term in take @terms {
    while other.terms.get(next) is some(earlier) and earlier.source.rank() < term.source.rank() {
      proof merge_right(mine, at, other.terms, next, merged)
      merged.push(earlier)
      next += 1
    }

    if other.terms.get(next) is some(same) and same.source == term.source {
      sum = Term { source: term.source, range: term.range.add(same.range, term_digits) }
      proof merge_both(mine, at, other.terms, next, merged, sum)
      merged.push(sum)
      next += 1
    } else {
      merged.push(term)
    }
  }

  proof merge_rest(mine, other.terms, next, merged)
  merged.extend(other.terms[next..])
  Terms.of(merged)
}

// A source that isn't a rounding, and takes the place of some earlier terms.
pub data StandIn { source: Source, terms: Terms }

// Returns the most that each step adds to the error, in order of the steps. What a stand-in adds is
// shared out among its terms. The stand-ins are in order too.
pub fn Terms.by_step(self, stand_ins: [StandIn] = []) -> Map<Size, Number> {
  var by_source = Map.of(@terms, term => (term.source, term.range.magnitude()))
  for stand_in in reverse stand_ins {
    size = by_source.swap_remove(stand_in.source) else continue
    for term in stand_in.terms.terms {
      scale = size.div(stand_in.terms.total, term_digits, :ceiling)
      add_size(
        edit by_source,
        term.source,
        term.range.magnitude().mul(scale, term_digits, :ceiling),
      )
    }
  }

  var sizes = Map<Size, Number>()
  for entry in by_source.entry_list().sorted_by(entry => entry.key.rank()) {
    add_size(edit sizes, entry.key.step, entry.value)
  }

  sizes
}

fn add_size<K: Key + Copy>(edit sizes: Map<K, Number>, key: K, more: Number) {
  from key

  edit size = sizes.get_or_insert(key, Number(0))
  size = size.add(more, term_digits, :ceiling)
}
