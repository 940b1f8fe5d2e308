// An error, kept as a sum with a separate term for each rounding.
//
// Each source stands for an unknown number from -1 to 1, which is the same wherever that source
// appears, and its term is that number times some value in the term's range. So a rounding that
// reaches a step by two routes can cancel itself there.
import ./interval { Interval }
import ./number { Number }

// A term says how large an error is, so it needs few digits however small that error is.
pub const term_digits = 18

// `steep_root` is the error that a square root makes of its operand's near zero, where the root has
// no slope to multiply by. The others are a step's own rounding, measured one way or the other.
pub type Kind = steep_root | absolute | relative

pub data Source { step: Size, kind: Kind }

fn Source.rank(self) -> (Int, Int) { (@step, Int(@kind)) }

data Term { source: Source, range: Interval }

// The terms are in order of their sources. `total` is the most that they can add up to.
pub type Terms { terms: List<Term>, pub readonly total: Number }

pub fn Terms.zero() -> Terms { Terms { terms: [], total: Number(0) } }

pub fn Terms.single(source: Source, size: Number) -> Terms {
  Terms.of([Term { source, range: Interval.point(size) }])
}

fn Terms.of(take terms: List<Term>) -> Terms {
  terms.retain(term => not term.range.is_zero())
  var total = Number(0)
  for term in terms {
    total = total.add(term.range.magnitude(), term_digits, :ceiling)
  }

  Terms { terms, total }
}

pub fn Terms.is_zero(self) -> Bool { @terms.is_empty() }

// All the values that the error may have.
pub fn Terms.range(self) -> Interval { Interval.plus_or_minus(@total) }

pub fn Terms.neg(self) -> Terms {
  Terms {
    terms: @terms.map(term => Term { source: term.source, range: term.range.neg() }),
    total: @total,
  }
}

pub fn Terms.times(self, factor: Interval) -> Terms {
  short = factor.widened(term_digits)
  Terms.of(@terms.map(term => Term {
    source: term.source,
    range: term.range.mul(short, term_digits),
  }))
}

pub fn Terms.over(self, divisor: Interval) -> Terms {
  @times(Interval.whole(1).div(divisor, term_digits))
}

pub fn Terms.plus(take self, other: Terms) -> Terms {
  var merged = List<Term>(), next = 0
  for term in take @terms {
    while other.terms.get(next) is some(earlier) and earlier.source.rank() < term.source.rank() {
      merged.push(earlier)
      next += 1
    }

    if other.terms.get(next) is some(same) and same.source == term.source {
      merged.push(Term { source: term.source, range: term.range.add(same.range, term_digits) })
      next += 1
    } else {
      merged.push(term)
    }
  }

  merged.extend(other.terms[next..])
  Terms.of(merged)
}

// Returns the most that each step adds to the error, in order of the steps.
pub fn Terms.by_step(self) -> Map<Size, Number> {
  var sizes = Map<Size, Number>()
  for term in @terms {
    edit size = sizes.get_or_insert(term.source.step, Number(0))
    size = size.add(term.range.magnitude(), term_digits, :ceiling)
  }

  sizes
}
