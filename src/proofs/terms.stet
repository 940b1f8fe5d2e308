// How a sum of terms changes with the list that holds them.
part of terms

pub proof fn within_total(terms: Terms, noise: Unknowns, error: Real) {
  claim if terms.hold(noise, error) { error.is_within(terms.total.real()) }
}

// Later steps' noise doesn't change what earlier terms hold.
pub proof fn with_more_noise(terms: Terms, noise: Unknowns, more: Unknowns, error: Real) {
  about terms.hold(noise, error), extends(more, noise)
  claim if terms.hold(noise, error) and extends(more, noise) { terms.hold(more, error) }

  if terms.hold(noise, error) and extends(more, noise) {
    add_up_with_more(terms.terms, noise, more, error)
  }
}

pub proof fn extends_twice(most: Unknowns, more: Unknowns, noise: Unknowns) {
  about extends(most, more), extends(more, noise)
  claim if extends(most, more) and extends(more, noise) { extends(most, noise) }
}

proof fn add_up_with_more(terms: [Term], noise: Unknowns, more: Unknowns, error: Real) {
  require add_up(terms, noise, error), extends(more, noise)
  decreases terms.size
  claim add_up(terms, more, error)

  if terms.size == 0 { return }

  at = terms.size - 1
  unfold extends(more, noise)
  one_fewer(terms, at, noise, error)
  prove every rest: Real, size: Real {
    if splits(terms, at, noise, rest, size) {
      add_up(terms, more, rest.add(terms[at].part(noise, size)))
    }
  } by {
    add_up_with_more(terms[..at], noise, more, rest)
    one_more(terms[..at], terms[at], more, rest, size)
  }
}

proof fn none_add_up(terms: [Term], noise: Unknowns) {
  require terms.size == 0
  claim add_up(terms, noise, whole(0))
  claim every error: Real {
    if add_up(terms, noise, error) { error == whole(0) }
  } by {
    unfold add_up(terms, noise, error)
  }

  unfold add_up(terms, noise, whole(0))
  sizes = Choice { sizes: [] }.sizes
  prove can_have(terms, noise, sizes) and sum_with(terms, noise, sizes) == whole(0)
}

proof fn one_more(terms: [Term], term: Term, noise: Unknowns, rest: Real, size: Real) {
  require add_up(terms, noise, rest), term.range.holds(size), term.source.slot() < noise.values.size
  claim add_up(terms + [term], noise, rest.add(term.part(noise, size)))

  prove every choice: Choice {
    if can_have(terms, noise, choice.sizes) and rest == sum_with(terms, noise, choice.sizes) {
      add_up(terms + [term], noise, rest.add(term.part(noise, size)))
    }
  } by {
    add_up_by(terms + [term], noise, Choice { sizes: choice.sizes + [size] })
  }
}

proof fn add_up_by(terms: [Term], noise: Unknowns, choice: Choice) {
  require can_have(terms, noise, choice.sizes)
  claim add_up(terms, noise, sum_with(terms, noise, choice.sizes))
}

// Whether the terms before `at` add up to `rest`, and the one at `at` can have this size.
spec fn splits(terms: [Term], at: Int, noise: Unknowns, rest: Real, size: Real) -> Bool {
  0 <= at < terms.size
    and add_up(terms[..at], noise, rest)
    and terms[at].range.holds(size)
    and terms[at].source.slot() < noise.values.size
}

proof fn one_fewer(terms: [Term], at: Int, noise: Unknowns, error: Real) {
  require 0 <= at < terms.size, add_up(terms[..at + 1], noise, error)
  claim any rest: Real, size: Real {
    splits(terms, at, noise, rest, size) and error == rest.add(terms[at].part(noise, size))
  }

  prove every choice: Choice {
    if can_have(terms[..at + 1], noise, choice.sizes) {
      rest = sum_with(terms[..at], noise, choice.sizes[..at])
      splits(terms, at, noise, rest, choice.sizes[at])
        and sum_with(terms[..at + 1], noise, choice.sizes)
          == rest.add(terms[at].part(noise, choice.sizes[at]))
    }
  } by {
    prove can_have(terms[..at], noise, choice.sizes[..at])
  }
}

proof fn drop_zeros(terms: [Term], noise: Unknowns, error: Real) {
  spec kept = terms.filter(term => not term.range.is_zero())

  require add_up(terms, noise, error)
  decreases terms.size

  claim add_up(kept, noise, error)

  if terms.last() is some(last) {
    at = terms.size - 1
    front = terms[..at].filter(term => not term.range.is_zero())
    one_fewer(terms, at, noise, error)
    prove every rest: Real, size: Real {
      if splits(terms, at, noise, rest, size) {
        add_up(kept, noise, rest.add(last.part(noise, size)))
      }
    } by {
      drop_zeros(terms[..at], noise, rest)
      one_more(front, last, noise, rest, size)
    }
  }
}

proof fn scale_each(terms: [Term], scaled: [Term], noise: Unknowns, error: Real, factor: Real) {
  require add_up(terms, noise, error), scaled.size == terms.size
  require every at in 0..terms.size {
    scaled[at].source == terms[at].source and every size: Real {
      if terms[at].range.holds(size) { scaled[at].range.holds(size.mul(factor)) }
    }
  }

  decreases terms.size
  claim add_up(scaled, noise, error.mul(factor))

  if terms.size == 0 { return }

  at = terms.size - 1
  one_fewer(terms, at, noise, error)
  prove every rest: Real, size: Real {
    if splits(terms, at, noise, rest, size) {
      add_up(scaled, noise, rest.add(terms[at].part(noise, size)).mul(factor))
    }
  } by {
    scale_each(terms[..at], scaled[..at], noise, rest, factor)
    one_more(scaled[..at], scaled[at], noise, rest.mul(factor), size.mul(factor))
    real.distribute(rest, terms[at].part(noise, size), factor)
    real.swap_factors(size, factor, noise.at(terms[at].source.slot()))
  }
}

proof fn total_of_none(terms: [Term], total: Number) {
  require terms.size == 0, total.value() == 0
  claim is_total(terms, total)

  prove every noise: Unknowns, error: Real {
    if add_up(terms, noise, error) { error.is_within(total.real()) }
  } by {
    none_add_up(terms, noise)
  }
}

proof fn total_grows(terms: [Term], at: Int, total: Number, most: Number, grown: Number) {
  require 0 <= at < terms.size,
    is_total(terms[..at], total),
    grown.value() >= total.value() + most.value()
  require every size: Real {
    if terms[at].range.holds(size) { size.is_within(most.real()) }
  }

  claim is_total(terms[..at + 1], grown)

  number.compare_with_sum(grown, total, most)
  prove every noise: Unknowns, error: Real {
    if add_up(terms[..at + 1], noise, error) { error.is_within(grown.real()) }
  } by {
    one_fewer(terms, at, noise, error)
    prove every rest: Real, size: Real {
      if splits(terms, at, noise, rest, size) {
        rest.add(terms[at].part(noise, size)).is_within(grown.real())
      }
    } by {
      prove size.is_within(most.real())
      real.product_is_within(size, most.real(), noise.at(terms[at].source.slot()), whole(1))
      real.sum_is_within(rest, total.real(), terms[at].part(noise, size), most.real(), grown.real())
    }
  }
}

proof fn total_of_negated(terms: [Term], negated: [Term], total: Number) {
  require is_total(terms, total), negated.size == terms.size
  require every at in 0..terms.size {
    negated[at].source == terms[at].source and every size: Real {
      if negated[at].range.holds(size) { terms[at].range.holds(size.neg()) }
    }
  }

  claim is_total(negated, total)

  prove every noise: Unknowns, error: Real {
    if add_up(negated, noise, error) { error.is_within(total.real()) }
  } by {
    scale_each(negated, terms, noise, error, whole(-1))
    real.within_by_size(error, total.real())
  }
}

// Whether `merged` holds every sum of the first i terms of `left` and the first j of `right`.
spec fn is_merge(left: [Term], i: Int, right: [Term], j: Int, merged: [Term]) -> Bool {
  opaque

  claim if result { 0 <= i <= left.size and 0 <= j <= right.size }

  0 <= i <= left.size and 0 <= j <= right.size and every noise: Unknowns, x: Real, y: Real {
    if add_up(left[..i], noise, x) and add_up(right[..j], noise, y) {
      add_up(merged, noise, x.add(y))
    }
  }
}

proof fn merge_none(left: [Term], right: [Term], merged: [Term]) {
  require merged.size == 0
  claim is_merge(left, 0, right, 0, merged)
}

proof fn merge_left(left: [Term], i: Int, right: [Term], j: Int, merged: [Term]) {
  require is_merge(left, i, right, j, merged), i < left.size
  claim is_merge(left, i + 1, right, j, merged + [left[i]])

  longer = merged + [left[i]]
  prove every noise: Unknowns, x: Real, y: Real {
    if add_up(left[..i + 1], noise, x) and add_up(right[..j], noise, y) {
      add_up(longer, noise, x.add(y))
    }
  } by {
    one_fewer(left, i, noise, x)
    prove every rest: Real, size: Real {
      if splits(left, i, noise, rest, size) {
        add_up(longer, noise, rest.add(left[i].part(noise, size)).add(y))
      }
    } by {
      one_more(merged, left[i], noise, rest.add(y), size)
      real.swap_addends(rest, y, left[i].part(noise, size))
    }
  }
}

proof fn merge_right(left: [Term], i: Int, right: [Term], j: Int, merged: [Term]) {
  require is_merge(left, i, right, j, merged), j < right.size
  claim is_merge(left, i, right, j + 1, merged + [right[j]])

  merge_left(right, j, left, i, merged)
}

proof fn merge_both(left: [Term], i: Int, right: [Term], j: Int, merged: [Term], sum: Term) {
  require is_merge(left, i, right, j, merged), i < left.size, j < right.size
  require left[i].source == sum.source, right[j].source == sum.source
  require every a: Real, b: Real {
    if left[i].range.holds(a) and right[j].range.holds(b) { sum.range.holds(a.add(b)) }
  }

  claim is_merge(left, i + 1, right, j + 1, merged + [sum])

  longer = merged + [sum]
  prove every noise: Unknowns, x: Real, y: Real {
    if add_up(left[..i + 1], noise, x) and add_up(right[..j + 1], noise, y) {
      add_up(longer, noise, x.add(y))
    }
  } by {
    one_fewer(left, i, noise, x)
    one_fewer(right, j, noise, y)
    prove every x_rest: Real, a: Real, y_rest: Real, b: Real {
      if splits(left, i, noise, x_rest, a) and splits(right, j, noise, y_rest, b) {
        add_up(
          longer,
          noise,
          x_rest.add(left[i].part(noise, a)).add(y_rest.add(right[j].part(noise, b))),
        )
      }
    } by {
      one_more(merged, sum, noise, x_rest.add(y_rest), a.add(b))
      real.distribute(a, b, noise.at(sum.source.slot()))
      real.regroup_sum(x_rest, y_rest, sum.part(noise, a), sum.part(noise, b))
    }
  }
}

proof fn merge_rest(left: [Term], right: [Term], j: Int, merged: [Term]) {
  require is_merge(left, left.size, right, j, merged)
  decreases right.size - j
  claim every noise: Unknowns, x: Real, y: Real {
    if add_up(left, noise, x) and add_up(right, noise, y) {
      add_up(merged + right[j..], noise, x.add(y))
    }
  }

  if j < right.size {
    merge_right(left, left.size, right, j, merged)
    merge_rest(left, right, j + 1, merged + [right[j]])
  }
}
