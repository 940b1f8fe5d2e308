// One step's error, measured both ways, and what the step's own rounding adds to it.
//
// In the claims, each step adds three unknowns to the noise (terms.stet): one for a steep root, and
// then one for each measure of its rounding.
import ./interval { Interval }
import ./math/real { Real, Unknowns, whole }
import ./meaning { Run, item }
import ./number { Digits, Number, lesser }
import ./storing { Change }
import ./terms { Source, Terms, extended, extends, term_digits }

part proofs/step_errors

// A step's true range, and its error. The absolute error is the computed value minus the true one,
// and the relative error is that over the true value, so it's none if the true value may be zero.
//
// Both are carried, since working out either from the other loses much over a wide range.
pub data StepErrors { exact: Interval, absolute: Terms, relative: Terms? }

// Whether the range and the totals are right about a run's result.
pub spec fn StepErrors.cover(self, run: Run) -> Bool {
  (truth, error) = (run.true_result(), run.error())
  @exact.holds(truth)
    and error.is_within(@absolute.total.real())
    and if @relative is some(relative) {
      truth != whole(0) and error.div(truth).is_within(relative.total.real())
    } else {
      true
    }
}

// A computed value is no further from the true range than its errors allow.
pub fn StepErrors.narrow(self, computed: Interval, digits: Digits) -> Interval {
  claim if succeeds {
    every noise: Unknowns, x: Real, my_x: Real {
      if @describe(noise, x, my_x) and computed.holds(my_x) { result.holds(my_x) }
    }
  }

  near = @exact.add(@absolute.range(), digits)
  prove every noise: Unknowns, x: Real, my_x: Real {
    if @describe(noise, x, my_x) { near.holds(my_x) }
  } by {
    real.sub_undoes_add(my_x, x)
  }

  relative = @relative else return computed.intersect_or_keep(near)
  ratio = ratio_of(relative, digits)
  in_proportion = @exact.mul(ratio, digits)
  prove every noise: Unknowns, x: Real, my_x: Real {
    if @describe(noise, x, my_x) { in_proportion.holds(my_x) }
  } by {
    real.div_undoes_mul(my_x, x)
  }

  computed.intersect_or_keep(near).intersect_or_keep(in_proportion)
}

// Adds the step's own rounding.
pub fn StepErrors.with_rounding(
  take self,
  at: Size,
  answer: Interval,
  change: Change,
) -> StepErrors {
  claim if succeeds {
    identical(result.exact, old @exact)
      and (result.relative is none) == result.exact.holds(whole(0))
  }

  claim if succeeds {
    every noise: Unknowns, x: Real, my_x: Real, rounded: Real {
      if noise.values.size == 3 * at + 1
          and (old self).describe(noise, x, my_x)
          and is_rounding(answer, change, my_x, rounded) {
        result.describe_with_more(noise, x, rounded)
      }
    }
  }

  StepErrors { exact, absolute, relative } = take self
  new_absolute = absolute_with_rounding(absolute, at, change.absolute)
  new_relative = relative.map(carried => relative_with_rounding(carried, at, answer, change))
  spec loose = new_relative
  tight = tighter_relative(new_relative, new_absolute, exact)
  found = StepErrors { exact, absolute: new_absolute, relative: tight }
  prove every noise: Unknowns, x: Real, my_x: Real, rounded: Real {
    if noise.values.size == 3 * at + 1
        and (old self).describe(noise, x, my_x)
        and is_rounding(answer, change, my_x, rounded) {
      found.describe_with_more(noise, x, rounded)
    }
  } by {
    more = extended(noise, rounded.sub(my_x).div(change.absolute.real()))
    prove found.absolute.hold(more, rounded.sub(x))
    prove if old @relative is some(carried) { holds_relative(carried, more, x, my_x) }
    prove every next: Real {
      if loose is some(given) and given.hold(extended(more, next), rounded.sub(x).div(x)) {
        found.describe_with_more(noise, x, rounded)
      }
    } by {
      last = extended(more, next)
      prove found.absolute.hold(last, rounded.sub(x))
    }

    if loose is some(given) {
      prove holds_with_one_more(given, more, rounded.sub(x).div(x))
    } else {
      last = extended(more, whole(0))
      prove extends(last, noise) and found.describe(last, x, rounded)
    }
  }

  found
}

fn absolute_with_rounding(take carried: Terms, at: Size, error: Number) -> Terms {
  claim if succeeds {
    every noise: Unknowns, x: Real, my_x: Real, rounded: Real {
      if noise.values.size == 3 * at + 1
          and (old carried).hold(noise, my_x.sub(x))
          and rounded.sub(my_x).is_within(error.real()) {
        result.hold(extended(noise, rounded.sub(my_x).div(error.real())), rounded.sub(x))
      }
    }
  } by {
    real.differences_chain(rounded, my_x, x)
  }

  carried.plus(Terms.single(Source { step: at, kind: :absolute }, error))
}

fn relative_with_rounding(carried: Terms, at: Size, answer: Interval, change: Change) -> Terms {
  claim if succeeds {
    every noise: Unknowns, x: Real, my_x: Real, rounded: Real {
      if noise.values.size == 3 * at + 2
          and holds_relative(carried, noise, x, my_x)
          and is_rounding(answer, change, my_x, rounded) {
        holds_with_one_more(result, noise, rounded.sub(x).div(x))
      }
    }
  } by {
    if change.absolute.is_zero() { real.sub_undoes_add(rounded, my_x) }
  }

  if change.absolute.is_zero() { return carried }
  part = relative_rounding(answer, change)
  own = Terms.single(Source { step: at, kind: :relative }, part)
    .times(ratio_of(carried, term_digits))
  sum = carried.plus(own)
  prove every noise: Unknowns, x: Real, my_x: Real, rounded: Real {
    if noise.values.size == 3 * at + 2
        and holds_relative(carried, noise, x, my_x)
        and is_rounding(answer, change, my_x, rounded) {
      holds_with_one_more(sum, noise, rounded.sub(x).div(x))
    }
  } by {
    actual = rounded.sub(my_x).div(my_x)
    more = extended(noise, actual.div(part.real()))
    prove own.hold(more, actual.mul(my_x.div(x)))
    rounding_rule(change.relative.real(), x, my_x, rounded)
    prove sum.hold(more, rounded.sub(x).div(x))
  }

  sum
}

// Returns the most that the rounding changes the answer, as a part of it.
fn relative_rounding(answer: Interval, change: Change) -> Number {
  claim if succeeds {
    every x: Real, rounded: Real {
      if is_rounding(answer, change, x, rounded) { rounded.sub(x).div(x).is_within(result.real()) }
    }
  } by {
    real.within_by_size(rounded.sub(x), change.relative.real().mul(x.abs()))
    real.quotient_is_within(rounded.sub(x), x, change.relative.real())
  }

  if answer.has_zero() { return change.relative }
  lesser(change.relative, as_part_of(answer, change.absolute))
}

// Returns the most that `error` is of any value in the range, which mustn't have zero.
fn as_part_of(range: Interval, error: Number) -> Number {
  claim if succeeds {
    every x: Real, change: Real {
      if range.holds(x) and change.is_within(error.real()) {
        change.div(x).is_within(result.real())
      }
    }
  } by {
    least = range.least_magnitude()
    real.within_by_size(change, error.real())
    real.abs_is_size(change)
    number.compare_with_product(error, result, least)
    prove result.value() >= 0
    real.multiply_both(least.real(), x.abs(), result.real())
    real.quotient_is_within(change, x, result.real())
  }

  error.div(range.least_magnitude(), term_digits, :ceiling)
}

// The range of the computed value over the true one, given the relative error.
pub fn ratio_of(relative: Terms, digits: Digits) -> Interval {
  claim if succeeds {
    every noise: Unknowns, x: Real, computed: Real {
      if holds_relative(relative, noise, x, computed) { result.holds(computed.div(x)) }
    }
  } by {
    ratio_from_error(x, computed)
  }

  Interval.whole(1).add(relative.range(), digits)
}

// Returns the smaller of `relative` and the relative error that follows from `absolute`.
pub fn tighter_relative(take relative: Terms?, absolute: Terms, exact: Interval) -> Terms? {
  claim if succeeds and result is some(tighter) {
    every noise: Unknowns, error: Real, x: Real {
      if exact.holds(x)
          and absolute.hold(noise, error)
          and (if old relative is some(given) { given.hold(noise, error.div(x)) } else { true }) {
        tighter.hold(noise, error.div(x))
      }
    }
  }

  claim if succeeds { (result is none) == exact.holds(whole(0)) }

  if exact.has_zero() { return none }
  implied = as_part_of(exact, absolute.total)
  if relative is some(terms) and terms.total.is_at_most(implied) {
    relative
  } else {
    absolute.over(exact)
  }
}

pub fn no_errors(exact: Interval) -> StepErrors {
  claim identical(result.exact, exact) and result.is_complete()
  claim every noise: Unknowns, x: Real {
    if exact.holds(x) { result.describe_next(noise, x, x) }
  } by {
    prove result.describe(padded(noise), x, x)
  }

  StepErrors {
    exact,
    absolute: Terms.zero(),
    relative: if exact.has_zero() { none } else { Terms.zero() },
  }
}

// Returns the errors of a step of which only the two ranges are known.
pub fn errors_between(at: Size, exact: Interval, mine: Interval) -> StepErrors {
  claim if succeeds { identical(result.exact, exact) and result.is_complete() }
  claim if succeeds {
    every noise: Unknowns, x: Real, my_x: Real {
      if noise.values.size == 3 * at and exact.holds(x) and mine.holds(my_x) {
        result.describe_next(noise, x, my_x)
      }
    }
  } by {
    prove x.sub(x) == whole(0)
    real.sub_undoes_add(my_x, x)
  }

  with_own(at, exact, Terms.zero(), mine.sub(exact, term_digits).magnitude())
}

// Adds a term of the step's own to the error that it carries. `part` limits their sum as a part of
// the true value, if that's known.
pub fn with_own(
  at: Size,
  exact: Interval,
  take carried: Terms,
  own: Number,
  part: Number? = none,
) -> StepErrors {
  claim if succeeds { identical(result.exact, exact) and result.is_complete() }
  claim if succeeds {
    every noise: Unknowns, x: Real, between: Real, my_x: Real {
      if noise.values.size == 3 * at
          and exact.holds(x)
          and (old carried).hold(noise, between.sub(x))
          and my_x.sub(between).is_within(own.real())
          and (if part is some(size) { my_x.sub(x).div(x).is_within(size.real()) } else { true }) {
        result.describe_next(noise, x, my_x)
      }
    }
  } by {
    first = extended(noise, whole(0))
    second = extended(first, my_x.sub(between).div(own.real()))
    limit = if part is some(size) { size.real() } else { whole(0) }
    more = extended(second, my_x.sub(x).div(x).div(limit))
    prove (old carried).hold(first, between.sub(x))
    prove result.absolute.hold(second, my_x.sub(x))
    prove is_next(more, noise) and result.describe(more, x, my_x)
  }

  absolute = absolute_with_rounding(carried, at, own)
  relative = part.map(size => Terms.single(Source { step: at, kind: :relative }, size))
  StepErrors { exact, absolute, relative: tighter_relative(relative, absolute, exact) }
}
