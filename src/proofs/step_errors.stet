// What a step's errors say of a run. A name that starts with `my` is the calculator's value, and
// the same name without it is the true one.
part of step_errors

pub spec fn holds_relative(relative: Terms, noise: Unknowns, x: Real, my_x: Real) -> Bool {
  x != whole(0) and relative.hold(noise, my_x.sub(x).div(x))
}

pub spec fn holds_with_one_more(errors: Terms, noise: Unknowns, error: Real) -> Bool {
  any next: Real { errors.hold(extended(noise, next), error) }
}

pub spec fn StepErrors.describe(self, noise: Unknowns, x: Real, my_x: Real) -> Bool {
  @exact.holds(x)
    and @absolute.hold(noise, my_x.sub(x))
    and if @relative is some(relative) { holds_relative(relative, noise, x, my_x) } else { true }
}

// A rounding adds two unknowns, one for each way to measure it.
pub spec fn StepErrors.describe_with_more(self, noise: Unknowns, x: Real, my_x: Real) -> Bool {
  any more: Unknowns {
    extends(more, noise) and more.values.size == noise.values.size + 2 and @describe(more, x, my_x)
  }
}

pub spec fn is_rounding(answer: Interval, change: Change, x: Real, rounded: Real) -> Bool {
  answer.holds(x) and change.allows(x, rounded)
}

pub inline spec fn StepErrors.is_complete(self) -> Bool {
  (@relative is none) == @exact.holds(whole(0))
}

pub spec fn StepErrors.is_complete_at(self, exact: [Interval], at: Int) -> Bool {
  0 <= at and at < exact.size and identical(@exact, exact[at]) and @is_complete()
}

pub inline spec fn is_next(more: Unknowns, noise: Unknowns) -> Bool {
  extends(more, noise) and more.values.size == noise.values.size + 3
}

// The noise after a step that has none of its own.
pub spec fn padded(noise: Unknowns) -> Unknowns {
  opaque

  claim is_next(result, noise)

  extended(extended(extended(noise, whole(0)), whole(0)), whole(0))
}

pub spec fn StepErrors.describe_next(self, noise: Unknowns, x: Real, my_x: Real) -> Bool {
  any more: Unknowns { is_next(more, noise) and @describe(more, x, my_x) }
}

pub proof fn rounding_ends_step(
  errors: StepErrors,
  noise: Unknowns,
  next: Real,
  x: Real,
  my_x: Real,
) {
  require errors.describe_with_more(extended(noise, next), x, my_x)
  claim errors.describe_next(noise, x, my_x)
}

pub proof fn totals_cover(errors: StepErrors, run: Run, noise: Unknowns) {
  require errors.describe(noise, run.true_result(), item(run.computed, run.computed.size - 1))
  claim errors.cover(run)

  terms.within_total(errors.absolute, noise, run.error())
}

pub proof fn ratio_from_error(x: Real, my_x: Real) {
  require x != whole(0)
  claim my_x.sub(x).div(x) == my_x.div(x).sub(whole(1))
  claim whole(1).add(my_x.sub(x).div(x)) == my_x.div(x)

  real.inverse_inverts(x)
  real.distribute(my_x, x.neg(), x.inverse())
  real.sub_undoes_add(my_x.div(x), whole(1))
}

proof fn rounding_rule(part: Real, x: Real, my_x: Real, rounded: Real) {
  require rounded.sub(my_x).is_within(part.mul(my_x.abs()))
  claim rounded.sub(x).div(x)
    == my_x.sub(x).div(x).add(rounded.sub(my_x).div(my_x).mul(my_x.div(x)))

  real.ratios_chain(rounded.sub(my_x), my_x, x)
  real.distribute(rounded.sub(my_x), my_x.sub(x), x.inverse())
  real.differences_chain(rounded, my_x, x)
}
