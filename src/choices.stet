// Follows errors through comparisons and choices.
//
// A comparison's value is 1 or 0, so its error is 1 or -1 if the calculator decides it the other
// way. A choice has the error of the arm that the calculator takes, plus its comparison's error
// times the gap between the arms' true values.
part of trace

// `plain` is the range that the comparison has by the calculator's ranges of its sides.
fn Trace.compared(self, at: Size, comparison: Comparison, plain: Interval) -> TracedStep {
  claim if succeeds { result.is_complete(@exact, at) }
  claim if succeeds {
    every run: Run, noise: Unknowns {
      if @is_at(run, noise, at, :compare(comparison), plain) { result.describes(run, noise, at) }
    }
  } by {
    step_follows(self, run, noise, at)
    operand_is_known(self, run, noise, at, comparison.left)
    operand_is_known(self, run, noise, at, comparison.right)
    (x, my_x) = (run.exact[at], run.computed[at])
    prove my_x == whole(0) or my_x == whole(1)
    prove result.register.holds(my_x)
    prove if result.errors is some(errors) { errors.describe_next(noise, x, my_x) }
    traced_step_describes(result, run, noise, at)
  }

  if not @can_measure(at, [comparison.left, comparison.right]) {
    return TracedStep { register: outcome_register(as_assumed(@assumed, at, plain)), errors: none }
  }

  exact = @exact[at]
  outcomes = @own_outcomes(at, comparison, plain) else return TracedStep {
    register: outcome_register(exact.intersect_or_keep(plain)),
    errors: step_errors.no_errors(exact),
  }

  mine = as_assumed(@assumed, at, outcomes)
  TracedStep { register: outcome_register(mine), errors: errors_between(at, exact, mine) }
}

// Returns the comparison's range on the calculator, or none if it always goes the truth's way.
fn Trace.own_outcomes(self, at: Size, comparison: Comparison, plain: Interval) -> Interval? {
  claim if succeeds {
    every run: Run, noise: Unknowns {
      if @is_at(run, noise, at, :compare(comparison), plain)
          and @knows(run, noise, comparison.left)
          and @knows(run, noise, comparison.right) {
        mine = item(run.computed, at)
        if result is some(range) { range.holds(mine) } else { mine == item(run.exact, at) }
      }
    }
  } by {
    step_follows(self, run, noise, at)
    (x, my_x) = (run.exact[comparison.left], run.computed[comparison.left])
    (y, my_y) = (run.exact[comparison.right], run.computed[comparison.right])
    prove run.exact[at] == outcome_of(comparison.relation, x, y)
    prove run.computed[at] == outcome_of(comparison.relation, my_x, my_y)
    sum_rule(x, my_x, y, my_y)
    real.sub_undoes_add(my_x.sub(my_y), x.sub(y))
    real.sign_of_difference(x, y)
    real.sign_of_difference(my_x, my_y)
  }

  Comparison { relation, left, right } = comparison
  error = @absolute[right].neg().plus(@absolute[left])
  if error.is_zero() or @tests_sign(left, right) or @tests_sign(right, left) { return none }
  if plain.is_point() { return plain }
  gap = @truth.gaps[at] else panic("a comparison has a gap")
  ranges.outcomes(relation, gap.add(error.range(), @digits))
}

// Whether this compares an input with zero. Only an underflow can change an input's sign.
fn Trace.tests_sign(self, input: Size, zero: Size) -> Bool {
  claim every run: Run, noise: Unknowns, count: Size {
    (x, my_x) = (item(run.exact, input), item(run.computed, input))
    if result and @is_right(run, noise, count) {
      item(run.exact, zero) == whole(0)
        and item(run.computed, zero) == whole(0)
        and my_x.is_negative() == x.is_negative()
        and my_x.is_positive() == x.is_positive()
    }
  } by {
    run_follows(self, run, noise, count, input)
    run_follows(self, run, noise, count, zero)
    machine.storing_keeps_sign(@machine, run.exact[input], run.computed[input])
    machine.storing_keeps_sign(@machine, whole(0), run.computed[zero])
  }

  @machine.exponents is none
    and @formula.steps[input].operation is :input(_)
    and @formula.steps[zero].operation is :constant(value)
    and value.is_zero()
}

fn outcome_register(take range: Interval) -> Register {
  claim every x: Real {
    if (x == whole(0) or x == whole(1)) and (old range).holds(x) { result.holds(x) }
  } by {
    decimals.length_of_zero(0)
    decimals.of_whole(1)
    decimals.has_length_by(1, 0, 0)
  }

  Register { range, length: 0, last_place: none, least_order: none, is_constant: false }
}

// `mine` is the range of the arms that the calculator may take.
fn Trace.chosen(self, at: Size, choice: Choice, mine: Interval) -> TracedStep {
  claim if succeeds { result.is_complete(@exact, at) }
  claim if succeeds {
    every run: Run, noise: Unknowns {
      if @is_at(run, noise, at, :choose(choice), mine) { result.describes(run, noise, at) }
    }
  } by {
    step_follows(self, run, noise, at)
    prove @computed.know(run.computed, chosen_arm(choice, run.computed))
    traced_step_describes(result, run, noise, at)
  }

  (first, second) = ranges.arms(choice, @computed.ranges[choice.condition])
  register = @computed.either(first, second, mine)
  found = @errors_of_choice(at, choice, mine) else return TracedStep { register, errors: none }
  TracedStep { register, errors: found.errors, stand_ins: found.stand_ins }
}

// A choice doesn't round, so any terms of its own stand in for those of earlier steps.
data ChoiceErrors { errors: StepErrors, stand_ins: List<StandIn> = [] }

fn Trace.errors_of_choice(self, at: Size, choice: Choice, mine: Interval) -> ChoiceErrors? {
  claim if succeeds and result is some(found) { found.errors.is_complete_at(@exact, at) }
  claim if succeeds and result is some(found) {
    every run: Run, noise: Unknowns {
      if @is_at(run, noise, at, :choose(choice), mine) {
        found.errors.describe_next(noise, item(run.exact, at), item(run.computed, at))
      }
    }
  } by {
    step_follows(self, run, noise, at)
    operand_is_known(self, run, noise, at, choice.condition)
    operand_is_known(self, run, noise, at, chosen_arm(choice, run.computed))
  }

  if not @can_measure(at, [choice.condition]) { return none }
  (first, second) = ranges.arms(choice, @computed.ranges[choice.condition])
  if @can_measure(at, [first, second]) and @detour(at, choice) is some(detour) {
    if first == second {
      return ChoiceErrors { errors: @errors_of_arm(at, first, detour) }
    }

    return @errors_of_either(at, first, second, detour)
  }

  // The calculator may take an arm that has no true value.
  stand_in = StandIn {
    source: Source { step: at, kind: :absolute },
    terms: @absolute[choice.condition],
  }

  ChoiceErrors { errors: errors_between(at, @exact[at], mine), stand_ins: [stand_in] }
}

// Returns the true value of the calculator's arm, less that of the truth's.
fn Trace.detour(self, at: Size, choice: Choice) -> Terms? {
  require @formula.steps[choice.condition].operation is :compare(_)

  claim if succeeds and result is some(detour) {
    every run: Run, noise: Unknowns {
      if @is_right(run, noise, at)
          and at < @formula.steps.size
          and identical(@formula.steps[at].operation, :choose(choice))
          and @knows(run, noise, choice.condition) {
        detour.hold(
          noise,
          item(run.exact, chosen_arm(choice, run.computed)).sub(item(run.exact, at)),
        )
      }
    }
  } by {
    step_follows(self, run, noise, at)
    run_follows(self, run, noise, at, choice.condition)
    detour_rule(
      run.exact[choice.condition],
      run.computed[choice.condition],
      item(run.exact, choice.yes),
      item(run.exact, choice.no),
    )
  }

  slip = @absolute[choice.condition]
  if slip.is_zero() { slip } else { slip.times(try @truth.gaps[at]) }
}

fn Trace.errors_of_arm(self, at: Size, arm: Size, detour: Terms) -> StepErrors {
  claim if succeeds { result.is_complete_at(@exact, at) }
  claim if succeeds {
    every run: Run, noise: Unknowns, x: Real {
      if @takes_arm(run, noise, at, arm, detour, x) {
        result.describe_next(noise, x, run.computed[arm])
      }
    }
  } by {
    real.differences_chain(run.computed[arm], run.exact[arm], x)
    prove result.describe(noise, x, run.computed[arm])
    prove result.describe(padded(noise), x, run.computed[arm])
  }

  exact = @exact[at]
  absolute = @absolute[arm].plus(detour)
  relative = if detour.is_zero() { @relative[arm] } else { none }
  StepErrors { exact, absolute, relative: tighter_relative(relative, absolute, exact) }
}

// No run has the roundings of both arms, so one term stands in for those of the worse.
fn Trace.errors_of_either(
  self,
  at: Size,
  first: Size,
  second: Size,
  detour: Terms,
) -> ChoiceErrors {
  claim if succeeds { result.errors.is_complete_at(@exact, at) }
  claim if succeeds {
    every run: Run, noise: Unknowns, arm: Size, x: Real {
      if (arm == first or arm == second) and @takes_arm(run, noise, at, arm, detour, x) {
        result.errors.describe_next(noise, x, run.computed[arm])
      }
    }
  }

  absolute = worse(@absolute[first], @absolute[second])
  relative = match (@relative[first], @relative[second]) {
    (some(a), some(b)) if detour.is_zero() => some(worse(a, b))
    else => none
  }

  var stand_ins: List<StandIn> = [
    StandIn { source: Source { step: at, kind: :absolute }, terms: absolute },
  ]
  if relative is some(terms) {
    stand_ins.push(StandIn { source: Source { step: at, kind: :relative }, terms })
  }

  errors = step_errors.with_own(at, @exact[at], detour, absolute.total, relative?.total)
  ChoiceErrors { errors, stand_ins }
}

fn worse(a: Terms, b: Terms) -> Terms {
  claim every noise: Unknowns, error: Real {
    if a.hold(noise, error) or b.hold(noise, error) { error.is_within(result.total.real()) }
  } by {
    terms.within_total(a, noise, error)
    terms.within_total(b, noise, error)
    real.negate_both(a.total.real(), b.total.real())
  }

  if a.total.is_below(b.total) { b } else { a }
}
