// Follows errors through comparisons and choices.
//
// A comparison's value is 1 or 0, so its error is 1 or -1 if the calculator decides it the other
// way. A choice has the error of the arm that the calculator takes, plus its comparison's error
// times the gap between the arms' true values.
part of errors

// `plain` is the range that the comparison has by the calculator's ranges of its sides.
fn Trace.compared(self, at: Size, comparison: Comparison, plain: Interval) -> Entry {
  Comparison { relation, left, right } = comparison
  if not @can_measure(at, [left, right]) {
    return Entry { register: outcome_register(as_assumed(@assumed, at, plain)), errors: none }
  }

  exact = @exact[at]
  gap = @truth.gaps[at] else panic("a comparison has a gap")
  error = @absolute[right].neg().plus(@absolute[left])
  if error.is_zero() or @tests_sign(left, right) or @tests_sign(right, left) {
    errors = with_own(at, exact, Terms.zero(), Number(0))
    return Entry { register: outcome_register(exact), errors }
  }

  mine = if plain.is_point() {
    plain
  } else {
    as_assumed(@assumed, at, ranges.outcomes(relation, gap.add(error.range(), @digits)))
  }

  Entry { register: outcome_register(mine), errors: errors_between(at, exact, mine) }
}

// Whether this compares an input with zero. Only an underflow can change an input's sign.
fn Trace.tests_sign(self, input: Size, zero: Size) -> Bool {
  @machine.exponents is none
    and @formula.steps[input].operation is :input(_)
    and @formula.steps[zero].operation is :constant(value)
    and value.is_zero()
}

fn outcome_register(take range: Interval) -> Register {
  Register { range, length: 0, least_order: none, is_constant: false }
}

// `mine` is the range of the arms that the calculator may take.
fn Trace.chosen(self, at: Size, choice: Choice, mine: Interval) -> Entry {
  (first, second) = ranges.arms(choice, @computed.ranges[choice.condition])
  Entry {
    register: @computed.either(first, second, mine),
    errors: @errors_of_choice(at, choice, mine),
  }
}

fn Trace.errors_of_choice(self, at: Size, choice: Choice, mine: Interval) -> Errors? {
  if not @can_measure(at, [choice.condition]) { return none }
  (first, second) = ranges.arms(choice, @computed.ranges[choice.condition])
  if @can_measure(at, [first, second]) and @detour(at, choice) is some(detour) {
    if first == second { return @errors_of_arm(at, first, detour) }
    return @errors_of_either(at, first, second, detour)
  }

  // The calculator may take an arm that has no true value.
  stand_in = StandIn {
    source: Source { step: at, kind: :absolute },
    terms: @absolute[choice.condition],
  }

  Errors { ..errors_between(at, @exact[at], mine), stand_ins: [stand_in] }
}

// Returns the true value of the calculator's arm, less that of the truth's.
fn Trace.detour(self, at: Size, choice: Choice) -> Terms? {
  slip = @absolute[choice.condition]
  if slip.is_zero() { slip } else { slip.times(try @truth.gaps[at]) }
}

fn Trace.errors_of_arm(self, at: Size, arm: Size, detour: Terms) -> Errors {
  exact = @exact[at]
  absolute = @absolute[arm].plus(detour)
  relative = if detour.is_zero() { @relative[arm] } else { none }
  Errors { exact, absolute, relative: tighter_relative(relative, absolute, exact) }
}

// No run has the roundings of both arms, so one term stands in for those of the worse.
fn Trace.errors_of_either(self, at: Size, first: Size, second: Size, detour: Terms) -> Errors {
  absolute = worse(@absolute[first], @absolute[second])
  relative = match (@relative[first], @relative[second]) {
    (some(a), some(b)) if detour.is_zero() => some(worse(a, b))
    else => none
  }

  var stand_ins: List<StandIn> = [
    StandIn { source: Source { step: at, kind: :absolute }, terms: absolute },
  ]
  if relative is some(terms) {
    stand_ins.push(StandIn { source: Source { step: at, kind: :relative }, terms })
  }

  Errors { ..with_own(at, @exact[at], detour, absolute.total, relative?.total), stand_ins }
}

fn worse(a: Terms, b: Terms) -> Terms {
  if a.total.is_below(b.total) { b } else { a }
}

// Later steps may undo what the wrong arm did, as when a value is scaled and then scaled back.
// Terms don't cancel that well, so then the result's two ranges give the better bound.
fn Trace.after_slip(self, take errors: Errors) -> Errors {
  slip = @first_slip() else return errors
  end = @formula.steps.size
  direct = errors_between(end, errors.exact, @computed.ranges[end - 1])
  twice = direct.absolute.total.mul(Number(2), term_digits, :ceiling)
  if errors.absolute.total.is_at_most(twice) { return errors }
  stand_in = StandIn {
    source: Source { step: end, kind: :absolute },
    terms: Terms.single(Source { step: slip, kind: :absolute }, Number(1)),
  }

  Errors { ..direct, underflows: errors.underflows, stand_ins: [stand_in] }
}

// Returns the first comparison that the calculator decides the other way throughout this case.
fn Trace.first_slip(self) -> Size? {
  if not @formula.has_branch() { return none }
  for at, may_run in @flow().may_run() {
    if may_run
        and @formula.steps[at].operation is :compare(_)
        and @is_measured[at]
        and @exact[at].is_apart_from(@computed.ranges[at]) {
      return at
    }
  }

  none
}

// Returns the errors of a step of which only the two ranges are known.
fn errors_between(at: Size, exact: Interval, mine: Interval) -> Errors {
  with_own(at, exact, Terms.zero(), mine.sub(exact, term_digits).magnitude())
}

// Adds a term of the step's own to the error that it carries. `part` limits their sum as a part of
// the true value, if that's known.
fn with_own(
  at: Size,
  exact: Interval,
  take carried: Terms,
  own: Number,
  part: Number? = none,
) -> Errors {
  absolute = absolute_with_rounding(carried, at, own)
  relative = part.map(size => Terms.single(Source { step: at, kind: :relative }, size))
  Errors { exact, absolute, relative: tighter_relative(relative, absolute, exact) }
}
