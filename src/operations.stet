// The error that each arithmetic operation carries from its operands, before its own rounding.
//
// No step drops a higher-order term. Each rule is an identity between the true and the computed
// values, which is then evaluated over their ranges.
part of trace

// Returns the errors that a step has from its operands, before its own rounding.
fn Trace.carried(self, at: Size, operation: Operation, unrounded: Interval) -> StepErrors {
  claim if succeeds { at < @exact.size and identical(result.exact, @exact[at]) }
  claim if succeeds {
    every run: Run, noise: Unknowns {
      if @is_ready(run, noise, at, operation) and unrounded.holds(run.answer(operation)) {
        any next: Real {
          result.describe(extended(noise, next), run.exact[at], run.answer(operation))
        }
      }
    }
  } by {
    if operation is not :unary(:sqrt, _) {
      prove result.describe(extended(noise, whole(0)), run.exact[at], run.answer(operation))
    }
  }

  exact = @exact[at]
  StepErrors {
    exact,
    absolute: @carried_absolute(at, operation, unrounded),
    relative: if exact.has_zero() { none } else { @carried_relative(at, operation) },
  }
}

// Returns the error that a step has from its operands, before its own rounding. In the comments,
// x and y are the operands' true values, and X and Y are the computed ones.
fn Trace.carried_absolute(self, at: Size, operation: Operation, unrounded: Interval) -> Terms {
  claim if succeeds and operation is :unary(:sqrt, _) {
    every run: Run, noise: Unknowns {
      if @is_ready(run, noise, at, operation) and unrounded.holds(run.answer(operation)) {
        holds_with_one_more(result, noise, run.answer(operation).sub(run.exact[at]))
      }
    }
  }

  claim if succeeds {
    every run: Run, noise: Unknowns {
      if @is_ready(run, noise, at, operation) and operation is not :unary(:sqrt, _) {
        result.hold(noise, run.answer(operation).sub(run.exact[at]))
      }
    }
  } by {
    (truth, mine) = (run.exact, run.computed)
    if operation is :unary(:negate, x) { real.neg_of_sum(mine[x], truth[x].neg()) }
    if operation is :unary(:abs, x) {
      abs_rule(@exact[x].hull(@computed.ranges[x]), mine[x], truth[x])
    }

    if operation is :binary(:add | :subtract, x, y) {
      sum_rule(truth[x], mine[x], truth[y], mine[y])
    }

    if operation is :binary(:multiply, x, y) { product_rule(truth[x], mine[x], truth[y], mine[y]) }
    if operation is :binary(:divide, x, y) { quotient_rule(truth[x], mine[x], truth[y], mine[y]) }
  }

  match operation {
    :input(_) | :constant(_) => Terms.zero()
    :unary(:negate, x) => @absolute[x].neg()
    :unary(:abs, x) => @absolute[x].times(slope_of_abs(@exact[x].hull(@computed.ranges[x])))
    :unary(:sqrt, x) => error_of_root(at, @absolute[x], @exact[at].add(unrounded, term_digits))
    :binary(:add, x, y) => @absolute[x].plus(@absolute[y])
    :binary(:subtract, x, y) => @absolute[y].neg().plus(@absolute[x])
    // XY - xy = (X - x) Y + (Y - y) x
    :binary(:multiply, x, y) =>
      @absolute[x].times(@computed.ranges[y]).plus(@absolute[y].times(@exact[x]))
    // X/Y - x/y = ((X - x) - (Y - y) x/y) / Y
    :binary(:divide, x, y) =>
      @absolute[y].times(@exact[at].neg()).plus(@absolute[x]).over(@computed.ranges[y])
    :compare(_) | :choose(_) => panic("the step is rounded")
  }
}

// Does the same for the relative error, of a step whose true value isn't zero. In the comments, r
// and s are the operands' relative errors. Returns none if one that's needed isn't known.
fn Trace.carried_relative(self, at: Size, operation: Operation) -> Terms? {
  claim if succeeds and result is some(carried) {
    every run: Run, noise: Unknowns {
      if @is_ready(run, noise, at, operation) and run.exact[at] != whole(0) {
        holds_relative(carried, noise, run.exact[at], run.answer(operation))
      }
    }
  } by {
    // Each operation has its identity, and a root that isn't zero has a positive operand.
    (truth, mine) = (run.exact, run.computed)
    if operation is :unary(:negate, x) { relative_neg_rule(truth[x], mine[x]) }
    if operation is :unary(:sqrt, x) { real.sqrt_of_negative(truth[x]) }
    if operation is :binary(:add, x, y) { relative_sum_rule(truth[x], mine[x], truth[y], mine[y]) }
    if operation is :binary(:subtract, x, y) {
      relative_difference_rule(truth[x], mine[x], truth[y], mine[y])
    }

    if operation is :binary(:multiply, x, y) {
      relative_product_rule(truth[x], mine[x], truth[y], mine[y])
    }

    if operation is :binary(:divide, x, y) {
      relative_quotient_rule(truth[x], mine[x], truth[y], mine[y])
    }
  }

  match operation {
    :input(_) | :constant(_) => Terms.zero()
    :unary(:negate, x) => @relative[x]
    :unary(:abs, x) => relative_of_abs(try @relative[x], @ratio(x))
    :unary(:sqrt, x) if @computed.ranges[x].low.sign() < 0 => none
    :unary(:sqrt, x) => relative_of_root(try @relative[x], @ratio(x))
    :binary(:add, x, y) =>
      @part_of_sum(x, @exact[y], @exact[at]).plus(@part_of_sum(y, @exact[x], @exact[at]))
    :binary(:subtract, x, y) => @part_of_sum(x, @exact[y].neg(), @exact[at])
      .plus(@part_of_sum(y, @exact[x].neg(), @exact[at].neg()))
    // (1 + r) (1 + s) - 1 = r (1 + s) + s
    :binary(:multiply, x, y) => {
      (r, s) = (try @relative[x], try @relative[y])
      r.times(@ratio(y)).plus(s)
    }
    // (1 + r) / (1 + s) - 1 = (r - s) / (1 + s)
    :binary(:divide, x, y) => (try @relative[y]).neg().plus(try @relative[x]).over(@ratio(y))
    :compare(_) | :choose(_) => panic("the step is rounded")
  }
}

// The range of an earlier step's computed value over its true one, which mustn't be zero.
fn Trace.ratio(self, step: Size) -> Interval {
  claim if succeeds {
    every run: Run, noise: Unknowns {
      if @knows(run, noise, step) { result.holds(run.computed[step].div(run.exact[step])) }
    }
  }

  relative = @relative[step] else panic("the step's true value isn't zero")
  @computed.ranges[step].div(@exact[step], term_digits)
    .intersect_or_keep(step_errors.ratio_of(relative, term_digits))
}

// Returns an operand's error over `sum`, which is the true value of that operand plus `other`.
fn Trace.part_of_sum(self, operand: Size, other: Interval, sum: Interval) -> Terms {
  claim if succeeds {
    every run: Run, noise: Unknowns, y: Real {
      if @knows(run, noise, operand) and other.holds(y) and sum.holds(run.exact[operand].add(y)) {
        result.hold(
          noise,
          run.computed[operand].sub(run.exact[operand]).div(run.exact[operand].add(y)),
        )
      }
    }
  } by {
    real.ratios_chain(
      run.computed[operand].sub(run.exact[operand]),
      run.exact[operand],
      run.exact[operand].add(y),
    )
  }

  weighted = @relative[operand].map(
    relative => relative.times(ranges.weight(@exact[operand], other, sum, term_digits))
  )
  tighter_relative(weighted, @absolute[operand], sum) else panic("the sum isn't zero")
}

// sqrt(1 + r) - 1 = r / (sqrt(1 + r) + 1)
fn relative_of_root(relative: Terms, ratio: Interval) -> Terms {
  claim if succeeds {
    every noise: Unknowns, x: Real, computed: Real {
      if holds_relative(relative, noise, x, computed)
          and ratio.holds(computed.div(x))
          and not x.is_negative()
          and not computed.is_negative() {
        holds_relative(result, noise, x.sqrt(), computed.sqrt())
      }
    }
  } by {
    real.root_of_quotient(computed, x)
    relative_root_rule(x, computed)
  }

  relative.over(ratio.sqrt(term_digits).add(Interval.whole(1), term_digits))
}

// |1 + r| - |1| is r times a slope of abs between the two.
fn relative_of_abs(relative: Terms, ratio: Interval) -> Terms {
  claim if succeeds {
    every noise: Unknowns, x: Real, computed: Real {
      if holds_relative(relative, noise, x, computed) and ratio.holds(computed.div(x)) {
        holds_relative(result, noise, x.abs(), computed.abs())
      }
    }
  } by {
    real.abs_is_size(x)
    relative_abs_rule(x, computed)
  }

  between = ratio.hull(Interval.whole(1))
  scaled = relative.times(slope_of_abs(between))
  prove every noise: Unknowns, a: Real {
    if ratio.holds(a) and relative.hold(noise, a.sub(whole(1))) {
      scaled.hold(noise, a.abs().sub(whole(1)))
    }
  } by {
    abs_rule(between, a, whole(1))
  }

  scaled
}

// The range of (|a| - |b|) / (a - b), for any a and b in `range`.
fn slope_of_abs(range: Interval) -> Interval {
  claim every a: Real, b: Real {
    if range.holds(a) and range.holds(b) { result.holds(slope_between(range, a, b)) }
  } by {
    decimals.of_whole(1)
    abs_rule(range, a, b)
  }

  if range.low.sign() >= 0 { return Interval.whole(1) }
  if range.high.sign() <= 0 { return Interval.whole(-1) }
  Interval.plus_or_minus(Number(1))
}

// The difference of two roots is that of their squares over their sum. It's also never more than
// the root of that difference, which is the better bound near zero.
fn error_of_root(at: Size, error: Terms, sum_of_roots: Interval) -> Terms {
  claim if succeeds {
    every noise: Unknowns, x: Real, computed: Real {
      if noise.values.size == 3 * at
          and error.hold(noise, computed.sub(x))
          and sum_of_roots.holds(x.sqrt().add(computed.sqrt())) {
        holds_with_one_more(result, noise, computed.sqrt().sub(x.sqrt()))
      }
    }
  } by {
    if not x.is_negative() and not computed.is_negative() { root_rule(x, computed) }
    real.sqrt_of_negative(x)
    real.sqrt_of_negative(computed)
  }

  root = error.total.sqrt(term_digits, :ceiling)
  prove every noise: Unknowns, x: Real, computed: Real {
    if error.hold(noise, computed.sub(x)) {
      computed.sqrt().sub(x.sqrt()).is_within(root.real())
        and (not x.is_negative() and not computed.is_negative()
          or x.sqrt().add(computed.sqrt()).is_at_most(root.real()))
    }
  } by {
    terms.within_total(error, noise, computed.sub(x))
    number.compare_with_product(error.total, root, root)
    any_root_rule(x, computed, error.total.real(), root.real())
  }

  if root.is_below(sum_of_roots.low) { return error.over(sum_of_roots) }
  Terms.single(Source { step: at, kind: :steep_root }, root)
}
