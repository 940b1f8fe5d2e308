// Follows the calculator's errors through a formula, for all the inputs in a box.
//
// No step drops a higher-order term. Each rule is an identity between the true and the computed
// values, which is then evaluated over their ranges.
import ./exactness { Registers }
import ./formula { Formula, Operation }
import ./interval { Interval }
import ./machine { Machine }
import ./math/decimals
import ./math/real { Real, Unknowns, whole }
import ./meaning { Run, answer_of, is_defined, item }
import ./number { Digits, Number, OutOfRange, lesser }
import ./ranges
import ./terms { Source, Terms, extended, extends, term_digits }

part proofs/errors

// The result's true range, and its error. The absolute error is the computed value minus the true
// one, and the relative error is that over the true value, so it's none if the true value may be
// zero.
//
// Both are carried, since working out either from the other loses much over a wide range.
pub data Errors { exact: Interval, absolute: Terms, relative: Terms? }

// `exact` and `last_uses` cover every step, and the other lists grow a step at a time.
type Trace {
  formula: read Formula,
  box: [Interval],
  machine: Machine,
  digits: Digits,
  exact: List<Interval>,
  last_uses: List<Size>,
  computed: Registers = Registers {},
  absolute: List<Terms> = [],
  relative: List<Terms?> = [],
}

// `digits` is the analyzer's own precision. Fails with an Obstacle if there's no bound.
pub fn errors_over(formula: Formula, box: [Interval], machine: Machine, digits: Digits) -> Errors {
  claim if succeeds { (result.relative is none) == result.exact.holds(whole(0)) }

  var trace = Trace {
    formula,
    box,
    machine,
    digits,
    exact: ranges.exact_ranges(formula, box, digits),
    last_uses: formula.last_uses(),
  }

  for at, step in formula.steps {
    invariant trace.relative.size == at
    invariant at == 0 or (trace.relative[at - 1] is none) == trace.exact[at - 1].holds(whole(0))

    trace.advance(at, step.operation) catch OutOfRange {} {
      fail ranges.out_of_range(at, :computed)
    }
  }

  last = formula.steps.size - 1
  Errors {
    exact: trace.exact[last],
    absolute: trace.absolute[last],
    relative: trace.relative[last],
  }
}

fn Trace.advance(edit self, at: Size, operation: Operation) {
  claim identical(@exact, old @exact)
  claim if succeeds { @relative.size == old @relative.size + 1 }
  claim if succeeds {
    (@relative[@relative.size - 1] is none) == @exact[at].holds(whole(0))
  }

  exact = @exact[at]
  var answer = ranges.next_range(operation, @computed.ranges, @box, :computed, @digits)
  var absolute = @carried_absolute(at, operation, answer)
  var relative = if exact.has_zero() { none } else { @carried_relative(at, operation) }
  answer = answer.intersect(exact.add(absolute.range(), @digits))
  if relative is some(carried) {
    answer = answer.intersect(exact.mul(ratio_of(carried, @digits), @digits))
  }

  error = @store(operation, answer)
  absolute = absolute.plus(Terms.single(Source { step: at, kind: :absolute }, error))
  relative = relative.map(carried => @with_rounding(carried, at, answer, error))
  @forget_operands(at, operation)
  @relative.push(tighter_relative(relative, absolute, exact))
  @absolute.push(absolute)
}

// Keeping every step's terms would take memory in proportion to the square of their number.
fn Trace.forget_operands(edit self, at: Size, operation: Operation) {
  for operand in operation.operands() {
    if @last_uses[operand] == at {
      @absolute[operand] = Terms.zero()
      @relative[operand] = none
    }
  }
}

// The range of the computed value over the true one, given the relative error.
fn ratio_of(relative: Terms, digits: Digits) -> Interval {
  claim if succeeds {
    every noise: Unknowns, x: Real, computed: Real {
      if holds_relative(relative, noise, x, computed) { result.holds(computed.div(x)) }
    }
  } by {
    ratio_from_error(x, computed)
  }

  Interval.whole(1).add(relative.range(), digits)
}

// Adds the step's own rounding, which changes `answer` by at most `error`, to its relative error.
fn Trace.with_rounding(self, carried: Terms, at: Size, answer: Interval, error: Number) -> Terms {
  if error.is_zero() { return carried }
  var part = @machine.relative_error()
  if not answer.has_zero() {
    part = lesser(part, error.div(answer.least_magnitude(), term_digits, :ceiling))
  }

  carried.plus(
    Terms.single(Source { step: at, kind: :relative }, part).times(ratio_of(carried, term_digits))
  )
}

// Returns the smaller of `relative` and the relative error that follows from `absolute`.
fn tighter_relative(take relative: Terms?, absolute: Terms, exact: Interval) -> Terms? {
  claim if succeeds and result is some(tighter) {
    every noise: Unknowns, error: Real, x: Real {
      if exact.holds(x)
          and absolute.hold(noise, error)
          and (if old relative is some(given) { given.hold(noise, error.div(x)) } else { true }) {
        tighter.hold(noise, error.div(x))
      }
    }
  }

  claim if succeeds { (result is none) == exact.holds(whole(0)) }

  if exact.has_zero() { return none }
  implied = absolute.total.div(exact.least_magnitude(), term_digits, :ceiling)
  if relative is some(terms) and terms.total.is_at_most(implied) {
    relative
  } else {
    absolute.over(exact)
  }
}

// Puts a step's answer in the calculator's next register, and returns the most that changes it.
fn Trace.store(edit self, operation: Operation, answer: Interval) -> Number {
  is_constant = @computed.gives_constant(@formula, operation)
  if @computed.answer_length(@formula, operation, answer, @digits) is some(length)
      and length <= @machine.precision {
    @computed.push(answer, length, is_constant)
    return Number(0)
  }

  rounded = @machine.round(answer)
  @computed.push(rounded, @machine.precision, is_constant)
  error = @machine.absolute_error(answer)
  if is_constant { lesser(error, rounded.sub(answer, term_digits).magnitude()) } else { error }
}

// Returns the error that a step has from its operands, before its own rounding. In the comments,
// x and y are the operands' true values, and X and Y are the computed ones.
fn Trace.carried_absolute(self, at: Size, operation: Operation, unrounded: Interval) -> Terms {
  claim if succeeds and operation is :unary(:sqrt, _) {
    every run: Run, noise: Unknowns {
      if @is_ready(run, noise, at, operation)
          and unrounded.holds(answer_of(operation, run.inputs, run.computed)) {
        holds_with_one_more(
          result,
          noise,
          answer_of(operation, run.inputs, run.computed).sub(run.exact[at]),
        )
      }
    }
  }

  claim if succeeds {
    every run: Run, noise: Unknowns {
      if @is_ready(run, noise, at, operation) and operation is not :unary(:sqrt, _) {
        result.hold(noise, answer_of(operation, run.inputs, run.computed).sub(run.exact[at]))
      }
    }
  } by {
    (truth, mine) = (run.exact, run.computed)
    if operation is :unary(:negate, x) { real.neg_of_sum(mine[x], truth[x].neg()) }
    if operation is :unary(:abs, x) {
      abs_rule(@exact[x].hull(@computed.ranges[x]), mine[x], truth[x])
    }

    if operation is :binary(:add | :subtract, x, y) {
      sum_rule(truth[x], mine[x], truth[y], mine[y])
    }

    if operation is :binary(:multiply, x, y) { product_rule(truth[x], mine[x], truth[y], mine[y]) }
    if operation is :binary(:divide, x, y) { quotient_rule(truth[x], mine[x], truth[y], mine[y]) }
  }

  match operation {
    :input(_) | :constant(_) => Terms.zero()
    :unary(:negate, x) => @absolute[x].neg()
    :unary(:abs, x) => @absolute[x].times(slope_of_abs(@exact[x].hull(@computed.ranges[x])))
    :unary(:sqrt, x) => error_of_root(at, @absolute[x], @exact[at].add(unrounded, term_digits))
    :binary(:add, x, y) => @absolute[x].plus(@absolute[y])
    :binary(:subtract, x, y) => @absolute[y].neg().plus(@absolute[x])
    // XY - xy = (X - x) Y + (Y - y) x
    :binary(:multiply, x, y) =>
      @absolute[x].times(@computed.ranges[y]).plus(@absolute[y].times(@exact[x]))
    // X/Y - x/y = ((X - x) - (Y - y) x/y) / Y
    :binary(:divide, x, y) =>
      @absolute[y].times(@exact[at].neg()).plus(@absolute[x]).over(@computed.ranges[y])
  }
}

// Does the same for the relative error, of a step whose true value isn't zero. In the comments, r
// and s are the operands' relative errors. Returns none if one that's needed isn't known.
fn Trace.carried_relative(self, at: Size, operation: Operation) -> Terms? {
  claim if succeeds and result is some(carried) {
    every run: Run, noise: Unknowns {
      if @is_ready(run, noise, at, operation) and run.exact[at] != whole(0) {
        holds_relative(
          carried,
          noise,
          run.exact[at],
          answer_of(operation, run.inputs, run.computed),
        )
      }
    }
  } by {
    (truth, mine) = (run.exact, run.computed)
    if operation is :unary(:negate, x) { relative_neg_rule(truth[x], mine[x]) }
    if operation is :binary(:add, x, y) { relative_sum_rule(truth[x], mine[x], truth[y], mine[y]) }
    if operation is :binary(:subtract, x, y) {
      relative_difference_rule(truth[x], mine[x], truth[y], mine[y])
    }

    if operation is :binary(:multiply, x, y) {
      relative_product_rule(truth[x], mine[x], truth[y], mine[y])
    }

    if operation is :binary(:divide, x, y) {
      relative_quotient_rule(truth[x], mine[x], truth[y], mine[y])
    }
  }

  match operation {
    :input(_) | :constant(_) => Terms.zero()
    :unary(:negate, x) => @relative[x]
    :unary(:abs, x) => relative_of_abs(try @relative[x], @ratio(x))
    :unary(:sqrt, x) => relative_of_root(try @relative[x], @ratio(x))
    :binary(:add, x, y) =>
      @part_of_sum(x, @exact[y], @exact[at]).plus(@part_of_sum(y, @exact[x], @exact[at]))
    :binary(:subtract, x, y) => @part_of_sum(x, @exact[y].neg(), @exact[at])
      .plus(@part_of_sum(y, @exact[x].neg(), @exact[at].neg()))
    // (1 + r) (1 + s) - 1 = r (1 + s) + s
    :binary(:multiply, x, y) => {
      (r, s) = (try @relative[x], try @relative[y])
      r.times(@ratio(y)).plus(s)
    }
    // (1 + r) / (1 + s) - 1 = (r - s) / (1 + s)
    :binary(:divide, x, y) => (try @relative[y]).neg().plus(try @relative[x]).over(@ratio(y))
  }
}

// The range of an earlier step's computed value over its true one, which mustn't be zero.
fn Trace.ratio(self, step: Size) -> Interval {
  claim if succeeds {
    every run: Run, noise: Unknowns {
      if @knows(run, noise, step) { result.holds(run.computed[step].div(run.exact[step])) }
    }
  }

  relative = @relative[step] else panic("the step's true value isn't zero")
  @computed.ranges[step].div(@exact[step], term_digits).intersect(ratio_of(relative, term_digits))
}

// Returns an operand's error over `sum`, which is the true value of that operand plus `other`.
fn Trace.part_of_sum(self, operand: Size, other: Interval, sum: Interval) -> Terms {
  claim if succeeds {
    every run: Run, noise: Unknowns, y: Real {
      if @knows(run, noise, operand) and other.holds(y) and sum.holds(run.exact[operand].add(y)) {
        result.hold(
          noise,
          run.computed[operand].sub(run.exact[operand]).div(run.exact[operand].add(y)),
        )
      }
    }
  } by {
    real.ratios_chain(
      run.computed[operand].sub(run.exact[operand]),
      run.exact[operand],
      run.exact[operand].add(y),
    )
  }

  weighted = @relative[operand].map(
    relative => relative.times(ranges.weight(@exact[operand], other, sum, term_digits))
  )
  tighter_relative(weighted, @absolute[operand], sum) else panic("the sum isn't zero")
}

// sqrt(1 + r) - 1 = r / (sqrt(1 + r) + 1)
fn relative_of_root(relative: Terms, ratio: Interval) -> Terms {
  claim if succeeds {
    every noise: Unknowns, x: Real, computed: Real {
      if holds_relative(relative, noise, x, computed)
          and ratio.holds(computed.div(x))
          and not x.is_negative()
          and not computed.is_negative() {
        holds_relative(result, noise, x.sqrt(), computed.sqrt())
      }
    }
  } by {
    real.root_of_quotient(computed, x)
    relative_root_rule(x, computed)
  }

  relative.over(ratio.sqrt(term_digits).add(Interval.whole(1), term_digits))
}

// |1 + r| - |1| is r times a slope of abs between the two.
fn relative_of_abs(relative: Terms, ratio: Interval) -> Terms {
  claim if succeeds {
    every noise: Unknowns, x: Real, computed: Real {
      if holds_relative(relative, noise, x, computed) and ratio.holds(computed.div(x)) {
        holds_relative(result, noise, x.abs(), computed.abs())
      }
    }
  } by {
    real.abs_is_size(x)
    relative_abs_rule(x, computed)
  }

  between = ratio.hull(Interval.whole(1))
  scaled = relative.times(slope_of_abs(between))
  prove every noise: Unknowns, a: Real {
    if ratio.holds(a) and relative.hold(noise, a.sub(whole(1))) {
      scaled.hold(noise, a.abs().sub(whole(1)))
    }
  } by {
    abs_rule(between, a, whole(1))
  }

  scaled
}

// The range of (|a| - |b|) / (a - b), for any a and b in `range`.
fn slope_of_abs(range: Interval) -> Interval {
  claim every a: Real, b: Real {
    if range.holds(a) and range.holds(b) { result.holds(slope_between(range, a, b)) }
  } by {
    unfold slope_between(range, a, b)
    decimals.of_whole(1)
    abs_rule(range, a, b)
  }

  if range.low.sign() >= 0 { return Interval.whole(1) }
  if range.high.sign() <= 0 { return Interval.whole(-1) }
  Interval.plus_or_minus(Number(1))
}

// The difference of two roots is that of their squares over their sum. It's also never more than
// the root of that difference, which is the better bound near zero.
fn error_of_root(at: Size, error: Terms, sum_of_roots: Interval) -> Terms {
  claim if succeeds {
    every noise: Unknowns, x: Real, computed: Real {
      if noise.values.size == 3 * at
          and not x.is_negative()
          and not computed.is_negative()
          and error.hold(noise, computed.sub(x))
          and sum_of_roots.holds(x.sqrt().add(computed.sqrt())) {
        holds_with_one_more(result, noise, computed.sqrt().sub(x.sqrt()))
      }
    }
  } by {
    root_rule(x, computed)
  }

  root = error.total.sqrt(term_digits, :ceiling)
  prove every noise: Unknowns, x: Real, computed: Real {
    if not x.is_negative() and not computed.is_negative() and error.hold(noise, computed.sub(x)) {
      computed.sqrt().sub(x.sqrt()).is_within(root.real())
    }
  } by {
    terms.within_total(error, noise, computed.sub(x))
    number.compare_with_product(error.total, root, root)
    steep_root_rule(x, computed, error.total.real(), root.real())
  }

  if root.is_below(sum_of_roots.low) { return error.over(sum_of_roots) }
  Terms.single(Source { step: at, kind: :steep_root }, root)
}
