// Follows the calculator's errors through a formula, for all the inputs in a box.
//
// No step drops a higher-order term. Each rule is an identity between the true and the computed
// values, which is then evaluated over their ranges.
import ./exactness { Registers }
import ./formula { Formula, Operation }
import ./interval { Interval }
import ./machine { Machine }
import ./number { Digits, Number, OutOfRange, lesser }
import ./ranges
import ./terms { Source, Terms, term_digits }

// The result's true range, and its error, which is the computed value minus the true one.
pub data Errors { exact: Interval, absolute: Terms }

// `exact` has a range for every step, and the other lists grow a step at a time.
type Trace {
  formula: read Formula,
  box: [Interval],
  machine: Machine,
  digits: Digits,
  exact: List<Interval>,
  computed: Registers = Registers {},
  absolute: List<Terms> = [],
}

// `digits` is the analyzer's own precision. Fails with an Obstacle if there's no bound.
pub fn errors_over(formula: Formula, box: [Interval], machine: Machine, digits: Digits) -> Errors {
  var trace = Trace {
    formula,
    box,
    machine,
    digits,
    exact: ranges.exact_ranges(formula, box, digits),
  }

  last_uses = formula.last_uses()
  for at, step in formula.steps {
    trace.advance(at, step.operation) catch OutOfRange {} {
      fail ranges.out_of_range(at, :computed)
    }

    // Keeping every step's terms would take memory in proportion to the square of their number.
    for operand in step.operation.operands() {
      if last_uses[operand] == at { trace.absolute[operand] = Terms.zero() }
    }
  }

  last = formula.steps.size - 1
  Errors { exact: trace.exact[last], absolute: trace.absolute[last] }
}

fn Trace.advance(edit self, at: Size, operation: Operation) {
  var unrounded = ranges.next_range(operation, @computed.ranges, @box, :computed, @digits)
  absolute = @carried_absolute(at, operation, unrounded)
  unrounded = unrounded.intersect(@exact[at].add(absolute.range(), @digits))

  error = @store(operation, unrounded)
  @absolute.push(absolute.plus(Terms.single(Source { step: at, kind: :absolute }, error)))
}

// Puts a step's answer in the calculator's next register, and returns the most that changes it.
fn Trace.store(edit self, operation: Operation, answer: Interval) -> Number {
  is_constant = @computed.gives_constant(@formula, operation)
  if @computed.answer_length(@formula, operation, answer, @digits) is some(length)
      and length <= @machine.precision {
    @computed.push(answer, length, is_constant)
    return Number(0)
  }

  rounded = @machine.round(answer)
  @computed.push(rounded, @machine.precision, is_constant)
  error = @machine.absolute_error(answer)
  if is_constant { lesser(error, rounded.sub(answer, term_digits).magnitude()) } else { error }
}

// Returns the error that a step has from its operands, before its own rounding. In the comments,
// x and y are the operands' true values, and X and Y are the computed ones.
fn Trace.carried_absolute(self, at: Size, operation: Operation, unrounded: Interval) -> Terms {
  match operation {
    :input(_) | :constant(_) => Terms.zero()
    :unary(:negate, x) => @absolute[x].neg()
    :unary(:abs, x) => @absolute[x].times(slope_of_abs(@exact[x].hull(@computed.ranges[x])))
    :unary(:sqrt, x) => error_of_root(at, @absolute[x], @exact[at].add(unrounded, term_digits))
    :binary(:add, x, y) => @absolute[x].plus(@absolute[y])
    :binary(:subtract, x, y) => @absolute[y].neg().plus(@absolute[x])
    // XY - xy = (X - x) Y + (Y - y) x
    :binary(:multiply, x, y) =>
      @absolute[x].times(@computed.ranges[y]).plus(@absolute[y].times(@exact[x]))
    // X/Y - x/y = ((X - x) - (Y - y) x/y) / Y
    :binary(:divide, x, y) =>
      @absolute[y].times(@exact[at].neg()).plus(@absolute[x]).over(@computed.ranges[y])
  }
}

// The range of (|a| - |b|) / (a - b), for any a and b in `range`.
fn slope_of_abs(range: Interval) -> Interval {
  if range.low.sign() >= 0 { return Interval.whole(1) }
  if range.high.sign() <= 0 { return Interval.whole(-1) }
  Interval.plus_or_minus(Number(1))
}

// The difference of two roots is that of their squares over their sum. It's also never more than
// the root of that difference, which is the better bound near zero.
fn error_of_root(at: Size, error: Terms, sum_of_roots: Interval) -> Terms {
  root = error.total.sqrt(term_digits, :ceiling)
  if root.is_below(sum_of_roots.low) { return error.over(sum_of_roots) }
  Terms.single(Source { step: at, kind: :steep_root }, root)
}
