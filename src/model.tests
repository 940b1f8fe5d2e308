// Random routines, and a plain calculator to run them on. It works in exact fractions, and shares
// no arithmetic with the analyzer.
import big { Integer }
import random { Rng }
import ./interval { Interval }
import ./number { Number }

// The denominator is positive.
pub data Fraction { top: Integer, bottom: Integer }

fn quotient(a: Integer, b: Integer) -> Integer {
  (a.div_rem_floor(b) else panic("b isn't 0")).quotient
}

fn Fraction.new(top: Integer, bottom: Integer) -> Fraction {
  common = top.magnitude.gcd(bottom.magnitude).to_integer().mul_int(bottom.sign())
  Fraction { top: quotient(top, common), bottom: quotient(bottom, common) }
}

fn decimal(mantissa: Integer, exponent: Int) -> Fraction {
  scale = Integer.from_int(10).pow(exponent.abs())
  if exponent < 0 {
    Fraction(mantissa, scale)
  } else {
    Fraction(mantissa.mul(scale), Integer.from_int(1))
  }
}

fn small(mantissa: Int, exponent: Int = 0) -> Fraction {
  decimal(Integer.from_int(mantissa), exponent)
}

pub fn fraction(value: Number) -> Fraction { decimal(value.mantissa, value.exponent) }

fn Fraction.neg(self) -> Fraction { Fraction { top: @top.neg(), bottom: @bottom } }

pub fn Fraction.abs(self) -> Fraction { Fraction { top: @top.abs(), bottom: @bottom } }

pub fn Fraction.add(self, other: Fraction) -> Fraction {
  Fraction(@top.mul(other.bottom).add(other.top.mul(@bottom)), @bottom.mul(other.bottom))
}

pub fn Fraction.sub(self, other: Fraction) -> Fraction { @add(other.neg()) }

pub fn Fraction.mul(self, other: Fraction) -> Fraction {
  Fraction(@top.mul(other.top), @bottom.mul(other.bottom))
}

fn Fraction.div(self, other: Fraction) -> Fraction {
  Fraction(@top.mul(other.bottom), @bottom.mul(other.top))
}

// This is exact if the root is a fraction, and otherwise good to far more digits than the tests
// use.
fn Fraction.sqrt(self) -> Fraction {
  scale = Integer.from_int(10).pow(80)
  Fraction(
    @top.mul(@bottom).mul(scale).mul(scale).magnitude.sqrt().to_integer(),
    @bottom.mul(scale),
  )
}

pub fn Fraction.is_at_most(self, other: Fraction) -> Bool {
  @top.mul(other.bottom).compare(other.top.mul(@bottom)) <= 0
}

pub fn Fraction.is_in(self, range: Interval) -> Bool {
  fraction(range.low).is_at_most(self) and @is_at_most(fraction(range.high))
}

fn Fraction.rounded(self, digits: Int, rounding: Round) -> Fraction {
  if @top.is_zero() { return self }
  var place = @top.magnitude.decimal().size - @bottom.magnitude.decimal().size - digits
  if small(1, place + digits).is_at_most(@abs()) { place += 1 }
  units = @mul(small(1, -place))
  decimal(units.top.div_rounded(units.bottom, rounding) else panic("the bottom isn't 0"), place)
}

// An input's range is `low..=high` times 10^exponent.
type Line =
  | input(low: Int, high: Int, exponent: Int, digits: Int?)
  | constant(mantissa: Int, exponent: Int)
  | call(function: Text, Size)
  | operator(Size, symbol: Text, Size)
  | branch(Branch)

data Branch { left: Size, symbol: Text, right: Size, yes: Size, no: Size }

pub data Case { lines: List<Line>, precision: Int, rounding: Round, exponents: (Int, Int)? = none }

fn pick(edit rng: Rng, choices: [Int]) -> Int { choices[rng.below(choices.size)] }

fn random_input(edit rng: Rng, length: Int) -> Line {
  low = pick(edit rng, [0, 1, 1, 5, 9, 10, 10, 20, -1, -10, -30])
  high = low + pick(edit rng, [0, 1, 1, 2, 5, 10, 60])
  digits = if rng.below(2) == 0 { none } else { some(length) }
  :input(low, high, pick(edit rng, [-4, -1, -1, 0, 2]), digits)
}

// Operands are mostly recent lines, so that the result depends on many of them.
fn random_operand(edit rng: Rng, count: Int) -> Size { max(rng.below(count), rng.below(count)) }

pub fn random_case(edit rng: Rng) -> Case {
  var lines = List<Line>()
  for _ in 0..=rng.below(3) { lines.push(random_input(edit rng, 2 + rng.below(3))) }
  mantissa = pick(edit rng, [1, 1, 2, 3, 5, 8, 15, 999, 1005, 31_415_927])
  lines.push(:constant(mantissa, -rng.below(4)))
  for _ in 0..=rng.below(7) { lines.push(random_operation(edit rng, lines.size)) }
  Case { lines, rounding: random_rounding(edit rng), precision: 1 + rng.below(6) }
}

// A routine on a calculator with so few exponents that its values often leave them.
pub fn cramped_case(edit rng: Rng) -> Case {
  case = random_case(edit rng)
  low = pick(edit rng, [-8, -5, -4, -3, -2, -1, -1, 0, 1])
  Case { ..case, exponents: (low, max(low, pick(edit rng, [-1, 0, 1, 2, 3, 4, 6, 9]))) }
}

// A routine whose inputs each run over nine powers of ten.
pub fn wide_case(edit rng: Rng) -> Case {
  var case = random_case(edit rng)
  for edit line in case.lines {
    if line is :input(_, _, exponent, digits) { line = :input(1, 1_000_000_000, exponent, digits) }
  }

  case
}

// A routine with up to four branches, which mostly compare a value with one that it can take.
pub fn branching_case(edit rng: Rng) -> Case {
  var case = if rng.below(3) == 0 { cramped_case(edit rng) } else { random_case(edit rng) }
  for _ in 0..=rng.below(4) {
    left = rng.below(case.lines.size)
    case.add_threshold(left, edit rng)
    right = if rng.below(4) > 0 { case.lines.size - 1 } else { rng.below(case.lines.size) }
    earlier = case.lines.size - 2
    match rng.below(6) {
      0 => case.lines.push(:call("sqrt", left))
      1 => case.lines.extend([:operator(left, "-", right), :call("sqrt", earlier + 2)])
      2 => case.lines.extend([:call("-", left), :call("sqrt", earlier + 2)])
      else => case.lines.push(random_operation(edit rng, case.lines.size))
    }

    (a, b) = (case.lines.size - 1, pick(edit rng, [earlier, earlier, left, right]))
    (yes, no) = if rng.below(2) == 0 { (a, b) } else { (b, a) }
    symbol = ["<", "<=", ">", ">="][rng.below(4)]
    case.lines.push(:branch(Branch { left, symbol, right, yes, no }))
    if rng.below(2) == 0 { case.lines.push(random_operation(edit rng, case.lines.size)) }
  }

  case
}

// A routine that divides by values of two inputs, in arms whose comparisons may keep those from
// zero.
pub fn guarded_case(edit rng: Rng) -> Case {
  var case = if rng.below(3) == 0 { cramped_case(edit rng) } else { random_case(edit rng) }
  input = random_input(edit rng, 2 + rng.below(3))
  case.lines = [input, input]
  for _ in 0..=rng.below(3) {
    last = case.lines.size - 1
    case.lines.extend([:operator(rng.below(last), "-", last), :call("abs", last + 1)])
    divisor = last + 1 + rng.below(2)
    left = max(divisor, last + 1 + rng.below(2))
    case.add_threshold(left, edit rng)
    right = case.lines.size - 1
    case.lines.push(:operator(rng.below(right), "/", divisor))
    (yes, no) = if rng.below(3) > 0 { (right + 1, last) } else { (last, right + 1) }
    symbol = ["<", "<=", ">", ">="][rng.below(4)]
    case.lines.push(:branch(Branch { left, symbol, right, yes, no }))
  }

  case
}

// Adds zero, or a constant that's near one of a line's values. A minus sign is a step, so it gets a
// line of its own.
fn Case.add_threshold(edit self, line: Size, edit rng: Rng) {
  seen = Case { ..self, lines: @lines[..=line] }.run(edit rng).exact
  value = if rng.below(4) == 0 { small(0) } else { seen else small(1) }
  place = value.top.magnitude.decimal().size - value.bottom.magnitude.decimal().size - 7
  units = value.abs().rounded(1 + rng.below(6), :half_even).mul(small(1, -place))
  @lines.push(:constant(units.top.to_int() else panic("it has few digits"), place))
  if value.top.negative { @lines.push(:call("-", @lines.size - 1)) }
}

fn random_operation(edit rng: Rng, count: Int) -> Line {
  left = if rng.below(3) > 0 { count - 1 } else { rng.below(count) }
  right = random_operand(edit rng, count)
  symbol = ["+", "-", "*", "/"][rng.below(4)]
  match rng.below(8) {
    0 | 1 => :call(["-", "abs", "sqrt", "sqrt"][rng.below(4)], left)
    2..=4 => :operator(left, symbol, rng.below(count))
    else => :operator(right, symbol, left)
  }
}

fn random_rounding(edit rng: Rng) -> Round { [Round.half_even, :half_up, :down][rng.below(3)] }

// Written out in full, a long routine has at most this many inputs and constants. That keeps its
// exact fractions short enough to work with.
const max_leaves = 80

// A routine like a real one, of 10 to 20 digits. Its result depends on all of its 10 to 40
// operations, and none of those can fail.
pub fn long_case(edit rng: Rng) -> Case {
  var case = Case { lines: [], rounding: random_rounding(edit rng), precision: 10 + rng.below(11) }
  for _ in 0..=rng.below(3) { case.lines.push(random_input(edit rng, 8 + rng.below(7))) }
  case.lines.push(:constant(pick(edit rng, [1, 2, 3, 5, 24, 180]), -rng.below(3)))
  case.lines.push(:constant(3_141_592_653_589_793_238, -18))
  var leaves = List.filled(case.lines.size, 1)
  size = case.lines.size + 10 + rng.below(31)
  while case.lines.size < size {
    last = case.lines.size - 1
    line = random_operation(edit rng, case.lines.size)
    count = line.operands().sum(operand => leaves[operand])
    if not line.operands().has(last) or count * size > max_leaves * case.lines.size { continue }
    case.lines.push(line)
    if case.span() is none { _ = case.lines.pop() } else { leaves.push(count) }
  }

  case
}

fn Line.operands(self) -> List<Size> {
  match self {
    :input(_, _, _, _) | :constant(_, _) => []
    :call(_, operand) => [operand]
    :operator(left, _, right) => [left, right]
    :branch(branch) => [branch.left, branch.right, branch.yes, branch.no]
  }
}

// A rough range for both a line's true value and the calculator's.
pub data Span { low: F64, high: F64 }

pub fn Span.has_zero(self) -> Bool { @low <= 0.0 <= @high }

// Returns the result's span, or none unless that plainly shows that no step can fail. The analyzer
// has no excuse for refusing a routine that has one.
pub fn Case.span(self) -> Span? {
  // This allows for the calculator's rounding, and for that of the floats here.
  slack = 1.01 * F64(10).powi(1 - @precision) + 8.0 * F64.epsilon()
  var spans = List<Span?>()
  for line in @lines {
    rounded = extremes(line, spans).map(values => {
      sorted = values.sorted_by(value => value)
      (low, high) = (sorted[0], sorted[sorted.size - 1])
      Span { low: low - slack * low.abs(), high: high + slack * high.abs() }
    })

    spans.push(if rounded is some(span) { @held_span(span) } else { none })
  }

  spans[spans.size - 1]
}

fn Case.held_span(self, span: Span) -> Span? {
  (low, high) = @exponents else return span
  if max(-span.low, span.high) >= F64(10).powi(high + 1) { return none }
  if max(span.low, -span.high) >= F64(10).powi(low) { return span }
  Span { low: min(span.low, 0.0), high: max(span.high, 0.0) }
}

// Returns what the calculator holds for an exact answer, or none if it overflows.
fn Case.held(self, answer: Fraction?) -> Fraction? {
  rounded = (try answer).rounded(@precision, @rounding)
  (low, high) = @exponents else return rounded
  if small(1, high + 1).is_at_most(rounded.abs()) { return none }
  if small(1, low).is_at_most(rounded.abs()) { rounded } else { small(0) }
}

// Returns some values, among which are the least and the greatest that a line's answer can be.
fn extremes(line: Line, spans: [Span?]) -> List<F64>? {
  match line {
    :input(low, high, exponent, _) => [low, high].map(end => F64(end) * F64(10).powi(exponent))
    :constant(mantissa, exponent) => [F64(mantissa) * F64(10).powi(exponent)]
    :call(function, operand) => {
      x = try spans[operand]
      match function {
        "-" => [-x.low, -x.high]
        "abs" if x.has_zero() => [0.0, -x.low, x.high]
        "abs" => [x.low.abs(), x.high.abs()]
        else => if x.low < 0.0 { none } else { [x.low.sqrt(), x.high.sqrt()] }
      }
    }
    :operator(left, symbol, right) => {
      (x, y) = (try spans[left], try spans[right])
      if symbol == "/" and y.has_zero() { return none }
      [x.low, x.high].flat_map(a => [y.low, y.high].map(b => match symbol {
        "+" => a + b
        "-" => a - b
        "*" => a * b
        else => a / b
      }))
    }
    :branch(branch) => {
      if spans[branch.left] is none or spans[branch.right] is none { return none }
      (x, y) = (try spans[branch.yes], try spans[branch.no])
      [x.low, x.high, y.low, y.high]
    }
  }
}

pub fn Case.text(self, goal: Str = "2 digits") -> Text {
  rounding = match @rounding {
    :half_even => "half-even"
    :half_up => "half-up"
    else => "truncate"
  }

  var text = "precision {@precision}\nrounding {rounding}\ngoal {goal}\n"
  if @exponents is some((low, high)) { text.add("exponents [{low}, {high}]\n") }
  for at, line in @lines {
    text.add(match line {
      :input(low, high, exponent, digits) => {
        limit = if digits is some(count) { " digits {count}" } else { "" }
        "input v{at} in [{low}e{exponent}, {high}e{exponent}]{limit}\n"
      }
      :constant(mantissa, exponent) => "v{at} = {mantissa}e{exponent}\n"
      :call(function, operand) => "v{at} = {function}(v{operand})\n"
      :operator(left, symbol, right) => "v{at} = v{left} {symbol} v{right}\n"
      :branch(Branch { left, symbol, right, yes, no }) =>
        "v{at} = if(v{left} {symbol} v{right}, v{yes}, v{no})\n"
    })
  }

  text
}

// Either value is none if a step that runs overflows, divides by zero or takes a negative
// root.
pub data Run {
  exact: Fraction?,
  computed: Fraction?,
  underflows: List<Int>,  // as lines of the case's text
  slips: List<Int>,       // the lines whose comparisons are both reached, and decided differently
}

pub fn Run.error(self) -> Fraction? { (try @computed).sub(try @exact).abs() }

// Runs the routine on random inputs, which are often at or near the ends of their ranges.
pub fn Case.run(self, edit rng: Rng) -> Run {
  var exact = List<Fraction?>(), computed = List<Fraction?>(), lost = List<Size>()
  first_line = @text().lines().size - @lines.size + 1
  for at, line in @lines {
    (truth, unrounded) = if line is :input(low, high, exponent, digits) {
      parts = pick(edit rng, [1_000_000, 999_983])  // The second gives digits that never end.
      along = pick(edit rng, [0, parts, rng.below(1000), rng.below(parts), rng.below(parts)])
      real = small(low * parts + (high - low) * along, exponent).div(small(parts))
      value = if digits is some(count) { real.rounded(count, :half_even) } else { real }
      (some(value), some(value))
    } else {
      (answer(line, exact), answer(line, computed))
    }

    held = @held(unrounded)
    if held == small(0) and unrounded != small(0) { lost.push(at) }
    exact.push(truth)
    computed.push(held)
  }

  run_by_calculator = @lines_run(computed)
  slips = @lines_run(exact)
    .intersection(run_by_calculator)
    .keys()
    .filter(
      at => @lines[at] is :branch(branch)
        and branch.holds(exact) is some(truly)
        and branch.holds(computed) == (not truly)
    )
  Run {
    exact: exact[exact.size - 1],
    computed: computed[computed.size - 1],
    underflows: lost.filter(at => run_by_calculator.has(at)).map(at => first_line + at),
    slips: slips.map(at => first_line + at),
  }
}

fn Case.lines_run(self, values: [Fraction?]) -> Set<Int> {
  var needed = Set.of([@lines.size - 1])
  for at, line in reverse @lines {
    if not needed.has(at) { continue }
    if line is :branch(branch) {
      needed.extend([branch.left, branch.right])
      if branch.arm(values) is some(arm) { needed.add(arm) }
    } else {
      needed.extend(line.operands())
    }
  }

  needed
}

fn Branch.holds(self, values: [Fraction?]) -> Bool? {
  (x, y) = (try values[@left], try values[@right])
  match @symbol {
    "<" => not y.is_at_most(x)
    "<=" => x.is_at_most(y)
    ">" => not x.is_at_most(y)
    else => y.is_at_most(x)
  }
}

fn Branch.arm(self, values: [Fraction?]) -> Size? {
  if try @holds(values) { @yes } else { @no }
}

fn answer(line: Line, values: [Fraction?]) -> Fraction? {
  match line {
    :input(_, _, _, _) => panic("the caller chooses the inputs")
    :constant(mantissa, exponent) => small(mantissa, exponent)
    :call(function, operand) => {
      x = try values[operand]
      match function {
        "-" => x.neg()
        "abs" => x.abs()
        else => if x.top.negative { none } else { x.sqrt() }
      }
    }
    :operator(left, symbol, right) => {
      (x, y) = (try values[left], try values[right])
      match symbol {
        "+" => x.add(y)
        "-" => x.sub(y)
        "*" => x.mul(y)
        else => if y.top.is_zero() { none } else { x.div(y) }
      }
    }
    :branch(branch) => values[try branch.arm(values)]
  }
}

// In floats, 0.2 - ((0.2 + pi) - pi) isn't zero.
test "a routine that divides by zero has no span, at any precision" {
  lines: List<Line> = [
    :constant(2, -1),
    :constant(3_141_592_653_589_793_238, -18),
    :operator(0, "+", 1),
    :operator(2, "-", 1),
    :operator(0, "-", 3),
    :operator(2, "/", 4),
  ]

  expect Case { lines, precision: each(1..=20), rounding: :half_even }.span() is none
}
