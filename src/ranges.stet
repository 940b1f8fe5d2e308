// The range of each step of a formula, when its inputs range over a box.
import ./boxes { InputBox }
import ./flow { Flow, all_hold }
import ./forks { Assumption, are_kept, as_assumed }
import ./formula { Choice, Comparison, Formula, Operation, Relation }
import ./interval { Interval }
import ./math/real { Real, Unknowns, whole }
import ./meaning { Run, answer_of, chosen_arm, is_defined, item, needs, outcome_of }
import ./number { Digits, Number, OutOfRange }
import ./taylor { Model }

// Whether a value is the formula's own, or what the calculator gets for it.
pub type World = exact | computed

pub type Hazard = zero_divisor | negative_root | zero_result | overflow | out_of_range

// What couldn't be ruled out at a step, so that a box has no bound. `spread` is the width of the
// range that's at fault, or its largest size if it overflows. That shows whether a narrower box
// comes closer to ruling it out.
pub data Obstacle { hazard: Hazard, step: Size, world: World, spread: Number }

pub fn whole_box(formula: Formula) -> InputBox { formula.inputs.map(input => input.range) }

// Whether the range of each step that an operation needs holds its value.
pub spec fn operands_hold(operation: Operation, ranges: [Interval], values: [Real]) -> Bool {
  match operation {
    :input(_) | :constant(_) => true
    :unary(_, x) => holds_at(ranges, values, x)
    :binary(_, x, y) => holds_at(ranges, values, x) and holds_at(ranges, values, y)
    :compare(Comparison { left, right, .. }) =>
      holds_at(ranges, values, left) and holds_at(ranges, values, right)
    :choose(choice) => holds_at(ranges, values, choice.condition)
      and holds_at(ranges, values, chosen_arm(choice, values))
  }
}

pub inline spec fn holds_at(ranges: [Interval], values: [Real], step: Int) -> Bool {
  0 <= step and step < ranges.size and step < values.size and ranges[step].holds(values[step])
}

// Returns the range of the next step's exact answer, given the ranges of the steps before it.
pub fn next_range(
  operation: Operation,
  earlier: [Interval],
  box: [Interval],
  world: World,
  digits: Digits,
) -> Interval {
  claim if succeeds {
    every inputs: List<Real>, values: List<Real> {
      if boxes.holds(box, inputs) and operands_hold(operation, earlier, values) {
        is_defined(operation, values) and result.holds(answer_of(operation, inputs, values))
      }
    }
  }

  claim if succeeds and operation is not :choose(_) { operation.uses_only_before(earlier.size) }
  claim if succeeds and operation is :input(input) {
    input < box.size and identical(result, box[input])
  }

  claim if succeeds and operation is :binary(:divide, _, divisor) {
    not earlier[divisor].holds(whole(0))
  }

  claim if succeeds and operation is :unary(:sqrt, square) { earlier[square].low.value() >= 0 }

  step = earlier.size
  match operation {
    :input(input) => box[input]
    :constant(value) => Interval.point(value)
    :unary(:negate, operand) => earlier[operand].neg()
    :unary(:abs, operand) => earlier[operand].abs()
    :unary(:sqrt, operand) => {
      square = earlier[operand]
      if square.low.sign() < 0 { fail negative_root(step, world, square, digits) }

      square.sqrt(digits)
    }
    :binary(:add, left, right) => earlier[left].add(earlier[right], digits)
    :binary(:subtract, left, right) => difference(earlier, left, right, digits)
    :binary(:multiply, left, right) if left == right => earlier[left].square(digits)
    :binary(:multiply, left, right) => earlier[left].mul(earlier[right], digits)
    :binary(:divide, left, right) => {
      divisor = earlier[right]
      if divisor.has_zero() {
        fail Obstacle { hazard: :zero_divisor, step, world, spread: divisor.width(digits) }
      }

      earlier[left].div(divisor, digits)
    }
    :compare(Comparison { relation, left, right }) =>
      outcomes(relation, difference(earlier, left, right, digits))
    :choose(choice) => {
      (first, second) = arms(choice, earlier[choice.condition])
      earlier[first].hull(earlier[second])
    }
  }
}

fn difference(ranges: [Interval], left: Size, right: Size, digits: Digits) -> Interval {
  claim if succeeds { left < ranges.size and right < ranges.size }
  claim if succeeds {
    every values: List<Real> {
      if holds_at(ranges, values, left) and holds_at(ranges, values, right) {
        result.holds(values[left].sub(values[right]))
      }
    }
  }

  (x, y) = (ranges[left], ranges[right])
  if left == right { Interval.whole(0) } else { x.sub(y, digits) }
}

// Returns the range of a comparison, given that of its left side less its right.
pub fn outcomes(relation: Relation, gap: Interval) -> Interval {
  claim every x: Real, y: Real {
    if gap.holds(x.sub(y)) { result.holds(outcome_of(relation, x, y)) }
  } by {
    real.sign_of_difference(x, y)
  }

  outcome(relation, gap.low.sign()).hull(outcome(relation, gap.high.sign()))
}

fn outcome(relation: Relation, sign: Int) -> Interval {
  holds = match relation {
    :below => sign < 0
    :at_most => sign <= 0
    :above => sign > 0
    :at_least => sign >= 0
  }

  Interval.whole(if holds { 1 } else { 0 })
}

// Returns the arms that may be chosen. If only one may, it's both of them.
pub fn arms(choice: Choice, condition: Interval) -> (Size, Size) {
  claim every values: List<Real> {
    arm = chosen_arm(choice, values)
    if condition.holds(item(values, choice.condition)) { arm == result.0 or arm == result.1 }
  }

  (
    if condition.is_zero() { choice.no } else { choice.yes },
    if condition.has_zero() { choice.no } else { choice.yes },
  )
}

pub fn negative_root(step: Size, world: World, square: Interval, digits: Digits) -> Obstacle {
  Obstacle { hazard: :negative_root, step, world, spread: square.width(digits) }
}

pub fn out_of_range(step: Size, world: World) -> Obstacle {
  Obstacle { hazard: :out_of_range, step, world, spread: Number(0) }
}

pub fn overflow(step: Size, range: Interval) -> Obstacle {
  Obstacle { hazard: :overflow, step, world: :computed, spread: range.magnitude() }
}

pub fn zero_result(step: Size, range: Interval, digits: Digits) -> Obstacle {
  Obstacle { hazard: :zero_result, step, world: :exact, spread: range.width(digits) }
}

// A range for the true value of each step. A comparison's gap is the range of its left side less
// its right, and a choice's is that of its first arm less its second.
pub data Truth { ranges: List<Interval>, obstacles: List<Obstacle?>, gaps: List<Interval?> }

pub spec fn Truth.holds(self, formula: Formula, values: [Real]) -> Bool {
  @ranges.size == formula.steps.size
    and all_hold(formula, @ranges, @obstacles, values)
    and gaps_hold(formula, @gaps, values)
}

spec fn gaps_hold(formula: Formula, gaps: [Interval?], values: [Real]) -> Bool {
  gaps.size <= formula.steps.size and every at in 0..gaps.size {
    if gaps[at] is some(gap) { gap.holds(gap_of(formula.steps[at].operation, values)) }
  }
}

pub spec fn gap_of(operation: Operation, values: [Real]) -> Real {
  match operation {
    :compare(Comparison { left, right, .. }) => item(values, left).sub(item(values, right))
    :choose(Choice { yes, no, .. }) => item(values, yes).sub(item(values, no))
    else => whole(0)
  }
}

pub fn Truth.flow(self, formula: Formula) -> Flow {
  Flow { formula, world: :exact, ranges: @ranges, obstacles: @obstacles }
}

// Fails with the first Obstacle at a step that may run.
pub fn Truth.check(self, formula: Formula, digits: Digits) {
  claim if succeeds {
    every run: Run {
      if run.is_true_to(formula) and @holds(formula, run.exact) {
        meaning.is_safe(formula, run.exact)
          and @ranges[formula.steps.size - 1].holds(run.true_result())
      }
    }
  } by {
    flow.truth_is_orderly(formula, run)
    unfold meaning.runs(formula, run.exact, formula.steps.size - 1)
  }

  @flow(formula).check(digits)
}

// Returns a range for the true result, or fails with an Obstacle.
pub fn result_range(formula: Formula, box: [Interval], digits: Digits) -> Interval {
  claim if succeeds {
    every run: Run {
      if boxes.holds(box, run.inputs) and run.is_true_to(formula) {
        meaning.is_safe(formula, run.exact) and result.holds(run.true_result())
      }
    }
  }

  cases = truths(formula, box, digits)
  var all: Interval? = none
  for at, truth in cases {
    invariant every run: Run, done: Size {
      if done < at and run.is_true_to(formula) and cases[done].holds(formula, run.exact) {
        meaning.is_safe(formula, run.exact)
          and all is some(range)
          and range.holds(run.true_result())
      }
    }

    truth.check(formula, digits)
    range = truth.ranges[formula.steps.size - 1]
    all = if all is some(others) { others.hull(range) } else { range }
  }

  all else panic("a box has a case")
}

// Returns the true ranges in each case of the box. Without a branch there's one case and every step
// runs, so then this fails at the first Obstacle.
pub fn truths(
  formula: Formula,
  box: [Interval],
  digits: Digits,
  assumed: [Assumption] = [],
) -> List<Truth> {
  claim if succeeds {
    every run: Run {
      if boxes.holds(box, run.inputs) and run.is_true_to(formula) and are_kept(assumed, run.exact) {
        any case in result { case.holds(formula, run.exact) }
      }
    }
  }

  truth = exact_ranges(formula, box, digits, assumed)
  if forks.worth_trying(truth.flow(formula), assumed, digits).first() is some(fork) {
    (yes, no) = forks.both_ways(assumed, fork)
    return truths(formula, box, digits, yes) + truths(formula, box, digits, no)
  }

  [truth]
}

fn exact_ranges(formula: Formula, box: [Interval], digits: Digits, assumed: [Assumption]) -> Truth {
  claim if succeeds {
    result.ranges.size == formula.steps.size and formula.is_in_order()
  }

  claim if succeeds {
    every run: Run {
      if boxes.holds(box, run.inputs) and run.is_true_to(formula) and are_kept(assumed, run.exact) {
        result.holds(formula, run.exact)
      }
    }
  }

  var known = Known { is_point: box.all(side => side.is_point()) }
  for at, step in formula.steps {
    invariant known.ranges.size == at
    invariant every run: Run {
      if boxes.holds(box, run.inputs) and run.is_true_to(formula) and are_kept(assumed, run.exact) {
        known.is_right(formula, point_of(box, run.inputs), run.exact)
      }
    }

    invariant every done in 0..at { formula.steps[done].operation.uses_only_before(done) }

    if step.operation.operands().any(operand => operand >= at) { panic("the steps are in order") }
    met = flow.try_step(formula, at, :exact, () => {
      known.advance(formula, step.operation, box, digits, assumed)
    })

    if take met is some(obstacle) { known.skip(obstacle, digits) }
  }

  Truth { ranges: known.ranges, obstacles: known.obstacles, gaps: known.gaps }
}

// What's known of each step so far. A box that's a single point needs no models.
data Known {
  is_point: Bool,
  ranges: List<Interval> = [],
  obstacles: List<Obstacle?> = [],
  gaps: List<Interval?> = [],
  models: List<Model> = [],
}

spec fn Known.is_right(self, formula: Formula, point: Unknowns, values: [Real]) -> Bool {
  all_hold(formula, @ranges, @obstacles, values)
    and @gaps.size == @ranges.size
    and gaps_hold(formula, @gaps, values)
    and (@is_point
      or @models.size == @ranges.size and every at in 0..@models.size {
        if @obstacles[at] is none { @models[at].holds(point, values[at]) }
      })
}

spec fn needed_models_hold(
  operation: Operation,
  models: [Model],
  point: Unknowns,
  values: [Real],
) -> Bool {
  every at in 0..models.size {
    if needs(operation, values, at) { models[at].holds(point, item(values, at)) }
  }
}

// The values of the models' variables at these inputs.
spec fn point_of(box: [Interval], inputs: [Real]) -> Unknowns {
  opaque

  claim result.values.size == box.size
  claim every at in 0..box.size {
    result.values[at] == taylor.position(box[at], item(inputs, at))
  }

  side = box.last() else return Unknowns { values: [] }
  last = box.size - 1
  Unknowns {
    values: point_of(box[..last], inputs).values + [taylor.position(side, item(inputs, last))],
  }
}

fn Known.skip(edit self, take obstacle: Obstacle, digits: Digits) {
  claim if succeeds { @ranges.size == old @ranges.size + 1 }
  claim if succeeds {
    every formula: Formula, point: Unknowns, values: List<Real> {
      if (old self).is_right(formula, point, values) and old @ranges.size < formula.steps.size {
        @is_right(formula, point, values)
      }
    }
  }

  if not @is_point { @models.push(Model.constant(Interval.whole(0), 1, digits)) }
  @ranges.push(Interval.whole(0))
  @obstacles.push(obstacle)
  @gaps.push(none)
}

fn Known.advance(
  edit self,
  formula: Formula,
  operation: Operation,
  box: [Interval],
  digits: Digits,
  assumed: [Assumption],
) {
  proved require @ranges.size < formula.steps.size
    and identical(operation, formula.steps[@ranges.size].operation)
  claim if fails { identical(self, old self) }
  claim if succeeds { @ranges.size == old @ranges.size + 1 }
  claim if succeeds {
    every run: Run {
      point = point_of(box, run.inputs)
      if boxes.holds(box, run.inputs)
          and run.is_true_to(formula)
          and are_kept(assumed, run.exact)
          and (old self).is_right(formula, point, run.exact) {
        @is_right(formula, point, run.exact)
      }
    }
  }

  (plain, gap) = @range_and_gap(formula, operation, box, digits, assumed)
  var range = plain
  if not @is_point {
    model = next_model(operation, @models, @ranges, range, taylor.degree_for(box.size), digits)
    prove every run: Run {
      point = point_of(box, run.inputs)
      if boxes.holds(box, run.inputs)
          and run.is_true_to(formula)
          and are_kept(assumed, run.exact)
          and @is_right(formula, point, run.exact) {
        model.holds(point, answer_of(operation, run.inputs, run.exact))
      }
    } by {
      prove needed_models_hold(operation, @models, point_of(box, run.inputs), run.exact)
      prove operands_hold(operation, @ranges, run.exact)
    }

    range = range.intersect_or_keep(model.range())
    @models.push(model)
  }

  @ranges.push(forks.within_margins(assumed, @ranges.size, range))
  @obstacles.push(none)
  @gaps.push(gap)
}

fn Known.range_and_gap(
  self,
  formula: Formula,
  operation: Operation,
  box: [Interval],
  digits: Digits,
  assumed: [Assumption],
) -> (Interval, Interval?) {
  proved require @ranges.size < formula.steps.size
    and identical(operation, formula.steps[@ranges.size].operation)
  claim if succeeds and operation is :input(input) {
    input < box.size and identical(result.0, box[input])
  }

  claim if succeeds {
    every run: Run, point: Unknowns {
      if boxes.holds(box, run.inputs)
          and run.is_true_to(formula)
          and are_kept(assumed, run.exact)
          and @is_right(formula, point, run.exact) {
        flow.can_run(operation, @obstacles, run.exact)
          and result.0.holds(answer_of(operation, run.inputs, run.exact))
          and if result.1 is some(gap) { gap.holds(gap_of(operation, run.exact)) } else { true }
      }
    }
  } by {
    flow.truth_is_orderly(formula, run)
  }

  earlier = Flow { formula, world: :exact, ranges: @ranges, obstacles: @obstacles }
  range = earlier.next_range(operation, box, digits)
  match operation {
    :compare(Comparison { relation, left, right }) => {
      gap = @gap(left, right, digits)
      (as_assumed(assumed, @ranges.size, outcomes(relation, gap)), gap)
    }
    :choose(Choice { yes, no, .. }) if @obstacles[yes] is none and @obstacles[no] is none =>
      (range, @gap(yes, no, digits))
    else => (range, none)
  }
}

// Returns the range of one step less another, allowing for what they have in common.
fn Known.gap(self, left: Size, right: Size, digits: Digits) -> Interval {
  claim if succeeds {
    every formula: Formula, point: Unknowns, values: List<Real> {
      if @is_right(formula, point, values)
          and flow.is_clear(@obstacles, left)
          and flow.is_clear(@obstacles, right) {
        result.holds(values[left].sub(values[right]))
      }
    }
  }

  plain = difference(@ranges, left, right, digits)
  if @is_point {
    plain
  } else {
    plain.intersect_or_keep(@models[right].neg().add(@models[left]).range())
  }
}

// Returns a model of the next step, whose value is known to be in `range`.
fn next_model(
  operation: Operation,
  models: [Model],
  ranges: [Interval],
  range: Interval,
  degree: Size,
  digits: Digits,
) -> Model {
  claim if succeeds {
    every point: Unknowns, inputs: List<Real>, values: List<Real> {
      answer = answer_of(operation, inputs, values)
      is_placed = if operation is :input(input) {
        point.values.get(input) == taylor.position(range, answer)
      } else {
        true
      }

      if is_placed
          and needed_models_hold(operation, models, point, values)
          and operands_hold(operation, ranges, values)
          and range.holds(answer) {
        result.holds(point, answer)
      }
    }
  }

  model: Model? = match operation {
    :input(input) => Model.input(input, range, degree, digits)
    :constant(_) => none
    :unary(:negate, operand) => models[operand].neg()
    :unary(:abs, operand) if ranges[operand].low.sign() >= 0 => models[operand]
    :unary(:abs, operand) if ranges[operand].high.sign() <= 0 => models[operand].neg()
    :unary(:abs, _) => none
    :unary(:sqrt, operand) if ranges[operand].low.sign() >= 0 => models[operand].sqrt(range)
    :unary(:sqrt, _) => none
    :binary(:add, left, right) => models[left].add(models[right])
    :binary(:subtract, left, right) => models[right].neg().add(models[left])
    :binary(:multiply, left, right) => models[left].mul(models[right])
    :binary(:divide, left, right) => models[left].div(models[right], ranges[right])
    :compare(_) => none
    :choose(choice) => {
      (first, second) = arms(choice, ranges[choice.condition])
      if first == second { models[first] } else { none }
    }
  }

  // Over a wide box, a model may leave out more than the plain range does.
  if take model is some(found)
      and found.constant_term().width(digits).is_at_most(range.width(digits)) {
    return found
  }

  Model.constant(range, degree, digits)
}

// Returns the range of `part / sum`, where `sum` is `part + other` and isn't zero. That's how much
// a sum magnifies the relative error of its part.
pub fn weight(part: Interval, other: Interval, sum: Interval, digits: Digits) -> Interval {
  claim if succeeds {
    every x: Real, y: Real {
      if part.holds(x) and other.holds(y) and sum.holds(x.add(y)) { result.holds(x.div(x.add(y))) }
    }
  } by {
    if x != whole(0) { weights_agree(x, y) }
  }

  direct = part.div(sum, digits)
  if part.has_zero() { return direct }

  // 1 / (1 + other / part) is the same, and stays narrow over a wide range as it has `part` once.
  one = Interval.whole(1)
  inverse = one.add(other.div(part, digits), digits)
  if inverse.has_zero() { direct } else { direct.intersect_or_keep(one.div(inverse, digits)) }
}

proof fn weights_agree(x: Real, y: Real) {
  require x != whole(0), x.add(y) != whole(0)
  claim whole(1).div(whole(1).add(y.div(x))) == x.div(x.add(y))

  real.inverse_inverts(x)
  real.inverse_twice(x)
  real.distribute(x, y, x.inverse())
  real.inverse_of_product(x.add(y), x.inverse())
}
