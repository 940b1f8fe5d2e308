// Works out which steps may run for the inputs in a box, in truth or on the calculator.
//
// A named value comes before the branch that needs it. So every step is tried, and one that meets
// an obstacle is left without a range, as are those that need it. That only stands in the way of a
// bound if the step may run.
import ./boxes
import ./formula { Choice, Formula, Operation }
import ./interval { Interval }
import ./machine { Machine }
import ./math/real { Real, whole }
import ./meaning { Run, answer_of, divides_by_zero, is_defined, item, needs, outcome_of, runs }
import ./number { Digits, Number, OutOfRange }
import ./ranges { Obstacle, World }

part proofs/flow

// The steps so far, in one world. The range of a step that has an obstacle means nothing.
pub data Flow { formula: read Formula, world: World, ranges: [Interval], obstacles: [Obstacle?] }

// Whether each step that has no obstacle has its value in its range.
pub spec fn all_hold(
  formula: Formula,
  ranges: [Interval],
  obstacles: [Obstacle?],
  values: [Real],
) -> Bool {
  values.size == formula.steps.size
    and ranges.size <= values.size
    and obstacles.size == ranges.size
    and every at in 0..ranges.size {
      if obstacles[at] is none {
        ranges[at].holds(values[at]) and not divides_by_zero(formula.steps[at].operation, values)
      }
    }
}

pub inline spec fn Flow.holds(self, values: [Real]) -> Bool {
  all_hold(@formula, @ranges, @obstacles, values) and is_orderly(@formula, values)
}

pub inline spec fn is_clear(obstacles: [Obstacle?], step: Int) -> Bool {
  0 <= step and step < obstacles.size and obstacles[step] is none
}

// Whether an operation has all that it needs, and doesn't divide by zero.
pub spec fn can_run(operation: Operation, obstacles: [Obstacle?], values: [Real]) -> Bool {
  not divides_by_zero(operation, values) and match operation {
    :input(_) | :constant(_) => true
    :unary(_, x) => is_clear(obstacles, x)
    :binary(_, x, y) => is_clear(obstacles, x) and is_clear(obstacles, y)
    :compare(comparison) =>
      is_clear(obstacles, comparison.left) and is_clear(obstacles, comparison.right)
    :choose(choice) => is_clear(obstacles, choice.condition)
      and is_clear(obstacles, meaning.chosen_arm(choice, values))
  }
}

// Returns the range of the next step's exact answer, or fails with an Obstacle.
//
// A later comparison may keep a root from running on negative numbers. So that its arm has a range
// on both sides of the comparison, their roots count as zero, and `check` looks at the hazard.
pub fn Flow.next_range(self, operation: Operation, box: [Interval], digits: Digits) -> Interval {
  claim if succeeds and operation is :input(input) {
    input < box.size and identical(result, box[input])
  }

  claim if succeeds {
    every inputs: List<Real>, values: List<Real> {
      if boxes.holds(box, inputs) and @holds(values) {
        can_run(operation, @obstacles, values)
          and result.holds(answer_of(operation, inputs, values))
      }
    }
  } by {
    prove every step in 0..values.size {
      if needs(operation, values, step) { is_clear(@obstacles, step) }
    }

    prove ranges.operands_hold(operation, @ranges, values)
    if operation is :unary(:sqrt, square) {
      real.sqrt_of_negative(values[square])
      real.sqrt_of_negative(whole(0))
    }
  }

  needed = @needed_by(operation, none)
  for at, operand in needed {
    invariant every done in 0..at { is_clear(@obstacles, needed[done]) }

    if @obstacles[operand] is some(obstacle) { fail obstacle }
  }

  match operation {
    :unary(:sqrt, square) if @ranges[square].low.sign() < 0 and @formula.has_branch() =>
      @ranges[square].at_least(Number(0)).sqrt(digits)
    :choose(Choice { condition, yes, no }) if @is_open(condition) =>
      @range_given(yes, condition, true).hull(@range_given(no, condition, false))
    else => ranges.next_range(operation, @ranges, box, @world, digits)
  }
}

// Calls `advance` for the step at `at`, and returns any obstacle for which that step has to be
// skipped. Without a branch every step runs, so then this fails with the obstacle instead.
pub inline fn try_step(
  formula: Formula,
  at: Size,
  world: World,
  advance: fn() fails Obstacle | OutOfRange,
) -> Obstacle? {
  advance() catch e {
    obstacle = match e {
      Obstacle(met) => met
      OutOfRange(_) => ranges.out_of_range(at, world)
    }

    if not formula.has_branch() { fail obstacle }
    return obstacle
  }

  none
}

// Whether a comparison may go either way.
pub fn Flow.is_open(self, condition: Size) -> Bool {
  @may_go(condition, true, none) and @may_go(condition, false, none)
}

// Whether a comparison may hold, or may fail to. If `negative` is a step, this only counts the
// inputs that make it negative.
fn Flow.may_go(self, condition: Size, holds: Bool, negative: Size?) -> Bool {
  claim every values: List<Real> {
    if @counts(values, negative) and goes(values, condition, holds) { result }
  }

  if negative is some(step) and @range_given(step, condition, holds).low.sign() >= 0 {
    return false
  }

  if @obstacles[condition] is not none { return true }
  if holds { not @ranges[condition].is_zero() } else { @ranges[condition].has_zero() }
}

// Returns a step's range, given whether a comparison holds.
fn Flow.range_given(self, step: Size, condition: Size, holds: Bool) -> Interval {
  claim every values: List<Real> {
    if @holds(values) and is_clear(@obstacles, step) and goes(values, condition, holds) {
      result.holds(values[step])
    }
  } by {
    step_is_orderly(@formula, values, condition)
    step_is_orderly(@formula, values, step)
  }

  :compare(comparison) =
    @formula.steps[condition].operation else panic("a condition is a comparison")
  (lesser, greater) = comparison.sides_in_order(holds)
  range = @ranges[step]
  if @obstacles[lesser] is not none or @obstacles[greater] is not none { return range }
  if step == greater { return range.at_least(@ranges[lesser].low) }
  if step == lesser { return range.at_most(@ranges[greater].high) }
  is_never_negative = match @formula.steps[step].operation {
    :binary(:subtract, left, right) => left == greater and right == lesser
    :unary(:negate, operand) => operand == lesser and @ranges[greater].high.sign() <= 0
    else => false
  }

  if is_never_negative { range.at_least(Number(0)) } else { range }
}

fn Flow.needed_by(self, operation: Operation, negative: Size?) -> List<Size> {
  claim every values: List<Real>, step: Size {
    if @counts(values, negative) and needs(operation, values, step) { result.has(step) }
  }

  :choose(Choice { condition, yes, no }) = operation else return operation.operands()
  var needed: List<Size> = [condition]
  if @may_go(condition, true, negative) { needed.push(yes) }
  if @may_go(condition, false, negative) { needed.push(no) }
  needed
}

// Returns whether each step may run. `negative` is as for `may_go`.
pub fn Flow.may_run(self, negative: Size? = none) -> List<Bool> {
  claim result.size == @formula.steps.size
  claim every values: List<Real>, step: Size {
    if step < result.size and @counts(values, negative) and runs(@formula, values, step) {
      result[step]
    }
  } by {
    unfold runs(@formula, values, step)
  }

  steps = @formula.steps
  var may_run = List.filled(steps.size, false)
  may_run[steps.size - 1] = true
  for at in reverse 0..steps.size {
    invariant may_run.size == steps.size and may_run[steps.size - 1]
    invariant every values: List<Real> {
      if @counts(values, negative) { marks_needs_from(@formula, values, may_run, at) }
    }

    spec before = may_run
    if may_run[at] {
      mark(edit may_run, @needed_by(steps[at].operation, negative))
    }

    prove every values: List<Real> {
      if @counts(values, negative) { marks_needs_from(@formula, values, may_run, at) }
    } by {
      unfold runs(@formula, values, at)
      prove if runs(@formula, values, at) { before[at] }
    }
  }

  may_run
}

fn mark(edit marks: List<Bool>, steps: [Size]) {
  claim marks.size == (old marks).size
  claim every at in 0..marks.size { marks[at] == ((old marks)[at] or steps.has(at)) }

  for step in steps { marks[step] = true }
}

// Fails with the first Obstacle at a step that may run.
pub fn Flow.check(self, digits: Digits) {
  claim if succeeds {
    every values: List<Real> {
      if @holds(values) {
        every at in 0..@formula.steps.size { @is_safe_at(values, at) }
      }
    }
  }

  for at, may_run in @may_run() {
    invariant every values: List<Real> {
      if @holds(values) {
        every done in 0..at { @is_safe_at(values, done) }
      }
    }

    if may_run { @check_step(at, digits) }
  }
}

pub inline spec fn Flow.is_safe_at(self, values: [Real], at: Int) -> Bool {
  not runs(@formula, values, at)
    or is_clear(@obstacles, at)
      and at < @formula.steps.size
      and is_defined(@formula.steps[at].operation, values)
}

fn Flow.check_step(self, at: Size, digits: Digits) {
  claim if succeeds {
    every values: List<Real> {
      if @holds(values) { @is_safe_at(values, at) }
    }
  }

  if @obstacles[at] is some(obstacle) { fail obstacle }
  :unary(:sqrt, square) = @formula.steps[at].operation else return
  if @obstacles[square] is not none { panic("a root has its operand's obstacle") }
  if @ranges[square].low.sign() < 0 and @may_run(square)[at] {
    fail ranges.negative_root(at, @world, @ranges[square], digits)
  }
}
