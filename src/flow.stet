// Works out which steps may run for the inputs in a box, in truth or on the calculator.
//
// A named value comes before the branch that needs it. So every step is tried, and one that meets
// an obstacle is left without a range, as are those that need it. That only stands in the way of a
// bound if the step may run.
import ./formula { Choice, Formula, Operation }
import ./interval { Interval }
import ./number { Digits, Number }
import ./ranges { Obstacle, World }

// The steps so far, in one world. The range of a step that has an obstacle means nothing.
pub data Flow { formula: read Formula, world: World, ranges: [Interval], obstacles: [Obstacle?] }

// Returns the range of the next step's exact answer, or fails with an Obstacle.
//
// A later comparison may keep a root from running on negative numbers. So that its arm has a range
// on both sides of the comparison, their roots count as zero, and `check` looks at the hazard.
pub fn Flow.next_range(self, operation: Operation, box: [Interval], digits: Digits) -> Interval {
  for operand in @needed_by(operation, none) {
    if @obstacles[operand] is some(obstacle) { fail obstacle }
  }

  match operation {
    :unary(:sqrt, square) if @ranges[square].low.sign() < 0 and @formula.has_branch() =>
      @ranges[square].at_least(Number(0)).sqrt(digits)
    :choose(Choice { condition, yes, no }) if @is_open(condition) =>
      @range_given(yes, condition, true).hull(@range_given(no, condition, false))
    else => ranges.next_range(operation, @ranges, box, @world, digits)
  }
}

// Whether a comparison may go either way.
fn Flow.is_open(self, condition: Size) -> Bool {
  @may_go(condition, true, none) and @may_go(condition, false, none)
}

// Whether a comparison may hold, or may fail to. If `negative` is a step, this only counts the
// inputs that make it negative.
fn Flow.may_go(self, condition: Size, holds: Bool, negative: Size?) -> Bool {
  if negative is some(step) and @range_given(step, condition, holds).low.sign() >= 0 {
    return false
  }

  if @obstacles[condition] is not none { return true }
  if holds { not @ranges[condition].is_zero() } else { @ranges[condition].has_zero() }
}

// Returns a step's range, given whether a comparison holds.
fn Flow.range_given(self, step: Size, condition: Size, holds: Bool) -> Interval {
  :compare(comparison) =
    @formula.steps[condition].operation else panic("a condition is a comparison")
  (lesser, greater) = comparison.sides_in_order(holds)
  range = @ranges[step]
  if @obstacles[lesser] is not none or @obstacles[greater] is not none { return range }
  if step == greater { return range.at_least(@ranges[lesser].low) }
  if step == lesser { return range.at_most(@ranges[greater].high) }
  is_never_negative = match @formula.steps[step].operation {
    :binary(:subtract, left, right) => left == greater and right == lesser
    :unary(:negate, operand) => operand == lesser and @ranges[greater].high.sign() <= 0
    else => false
  }

  if is_never_negative { range.at_least(Number(0)) } else { range }
}

fn Flow.needed_by(self, operation: Operation, negative: Size?) -> List<Size> {
  :choose(Choice { condition, yes, no }) = operation else return operation.operands()
  var needed: List<Size> = [condition]
  if @may_go(condition, true, negative) { needed.push(yes) }
  if @may_go(condition, false, negative) { needed.push(no) }
  needed
}

// Returns whether each step may run. `negative` is as for `may_go`.
pub fn Flow.may_run(self, negative: Size? = none) -> List<Bool> {
  steps = @formula.steps
  var may_run = List.filled(steps.size, false)
  may_run[steps.size - 1] = true
  for at in reverse 0..steps.size {
    if may_run[at] {
      for operand in @needed_by(steps[at].operation, negative) { may_run[operand] = true }
    }
  }

  may_run
}

// Fails with the first Obstacle at a step that may run.
pub fn Flow.check(self, digits: Digits) {
  for at, may_run in @may_run() {
    if may_run { @check_step(at, digits) }
  }
}

fn Flow.check_step(self, at: Size, digits: Digits) {
  if @obstacles[at] is some(obstacle) { fail obstacle }
  :unary(:sqrt, square) = @formula.steps[at].operation else return
  if @ranges[square].low.sign() < 0 and @may_run(square)[at] {
    fail ranges.negative_root(at, @world, @ranges[square], digits)
  }
}

// A box is only split into cases on this many comparisons, since each doubles the work.
pub const max_assumptions = 3

// One case of a box is the inputs at which some comparisons go a given way.
pub data Assumption { condition: Size, holds: Bool }

// Returns the comparisons at which a value jumps between two arms that are apart, as a sign does
// between -1 and 1. A range for both has all that's between them, however the box is cut, so such a
// box is better taken in two cases.
pub fn Flow.jumps(self) -> List<Size> {
  var found = List<Size>()
  if not @formula.has_branch() { return found }
  for at, may_run in @may_run() {
    :choose(Choice { condition, yes, no }) = @formula.steps[at].operation else continue
    if not may_run or @obstacles[at] is not none or not @is_open(condition) { continue }
    if @ranges[yes].is_apart_from(@ranges[no]) { found.push(condition) }
  }

  found
}

// Returns a comparison's range in one case of a box, given its range in all of the box.
pub fn as_assumed(assumed: [Assumption], condition: Size, take range: Interval) -> Interval {
  if not range.is_point()
      and assumed.first_where(each => each.condition == condition) is some(found) {
    return Interval.whole(if found.holds { 1 } else { 0 })
  }

  range
}
