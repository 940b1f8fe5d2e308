// Works out which steps may run for the inputs in a box, in truth or on the calculator.
//
// A named value comes before the branch that needs it. So every step is tried, and one that meets
// an obstacle is left without a range, as are those that need it. That only stands in the way of a
// bound if the step may run.
import ./formula { Formula, Operation }
import ./interval { Interval }
import ./number { Digits }
import ./ranges { Obstacle, World, arms }

// The steps so far, in one world. The range of a step that has an obstacle means nothing.
pub data Flow { formula: read Formula, world: World, ranges: [Interval], obstacles: [Obstacle?] }

// Returns the range of the next step's exact answer, or fails with an Obstacle.
pub fn Flow.next_range(self, operation: Operation, box: [Interval], digits: Digits) -> Interval {
  for operand in @needed_by(operation) {
    if @obstacles[operand] is some(obstacle) { fail obstacle }
  }

  ranges.next_range(operation, @ranges, box, @world, digits)
}

fn Flow.needed_by(self, operation: Operation) -> List<Size> {
  if operation is :choose(choice) and @obstacles[choice.condition] is none {
    (first, second) = arms(choice, @ranges[choice.condition])
    return [choice.condition, first, second]
  }

  operation.operands()
}

// Returns whether each step may run.
pub fn Flow.may_run(self) -> List<Bool> {
  steps = @formula.steps
  var may_run = List.filled(steps.size, false)
  may_run[steps.size - 1] = true
  for at in reverse 0..steps.size {
    if may_run[at] {
      for operand in @needed_by(steps[at].operation) { may_run[operand] = true }
    }
  }

  may_run
}

// Fails with the first Obstacle at a step that may run.
pub fn Flow.check(self) {
  for at, may_run in @may_run() {
    if may_run and @obstacles[at] is some(obstacle) { fail obstacle }
  }
}
