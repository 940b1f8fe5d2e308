// Finds the subtractions that magnify error. A sum of numbers with opposite signs counts as one.
//
// When a difference is n times smaller than its operands, their relative errors grow n times. This
// is a diagnosis and not a bound: it reports the worst case that a search came across.
import ./bounds { bound_error, error_in }
import ./boxes { InputBox, Spot }
import ./formula { Formula, Input }
import ./goal { Goal }
import ./interval { Interval }
import ./machine { Machine }
import ./number { Digits, Number, greater }
import ./ranges { Obstacle, Truth }
import ./search { Effort, Finding, Search }
import ./survey { place_of, surveys }

// `factor` is none if the operands cancel completely. `box` has a range for each of `inputs`.
pub data Cancellation { step: Size, factor: Number?, inputs: List<Input>, box: InputBox }

// A subtraction that magnifies error no more than this isn't reported.
const harmless_factor = 2

// Returns them with the worst first.
pub fn cancellations(formula: Formula, machine: Machine, effort: Effort) -> List<Cancellation> {
  var found = List<Cancellation>()
  always_runs = formula.always_runs()
  for at, step in formula.steps {
    if step.operation is not :binary(:add | :subtract, _, _) { continue }
    subject = Subject(formula, at, if always_runs[at] { :always } else { :in_arm }, machine)
    cancellation = worst_cancellation(subject, at, effort) else continue
    if subject.may_carry_error(effort) { found.push(cancellation) }
  }

  found.sort_with((a, b) => match (a.factor, b.factor) {
    (_, none) => false
    (none, some(_)) => true
    (some(first), some(second)) => second.is_below(first)
  })

  found
}

type Runs = always | in_arm

// A subtraction, in as much of the formula as bears on it. Only its own methods ask when it runs.
data Subject { formula: Formula, step: Size, runs: Runs, machine: Machine }

// One that always runs only needs the steps that lead to it. One in an arm has the whole formula,
// whose later steps decide where it runs.
fn Subject.new(formula: Formula, step: Size, runs: Runs, machine: Machine) -> Subject {
  match runs {
    :always => {
      part = formula.leading_to(step)
      Subject { step: part.steps.size - 1, formula: part, runs, machine }
    }
    :in_arm => Subject { formula, step, runs, machine }
  }
}

// Returns the true ranges in those cases of the box where the subtraction may run.
fn Subject.truths_in(self, box: InputBox, digits: Digits) -> List<Truth> {
  match @runs {
    :always => ranges.truths(@formula, box, digits)
    :in_arm => surveys(@formula, box, @machine, digits)
      .filter(
        case => case.truth_runs[@step]
          or case.calculator_runs[@step] and case.truth.obstacles[@step] is none
      )
      .map(case => case.truth)
  }
}

// Whether an operand may be inexact where the subtraction runs. Subtracting exact values is
// harmless, however much cancels.
fn Subject.may_carry_error(self, effort: Effort) -> Bool {
  Subject { formula, step, runs, machine } = self
  match runs {
    :always => formula.steps[step].operation.operands()
      .any(operand => not is_exact(formula, operand, machine, effort))
    :in_arm => {
      whole = ranges.whole_box(formula)
      place_of(:inexact_operand, step, whole, formula, machine, effort) is not none
    }
  }
}

fn is_exact(formula: Formula, step: Size, machine: Machine, effort: Effort) -> Bool {
  part = formula.leading_to(step)

  // One point shows that most values are rounded, and saves a search.
  middle = boxes.point_in(ranges.whole_box(part), :middle)
  error = error_in(middle, part, machine, :absolute, effort) catch Obstacle(_) { return false }
  no_error = Goal.at_most(:absolute, Number(0))
  error.is_zero() and bound_error(part, machine, :absolute, no_error, effort).proves(no_error)
}

fn worst_cancellation(subject: Subject, step: Size, effort: Effort) -> Cancellation? {
  seen = worst_seen(subject, effort)
  factor: Number? = match seen.outcome {
    :bounded(factor) if Number(harmless_factor).is_below(factor) => factor
    :blocked(obstacle) if obstacle.hazard == :zero_result => none
    :bounded(_) | :blocked(_) => return none
  }

  Cancellation { step, factor, inputs: subject.formula.inputs, box: seen.box }
}

// If both operands are zero all along a line, as in t*x - t*c where t = x - z, a search spends all
// its boxes there. With just one input free that's only a point, so those searches are tried next.
fn worst_seen(subject: Subject, effort: Effort) -> Finding {
  whole = ranges.whole_box(subject.formula)
  found = search_in(whole, subject, effort)
  var worst = found.sample
  if not found.ran_out_of_boxes or whole.size < 2 { return worst }
  for spot in Spot.all {
    var point = boxes.point_in(whole, spot)
    for side, range in whole {
      if worst.outcome is :blocked(_) { return worst }
      along = search_in(boxes.with_side(point, side, range), subject, effort).sample
      point = boxes.point_in(along.box, :middle)
      worst = search.worse_of(worst, along)
    }
  }

  worst
}

fn search_in(whole: InputBox, subject: Subject, effort: Effort) -> Search {
  options = search.Options { max_boxes: effort.max_boxes, negligible: Number(harmless_factor) }
  search.maximize(whole, options, box => magnification(subject, box, effort.digits))
}

// Returns how many times larger an operand of the step can be than its result, where it may run.
fn magnification(subject: Subject, box: InputBox, digits: Digits) -> Number {
  var most = Number(0)
  for truth in subject.truths_in(box, digits) {
    most = greater(most, factor_in(truth, subject, box, digits))
  }

  most
}

fn factor_in(truth: Truth, subject: Subject, box: InputBox, digits: Digits) -> Number {
  Subject { formula, step, .. } = subject
  :binary(operator, left, right) = formula.steps[step].operation else panic("the step is a sum")
  if truth.obstacles[step] is some(obstacle) { fail obstacle }
  values = truth.ranges
  (a, sum) = (values[left], values[step])
  b = if operator == :subtract { values[right].neg() } else { values[right] }
  if a.mul(b, 1).low.sign() >= 0 { return Number(1) }
  if sum.has_zero() {
    if a.has_zero() and b.has_zero() and is_sliver(formula, box) { return Number(1) }
    fail ranges.zero_result(step, sum, digits)
  }

  greater(
    ranges.weight(a, b, sum, digits).magnitude(),
    ranges.weight(b, a, sum, digits).magnitude(),
  )
}

// A sliver is this many powers of ten narrower than anything that it's compared with.
const sliver_digits = 15

// In x - x*x*x/6, the difference only vanishes because its operands do. No box around such a zero
// can show that, so the search passes over one that's a mere sliver.
//
// An input whose whole range is thin doesn't make it one, or the other ranges would go unsearched.
fn is_sliver(formula: Formula, box: InputBox) -> Bool {
  finest = finest_order(formula)
  for at, side in box {
    if is_thin(side, finest) and is_small_part(side, formula.inputs[at].range) { return true }
  }

  box.all(side => is_thin(side, finest))
}

// A range that has zero gives no size to go by, so it's compared with 10^finest.
fn is_thin(side: Interval, finest: Int) -> Bool {
  if boxes.cut_point(side) is none { return true }
  yardstick = if side.has_zero() { finest } else { side.magnitude().order() }
  side.width(1).ceiling_order() <= yardstick - sliver_digits
}

// A side that's this many powers of ten narrower than its input's range is as small as about ten
// halvings make it, so the search is closing in on something there. This can't be much larger,
// since a range whose ends already agree to 15 digits is only cut until they agree to 20.
const small_part_digits = 3

fn is_small_part(side: Interval, whole: Interval) -> Bool {
  not side.is_point() and side.width(1).order() + small_part_digits <= whole.width(1).order()
}

// The least power of ten that the formula's numbers suggest for an input. A large one counts as
// its reciprocal, as in x - 1e9*x*x, unless it's just the far end of a range.
fn finest_order(formula: Formula) -> Int {
  var finest = 0
  for step in formula.steps {
    if step.operation is :constant(value) { finest = min(finest, -order_of(value).abs()) }
  }

  for input in formula.inputs {
    finest = min(finest, -order_of(input.range.least_magnitude()).abs())
    for end in [input.range.low, input.range.high] { finest = min(finest, order_of(end)) }
  }

  finest
}

fn order_of(value: Number) -> Int {
  if value.is_zero() { 0 } else { value.order() }
}
