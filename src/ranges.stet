// The range of each step of a formula, when its inputs range over a box.
import ./boxes { InputBox }
import ./formula { Formula, Operation }
import ./interval { Interval }
import ./math/real { whole }
import ./number { Digits, Number, OutOfRange }
import ./taylor { Model }

// Whether a value is the formula's own, or what the calculator gets for it.
pub type World = exact | computed

pub type Hazard = zero_divisor | negative_root | zero_result | out_of_range

// What couldn't be ruled out at a step, so that a box has no bound. `spread` is the width of the
// range that's at fault, which shows whether a narrower box comes closer to ruling it out.
pub data Obstacle { hazard: Hazard, step: Size, world: World, spread: Number }

pub fn whole_box(formula: Formula) -> InputBox { formula.inputs.map(input => input.range) }

// Returns the range of the next step's exact answer, given the ranges of the steps before it.
pub fn next_range(
  operation: Operation,
  earlier: [Interval],
  box: [Interval],
  world: World,
  digits: Digits,
) -> Interval {
  claim if succeeds and operation is :binary(:divide, _, divisor) {
    not earlier[divisor].holds(whole(0))
  }

  claim if succeeds and operation is :unary(:sqrt, square) { earlier[square].low.value() >= 0 }

  step = earlier.size
  match operation {
    :input(input) => box[input]
    :constant(value) => Interval.point(value)
    :unary(:negate, operand) => earlier[operand].neg()
    :unary(:abs, operand) => earlier[operand].abs()
    :unary(:sqrt, operand) => {
      square = earlier[operand]
      if square.low.sign() < 0 {
        fail Obstacle { hazard: :negative_root, step, world, spread: square.width(digits) }
      }

      square.sqrt(digits)
    }
    :binary(:add, left, right) => earlier[left].add(earlier[right], digits)
    :binary(:subtract, left, right) => earlier[left].sub(earlier[right], digits)
    :binary(:multiply, left, right) if left == right => earlier[left].square(digits)
    :binary(:multiply, left, right) => earlier[left].mul(earlier[right], digits)
    :binary(:divide, left, right) => {
      divisor = earlier[right]
      if divisor.has_zero() {
        fail Obstacle { hazard: :zero_divisor, step, world, spread: divisor.width(digits) }
      }

      earlier[left].div(divisor, digits)
    }
  }
}

pub fn out_of_range(step: Size, world: World) -> Obstacle {
  Obstacle { hazard: :out_of_range, step, world, spread: Number(0) }
}

pub fn zero_result(step: Size, range: Interval, digits: Digits) -> Obstacle {
  Obstacle { hazard: :zero_result, step, world: :exact, spread: range.width(digits) }
}

// Returns a range for the true value of each step, or fails with an Obstacle.
pub fn exact_ranges(formula: Formula, box: [Interval], digits: Digits) -> List<Interval> {
  var ranges = List<Interval>(), models = List<Model>()
  is_point = box.all(side => side.is_point())
  for at, step in formula.steps {
    {
      var range = next_range(step.operation, ranges, box, :exact, digits)
      if not is_point {
        model =
          next_model(step.operation, models, ranges, range, taylor.degree_for(box.size), digits)
        range = range.intersect(model.range())
        models.push(model)
      }

      ranges.push(range)
    } catch OutOfRange {} {
      fail out_of_range(at, :exact)
    }
  }

  ranges
}

// Returns a model of the next step, whose value is known to be in `range`.
fn next_model(
  operation: Operation,
  models: [Model],
  ranges: [Interval],
  range: Interval,
  degree: Size,
  digits: Digits,
) -> Model {
  model: Model? = match operation {
    :input(input) => Model.input(input, range, degree, digits)
    :constant(_) => none
    :unary(:negate, operand) => models[operand].neg()
    :unary(:abs, operand) if ranges[operand].low.sign() >= 0 => models[operand]
    :unary(:abs, operand) if ranges[operand].high.sign() <= 0 => models[operand].neg()
    :unary(:abs, _) => none
    :unary(:sqrt, operand) => models[operand].sqrt(range)
    :binary(:add, left, right) => models[left].add(models[right])
    :binary(:subtract, left, right) => models[right].neg().add(models[left])
    :binary(:multiply, left, right) => models[left].mul(models[right])
    :binary(:divide, left, right) => models[left].div(models[right], ranges[right])
  }

  // Over a wide box, a model may leave out more than the plain range does.
  if take model is some(found)
      and found.constant_term().width(digits).is_at_most(range.width(digits)) {
    return found
  }

  Model.constant(range, degree, digits)
}

// Returns the range of `part / sum`, where `sum` is `part + other` and isn't zero. That's how much
// a sum magnifies the relative error of its part.
pub fn weight(part: Interval, other: Interval, sum: Interval, digits: Digits) -> Interval {
  direct = part.div(sum, digits)
  if part.has_zero() { return direct }

  // 1 / (1 + other / part) is the same, and stays narrow over a wide range as it has `part` once.
  one = Interval.whole(1)
  inverse = one.add(other.div(part, digits), digits)
  if inverse.has_zero() { direct } else { direct.intersect(one.div(inverse, digits)) }
}
