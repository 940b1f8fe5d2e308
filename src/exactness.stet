// Works out how many digits a step's answer can have. If the calculator keeps that many, the step
// doesn't round, as when it subtracts two nearby numbers or multiplies by ten.
import ./formula { Formula, Operation }
import ./interval { Interval }
import ./number { Digits, Number }

// A value of length n is a whole number that's within 10^n of zero, times a power of ten. So a
// number of three digits has length 3, and a power of ten has length 0.
pub type Length = Size

pub fn length_of(value: Number) -> Length {
  if value.is_zero() { return 0 }
  shortest = value.without_trailing_zeros()
  shortest.ceiling_order() - shortest.exponent
}

// What the calculator holds after each step so far.
pub data Registers {
  ranges: List<Interval> = [],
  lengths: List<Length> = [],
  is_constant: List<Bool> = [],
}

pub fn Registers.push(edit self, take range: Interval, length: Length, is_constant: Bool) {
  @lengths.push(if is_constant and range.is_point() { length_of(range.low) } else { length })
  @ranges.push(range)
  @is_constant.push(is_constant)
}

// Whether a step has one value over the formula's whole ranges. A box that's a single point doesn't
// make it so, since the search takes such a box to be typical of those around it.
pub fn Registers.gives_constant(self, formula: Formula, operation: Operation) -> Bool {
  if operation is :input(input) { return formula.inputs[input].range.is_point() }
  operation.operands().all(operand => @is_constant[operand])
}

// Returns a length for the step's answer before it's rounded, or none if it may have any.
pub fn Registers.answer_length(
  self,
  formula: Formula,
  operation: Operation,
  answer: Interval,
  digits: Digits,
) -> Length? {
  match operation {
    :input(input) => try formula.inputs[input].digits
    :constant(value) => length_of(value)
    :unary(:negate | :abs, operand) => @lengths[operand]
    :unary(:sqrt, _) => none
    :binary(:multiply, left, right) => @lengths[left] + @lengths[right]
    :binary(:divide, left, right) => {
      if not @is_constant[right] { return none }
      reciprocal = Interval.whole(1).div(@ranges[right], digits)
      if reciprocal.is_point() { @lengths[left] + length_of(reciprocal.low) } else { none }
    }
    :binary(:add | :subtract, left, right) => {
      if answer.is_zero() { return 0 }
      last_place = min(try @last_place(left), try @last_place(right))
      max(answer.magnitude().ceiling_order() - last_place, 0)
    }
  }
}

// Returns a power of ten that the step's value is always a multiple of. Near zero there's none.
fn Registers.last_place(self, step: Size) -> Int? {
  range = @ranges[step]
  if range.has_zero() { return none }
  range.least_magnitude().order() + 1 - max(@lengths[step], 1)
}
