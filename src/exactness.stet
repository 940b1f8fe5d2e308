// Works out how many digits a step's answer can have. If the calculator keeps that many, the step
// doesn't round, as when it subtracts two nearby numbers or multiplies by ten.
import ./flow { can_run, is_clear }
import ./formula { Formula, Operation }
import ./interval { Interval }
import ./machine { is_as_known }
import ./math/decimals { ends_by, has_length }
import ./math/real { Real, whole }
import ./meaning { answer_of, are_short_enough }
import ./number { Digits, Exponent, Number, max_exponent }
import ./ranges { Obstacle }

// A value of length n is a whole number that's within 10^n of zero, times a power of ten. So a
// number of three digits has length 3, and a power of ten has length 0.
pub type Length = Size

pub fn length_of(value: Number) -> Length {
  claim if succeeds { has_length(value.real(), result) }

  if value.is_zero() { return 0 }
  shortest = value.without_trailing_zeros()
  length = shortest.ceiling_order() - shortest.exponent
  length
}

// A last place of n says that a value is a multiple of 10^n. Unlike a length, it still limits the
// digits of a later sum when the value's range runs through zero.
pub spec fn ends_as_known(x: Real, last_place: Exponent?) -> Bool {
  if last_place is some(place) { ends_by(x, place) } else { true }
}

// What the calculator holds after each step so far.
pub data Registers {
  ranges: List<Interval> = [],
  lengths: List<Length> = [],
  last_places: List<Exponent?> = [],
  least_orders: List<Int?> = [],  // as in underflow.stet, or none if there are no exponents
  is_constant: List<Bool> = [],
  obstacles: List<Obstacle?> = [],  // nothing else is known of a step that has one
}

// Whether the registers are right about the first of these values.
pub spec fn Registers.hold(self, values: [Real]) -> Bool {
  @lengths.size == @ranges.size
    and @last_places.size == @ranges.size
    and @least_orders.size == @ranges.size
    and @obstacles.size == @ranges.size
    and @ranges.size <= values.size
    and every at in 0..@ranges.size {
      if @obstacles[at] is none {
        @ranges[at].holds(values[at])
          and has_length(values[at], @lengths[at])
          and ends_as_known(values[at], @last_places[at])
          and is_as_known(values[at], @least_orders[at])
      }
    }
}

pub inline spec fn Registers.know(self, values: [Real], step: Int) -> Bool {
  @hold(values) and is_clear(@obstacles, step)
}

// What the calculator holds after one step.
pub data Register {
  range: Interval,
  length: Length,
  last_place: Exponent?,
  least_order: Int?,
  is_constant: Bool,
}

pub spec fn Register.holds(self, x: Real) -> Bool {
  @range.holds(x)
    and has_length(x, @length)
    and ends_as_known(x, @last_place)
    and is_as_known(x, @least_order)
}

pub fn Register.new(
  take range: Interval,
  length: Length,
  last_place: Exponent?,
  least_order: Int?,
  is_constant: Bool,
) -> Register {
  claim if succeeds {
    every x: Real {
      if (old range).holds(x)
          and has_length(x, length)
          and ends_as_known(x, last_place)
          and is_as_known(x, least_order) {
        result.holds(x)
      }
    }
  }

  shortest = if is_constant and range.is_point() { length_of(range.low) } else { length }
  Register { range, length: shortest, last_place, least_order, is_constant }
}

pub fn Registers.push(edit self, take register: Register) {
  claim @ranges.size == old @ranges.size + 1, identical(@obstacles, old @obstacles + [none])
  claim every values: List<Real> {
    at = old @ranges.size
    if (old self).hold(values) and at < values.size and (old register).holds(values[at]) {
      @hold(values)
    }
  }

  Register { range, length, last_place, least_order, is_constant } = take register
  @ranges.push(range)
  @lengths.push(length)
  @last_places.push(last_place)
  @least_orders.push(least_order)
  @is_constant.push(is_constant)
  @obstacles.push(none)
}

pub fn Registers.skip(edit self, take obstacle: Obstacle) {
  claim @ranges.size == old @ranges.size + 1,
    identical(@obstacles, old @obstacles + [some(old obstacle)])
  claim every values: List<Real> {
    if (old self).hold(values) and old @ranges.size < values.size { @hold(values) }
  }

  @ranges.push(Interval.whole(0))
  @lengths.push(0)
  @last_places.push(none)
  @least_orders.push(none)
  @is_constant.push(false)
  @obstacles.push(obstacle)
}

// Returns the register of a value in `range` that's a copy of one of two steps.
pub fn Registers.either(self, first: Size, second: Size, take range: Interval) -> Register {
  claim every values: List<Real>, step: Size {
    if (step == first or step == second)
        and @know(values, step)
        and (old range).holds(values[step]) {
      result.holds(values[step])
    }
  } by {
    decimals.lengthen(values[step], @lengths[step], result.length)
    decimals.lower_least_order(values[step], @least_orders[step] else 0, result.least_order else 0)
  }

  least_order = match (@least_orders[first], @least_orders[second]) {
    (some(a), some(b)) => some(min(a, b))
    else => none
  }

  Register {
    range,
    length: max(@lengths[first], @lengths[second]),
    last_place: @shared_place(first, second),
    least_order,
    is_constant: first == second and @is_constant[first],
  }
}

// Whether a step has one value over the formula's whole ranges. A box that's a single point doesn't
// make it so, since the search takes such a box to be typical of those around it.
pub fn Registers.gives_constant(self, formula: Formula, operation: Operation) -> Bool {
  if operation is :input(input) { return formula.inputs[input].range.is_point() }
  operation.operands().all(operand => @is_constant[operand])
}

// Returns a length for the step's answer before it's rounded, or none if it may have any.
pub fn Registers.answer_length(
  self,
  formula: Formula,
  operation: Operation,
  answer: Interval,
  digits: Digits,
) -> Length? {
  claim if succeeds and result is some(length) {
    every inputs: List<Real>, values: List<Real> {
      if @hold(values)
          and can_run(operation, @obstacles, values)
          and are_short_enough(formula, inputs)
          and answer.holds(answer_of(operation, inputs, values)) {
        has_length(answer_of(operation, inputs, values), length)
      }
    }
  } by {
    length = result else 0
    if operation is :unary(_, x) { decimals.length_of_neg(values[x], length) }
    if operation is :binary(:multiply, x, y) {
      decimals.length_of_product(values[x], @lengths[x], values[y], @lengths[y])
    }
  }

  match operation {
    :input(input) => try formula.inputs[input].digits
    :constant(value) => length_of(value)
    :unary(:negate | :abs, operand) => @lengths[operand]
    :unary(:sqrt, _) | :compare(_) | :choose(_) => none
    :binary(:multiply, left, right) => @lengths[left] + @lengths[right]
    :binary(:divide, left, right) => @quotient_length(left, right, digits)
    :binary(:add | :subtract, left, right) => @sum_length(left, right, answer)
  }
}

fn Registers.quotient_length(self, left: Size, right: Size, digits: Digits) -> Length? {
  claim if succeeds and result is some(length) {
    every values: List<Real> {
      if @know(values, left) and @know(values, right) {
        has_length(values[left].div(values[right]), length)
      }
    }
  } by {
    length = result else 0
    decimals.length_of_product(
      values[left],
      @lengths[left],
      values[right].inverse(),
      length - @lengths[left],
    )
  }

  @lengths[left] + length_of(try @reciprocal(right, digits))
}

// Returns one over a constant, if that's a decimal.
fn Registers.reciprocal(self, step: Size, digits: Digits) -> Number? {
  claim if succeeds and result is some(inverse) {
    every values: List<Real> {
      if @know(values, step) { values[step].inverse() == inverse.real() }
    }
  }

  if not @is_constant[step] { return none }
  range = Interval.whole(1).div(@ranges[step], digits)
  if range.is_point() { range.low } else { none }
}

// This does for a difference too.
fn Registers.sum_length(self, left: Size, right: Size, answer: Interval) -> Length? {
  claim if succeeds and result is some(length) {
    every values: List<Real>, sum: Real {
      (x, y) = (meaning.item(values, left), meaning.item(values, right))
      if @know(values, left)
          and @know(values, right)
          and answer.holds(sum)
          and (sum == x.add(y) or sum == x.sub(y)) {
        has_length(sum, length)
      }
    }
  }

  proof decimals.length_of_zero(0)
  if answer.is_zero() { return 0 }
  last_place = try @shared_place(left, right)
  size = answer.magnitude()
  top = size.ceiling_order()
  prove every values: List<Real>, sum: Real {
    (x, y) = (meaning.item(values, left), meaning.item(values, right))
    if @know(values, left)
        and @know(values, right)
        and answer.holds(sum)
        and (sum == x.add(y) or sum == x.sub(y)) {
      has_length(sum, max(top - last_place, 0))
    }
  } by {
    real.within_by_size(sum, size.real())
    decimals.length_of_sum(values[left], values[right], last_place, top)
  }

  max(top - last_place, 0)
}

// Returns a last place for the step's answer before it's rounded, if its operands show one.
pub fn Registers.answer_place(self, operation: Operation, digits: Digits) -> Exponent? {
  claim if succeeds and result is some(place) {
    every inputs: List<Real>, values: List<Real> {
      if @hold(values) and can_run(operation, @obstacles, values) {
        ends_by(answer_of(operation, inputs, values), place)
      }
    }
  } by {
    last = result else 0
    if operation is :unary(_, x) { decimals.place_of_neg(values[x], last) }
    if operation is :binary(:add | :subtract, x, y) {
      decimals.place_of_sum(values[x], values[y], last)
    }

    if operation is :binary(:multiply | :divide, x, y) {
      first = @last_place(x) else 0
      factor = if operation is :binary(:divide, _, _) { values[y].inverse() } else { values[y] }
      decimals.place_of_product(values[x], first, factor, last - first)
    }
  }

  match operation {
    :input(_) | :constant(_) | :unary(:sqrt, _) | :compare(_) | :choose(_) => none
    :unary(:negate | :abs, operand) => @last_place(operand)
    :binary(:add | :subtract, left, right) => @shared_place(left, right)
    :binary(:multiply, left, right) =>
      Exponent.of((try @last_place(left)) + (try @last_place(right)))
    :binary(:divide, left, right) =>
      Exponent.of((try @last_place(left)) + last_place_of(try @reciprocal(right, digits)))
  }
}

fn last_place_of(value: Number) -> Exponent {
  claim if succeeds { ends_by(value.real(), result) }

  shortest = value.without_trailing_zeros()
  shortest.exponent
}

// Returns a last place that does for both steps.
fn Registers.shared_place(self, first: Size, second: Size) -> Exponent? {
  claim if result is some(place) {
    every values: List<Real>, step: Size {
      if (step == first or step == second) and @know(values, step) { ends_by(values[step], place) }
    }
  } by {
    decimals.ends_by_finer_place(values[step], @last_place(step) else 0, result else 0)
  }

  min(try @last_place(first), try @last_place(second))
}

// Returns the last place that a step has from its operands, or from its length if that says more.
fn Registers.last_place(self, step: Size) -> Exponent? {
  claim if result is some(place) {
    every values: List<Real> {
      if @know(values, step) { ends_by(values[step], place) }
    }
  } by {
    last = result else 0
    if result != @last_places[step] and not @ranges[step].is_zero() {
      decimals.short_number_ends_by(values[step], max(@lengths[step], 1), last)
    }
  }

  (range, carried) = (@ranges[step], @last_places[step])
  if range.is_zero() { return max_exponent }
  if range.has_zero() { return carried }
  by_length =
    Exponent.of(range.least_magnitude().order() + 1 - max(@lengths[step], 1)) else return carried
  if carried is some(place) { max(place, by_length) } else { by_length }
}
