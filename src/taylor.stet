// Taylor models, which keep track of how a value depends on the inputs.
//
// Plain intervals forget that, so they can't tell that sqrt(x + 1) - sqrt(x) is positive unless x's
// range is narrower than 1. Yet formulas that cancel are the ones that this program is for.
//
// A model is a polynomial in one variable for each input, which runs from -1 to 1 across the box.
// Its coefficients are intervals: at each point of the box, some choice of them gives the true
// value. Whatever doesn't fit in the polynomial widens its constant.
import ./interval { Interval }
import ./number { Digits, Number }

// The variables that are multiplied together, in order, with a repeat for each power.
type Monomial = List<Size>

// The terms of one degree.
type Layer = Map<Monomial, Interval>

// There's a layer for each degree from 0 to the model's own.
pub type Model { layers: List<Layer>, digits: Digits } where layers.size >= 2

// Higher degrees follow a value more closely, but their terms multiply with the number of inputs.
pub table degree_for(input_count: Int) -> Size {
  0..=1 => 8
  2     => 5
  3     => 4
  4     => 3
  5..=8 => 2
  else  => 1
}

pub fn Model.constant(take range: Interval, degree: Size, digits: Digits) -> Model {
  var model = Model { layers: List.filled(degree + 1, Layer()), digits }
  model.add_term([], range)
  model
}

pub fn Model.input(input: Size, range: Interval, degree: Size, digits: Digits) -> Model {
  half = Interval.point(Number(5, -1))
  (low, high) = (Interval.point(range.low), Interval.point(range.high))
  var model = Model.constant(high.add(low, digits).mul(half, digits), degree, digits)
  model.add_term([input], high.sub(low, digits).mul(half, digits))
  model
}

fn Model.degree(self) -> Size { @layers.size - 1 }

fn Model.like(self, take constant: Interval) -> Model {
  Model.constant(constant, @degree(), @digits)
}

fn Model.add_term(edit self, take monomial: Monomial, take coefficient: Interval) {
  if coefficient.is_zero() { return }
  digits = @digits
  edit sum = @layers[monomial.size].get_or_insert(monomial, Interval.whole(0))
  sum = sum.add(coefficient, digits)
}

// The value at the middle of the box, widened by all that the polynomial leaves out.
pub fn Model.constant_term(self) -> Interval { @layer_range(0) }

pub fn Model.range(self) -> Interval {
  var range = Interval.whole(0)
  for degree in 0..@layers.size { range = range.add(@layer_range(degree), @digits) }
  range
}

fn Model.layer_range(self, degree: Size) -> Interval {
  var range = Interval.whole(0)
  for monomial, coefficient in @layers[degree] {
    term = if degree == 0 {
      coefficient
    } else if is_square(monomial) {
      coefficient.hull(Interval.whole(0))
    } else {
      Interval.plus_or_minus(coefficient.magnitude())
    }

    range = range.add(term, @digits)
  }

  range
}

fn is_square(monomial: Monomial) -> Bool {
  monomial.chunks(2).all(pair => pair.size == 2 and pair[0] == pair[1])
}

pub fn Model.neg(take self) -> Model {
  for edit layer in @layers {
    for _, edit coefficient in layer { coefficient = coefficient.neg() }
  }

  self
}

pub fn Model.add(take self, other: Model) -> Model {
  for layer in other.layers {
    for monomial, coefficient in layer { @add_term(monomial, coefficient) }
  }

  self
}

pub fn Model.mul(self, other: Model) -> Model {
  var product = @like(Interval.whole(0))
  product.add_product(self, other)
  product
}

fn Model.add_product(edit self, left: Model, right: Model) {
  // The range of the layers of `right` that would take the product past the model's degree.
  var beyond = Interval.whole(0)
  for degree, layer in left.layers {
    room = @degree() - degree
    for monomial, coefficient in layer {
      for other_layer in right.layers[..=room] {
        for other, factor in other_layer {
          @add_term((monomial + other).sorted(), coefficient.mul(factor, @digits))
        }
      }
    }

    @add_term([], left.layer_range(degree).mul(beyond, @digits))
    beyond = beyond.add(right.layer_range(room), @digits)
  }
}

// Returns roughly one layer over a number. This only guides a division or a root, each of which
// then accounts for all that's left over, so it needn't be a bound.
fn Model.estimate(self, degree: Size, divisor: Number) -> Model {
  var estimate = @like(Interval.whole(0))
  for monomial, coefficient in @layers[degree] {
    estimate.add_term(
      monomial,
      Interval.point(coefficient.middle(@digits).div(divisor, @digits, :floor)),
    )
  }

  estimate
}

// This is long division, a degree at a time. `range` is the divisor's, and mustn't have zero.
// Returns none if the divisor's model is too rough to divide by.
pub fn Model.div(self, divisor: Model, range: Interval) -> Model? {
  leading = divisor.constant_term().middle(@digits)
  if leading.is_zero() { return none }

  // `left_over` is always self - quotient * divisor.
  var quotient = @like(Interval.whole(0)), left_over = self
  for degree in 0..@layers.size {
    next = left_over.estimate(degree, leading)
    left_over.add_product(next.neg(), divisor)
    quotient = quotient.add(next)
  }

  quotient.add_term([], left_over.range().div(range, @digits))
  quotient
}

// `range` is the true root's. Returns none if the root comes too close to zero to be followed.
pub fn Model.sqrt(self, range: Interval) -> Model? {
  leading = @constant_term().middle(@digits)
  if leading.sign() <= 0 { return none }
  first = leading.sqrt(@digits, :floor)

  // `left_over` is always self - root * root.
  var root = @like(Interval.point(first)), left_over = self
  left_over.add_product(root.neg(), root)
  for degree in 1..@layers.size {
    next = left_over.estimate(degree, first.add(first, @digits, :floor))
    left_over.add_product(next.neg(), root)
    root = root.add(next)
    left_over.add_product(next.neg(), root)
  }

  // The true root is `root` plus `left_over` over the sum of the two.
  sum = root.range().add(range, @digits)
  if sum.has_zero() { return none }
  root.add_term([], left_over.range().div(sum, @digits))
  root
}
