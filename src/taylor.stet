// Taylor models, which keep track of how a value depends on the inputs.
//
// Plain intervals forget that, so they can't tell that sqrt(x + 1) - sqrt(x) is positive unless x's
// range is narrower than 1. Yet formulas that cancel are the ones that this program is for.
//
// A model is a polynomial in one variable for each input, which runs from -1 to 1 across the box.
// Its coefficients are intervals: at each point of the box, some choice of them gives the true
// value. Whatever doesn't fit in the polynomial widens its constant.
import ./interval { Interval }
import ./math/decimals
import ./math/monomials { product_of }
import ./math/real { Real, Unknowns, whole }
import ./number { Digits, Number }

part proofs/taylor

// The variables that are multiplied together, in order, with a repeat for each power.
type Monomial = List<Size>

// The terms of one degree.
type Layer = Map<Monomial, Interval>

// There's a layer for each degree from 0 to the model's own.
pub type Model { layers: List<Layer>, digits: Digits } where layers.size >= 2

// Whether some choice of the coefficients gives x, where the variables have these values.
pub spec fn Model.holds(self, point: Unknowns, x: Real) -> Bool {
  opaque

  any sums: List<Real> { @has_sums(point, sums) and x == total(sums, sums.size) }
}

// Whether each layer can add up to its item of `sums`.
spec fn Model.has_sums(self, point: Unknowns, sums: [Real]) -> Bool {
  sums.size == @layers.size
    and every at in 0..@layers.size { adds_up(@layers[at], point, sums[at]) }
}

spec fn total(sums: [Real], count: Int) -> Real {
  if 0 < count <= sums.size { total(sums, count - 1).add(sums[count - 1]) } else { whole(0) }
}

spec fn adds_up(layer: Layer, point: Unknowns, sum: Real) -> Bool {
  any picks: List<Real> {
    allows(layer, picks) and sum == sum_with(layer, point, picks, layer.size)
  }
}

// Whether each of `picks` is in its term's coefficient.
spec fn allows(layer: Layer, picks: [Real]) -> Bool {
  picks.size == layer.size
    and every at in 0..layer.size { layer.entry_list()[at].value.holds(picks[at]) }
}

// The sum of the first `count` terms.
spec fn sum_with(layer: Layer, point: Unknowns, picks: [Real], count: Int) -> Real {
  decreases count

  if count <= 0 or count > min(layer.size, picks.size) { return whole(0) }
  last = picks[count - 1].mul(product_of(layer.entry_list()[count - 1].key, point))
  sum_with(layer, point, picks, count - 1).add(last)
}

// How far along its range x is, from -1 to 1.
pub spec fn position(range: Interval, x: Real) -> Real {
  opaque

  x.sub(center(range)).div(radius(range))
}

inline spec fn center(range: Interval) -> Real {
  range.high.real().add(range.low.real()).mul(decimals.decimal_of(5, -1))
}

inline spec fn radius(range: Interval) -> Real {
  range.high.real().sub(range.low.real()).mul(decimals.decimal_of(5, -1))
}

// Higher degrees follow a value more closely, but their terms multiply with the number of inputs.
pub table degree_for(input_count: Int) -> Size {
  0..=1 => 8
  2     => 5
  3     => 4
  4     => 3
  5..=8 => 2
  else  => 1
}

pub fn Model.constant(take range: Interval, degree: Size, digits: Digits) -> Model {
  claim if succeeds {
    every point: Unknowns, x: Real {
      if (old range).holds(x) { result.holds(point, x) }
    }
  }

  var model = Model { layers: List.filled(degree + 1, Layer()), digits }
  proof empty_holds_zero(model)
  model.add_term([], range)
  model
}

pub fn Model.input(input: Size, range: Interval, degree: Size, digits: Digits) -> Model {
  claim if succeeds {
    every point: Unknowns, x: Real {
      if range.holds(x)
          and input < point.values.size
          and point.values[input] == position(range, x) {
        result.holds(point, x)
      }
    }
  } by {
    position_finds(range, x)
    unfold point.at(input)
    unfold product_of([input], point)
  }

  half = Interval.point(Number(5, -1))
  (low, high) = (Interval.point(range.low), Interval.point(range.high))
  var model = Model.constant(high.add(low, digits).mul(half, digits), degree, digits)
  prove every point: Unknowns { model.holds(point, center(range)) }
  model.add_term([input], high.sub(low, digits).mul(half, digits))
  prove every point: Unknowns {
    model.holds(point, center(range).add(radius(range).mul(product_of([input], point))))
  }

  model
}

fn Model.degree(self) -> Size { @layers.size - 1 }

fn Model.like(self, take constant: Interval) -> Model {
  claim if succeeds {
    every point: Unknowns, x: Real {
      if (old constant).holds(x) { result.holds(point, x) }
    }
  }

  Model.constant(constant, @degree(), @digits)
}

fn Model.add_term(edit self, take monomial: Monomial, take coefficient: Interval) {
  claim if succeeds {
    every point: Unknowns, x: Real, c: Real {
      if (old self).holds(point, x) and (old coefficient).holds(c) {
        @holds(point, x.add(c.mul(product_of(old monomial, point))))
      }
    }
  } by {
    if not (old coefficient).is_zero() {
      layer_grows(
        old self,
        self,
        (old monomial).size,
        point,
        x,
        c.mul(product_of(old monomial, point)),
      )
    }
  }

  if coefficient.is_zero() { return }
  (degree, digits) = (monomial.size, @digits)
  add_to_layer(edit @layers[degree], monomial, coefficient, digits)
}

fn add_to_layer(edit layer: Layer, monomial: Monomial, coefficient: Interval, digits: Digits) {
  claim if succeeds {
    every point: Unknowns, sum: Real, c: Real {
      if adds_up(old layer, point, sum) and coefficient.holds(c) {
        adds_up(layer, point, sum.add(c.mul(product_of(monomial, point))))
      }
    }
  }

  at = layer.position_or_insert(monomial, Interval.whole(0))
  edit range = layer.value_at(at)
  range = range.add(coefficient, digits)
  proof term_grows(old layer, layer, at, monomial, coefficient)
}

// The value at the middle of the box, widened by all that the polynomial leaves out.
pub fn Model.constant_term(self) -> Interval { @layer_range(0) }

pub fn Model.range(self) -> Interval {
  claim if succeeds {
    every point: Unknowns, x: Real {
      if @holds(point, x) { result.holds(x) }
    }
  } by {
    unfold @holds(point, x)
  }

  var range = Interval.whole(0)
  for degree in 0..@layers.size {
    invariant every point: Unknowns, sums: List<Real> {
      if @has_sums(point, sums) { range.holds(total(sums, degree)) }
    }

    range = range.add(@layer_range(degree), @digits)
  }

  range
}

fn Model.layer_range(self, degree: Size) -> Interval {
  claim if succeeds {
    every point: Unknowns, sum: Real {
      if adds_up(@layers[degree], point, sum) { result.holds(sum) }
    }
  }

  layer = @layers[degree]
  var range = Interval.whole(0)
  for at in 0..layer.size {
    invariant every point: Unknowns, picks: List<Real> {
      if allows(layer, picks) { range.holds(sum_with(layer, point, picks, at)) }
    }

    range = range.add(term_range(layer.key_at(at), layer.value_at(at)), @digits)
  }

  range
}

fn term_range(monomial: Monomial, coefficient: Interval) -> Interval {
  claim every point: Unknowns, c: Real {
    if coefficient.holds(c) { result.holds(c.mul(product_of(monomial, point))) }
  } by {
    power = product_of(monomial, point)
    monomials.is_within_one(monomial, point)
    real.product_is_within(c, coefficient.magnitude().real(), power, whole(1))
    if monomials.are_paired(monomial) {
      monomials.square_is_not_negative(monomial, point)
      real.product_is_between(whole(0), power, whole(1), c)
    }
  }

  if monomial.is_empty() { return coefficient }
  if is_square(monomial) { return coefficient.hull(Interval.whole(0)) }
  Interval.plus_or_minus(coefficient.magnitude())
}

fn is_square(monomial: Monomial) -> Bool {
  claim if result { monomials.are_paired(monomial) }

  monomial.chunks(2).all(pair => pair.size == 2 and pair[0] == pair[1])
}

pub fn Model.neg(take self) -> Model {
  for edit layer in @layers {
    for _, edit coefficient in layer { coefficient = coefficient.neg() }
  }

  self
}

pub fn Model.add(take self, other: Model) -> Model {
  for layer in other.layers {
    for monomial, coefficient in layer { @add_term(monomial, coefficient) }
  }

  self
}

pub fn Model.mul(self, other: Model) -> Model {
  var product = @like(Interval.whole(0))
  product.add_product(self, other)
  product
}

fn Model.add_product(edit self, left: Model, right: Model) {
  // The range of the layers of `right` that would take the product past the model's degree.
  var beyond = Interval.whole(0)
  for degree, layer in left.layers {
    room = @degree() - degree
    for monomial, coefficient in layer {
      for other_layer in right.layers[..=room] {
        for other, factor in other_layer {
          @add_term((monomial + other).sorted(), coefficient.mul(factor, @digits))
        }
      }
    }

    @add_term([], left.layer_range(degree).mul(beyond, @digits))
    beyond = beyond.add(right.layer_range(room), @digits)
  }
}

// Returns roughly one layer over a number. This only guides a division or a root, each of which
// then accounts for all that's left over, so it needn't be a bound.
fn Model.estimate(self, degree: Size, divisor: Number) -> Model {
  var estimate = @like(Interval.whole(0))
  for monomial, coefficient in @layers[degree] {
    estimate.add_term(
      monomial,
      Interval.point(coefficient.middle(@digits).div(divisor, @digits, :floor)),
    )
  }

  estimate
}

// This is long division, a degree at a time. `range` is the divisor's, and mustn't have zero.
// Returns none if the divisor's model is too rough to divide by.
pub fn Model.div(self, divisor: Model, range: Interval) -> Model? {
  leading = divisor.constant_term().middle(@digits)
  if leading.is_zero() { return none }

  // `left_over` is always self - quotient * divisor.
  var quotient = @like(Interval.whole(0)), left_over = self
  for degree in 0..@layers.size {
    next = left_over.estimate(degree, leading)
    left_over.add_product(next.neg(), divisor)
    quotient = quotient.add(next)
  }

  quotient.add_term([], left_over.range().div(range, @digits))
  quotient
}

// `range` is the true root's. Returns none if the root comes too close to zero to be followed.
pub fn Model.sqrt(self, range: Interval) -> Model? {
  leading = @constant_term().middle(@digits)
  if leading.sign() <= 0 { return none }
  first = leading.sqrt(@digits, :floor)

  // `left_over` is always self - root * root.
  var root = @like(Interval.point(first)), left_over = self
  left_over.add_product(root.neg(), root)
  for degree in 1..@layers.size {
    next = left_over.estimate(degree, first.add(first, @digits, :floor))
    left_over.add_product(next.neg(), root)
    root = root.add(next)
    left_over.add_product(next.neg(), root)
  }

  // The true root is `root` plus `left_over` over the sum of the two.
  sum = root.range().add(range, @digits)
  if sum.has_zero() { return none }
  root.add_term([], left_over.range().div(sum, @digits))
  root
}
