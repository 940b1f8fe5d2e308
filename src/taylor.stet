// Taylor models, which keep track of how a value depends on the inputs.
//
// Plain intervals forget that, so they can't tell that sqrt(x + 1) - sqrt(x) is positive unless x's
// range is narrower than 1. Yet formulas that cancel are the ones that this program is for.
//
// A model is a polynomial in one variable for each input, which runs from -1 to 1 across the box.
// Its coefficients are intervals: at each point of the box, some choice of them gives the true
// value. Whatever doesn't fit in the polynomial widens its constant.
import ./interval { Interval }
import ./math/decimals
import ./math/monomials { product_of }
import ./math/real { Real, Unknowns, whole }
import ./number { Digits, Number }

part proofs/taylor

// The variables that are multiplied together, in order, with a repeat for each power.
type Monomial = List<Size>

// The terms of one degree.
type Layer = Map<Monomial, Interval>

// There's a layer for each degree from 0 to the model's own.
pub type Model { layers: List<Layer>, digits: Digits } where layers.size >= 2

// Whether some choice of the coefficients gives x, where the variables have these values.
pub spec fn Model.holds(self, point: Unknowns, x: Real) -> Bool {
  opaque

  any sums: List<Real> { @has_sums(point, sums) and x == total(sums, sums.size) }
}

// Whether each layer can add up to its item of `sums`.
spec fn Model.has_sums(self, point: Unknowns, sums: [Real]) -> Bool {
  sums.size == @layers.size
    and every at in 0..@layers.size { adds_up(@layers[at], point, sums[at]) }
}

spec fn total(sums: [Real], count: Int) -> Real {
  if 0 < count <= sums.size { total(sums, count - 1).add(sums[count - 1]) } else { whole(0) }
}

spec fn adds_up(layer: Layer, point: Unknowns, sum: Real) -> Bool {
  any picks: List<Real> {
    allows(layer, picks) and sum == sum_with(layer, point, picks, layer.size)
  }
}

// Whether each of `picks` is in its term's coefficient.
spec fn allows(layer: Layer, picks: [Real]) -> Bool {
  picks.size == layer.size
    and every at in 0..layer.size { layer.entry_list()[at].value.holds(picks[at]) }
}

// The sum of the first `count` terms.
spec fn sum_with(layer: Layer, point: Unknowns, picks: [Real], count: Int) -> Real {
  decreases count

  if count <= 0 or count > min(layer.size, picks.size) { return whole(0) }
  sum_with(layer, point, picks, count - 1).add(term_with(layer, point, picks, count - 1))
}

inline spec fn term_with(layer: Layer, point: Unknowns, picks: [Real], at: Int) -> Real {
  require 0 <= at < min(layer.size, picks.size)

  picks[at].mul(product_of(layer.entry_list()[at].key, point))
}

// How far along its range x is, from -1 to 1.
pub spec fn position(range: Interval, x: Real) -> Real {
  opaque

  x.sub(center(range)).div(radius(range))
}

inline spec fn center(range: Interval) -> Real {
  range.high.real().add(range.low.real()).mul(decimals.decimal_of(5, -1))
}

inline spec fn radius(range: Interval) -> Real {
  range.high.real().sub(range.low.real()).mul(decimals.decimal_of(5, -1))
}

// Higher degrees follow a value more closely, but their terms multiply with the number of inputs.
pub table degree_for(input_count: Int) -> Size {
  0..=1 => 8
  2     => 5
  3     => 4
  4     => 3
  5..=8 => 2
  else  => 1
}

pub fn Model.constant(take range: Interval, degree: Size, digits: Digits) -> Model {
  claim if succeeds {
    every point: Unknowns, x: Real {
      if (old range).holds(x) { result.holds(point, x) }
    }
  }

  var model = Model { layers: List.filled(degree + 1, Layer()), digits }
  proof empty_holds_zero(model)
  model.add_constant(range)
  model
}

pub fn Model.input(input: Size, range: Interval, degree: Size, digits: Digits) -> Model {
  claim if succeeds {
    every point: Unknowns, x: Real {
      if range.holds(x)
          and input < point.values.size
          and point.values[input] == position(range, x) {
        result.holds(point, x)
      }
    }
  } by {
    position_finds(range, x)
    unfold point.at(input)
    unfold product_of([input], point)
  }

  half = Interval.point(Number(5, -1))
  (low, high) = (Interval.point(range.low), Interval.point(range.high))
  var model = Model.constant(high.add(low, digits).mul(half, digits), degree, digits)
  prove every point: Unknowns { model.holds(point, center(range)) }
  model.add_term([input], high.sub(low, digits).mul(half, digits))
  prove every point: Unknowns {
    model.holds(point, center(range).add(radius(range).mul(product_of([input], point))))
  }

  model
}

fn Model.degree(self) -> Size { @layers.size - 1 }

fn Model.like(self, take constant: Interval) -> Model {
  claim if succeeds {
    every point: Unknowns, x: Real {
      if (old constant).holds(x) { result.holds(point, x) }
    }
  }

  Model.constant(constant, @degree(), @digits)
}

fn Model.add_term(edit self, take monomial: Monomial, take coefficient: Interval) {
  claim if succeeds {
    every point: Unknowns, x: Real, c: Real {
      if (old self).holds(point, x) and (old coefficient).holds(c) {
        @holds(point, x.add(c.mul(product_of(old monomial, point))))
      }
    }
  } by {
    if not (old coefficient).is_zero() {
      layer_grows(
        old self,
        self,
        (old monomial).size,
        point,
        x,
        c.mul(product_of(old monomial, point)),
      )
    }
  }

  if coefficient.is_zero() { return }
  (degree, digits) = (monomial.size, @digits)
  add_to_layer(edit @layers[degree], monomial, coefficient, digits)
}

fn Model.add_constant(edit self, take range: Interval) {
  claim if succeeds {
    every point: Unknowns, x: Real, c: Real {
      if (old self).holds(point, x) and (old range).holds(c) { @holds(point, x.add(c)) }
    }
  }

  @add_term([], range)
}

fn add_to_layer(edit layer: Layer, monomial: Monomial, coefficient: Interval, digits: Digits) {
  claim if succeeds {
    every point: Unknowns, sum: Real, c: Real {
      if adds_up(old layer, point, sum) and coefficient.holds(c) {
        adds_up(layer, point, sum.add(c.mul(product_of(monomial, point))))
      }
    }
  }

  at = layer.position_or_insert(monomial, Interval.whole(0))
  edit range = layer.value_at(at)
  range = range.add(coefficient, digits)
  proof term_grows(old layer, layer, at, monomial, coefficient)
}

// The value at the middle of the box, widened by all that the polynomial leaves out.
pub fn Model.constant_term(self) -> Interval { @layer_range(0) }

pub fn Model.range(self) -> Interval {
  claim if succeeds {
    every point: Unknowns, x: Real {
      if @holds(point, x) { result.holds(x) }
    }
  }

  var range = Interval.whole(0)
  for degree in 0..@layers.size {
    invariant every point: Unknowns, sums: List<Real> {
      if @has_sums(point, sums) { range.holds(total(sums, degree)) }
    }

    range = range.add(@layer_range(degree), @digits)
  }

  range
}

fn Model.layer_range(self, degree: Size) -> Interval {
  claim if succeeds {
    every point: Unknowns, sum: Real {
      if adds_up(@layers[degree], point, sum) { result.holds(sum) }
    }
  }

  layer = @layers[degree]
  var range = Interval.whole(0)
  for at in 0..layer.size {
    invariant every point: Unknowns, picks: List<Real> {
      if allows(layer, picks) { range.holds(sum_with(layer, point, picks, at)) }
    }

    range = range.add(term_range(layer.key_at(at), layer.value_at(at)), @digits)
  }

  range
}

fn term_range(monomial: Monomial, coefficient: Interval) -> Interval {
  claim every point: Unknowns, c: Real {
    if coefficient.holds(c) { result.holds(c.mul(product_of(monomial, point))) }
  } by {
    power = product_of(monomial, point)
    monomials.is_within_one(monomial, point)
    real.product_is_within(c, coefficient.magnitude().real(), power, whole(1))
    if monomials.are_paired(monomial) {
      monomials.square_is_not_negative(monomial, point)
      real.product_is_between(whole(0), power, whole(1), c)
    }
  }

  if monomial.is_empty() { return coefficient }
  if is_square(monomial) { return coefficient.hull(Interval.whole(0)) }
  Interval.plus_or_minus(coefficient.magnitude())
}

fn is_square(monomial: Monomial) -> Bool {
  claim if result { monomials.are_paired(monomial) }

  monomial.chunks(2).all(pair => pair.size == 2 and pair[0] == pair[1])
}

pub fn Model.neg(take self) -> Model {
  claim every point: Unknowns, x: Real {
    if (old self).holds(point, x) { result.holds(point, x.neg()) }
  } by {
    model_is_negated(old self, result, point, x)
  }

  for edit layer in @layers { negate(edit layer) }

  self
}

fn negate(edit layer: Layer) {
  claim is_opposite(old layer, layer)

  for at in 0..layer.size {
    edit coefficient = layer.value_at(at)
    coefficient = coefficient.neg()
  }
}

pub fn Model.add(take self, other: Model) -> Model {
  claim if succeeds {
    every point: Unknowns, x: Real, y: Real {
      if (old self).holds(point, x) and other.holds(point, y) { result.holds(point, x.add(y)) }
    }
  }

  for degree, layer in other.layers {
    @add_layer(layer)
    prove every point: Unknowns, x: Real, sums: List<Real> {
      if (old self).holds(point, x) and other.has_sums(point, sums) {
        @holds(point, x.add(total(sums, degree + 1)))
      }
    } by {
      real.add_associates(x, total(sums, degree), sums[degree])
    }
  }

  self
}

fn Model.add_layer(edit self, layer: Layer) {
  claim if succeeds {
    every point: Unknowns, x: Real, sum: Real {
      if (old self).holds(point, x) and adds_up(layer, point, sum) { @holds(point, x.add(sum)) }
    }
  }

  for at in 0..layer.size {
    invariant every point: Unknowns, x: Real, picks: List<Real> {
      if (old self).holds(point, x) and allows(layer, picks) {
        @holds(point, x.add(sum_with(layer, point, picks, at)))
      }
    }

    @add_term(layer.key_at(at), layer.value_at(at))
    prove every point: Unknowns, x: Real, picks: List<Real> {
      if (old self).holds(point, x) and allows(layer, picks) {
        @holds(point, x.add(sum_with(layer, point, picks, at + 1)))
      }
    } by {
      real.add_associates(x, sum_with(layer, point, picks, at), term_with(layer, point, picks, at))
    }
  }
}

pub fn Model.mul(self, other: Model) -> Model {
  claim if succeeds {
    every point: Unknowns, x: Real, y: Real {
      if @holds(point, x) and other.holds(point, y) { result.holds(point, x.mul(y)) }
    }
  }

  var product = @like(Interval.whole(0))
  product.add_product(self, other)
  product
}

fn Model.add_product(edit self, left: Model, right: Model) {
  require right.layers.size == @layers.size

  claim if succeeds {
    every point: Unknowns, x: Real, a: Real, b: Real {
      if (old self).holds(point, x) and left.holds(point, a) and right.holds(point, b) {
        @holds(point, x.add(a.mul(b)))
      }
    }
  }

  // The range of the layers of `right` that would take the product past the model's degree.
  var beyond = Interval.whole(0)
  for degree, layer in left.layers {
    invariant every point: Unknowns, rights: List<Real> {
      if right.has_sums(point, rights) { beyond.holds(total_from(rights, rights.size - degree)) }
    }

    invariant every point: Unknowns, x: Real, lefts: List<Real>, rights: List<Real> {
      if (old self).holds(point, x)
          and left.has_sums(point, lefts)
          and right.has_sums(point, rights) {
        @holds(point, x.add(total(lefts, degree).mul(total(rights, rights.size))))
      }
    }

    room = right.degree() - degree
    @add_layer_product(layer, right, room)
    @add_constant(left.layer_range(degree).mul(beyond, @digits))
    prove every point: Unknowns, x: Real, lefts: List<Real>, rights: List<Real> {
      if (old self).holds(point, x)
          and left.has_sums(point, lefts)
          and right.has_sums(point, rights) {
        @holds(point, x.add(total(lefts, degree + 1).mul(total(rights, rights.size))))
      }
    } by {
      product_in_two_parts(x, lefts, degree, rights, room + 1)
    }

    beyond = beyond.add(right.layer_range(room), @digits)
  }
}

// Adds the product of a layer and the layers of `right` whose degree is at most `room`.
fn Model.add_layer_product(edit self, layer: Layer, right: Model, room: Size) {
  claim if succeeds {
    every point: Unknowns, x: Real, sum: Real, sums: List<Real> {
      if (old self).holds(point, x) and adds_up(layer, point, sum) and right.has_sums(point, sums) {
        @holds(point, x.add(sum.mul(total(sums, room + 1))))
      }
    }
  }

  for at in 0..layer.size {
    invariant every point: Unknowns, x: Real, picks: List<Real>, sums: List<Real> {
      if (old self).holds(point, x) and allows(layer, picks) and right.has_sums(point, sums) {
        @holds(point, x.add(sum_with(layer, point, picks, at).mul(total(sums, room + 1))))
      }
    }

    @add_term_product(layer.key_at(at), layer.value_at(at), right, room)
    prove every point: Unknowns, x: Real, picks: List<Real>, sums: List<Real> {
      if (old self).holds(point, x) and allows(layer, picks) and right.has_sums(point, sums) {
        @holds(point, x.add(sum_with(layer, point, picks, at + 1).mul(total(sums, room + 1))))
      }
    } by {
      add_in_turn(
        x,
        sum_with(layer, point, picks, at),
        term_with(layer, point, picks, at),
        total(sums, room + 1),
      )
    }
  }
}

// Does the same for one term.
fn Model.add_term_product(
  edit self,
  monomial: Monomial,
  coefficient: Interval,
  right: Model,
  room: Size,
) {
  claim if succeeds {
    every point: Unknowns, x: Real, c: Real, sums: List<Real> {
      if (old self).holds(point, x) and coefficient.holds(c) and right.has_sums(point, sums) {
        @holds(point, x.add(c.mul(product_of(monomial, point)).mul(total(sums, room + 1))))
      }
    }
  }

  for degree in 0..room + 1 {
    invariant every point: Unknowns, x: Real, c: Real, sums: List<Real> {
      if (old self).holds(point, x) and coefficient.holds(c) and right.has_sums(point, sums) {
        @holds(point, x.add(total(sums, degree).mul(c.mul(product_of(monomial, point)))))
      }
    }

    @add_multiple(right.layers[degree], monomial, coefficient)
    prove every point: Unknowns, x: Real, c: Real, sums: List<Real> {
      if (old self).holds(point, x) and coefficient.holds(c) and right.has_sums(point, sums) {
        @holds(point, x.add(total(sums, degree + 1).mul(c.mul(product_of(monomial, point)))))
      }
    } by {
      add_in_turn(x, total(sums, degree), sums[degree], c.mul(product_of(monomial, point)))
    }
  }
}

fn Model.add_multiple(edit self, layer: Layer, monomial: Monomial, coefficient: Interval) {
  claim if succeeds {
    every point: Unknowns, x: Real, c: Real, sum: Real {
      if (old self).holds(point, x) and coefficient.holds(c) and adds_up(layer, point, sum) {
        @holds(point, x.add(sum.mul(c.mul(product_of(monomial, point)))))
      }
    }
  }

  for at in 0..layer.size {
    invariant every point: Unknowns, x: Real, c: Real, picks: List<Real> {
      if (old self).holds(point, x) and coefficient.holds(c) and allows(layer, picks) {
        @holds(
          point,
          x.add(sum_with(layer, point, picks, at).mul(c.mul(product_of(monomial, point)))),
        )
      }
    }

    @add_term(joined(monomial, layer.key_at(at)), coefficient.mul(layer.value_at(at), @digits))
    prove every point: Unknowns, x: Real, c: Real, picks: List<Real> {
      if (old self).holds(point, x) and coefficient.holds(c) and allows(layer, picks) {
        @holds(
          point,
          x.add(sum_with(layer, point, picks, at + 1).mul(c.mul(product_of(monomial, point)))),
        )
      }
    } by {
      real.regroup_product(
        c,
        picks[at],
        product_of(monomial, point),
        product_of(layer.key_at(at), point),
      )
      add_in_turn(
        x,
        sum_with(layer, point, picks, at),
        term_with(layer, point, picks, at),
        c.mul(product_of(monomial, point)),
      )
    }
  }
}

fn joined(a: Monomial, b: Monomial) -> Monomial {
  claim every point: Unknowns {
    product_of(result, point) == product_of(a, point).mul(product_of(b, point))
  } by {
    monomials.join(a, b, point)
    monomials.reorder(result, a + b, point)
  }

  (a + b).sorted()
}

// Returns roughly one layer over a number. This only guides a division or a root, each of which
// then accounts for all that's left over, so it needn't be a bound.
fn Model.estimate(self, degree: Size, divisor: Number) -> Model {
  var estimate = @like(Interval.whole(0))
  for monomial, coefficient in @layers[degree] {
    estimate.add_term(
      monomial,
      Interval.point(coefficient.middle(@digits).div(divisor, @digits, :floor)),
    )
  }

  estimate
}

// A quotient or a root that's being worked out, and what it doesn't yet account for.
data Partial { found: Model, left_over: Model }

// Whether `left_over` is x - found * y.
spec fn Partial.divides(self, point: Unknowns, x: Real, y: Real) -> Bool {
  any q: Real {
    @found.holds(point, q) and @left_over.holds(point, x.sub(q.mul(y)))
  }
}

// Whether `left_over` is x - found * found.
spec fn Partial.takes_root(self, point: Unknowns, x: Real) -> Bool {
  any r: Real {
    @found.holds(point, r) and @left_over.holds(point, x.sub(r.mul(r)))
  }
}

// This is long division, a degree at a time. `range` is the divisor's, and mustn't have zero.
// Returns none if the divisor's model is too rough to divide by.
pub fn Model.div(self, divisor: Model, range: Interval) -> Model? {
  claim if succeeds and result is some(model) {
    every point: Unknowns, x: Real, y: Real {
      if @holds(point, x) and divisor.holds(point, y) and range.holds(y) {
        model.holds(point, x.div(y))
      }
    }
  }

  leading = divisor.constant_term().middle(@digits)
  if leading.is_zero() { return none }
  var partial = @start_quotient()
  for degree in 0..@layers.size {
    invariant every point: Unknowns, x: Real, y: Real {
      if @holds(point, x) and divisor.holds(point, y) { partial.divides(point, x, y) }
    }

    next = partial.left_over.estimate(degree, leading)
    partial = partial.extend_quotient(next, divisor)
  }

  partial.finish_quotient(range)
}

fn Model.start_quotient(self) -> Partial {
  claim if succeeds {
    every point: Unknowns, x: Real, y: Real {
      if @holds(point, x) { result.divides(point, x, y) }
    }
  }

  Partial { found: @like(Interval.whole(0)), left_over: self }
}

fn Partial.extend_quotient(take self, next: Model, divisor: Model) -> Partial {
  claim if succeeds {
    every point: Unknowns, x: Real, y: Real, q: Real {
      if divisor.holds(point, y)
          and (old @found).holds(point, q)
          and (old @left_over).holds(point, x.sub(q.mul(y))) {
        result.divides(point, x, y)
      }
    }
  } by {
    n = next.sample(point)
    division_step(x, y, q, n)
  }

  @left_over.add_product(next.neg(), divisor)
  @found = @found.add(next)
  self
}

fn Partial.finish_quotient(take self, divisor: Interval) -> Model {
  claim if succeeds {
    every point: Unknowns, x: Real, y: Real, q: Real {
      if divisor.holds(y)
          and (old @found).holds(point, q)
          and (old @left_over).holds(point, x.sub(q.mul(y))) {
        result.holds(point, x.div(y))
      }
    }
  } by {
    division_ends(x, y, q)
  }

  @found.add_constant(@left_over.range().div(divisor, @found.digits))
  @found
}

// `range` is the true root's. Returns none if the root comes too close to zero to be followed.
pub fn Model.sqrt(self, range: Interval) -> Model? {
  claim if succeeds and result is some(model) {
    every point: Unknowns, x: Real {
      if @holds(point, x) and not x.is_negative() and range.holds(x.sqrt()) {
        model.holds(point, x.sqrt())
      }
    }
  }

  leading = @constant_term().middle(@digits)
  if leading.sign() <= 0 { return none }
  first = leading.sqrt(@digits, :floor)
  var partial = @start_root(first)
  for degree in 1..@layers.size {
    next = partial.left_over.estimate(degree, first.add(first, @digits, :floor))
    partial = partial.extend_root(next)
  }

  partial.finish_root(range)
}

fn Model.start_root(self, first: Number) -> Partial {
  claim if succeeds {
    every point: Unknowns, x: Real {
      if @holds(point, x) { result.takes_root(point, x) }
    }
  } by {
    r = first.real()
    prove result.found.holds(point, r) and result.left_over.holds(point, x.add(r.neg().mul(r)))
  }

  root = @like(Interval.point(first))
  var left_over = self
  left_over.add_product(root.neg(), root)
  Partial { found: root, left_over }
}

fn Partial.extend_root(take self, next: Model) -> Partial {
  claim if succeeds {
    every point: Unknowns, x: Real, r: Real {
      if (old @found).holds(point, r) and (old @left_over).holds(point, x.sub(r.mul(r))) {
        result.takes_root(point, x)
      }
    }
  } by {
    n = next.sample(point)
    root_step(x, r, n)
  }

  @left_over.add_product(next.neg(), @found)
  @found = @found.add(next)
  @left_over.add_product(next.neg(), @found)
  self
}

// The true root is the one that's found, plus what's left over divided by the sum of the two.
fn Partial.finish_root(take self, range: Interval) -> Model? {
  claim if succeeds and result is some(model) {
    every point: Unknowns, x: Real, r: Real {
      if not x.is_negative()
          and range.holds(x.sqrt())
          and (old @found).holds(point, r)
          and (old @left_over).holds(point, x.sub(r.mul(r))) {
        model.holds(point, x.sqrt())
      }
    }
  } by {
    root_ends(x, r)
  }

  sum = @found.range().add(range, @found.digits)
  if sum.has_zero() { return none }
  @found.add_constant(@left_over.range().div(sum, @found.digits))
  @found
}
