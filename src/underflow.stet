// Works out how near to zero a step's answer can come without being zero. Its range doesn't show
// that, since it may run through zero while the calculator's values jump there, as those of x - 1
// do.
//
// A least order of n says that a value is either zero or at least 10^n in size.
import ./exactness { Length, Registers }
import ./flow { can_run }
import ./formula { Operation }
import ./interval { Interval }
import ./math/decimals { has_least_order, has_length }
import ./math/real { Real, whole }
import ./meaning { answer_of, item }

// Returns a least order for the step's answer before it's rounded, or none if it may have any size.
pub fn answer_order(held: Registers, operation: Operation) -> Int? {
  claim if result is some(order) {
    every inputs: List<Real>, values: List<Real> {
      if held.hold(values) and can_run(operation, held.obstacles, values) {
        has_least_order(answer_of(operation, inputs, values), order)
      }
    }
  } by {
    least = held.least_orders
    if operation is :unary(:negate | :abs, x) {
      decimals.least_order_of_neg(values[x], least[x] else 0)
    }

    if operation is :unary(:sqrt, x) {
      real.sqrt_of_negative(values[x])
      if not values[x].is_negative() { decimals.least_order_of_root(values[x], least[x] else 0) }
    }

    if operation is :binary(:multiply, x, y) {
      decimals.least_order_of_product(values[x], least[x] else 0, values[y], least[y] else 0)
    }

    if operation is :binary(:divide, x, y) {
      size = held.ranges[y].magnitude()
      real.within_by_size(values[y], size.real())
      decimals.least_order_of_quotient(values[x], least[x] else 0, values[y], size.ceiling_order())
    }
  }

  orders = held.least_orders
  match operation {
    :input(_) | :constant(_) | :compare(_) | :choose(_) => none
    :unary(:negate | :abs, x) => orders[x]
    :unary(:sqrt, x) => (try orders[x]).floor_div(2)
    :binary(:multiply, x, y) => (try orders[x]) + (try orders[y])
    :binary(:divide, x, y) => (try orders[x]) - held.ranges[y].magnitude().ceiling_order()
    :binary(:add, x, y) => sum_order(try addend(held, x), try addend(held, y))
    :binary(:subtract, x, y) => sum_order(try addend(held, x), (try addend(held, y)).neg())
  }
}

// What's known of one operand of a sum.
data Addend { range: Interval, length: Length, least_order: Int }

spec fn Addend.holds(self, x: Real) -> Bool {
  @range.holds(x) and has_length(x, @length) and has_least_order(x, @least_order)
}

fn addend(held: Registers, step: Size) -> Addend? {
  claim if result is some(known) {
    every values: List<Real> {
      if held.know(values, step) { known.holds(item(values, step)) }
    }
  }

  least_order = try held.least_orders[step]
  Addend { range: held.ranges[step], length: held.lengths[step], least_order }
}

fn Addend.neg(self) -> Addend {
  claim every x: Real {
    if @holds(x) { result.holds(x.neg()) }
  } by {
    decimals.length_of_neg(x, @length)
    decimals.least_order_of_neg(x, @least_order)
  }

  Addend { range: @range.neg(), length: @length, least_order: @least_order }
}

// Opposite signs can cancel all but the last of the operands' digits. And if one operand is zero,
// the sum is as small as the other.
fn sum_order(a: Addend, b: Addend) -> Int {
  claim every x: Real, y: Real {
    if a.holds(x) and b.holds(y) { has_least_order(x.add(y), result) }
  } by {
    sum_keeps_order(a, x, b, y, result)
    sum_keeps_order(b, y, a, x, result)
  }

  both = a.range.hull(b.range)
  var order = max(a.least_order, b.least_order)
  if both.low.sign() < 0 < both.high.sign() { order -= max(max(a.length, b.length), 1) }
  if a.range.has_zero() { order = min(order, b.least_order) }
  if b.range.has_zero() { order = min(order, a.least_order) }
  order
}

// The ways in which a sum has a least order because of its operand x.
proof fn sum_keeps_order(a: Addend, x: Real, b: Addend, y: Real, order: Int) {
  spec length = max(max(a.length, b.length), 1)
  spec are_alike = if x.is_negative() { not y.is_positive() } else { not y.is_negative() }

  require a.holds(x), b.holds(y)

  claim if x != whole(0) and order <= a.least_order - (if are_alike { 0 } else { length }) {
    has_least_order(x.add(y), order)
  }

  if x == whole(0) { return }
  if are_alike {
    decimals.least_order_of_like_signs(x, y, a.least_order)
    decimals.lower_least_order(x.add(y), a.least_order, order)
  } else {
    // Both operands fit the longer length, so no more digits than that can cancel.
    decimals.lengthen(x, a.length, length)
    decimals.lengthen(y, b.length, length)
    decimals.least_order_of_sum(x, y, a.least_order, length)
  }
}
