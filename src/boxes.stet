// Cutting a box in two, and choosing points in it.
import big { Integer }
import ./interval { Interval }
import ./math/real { Real }
import ./number { Number }

// A range for each of a formula's inputs.
pub type InputBox = List<Interval>

// Whether each of the inputs is in its range.
pub spec fn holds(box: [Interval], inputs: [Real]) -> Bool {
  inputs.size == box.size and every at in 0..box.size { box[at].holds(inputs[at]) }
}

pub fn is_inside(box: InputBox, whole: InputBox) -> Bool {
  box.size == whole.size
    and every at in 0..box.size { whole[at].has(box[at].low) and whole[at].has(box[at].high) }
}

// A range isn't cut once its ends agree to about this many digits.
const cut_digits = 20

// Nor is one that runs from zero to a power of ten below this, where no calculator holds a number.
const least_order = -10_000

// Returns where to cut a range, or none if it's too narrow. Errors change with a value's size, so a
// range that covers several powers of ten is cut at the middle one.
pub fn cut_point(range: Interval) -> Number? {
  if range.low.sign() < 0 < range.high.sign() { return Number(0) }
  if range.low.sign() < 0 { return cut_point(range.neg())?.neg() }
  if range.is_point() { return none }
  top = range.high.ceiling_order()
  if range.low.is_zero() { return cut_from_zero(top) }
  bottom = range.low.order()
  if top - bottom >= 2 { return power_of_ten((top + bottom).floor_div(2)) }

  // A short number near the middle is cheaper to work with, and easier to read.
  digits = top - range.width(cut_digits).order() + 1
  if digits > cut_digits { return none }
  range.middle(cut_digits + 2).rounded(digits, :half_even)
}

// There's no middle power of ten between zero and 10^top. These cuts halve the exponent until it's
// 0 and then double it, so that a few of them reach any scale.
fn cut_from_zero(top: Int) -> Number? {
  if top < least_order { return none }
  power_of_ten(if top > 0 { top / 2 } else { 2 * top - 1 })
}

fn power_of_ten(order: Int) -> Number { Number.of(Integer.from_int(1), order) }

// Whether the range is too narrow to cut, or its ends are within a factor of ten.
pub fn is_narrow(range: Interval) -> Bool {
  cut_point(range) is none
    or range.magnitude().is_at_most(range.least_magnitude().mul(Number(10), cut_digits, :floor))
}

// Cuts one side of a box at a value in it.
pub fn halves(box: InputBox, side: Size, cut: Number) -> (InputBox, InputBox) {
  require box[side].has(cut)

  claim every inputs: List<Real> {
    if holds(box, inputs) { holds(result.0, inputs) or holds(result.1, inputs) }
  }

  (
    with_side(box, side, Interval(box[side].low, cut)),
    with_side(box, side, Interval(cut, box[side].high)),
  )
}

pub fn with_side(box: InputBox, side: Size, take range: Interval) -> InputBox {
  var changed = copy box
  changed[side] = range
  changed
}

// Errors tend to be worst at the ends of ranges, or at zero.
pub type Spot = middle | nearest_zero | farthest_from_zero

pub fn spot_in(range: Interval, spot: Spot) -> Interval {
  Interval.point(match spot {
    :middle => cut_point(range) else range.low
    :nearest_zero => if range.has_zero() {
      Number(0)
    } else if range.low.sign() > 0 {
      range.low
    } else {
      range.high
    }
    :farthest_from_zero => if range.low.abs().is_below(range.high) { range.high } else { range.low }
  })
}

// Returns a box that's a single point of this one.
pub fn point_in(box: InputBox, spot: Spot) -> InputBox { box.map(range => spot_in(range, spot)) }

// Whether none of the box's sides can be cut.
pub fn is_tiny(box: InputBox) -> Bool { box.all(range => cut_point(range) is none) }

// Returns the box if it's tiny, since none of its points need be as bad, or else its middle.
pub fn tiny_part(box: InputBox) -> InputBox {
  if is_tiny(box) { box } else { point_in(box, :middle) }
}
