// Takes a box in two cases where cutting its inputs' ranges wouldn't help: where a value jumps
// between two arms, or where a guarded value meets its margin.
//
// Each case has the whole box, and assumes which way some forks go. Every input is in some case,
// but the assumptions may contradict each other, and then no input is in that one.
import ./flow { Flow, goes }
import ./formula { Choice, Comparison, Formula }
import ./interval { Interval }
import ./math/real { Real, whole }
import ./meaning { item }
import ./number { Digits, Number, OutOfRange }

// Beyond `edge`, a step's value may settle a comparison, as d's does beyond 1e-9 in d > 1e-9.
pub data Margin { step: Size, edge: Number }

// A box is taken in two cases by the way that a comparison goes, or by the side of a margin that a
// step's value is on.
pub type Fork = comparison(Size) | margin(Margin)

// One case of a box is the inputs at which some forks go a given way. For a margin, `holds` says
// that the value is at least the edge, and otherwise it's at most that.
pub data Assumption { fork: Fork, holds: Bool }

pub spec fn are_kept(assumed: [Assumption], values: [Real]) -> Bool {
  every assumption in assumed { assumption.is_kept(values) }
}

spec fn Assumption.is_kept(self, values: [Real]) -> Bool {
  match @fork {
    :comparison(condition) => goes(values, condition, @holds)
    :margin(Margin { step, edge }) if @holds => edge.real().is_at_most(item(values, step))
    :margin(Margin { step, edge }) => item(values, step).is_at_most(edge.real())
  }
}

pub fn both_ways(assumed: [Assumption], fork: Fork) -> (List<Assumption>, List<Assumption>) {
  claim every values: List<Real> {
    if are_kept(assumed, values) { are_kept(result.0, values) or are_kept(result.1, values) }
  }

  (assumed + [Assumption { fork, holds: true }], assumed + [Assumption { fork, holds: false }])
}

// Each fork doubles the work, so only a case's first few may be at jumps. Margins have a limit of
// their own, since there's no bound without them.
const max_forks_for_jump = 3
const max_margins = 6

// Returns the forks that may help a case which has these assumptions. Jumps come first, since the
// gap between two arms may be all that brings a value near an obstacle.
pub fn worth_trying(flow: Flow, assumed: [Assumption], digits: Digits) -> List<Fork> {
  if not flow.formula.has_branch() { return [] }
  var found = if assumed.size < max_forks_for_jump { jumps(flow) } else { List<Fork>() }
  margins = assumed.count(each => each.fork is :margin(_))
  if margins < max_margins and guarding_margin(flow, digits) is some(margin) {
    found.push(:margin(margin))
  }

  found
}

// Returns the comparisons at which a value jumps between two arms that are apart, as a sign does
// between -1 and 1. A range for both has all that's between them, however the box is cut, so such a
// box is better taken in two cases.
fn jumps(flow: Flow) -> List<Fork> {
  var found = List<Fork>()
  for at, may_run in flow.may_run() {
    :choose(Choice { condition, yes, no }) = flow.formula.steps[at].operation else continue
    if not may_run or flow.obstacles[at] is not none or not flow.is_open(condition) { continue }
    if flow.ranges[yes].is_apart_from(flow.ranges[no]) { found.push(:comparison(condition)) }
  }

  found
}

// Returns a margin that may keep an obstacle out of a guarded arm, as 1e-9 does for d in
// if(d > 1e-9, 1/d, 0). If one input feeds d, the search can cut that instead. But if d is a - b, a
// box along a = b has both zero and the margin in it until it's narrower than the margin.
fn guarding_margin(flow: Flow, digits: Digits) -> Margin? {
  Flow { formula, ranges, obstacles, .. } = flow
  if obstacles.all(obstacle => obstacle is none) { return none }
  may_run = flow.may_run()
  running = List.filled_by(may_run.size, at => at).filter(at => may_run[at])
  feeds_obstacle = formula.used_by(try running.first_where(at => obstacles[at] is not none))
  for at in running {
    :compare(comparison) = formula.steps[at].operation else continue
    if obstacles[at] is not none or not flow.is_open(at) { continue }
    for margin in margins_of(comparison, flow, digits) {
      Margin { step, edge } = margin
      if feeds_obstacle.get(step) == true
          and ranges[step].low.is_below(edge)
          and edge.is_below(ranges[step].high)
          and formula.leading_to(step).inputs.size > 1 {
        return margin
      }
    }
  }

  none
}

// Either side settles a comparison once it's clear of the other side's range.
fn margins_of(comparison: Comparison, flow: Flow, digits: Digits) -> List<Margin> {
  Comparison { relation, left, right } = comparison

  // For > and <=, a tie is decided as if the left side were below the right.
  left_ties_below = relation is :above | :at_most
  left_edges = edges_around(flow.ranges[right], left_ties_below, digits)
  right_edges = edges_around(flow.ranges[left], not left_ties_below, digits)
  margins_at(left_edges, left, flow.formula) + margins_at(right_edges, right, flow.formula)
}

// Returns the edges from which a value counts as below all of a range, or as above all of it.
// `ties_below` says which of those a tie counts as, and the other edge is just past the range.
fn edges_around(range: Interval, ties_below: Bool, digits: Digits) -> List<Number> {
  sliver = Interval.plus_or_minus(Number(1, -digits))
  past = range.add(range.mul(sliver, digits), digits) catch OutOfRange {} { return [] }
  (low, high) = if ties_below { (range.low, past.high) } else { (past.low, range.high) }

  // A guard mostly keeps out the values that are nearer to zero, so their edge is tried first.
  if low.sign() > 0 { [low, high] } else { [high, low] }
}

// If the side is abs(d) or -d, the margins are on d itself, since that's what the arm uses.
fn margins_at(edges: [Number], side: Size, formula: Formula) -> List<Margin> {
  if formula.steps[side].operation is :unary(:abs | :negate, step) {
    return edges.flat_map(edge => [Margin { step, edge: edge.neg() }, Margin { step, edge }])
  }

  edges.map(edge => Margin { step: side, edge })
}

// Narrows a step's range to its part in one case of a box.
pub fn within_margins(assumed: [Assumption], step: Size, take range: Interval) -> Interval {
  claim every values: List<Real> {
    x = item(values, step)
    if are_kept(assumed, values) and (old range).holds(x) { result.holds(x) }
  }

  for assumption in assumed {
    if assumption.fork is :margin(Margin { step: guarded, edge })
        and guarded == step
        and range.has(edge) {
      range = if assumption.holds { Interval(edge, range.high) } else { Interval(range.low, edge) }
    }
  }

  range
}

// Returns a comparison's range in one case of a box, given its range in all of the box.
pub fn as_assumed(assumed: [Assumption], condition: Size, take range: Interval) -> Interval {
  claim every values: List<Real> {
    x = item(values, condition)
    if are_kept(assumed, values) and (x == whole(0) or x == whole(1)) and (old range).holds(x) {
      result.holds(x)
    }
  }

  if not range.is_point()
      and assumed.first_where(each => each.fork == :comparison(condition)) is some(found) {
    return Interval.whole(if found.holds { 1 } else { 0 })
  }

  range
}
