// Bounds a quantity over a box, by cutting the box wherever its bound is worst.
//
// The answer is the worst bound of any piece, and the pieces always cover the box. The rest only
// decides where to cut and when to stop, so it affects how tight that bound is and not whether it
// holds.
import parallel
import ./boxes { InputBox, Spot }
import ./math/real { Real }
import ./number { Digits, Number, OutOfRange }
import ./ranges { Obstacle }

// What keeps a box from having a bound, at some step. Its spread shrinks as a narrower box comes
// closer to ruling it out, which is how a search closes in on it.
pub trait Blocker: Copy + Owned {
  step(self) -> Size
  spread(self) -> Number
  with_spread(self, take spread: Number) -> Self
}

pub Obstacle is Blocker {
  fn step(self) -> Size { @step }
  fn spread(self) -> Number { @spread }
  fn with_spread(self, take spread: Number) -> Obstacle { Obstacle { ..self, spread } }
}

pub type Outcome<B = Obstacle> = bounded(Number) | blocked(B)

pub spec fn Outcome.is_bounded_by(self, limit: Number) -> Bool {
  self is :bounded(bound) and bound.value() <= limit.value()
}

pub fn Outcome.is_within(self, limit: Number) -> Bool {
  claim result == @is_bounded_by(limit)

  self is :bounded(bound) and bound.is_at_most(limit)
}

// Of two blockers, the worse is at the earlier step, or else has the wider range.
fn Outcome.is_worse_than<B: Blocker>(self, other: Outcome<B>) -> Bool {
  match (self, other) {
    (:bounded(a), :bounded(b)) => b.is_below(a)
    (:bounded(_), :blocked(_)) => false
    (:blocked(_), :bounded(_)) => true
    (:blocked(a), :blocked(b)) => if a.step() == b.step() {
      b.spread().is_below(a.spread())
    } else {
      a.step() < b.step()
    }
  }
}

// Whether this is better than `before` by enough to show that a cut helped.
fn Outcome.improves_on<B: Blocker>(self, before: Outcome<B>) -> Bool {
  with_margin: Outcome<B> = match self {
    :bounded(bound) => :bounded(plus_percent(bound, 1))
    :blocked(blocker) => :blocked(blocker.with_spread(plus_percent(blocker.spread(), 1)))
  }

  before.is_worse_than(with_margin)
}

fn plus_percent(value: Number, percent: Int) -> Number {
  value.mul(Number(100 + value.sign() * percent, -2), 9, :ceiling)
}

pub data Finding<B = Obstacle> { box: InputBox, outcome: Outcome<B> }

// Whether the finding's bound, if it has one, is what `judge` gives for its own box.
pub spec fn Finding.is_judged_by(
  self,
  judge: pure fn(InputBox) -> Outcome<B> fails OutOfRange,
) -> Bool {
  :bounded(bound) = @outcome else return true
  judged_bound(@box, judge) is some(measured) and identical(measured, bound)
}

// Only claims call this. To them it's none if `judge` panics, so a bound shows that it didn't.
fn judged_bound<B>(
  box: InputBox,
  judge: pure fn(InputBox) -> Outcome<B> fails OutOfRange,
) -> Number? {
  outcome = judge(box) catch _ { return none }
  if outcome is :bounded(bound) { bound } else { none }
}

// Whether the finding's bound, if it has one, is what `measure` gives for its own box.
pub spec fn Finding.is_measured_by(
  self,
  measure: pure fn(InputBox) -> Number fails Obstacle | OutOfRange,
) -> Bool {
  :bounded(bound) = @outcome else return true
  bound_for(@box, measure) is some(measured) and identical(measured, bound)
}

// Only claims call this. To them it's none if `measure` panics, so a bound shows that it didn't.
fn bound_for(
  box: InputBox,
  measure: pure fn(InputBox) -> Number fails Obstacle | OutOfRange,
) -> Number? {
  measure(box) catch _ { return none }
}

// `futile` lists the sides that have been cut since the piece's outcome last improved.
data Piece<B> { found: Finding<B>, depth: Int, futile: List<Int> }

// A blocked piece is followed down before its neighbors, since one that stays blocked ends the
// search.
fn is_more_urgent<B: Blocker>(a: Piece<B>, b: Piece<B>) -> Bool {
  if a.found.outcome is :blocked(_) and b.found.outcome is :blocked(_) { return a.depth > b.depth }
  a.found.outcome.is_worse_than(b.found.outcome)
}

// `digits` is the analyzer's own precision, and `max_boxes` is for each bound that it looks for.
pub data Effort { digits: Digits, max_boxes: Int }

pub data Options {
  max_boxes: Int,
  // A bound above this is tightened for as long as it might still get under it.
  target: Number? = none,
  // A bound that's no more than this needn't be tightened at all.
  negligible: Number? = none,
}

pub data Search<B = Obstacle> {
  worst: Finding<B>,
  // The worst point or tiny box that was tried. No amount of cutting would improve on it.
  sample: Finding<B>,
  pieces: List<Finding<B>>,
  ran_out_of_boxes: Bool,
}

// A bound is tight enough when it's within this percentage of the sample's.
const tight_percent = 5

fn is_settled<B: Blocker>(worst: Outcome<B>, sample: Outcome<B>, options: Options) -> Bool {
  :bounded(least) = sample else return true
  if options.target is some(target) and least.is_at_most(target) and not worst.is_within(target) {
    return false
  }

  if options.negligible is some(enough) and worst.is_within(enough) { return true }
  worst.is_within(plus_percent(least, tight_percent))
}

// `measure` returns a bound on the quantity over a box, or fails with what prevents one.
pub fn maximize(
  whole: InputBox,
  options: Options,
  measure: pure fn(InputBox) -> Number fails Obstacle | OutOfRange,
) -> Search {
  // Every input is in some piece.
  claim if succeeds {
    every inputs: List<Real> {
      if boxes.holds(whole, inputs) {
        any found in result.pieces { boxes.holds(found.box, inputs) }
      }
    }
  }

  claim if succeeds {
    every found in result.pieces { found.is_measured_by(measure) }
  }

  // There's only a bound if every piece has one, and none of theirs is above it.
  claim if succeeds and result.worst.outcome is :bounded(bound) {
    every found in result.pieces { found.outcome.is_bounded_by(bound) }
  }

  find_worst(whole, options, box => outcome_of(box, measure))
}

fn outcome_of(
  box: InputBox,
  measure: pure fn(InputBox) -> Number fails Obstacle | OutOfRange,
) -> Outcome {
  bound = measure(box) catch Obstacle(obstacle) { return :blocked(obstacle) }
  :bounded(bound)
}

// Does the same for any kind of blocker, which `judge` returns.
pub fn find_worst<B: Blocker>(
  whole: InputBox,
  options: Options,
  judge: pure fn(InputBox) -> Outcome<B> fails OutOfRange,
) -> Search<B> {
  // Every input is in some piece.
  claim if succeeds {
    every inputs: List<Real> {
      if boxes.holds(whole, inputs) {
        any found in result.pieces { boxes.holds(found.box, inputs) }
      }
    }
  }

  claim if succeeds {
    every found in result.pieces { found.is_judged_by(judge) }
  }

  // There's only a bound if every piece has one, and none of theirs is above it.
  claim if succeeds and result.worst.outcome is :bounded(bound) {
    every found in result.pieces { found.outcome.is_bounded_by(bound) }
  }

  var pieces = Heap<Piece<B>>(), sample = find(boxes.point_in(whole, :middle), judge)
  pieces.push(Piece { found: find(whole, judge), depth: 0, futile: [] }, is_more_urgent)
  var ran_out_of_boxes = false, next_dive = 1
  loop {
    invariant every inputs: List<Real> {
      if boxes.holds(whole, inputs) {
        any piece in pieces.items() { boxes.holds(piece.found.box, inputs) }
      }
    }

    invariant every piece in pieces.items() { piece.found.is_judged_by(judge) }

    worst = pieces.peek() else panic("there's always a piece")

    // A dive costs as much as many cuts, so there's one each time that the boxes double.
    if pieces.size >= next_dive {
      sample = worse_of(sample, dive(worst.found, judge))
      next_dive *= 2
    }

    if is_settled(worst.found.outcome, sample.outcome, options) { break }
    ran_out_of_boxes = pieces.size >= options.max_boxes
    if ran_out_of_boxes { break }
    (low, high) = split(worst, judge) else {
      sample = worse_of(sample, worst.found)
      break
    }

    pieces.replace_first(low, is_more_urgent)
    pieces.push(high, is_more_urgent)
  }

  findings = pieces.into_list().map(piece => piece.found)
  worst = if sample.outcome is :blocked(_) { sample } else { worst_of(findings) }
  Search { worst, sample, pieces: findings, ran_out_of_boxes }
}

fn find<B: Owned>(
  take box: InputBox,
  judge: pure fn(InputBox) -> Outcome<B> fails OutOfRange,
) -> Finding<B> {
  claim if succeeds {
    identical(result.box, old box) and result.is_judged_by(judge)
  }

  outcome = judge(box)
  Finding { box, outcome }
}

pub fn worse_of<B: Blocker>(take a: Finding<B>, take b: Finding<B>) -> Finding<B> {
  if b.outcome.is_worse_than(a.outcome) { b } else { a }
}

// A bound that has lasted through this many rounds of a dive is taken to be as tight as it gets.
// Only a narrow box's rounds count, since a wide one may just have yet to reach the right scale.
const max_futile_rounds = 12

// Looks for the worst spot in a box, by keeping the worse half of each side in turn. It mostly ends
// at a point. But along an edge where a value gains a digit, even a tiny box has the errors of both
// sides, and so is worse than any of its points.
fn dive<B: Blocker>(
  start: Finding<B>,
  judge: pure fn(InputBox) -> Outcome<B> fails OutOfRange,
) -> Finding<B> {
  var here = copy start, point = worst_point(start.box, judge), futile_rounds = 0
  loop {
    if point.outcome is :blocked(_) or not point.outcome.improves_on(here.outcome) { return point }
    if futile_rounds == max_futile_rounds or boxes.is_tiny(here.box) { break }

    before = copy here.outcome
    here = worse_halves(here, judge)
    is_futile = here.outcome is :bounded(_)
      and not here.outcome.improves_on(before)
      and here.box.all(range => boxes.is_narrow(range))
    futile_rounds = if is_futile { futile_rounds + 1 } else { 0 }
    point = worse_of(point, worst_point(here.box, judge))
  }

  worse_of(point, here)
}

// Keeps the worse half of each side in turn.
fn worse_halves<B: Blocker>(
  take here: Finding<B>,
  judge: pure fn(InputBox) -> Outcome<B> fails OutOfRange,
) -> Finding<B> {
  for side in 0..here.box.size {
    cut = boxes.cut_point(here.box[side]) else continue
    (low, high) = boxes.halves(here.box, side, cut)
    here = worst_of(parallel.map([low, high], half => find(half, judge)))
  }

  here
}

// Follows a finding down to a tiny box, even where a dive would stop since its bound won't improve.
pub fn worst_spot(
  take here: Finding,
  measure: pure fn(InputBox) -> Number fails Obstacle | OutOfRange,
) -> InputBox {
  while not boxes.is_tiny(here.box) { here = worse_halves(here, box => outcome_of(box, measure)) }
  here.box
}

fn worst_point<B: Blocker>(
  box: InputBox,
  judge: pure fn(InputBox) -> Outcome<B> fails OutOfRange,
) -> Finding<B> {
  worst_of(parallel.map(Spot.all, spot => find(boxes.point_in(box, spot), judge)))
}

fn worst_of<B: Blocker>(findings: [Finding<B>]) -> Finding<B> {
  require findings.size > 0

  claim if result.outcome is :bounded(bound) {
    every found in findings { found.outcome.is_bounded_by(bound) }
  }

  var worst = 0
  for at, found in findings {
    if found.outcome.is_worse_than(findings[worst].outcome) { worst = at }
  }

  findings[worst]
}

// Returns none if the piece is too small to cut.
fn split<B: Blocker>(
  piece: Piece<B>,
  judge: pure fn(InputBox) -> Outcome<B> fails OutOfRange,
) -> (Piece<B>, Piece<B>)? {
  claim if succeeds and result is some((low, high)) {
    low.found.is_judged_by(judge) and high.found.is_judged_by(judge)
  }

  claim if succeeds and result is some((low, high)) {
    every inputs: List<Real> {
      if boxes.holds(piece.found.box, inputs) {
        boxes.holds(low.found.box, inputs) or boxes.holds(high.found.box, inputs)
      }
    }
  }

  box = piece.found.box
  cuts = List.filled_by(box.size, side => boxes.cut_point(box[side]))
  cuttable = List.filled_by(box.size, side => side).filter(side => cuts[side] is not none)
  untried = cuttable.filter(side => not piece.futile.has(side))
  side = try most_telling(box, if untried.is_empty() { cuttable } else { untried }, judge)
  futile = if untried.is_empty() { [side] } else { piece.futile + [side] }
  (low, high) = boxes.halves(box, side, try cuts[side])
  (below, above) = parallel.both_complete(() => find(low, judge), () => find(high, judge))
  (piece.child(below, futile), piece.child(above, futile))
}

fn Piece.child<B: Blocker>(self, take found: Finding<B>, futile: [Int]) -> Piece<B> {
  has_improved = found.outcome.improves_on(@found.outcome)
  Piece { found, depth: @depth + 1, futile: if has_improved { [] } else { futile } }
}

// Returns the side whose width matters most: the one that gives the best outcome if it's a point.
fn most_telling<B: Blocker>(
  box: InputBox,
  sides: [Int],
  judge: pure fn(InputBox) -> Outcome<B> fails OutOfRange,
) -> Int? {
  if sides.size <= 1 { return sides.first() }
  outcomes = parallel.map(
    sides,
    side => find(boxes.with_side(box, side, boxes.spot_in(box[side], :middle)), judge).outcome,
  )
  var best = 0
  for at, outcome in outcomes {
    if outcomes[best].is_worse_than(outcome) { best = at }
  }

  sides[best]
}
