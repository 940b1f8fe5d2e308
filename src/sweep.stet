// Looks for the lowest precision that proves a routine's goal.
//
// More digits don't always mean less error, since a constant may happen to round well. So the
// precisions are tested in order, and not by bisection.
import ./bounds { Bound, bound_for_goal, error_in }
import ./boxes { InputBox }
import ./interval { Interval }
import ./machine { Machine, Precision }
import ./meaning { is_bound, is_range }
import ./number { Number }
import ./ranges { Obstacle }
import ./routine { Routine }
import ./search { Effort }

pub type Lowest =
  | found(Precision, bound: Number)
  | none_up_to(Precision)
  | untested  // An obstacle in the true values wasn't cleared, and no precision changes those.

// `ran_out_of_boxes` says whether a precision that failed might have passed with more of them.
pub data Sweep { lowest: Lowest, ran_out_of_boxes: Bool = false }

// Whether the precision that's named has that bound, which meets the goal, and each lower one was
// tested and failed.
pub spec fn Lowest.is_right(
  self,
  routine: Routine,
  range: Interval,
  highest: Precision,
  effort: Effort,
) -> Bool {
  match self {
    :found(precision, bound) => precision <= highest
      and routine.goal.allows(bound)
      and is_bound(
        routine.formula,
        Machine { ..routine.machine, precision },
        routine.goal.measure(),
        bound.real(),
      )
      and all_fail_below(routine, range, precision, effort)
    :none_up_to(last) => last == highest and all_fail_below(routine, range, highest + 1, effort)
    :untested => true
  }
}

spec fn all_fail_below(routine: Routine, range: Interval, end: Int, effort: Effort) -> Bool {
  every precision: Precision {
    if precision < end {
      fails_test(routine, range, Machine { ..routine.machine, precision }, effort)
    }
  }
}

// Whether a search doesn't prove the goal, or the bound at one spot in the ranges already misses
// it.
spec fn fails_test(routine: Routine, range: Interval, machine: Machine, effort: Effort) -> Bool {
  search_proves(routine, range, machine, effort) == false or any spot: InputBox {
    boxes.is_inside(spot, ranges.whole_box(routine.formula))
      and boxes.is_tiny(spot) returns true
      and misses_goal_at(spot, routine, machine, effort) returns true
  }
}

// Only claims call this. To them it's none unless the search comes to an end.
pub fn search_proves(routine: Routine, range: Interval, machine: Machine, effort: Effort) -> Bool? {
  found = bound_for_goal(routine.formula, machine, routine.goal, range, effort) catch _ {
    return none
  }

  found.proves(routine.goal)
}

// `range` is that of the true result, and `working` is the bound that was found for the goal at the
// routine's own precision.
pub fn sweep(
  routine: Routine,
  range: Interval,
  working: Bound,
  highest: Precision,
  effort: Effort,
) -> Sweep {
  proved require is_range(routine.formula, range.low.real(), range.high.real())
  proved require search_proves(routine, range, routine.machine, effort)
    == working.proves(routine.goal)
  proved require if working.outcome is :bounded(bound) {
    is_bound(routine.formula, routine.machine, routine.goal.measure(), bound.real())
  }

  claim if succeeds { result.lowest.is_right(routine, range, highest, effort) }
  claim if succeeds {
    (result.lowest is :untested) == ran_out_on_true_values(working)
  }

  claim if succeeds and result.lowest is :untested { result.ran_out_of_boxes }
  claim if succeeds and result.lowest is :found(_, bound) { routine.goal.allows(bound) }

  Routine { formula, machine, goal, .. } = routine
  if ran_out_on_true_values(working) { return Sweep { lowest: :untested, ran_out_of_boxes: true } }

  // A spot that was worst at one precision usually rules out the next too, without a search.
  var suspect = boxes.tiny_part(working.search.sample.box), ran_out_of_boxes = false
  for precision in 1..highest + 1 {
    invariant all_fail_below(routine, range, precision, effort)

    trial = Machine { ..machine, precision }
    if not boxes.is_tiny(suspect) { panic("cutting can't improve on a spot") }

    // allow(slow-guard): checking the spot costs far less than measuring it
    if trial != machine and misses_goal_at(suspect, routine, trial, effort) { continue }
    found = if trial == machine {
      working
    } else {
      bound_for_goal(formula, trial, goal, range, effort)
    }

    if found.proves(goal) and found.outcome is :bounded(bound) {
      return Sweep { lowest: :found(precision, bound), ran_out_of_boxes }
    }

    if found.search.ran_out_of_boxes and found.search.sample.outcome.is_within(goal.limit()) {
      ran_out_of_boxes = true
    }

    // If a wrong arm is to blame, only the tie itself rules out every precision. More digits keep
    // the calculator's slips closer to it.
    finest = Machine { ..machine, precision: highest }
    suspect = search.worst_spot(
      found.search.sample,
      box => error_in(box, formula, finest, goal.measure(), effort).total,
    )
  }

  Sweep { lowest: :none_up_to(highest), ran_out_of_boxes }
}

// Each other precision would only spend its boxes on the same obstacle.
fn ran_out_on_true_values(found: Bound) -> Bool {
  found.search.ran_out_of_boxes and found.outcome is :blocked(obstacle) and obstacle.world == :exact
}

fn misses_goal_at(spot: InputBox, routine: Routine, machine: Machine, effort: Effort) -> Bool {
  require boxes.is_inside(spot, ranges.whole_box(routine.formula))

  error = error_in(
    spot,
    routine.formula,
    machine,
    routine.goal.measure(),
    effort,
  ) catch Obstacle(_) {
    return true
  }

  routine.goal.limit().is_below(error.total)
}
