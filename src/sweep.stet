// Looks for the lowest precision that proves a routine's goal.
//
// More digits don't always mean less error, since a constant may happen to round well. So the
// precisions are tested in order, and not by bisection.
import ./bounds { Bound, Problem, error_in }
import ./boxes { InputBox }
import ./machine { Machine, Precision }
import ./meaning { is_bound }
import ./number { Number }
import ./ranges { Obstacle }
import ./routine { Routine }
import ./search

pub type Lowest =
  | found(Precision, bound: Number)
  | none_up_to(Precision)
  | untested  // An obstacle in the true values wasn't cleared, and no precision changes those.

// `ran_out_of_boxes` says whether a precision that failed might have passed with more of them.
pub data Sweep { lowest: Lowest, ran_out_of_boxes: Bool = false }

// Whether the precision that's named has that bound, which meets the goal, and each lower one was
// tested and failed.
pub spec fn Lowest.is_right(self, problem: Problem, highest: Precision) -> Bool {
  routine = problem.routine
  match self {
    :found(precision, bound) => precision <= highest
      and routine.goal.allows(bound)
      and is_bound(
        routine.formula,
        Machine { ..routine.machine, precision },
        routine.goal.measure(),
        bound.real(),
      )
      and all_fail_below(problem, precision)
    :none_up_to(last) => last == highest and all_fail_below(problem, highest + 1)
    :untested => true
  }
}

spec fn all_fail_below(problem: Problem, end: Int) -> Bool {
  every precision: Precision {
    if precision < end {
      fails_test(problem, Machine { ..problem.routine.machine, precision })
    }
  }
}

// Whether a search doesn't prove the goal, or the bound at one spot in the ranges already misses
// it.
spec fn fails_test(problem: Problem, machine: Machine) -> Bool {
  search_proves(problem, machine) == false or any spot: InputBox {
    boxes.is_inside(spot, ranges.whole_box(problem.routine.formula))
      and boxes.is_tiny(spot) returns true
      and misses_goal_at(spot, problem, machine) returns true
  }
}

// Only claims call this. To them it's none unless the search comes to an end.
pub fn search_proves(problem: Problem, machine: Machine) -> Bool? {
  found = problem.bound_for_goal(machine) catch _ { return none }
  found.proves(problem.routine.goal)
}

// `working` is the bound that was found for the goal at the routine's own precision.
pub fn sweep(problem: Problem, working: Bound, highest: Precision) -> Sweep {
  spec routine = problem.routine
  proved require search_proves(problem, routine.machine) == working.proves(routine.goal)
  proved require if working.outcome is :bounded(bound) {
    is_bound(routine.formula, routine.machine, routine.goal.measure(), bound.real())
  }

  claim if succeeds { result.lowest.is_right(problem, highest) }
  claim if succeeds {
    (result.lowest is :untested) == ran_out_on_true_values(working)
  }

  claim if succeeds and result.lowest is :untested { result.ran_out_of_boxes }
  claim if succeeds and result.lowest is :found(_, bound) { routine.goal.allows(bound) }

  Routine { formula, machine, goal, .. } = problem.routine
  if ran_out_on_true_values(working) { return Sweep { lowest: :untested, ran_out_of_boxes: true } }

  // A spot that was worst at one precision usually rules out the next too, without a search.
  var suspect = boxes.tiny_part(working.search.sample.box), ran_out_of_boxes = false
  for precision in 1..highest + 1 {
    invariant all_fail_below(problem, precision)

    trial = Machine { ..machine, precision }
    if not boxes.is_tiny(suspect) { panic("cutting can't improve on a spot") }

    // allow(slow-guard): checking the spot costs far less than measuring it
    if trial != machine and misses_goal_at(suspect, problem, trial) { continue }
    found = if trial == machine { working } else { problem.bound_for_goal(trial) }
    if found.proves(goal) and found.outcome is :bounded(bound) {
      return Sweep { lowest: :found(precision, bound), ran_out_of_boxes }
    }

    if found.search.ran_out_of_boxes and found.search.sample.outcome.is_within(goal.limit()) {
      ran_out_of_boxes = true
    }

    // If a wrong arm is to blame, only the tie itself rules out every precision. More digits keep
    // the calculator's slips closer to it.
    finest = Machine { ..machine, precision: highest }
    suspect = search.worst_spot(
      found.search.sample,
      box => error_in(box, formula, finest, goal.measure(), problem.effort).total,
    )
  }

  Sweep { lowest: :none_up_to(highest), ran_out_of_boxes }
}

// Each other precision would only spend its boxes on the same obstacle.
fn ran_out_on_true_values(found: Bound) -> Bool {
  found.search.ran_out_of_boxes and found.outcome is :blocked(obstacle) and obstacle.world == :exact
}

fn misses_goal_at(spot: InputBox, problem: Problem, machine: Machine) -> Bool {
  require boxes.is_inside(spot, ranges.whole_box(problem.routine.formula))

  Routine { formula, goal, .. } = problem.routine
  error = error_in(spot, formula, machine, goal.measure(), problem.effort) catch Obstacle(_) {
    return true
  }

  goal.limit().is_below(error.total)
}
