// Looks for the lowest precision that proves a routine's goal.
//
// More digits don't always mean less error, since a constant may happen to round well. So the
// precisions are tested in order, and not by bisection.
import ./bounds { bound_error, error_in, proves }
import ./boxes { InputBox }
import ./machine { Machine, Precision }
import ./number { Number }
import ./ranges { Obstacle }
import ./routine { Routine }
import ./search { Effort, Search }

pub type Lowest =
  | found(Precision, bound: Number)
  | none_up_to(Precision)
  | unbounded  // The true values leave no bound, whatever the precision.

// `ran_out_of_boxes` says whether a precision that failed might have passed with more of them.
pub data Sweep { lowest: Lowest, ran_out_of_boxes: Bool = false }

// `working` is the search that was made for the goal at the routine's own precision.
pub fn sweep(routine: Routine, working: Search, highest: Precision, effort: Effort) -> Sweep {
  claim if succeeds and result.lowest is :found(_, bound) { routine.goal.allows(bound) }

  Routine { formula, machine, goal, .. } = routine
  if is_hopeless(working) { return Sweep { lowest: :unbounded } }

  // A point that was worst at one precision usually rules out the next too, without a search.
  var suspect = boxes.point_in(working.sample.box, :middle), ran_out_of_boxes = false
  for precision in 1..=highest {
    trial = Machine { ..machine, precision }
    if trial != machine and misses_goal_at(suspect, routine, trial, effort) { continue }
    found = if trial == machine {
      working
    } else {
      bound_error(formula, trial, goal.measure(), goal, effort)
    }

    if proves(found, goal) and found.worst.outcome is :bounded(bound) {
      return Sweep { lowest: :found(precision, bound), ran_out_of_boxes }
    }

    if found.ran_out_of_boxes and found.sample.outcome.is_within(goal.limit()) {
      ran_out_of_boxes = true
    }

    suspect = boxes.point_in(found.sample.box, :middle)
  }

  Sweep { lowest: :none_up_to(highest), ran_out_of_boxes }
}

fn is_hopeless(found: Search) -> Bool {
  found.worst.outcome is :blocked(obstacle) and obstacle.world == :exact
}

fn misses_goal_at(point: InputBox, routine: Routine, machine: Machine, effort: Effort) -> Bool {
  error = error_in(
    point,
    routine.formula,
    machine,
    routine.goal.measure(),
    effort,
  ) catch Obstacle(_) {
    return true
  }

  routine.goal.limit().is_below(error.total)
}
