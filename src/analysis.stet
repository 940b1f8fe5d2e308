// Everything that the report says about a routine.
import ./bounds { Bound, Bounds, Case, Problem, worst_case }
import ./boxes { InputBox }
import ./cancellation { Cancellation, cancellations }
import ./formula { Formula }
import ./goal { Measure }
import ./interval { Interval }
import ./machine { Precision }
import ./math/real { Real }
import ./meaning { Run, is_bound, is_range }
import ./number { Number }
import ./ranges { Obstacle }
import ./routine { Routine }
import ./search { Effort, Search }
import ./survey { Slip, place_of, slips }
import ./sweep { Sweep, sweep }

// How much one step's rounding adds to a bound.
pub data Share { step: Size, size: Number, may_underflow: Bool }

// What makes up a bound, in the box where it's worst. The largest share is first.
pub data Breakdown { measure: Measure, box: InputBox, total: Number, shares: List<Share> }

pub data Analysis {
  range: Interval?,  // of the true result
  bounds: Bounds,
  meets_goal: Bool,
  sweep: Sweep,
  breakdown: Breakdown? = none,
  cancellations: List<Cancellation> = [],
  slips: List<Slip>? = none,  // only if there's a branch and an absolute bound
}

// `highest` is the highest precision to test.
pub fn analyze(routine: Routine, highest: Precision, effort: Effort) -> Analysis {
  // Each bound holds over the routine's whole ranges, at its own precision and rounding.
  claim if succeeds and result.bounds.absolute.outcome is :bounded(bound) {
    is_bound(routine.formula, routine.machine, :absolute, bound.real())
  }

  claim if succeeds and result.bounds.relative.outcome is :bounded(bound) {
    is_bound(routine.formula, routine.machine, :relative, bound.real())
  }

  claim if succeeds and result.range is some(range) {
    is_range(routine.formula, range.low.real(), range.high.real())
  }

  // A routine that can miss its goal is never said to meet it.
  claim if succeeds and result.meets_goal {
    is_bound(routine.formula, routine.machine, routine.goal.measure(), routine.goal.limit().real())
  }

  claim if succeeds and result.sweep.lowest is not :untested {
    result.range is some(range)
      and result.sweep.lowest.is_right(Problem(routine, range, effort), highest)
  }

  // A comparison that the report leaves out is never decided the other way.
  claim if succeeds and result.slips is some(listed) {
    survey.has_every_slip(listed, routine.formula, routine.machine)
  }

  // Precisions only go untested if the formula may have no true result, or for want of boxes. And
  // then the report says if more boxes might help.
  claim if succeeds and result.sweep.lowest is :untested {
    result.sweep.ran_out_of_boxes
      or result.range is none and not result.bounds.absolute.search.ran_out_of_boxes
  }

  // The verdict follows from the bound that's reported beside it.
  claim if succeeds {
    reported = if routine.goal.measure() == :absolute {
      result.bounds.absolute
    } else {
      result.bounds.relative
    }

    result.meets_goal == (reported.outcome is :bounded(bound) and routine.goal.allows(bound))
  }

  Routine { formula, machine, goal, .. } = routine
  range = result_range(formula, effort) catch Undefined { search } {
    return Analysis {
      range: none,
      bounds: Bounds { absolute: Bound(search, :absolute), relative: Bound(search, :relative) },
      meets_goal: false,
      sweep: Sweep { lowest: :untested, ran_out_of_boxes: search.ran_out_of_boxes },
    }
  }

  problem = Problem(routine, range, effort)
  found = problem.bound_both(machine)
  for_goal = found.of(goal.measure())
  lists_slips = formula.has_branch() and found.absolute.outcome is :bounded(_)
  Analysis {
    range,
    bounds: found,
    meets_goal: for_goal.proves(goal),
    sweep: sweep(problem, for_goal, highest),
    breakdown: breakdown_of(found, routine, goal.measure(), effort)
      else breakdown_of(found, routine, :absolute, effort),
    cancellations: cancellations(formula, machine, effort),
    slips: if lists_slips { slips(formula, machine, effort) } else { none },
  }
}

// The formula may have no true result for some input, so no precision can help.
data Undefined { search: Search } where search.worst.outcome is :blocked(_)

fn result_range(formula: Formula, effort: Effort) -> Interval {
  claim if succeeds { is_range(formula, result.low.real(), result.high.real()) }

  high = upper_bound(formula, effort, :high)
  low = upper_bound(formula, effort, :low).neg()
  prove every x: Real {
    if x.neg().is_at_most(low.real().neg()) { low.real().is_at_most(x) }
  } by {
    real.negate_both(low.real(), x)
  }

  Interval(low, high)
}

type End = low | high

spec fn End.reach_of(self, x: Real) -> Real {
  if self == :low { x.neg() } else { x }
}

// Bounds the true result for the high end of its range, or the opposite of that for the low end.
fn upper_bound(formula: Formula, effort: Effort, end: End) -> Number {
  claim if succeeds {
    every run: Run {
      if run.is_in_ranges(formula) and run.is_true_to(formula) {
        meaning.is_safe(formula, run.exact)
          and end.reach_of(run.true_result()).is_at_most(result.real())
      }
    }
  }

  options = search.Options { max_boxes: effort.max_boxes }
  found = search.maximize(
    ranges.whole_box(formula),
    options,
    box => upper_bound_in(box, formula, effort, end),
  )
  :bounded(bound) = found.worst.outcome else fail Undefined { search: found }
  bound
}

fn upper_bound_in(box: InputBox, formula: Formula, effort: Effort, end: End) -> Number {
  claim if succeeds {
    every run: Run {
      if boxes.holds(box, run.inputs) and run.is_true_to(formula) {
        meaning.is_safe(formula, run.exact)
          and end.reach_of(run.true_result()).is_at_most(result.real())
      }
    }
  }

  range = ranges.result_range(formula, box, effort.digits)
  if end == :low { range.neg().high } else { range.high }
}

fn breakdown_of(found: Bounds, routine: Routine, measure: Measure, effort: Effort) -> Breakdown? {
  Bound { outcome, box, basis, .. } = found.of(measure)
  :bounded(total) = outcome else return none
  shares = shares_in(box, routine, basis.measure(), effort)
    .map(share => Share { ..share, size: basis.convert(share.size) })
  Breakdown { measure, box, total, shares }
}

// Returns them with the largest first, for a box that has a bound.
fn shares_in(box: InputBox, routine: Routine, measure: Measure, effort: Effort) -> List<Share> {
  Routine { formula, machine, .. } = routine
  Case { errors, terms } = worst_case(box, formula, machine, measure, effort) catch Obstacle(_) {
    panic("the search found a bound for this box")
  }

  // The box may reach past the inputs for which an arm runs.
  always_runs = formula.always_runs()
  underflows = errors.underflows.filter(
    step => always_runs[step]
      or place_of(:underflow, step, box, formula, machine, effort) is not none
  )
  var shares = terms.by_step(errors.stand_ins)
    .map((step, size) => Share { step, size, may_underflow: underflows.has(step) })
  shares.sort_with((a, b) => b.size.is_below(a.size))
  shares
}
