// The guaranteed bound on a formula's error at one precision.
import ./boxes { InputBox }
import ./errors { errors_over }
import ./formula { Formula }
import ./goal { Goal, Measure }
import ./machine { Machine }
import ./ranges
import ./search { Effort, Search }
import ./terms { Terms }

pub fn proves(search: Search, goal: Goal) -> Bool {
  claim result == (search.worst.outcome is :bounded(bound) and goal.allows(bound))

  search.worst.outcome.is_within(goal.limit())
}

pub fn bound_error(
  formula: Formula,
  machine: Machine,
  measure: Measure,
  goal: Goal,
  effort: Effort,
) -> Search {
  target = if goal.measure() == measure { some(goal.limit()) } else { none }
  options = search.Options { max_boxes: effort.max_boxes, target }
  search.maximize(
    ranges.whole_box(formula),
    options,
    box => error_in(box, formula, machine, measure, effort).total,
  )
}

pub fn error_in(
  box: InputBox,
  formula: Formula,
  machine: Machine,
  measure: Measure,
  effort: Effort,
) -> Terms {
  found = errors_over(formula, box, machine, effort.digits)
  match measure {
    :absolute => found.absolute
    :relative => found.relative
      else fail ranges.zero_result(formula.steps.size - 1, found.exact, effort.digits)
  }
}
