// The guaranteed bound on a formula's error at one precision.
import ./boxes { InputBox }
import ./errors { Errors, errors_over }
import ./formula { Formula }
import ./goal { Goal, Measure }
import ./machine { Machine }
import ./math/real
import ./meaning { Run, is_bound }
import ./ranges
import ./search { Effort, Search }
import ./terms { Terms }

pub fn proves(search: Search, goal: Goal) -> Bool {
  claim result == (search.worst.outcome is :bounded(bound) and goal.allows(bound))

  search.worst.outcome.is_within(goal.limit())
}

pub fn bound_error(
  formula: Formula,
  machine: Machine,
  measure: Measure,
  goal: Goal,
  effort: Effort,
) -> Search {
  claim if succeeds and result.worst.outcome is :bounded(bound) {
    is_bound(formula, machine, measure, bound.real())
  }

  target = if goal.measure() == measure { some(goal.limit()) } else { none }
  options = search.Options { max_boxes: effort.max_boxes, target }
  search.maximize(
    ranges.whole_box(formula),
    options,
    box => error_in(box, formula, machine, measure, effort).total,
  )
}

pub fn error_in(
  box: InputBox,
  formula: Formula,
  machine: Machine,
  measure: Measure,
  effort: Effort,
) -> Terms {
  claim if succeeds {
    every run: Run {
      if boxes.holds(box, run.inputs) and run.follows(formula, machine) {
        run.is_safe(formula, machine) and run.is_within(measure, result.total.real())
      }
    }
  }

  worst_case(box, formula, machine, measure, effort).terms
}

// One case of a box, with its terms for the measure that's wanted.
pub data Case { errors: Errors, terms: Terms }

pub fn worst_case(
  box: InputBox,
  formula: Formula,
  machine: Machine,
  measure: Measure,
  effort: Effort,
) -> Case {
  claim if succeeds {
    every run: Run {
      if boxes.holds(box, run.inputs) and run.follows(formula, machine) {
        run.is_safe(formula, machine) and run.is_within(measure, result.terms.total.real())
      }
    }
  }

  cases = errors_over(formula, box, machine, effort.digits)
  var worst = 0, most = terms_of(cases[0], formula, measure, effort)
  for at in 1..cases.size {
    invariant every run: Run, done: Size {
      if done < at and cases[done].cover(run) { run.is_within(measure, most.total.real()) }
    }

    terms = terms_of(cases[at], formula, measure, effort)
    if most.total.is_below(terms.total) {
      worst = at
      most = terms
    }
  }

  Case { errors: cases[worst], terms: most }
}

fn terms_of(found: Errors, formula: Formula, measure: Measure, effort: Effort) -> Terms {
  claim if succeeds {
    every run: Run {
      if found.cover(run) { run.is_within(measure, result.total.real()) }
    }
  } by {
    real.within_by_size(run.error(), result.total.real())
    real.within_by_size(run.error().div(run.true_result()), result.total.real())
  }

  match measure {
    :absolute => found.absolute
    :relative => found.relative
      else fail ranges.zero_result(formula.steps.size - 1, found.exact, effort.digits)
  }
}
