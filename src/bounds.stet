// The guaranteed bound on a formula's error at one precision.
import parallel
import ./boxes { InputBox }
import ./errors { CaseErrors, errors_over }
import ./formula { Formula }
import ./goal { Goal, Measure }
import ./interval { Interval }
import ./machine { Machine }
import ./math/real
import ./meaning { Run, is_bound, is_range }
import ./number { Number, OutOfRange }
import ./ranges
import ./search { Effort, Finding, Search }
import ./step_errors { StepErrors }
import ./terms { Terms, term_digits }

pub fn proves(search: Search, goal: Goal) -> Bool {
  claim result == (search.worst.outcome is :bounded(bound) and goal.allows(bound))

  search.worst.outcome.is_within(goal.limit())
}

// `is_scaled` says that the absolute bound is the relative one times the result's largest size.
pub data Bounds { absolute: Search, relative: Search, is_scaled: Bool = false }

// `range` is that of the true result. Over wide ranges, the search for an absolute bound may stay
// far above what the relative bound implies.
pub fn bound_both(
  formula: Formula,
  machine: Machine,
  goal: Goal,
  range: Interval,
  effort: Effort,
) -> Bounds {
  claim if succeeds and result.relative.worst.outcome is :bounded(bound) {
    is_bound(formula, machine, :relative, bound.real())
  }

  claim if succeeds
      and is_range(formula, range.low.real(), range.high.real())
      and result.absolute.worst.outcome is :bounded(bound) {
    is_bound(formula, machine, :absolute, bound.real())
  }

  (absolute, relative) = parallel.both_complete(
    () => bound_error(formula, machine, :absolute, goal, effort),
    () => bound_error(formula, machine, :relative, goal, effort),
  )
  if relative.worst.outcome is :bounded(part)
      and scaled(part, range) is some(bound)
      and not absolute.worst.outcome.is_within(bound) {
    worst = Finding { box: relative.worst.box, outcome: :bounded(bound) }
    return Bounds { absolute: Search { ..absolute, worst }, relative, is_scaled: true }
  }

  Bounds { absolute, relative }
}

// Returns the most that `part` of a value in the range can be, unless that's beyond a Number.
fn scaled(part: Number, range: Interval) -> Number? {
  claim if result is some(bound) {
    every run: Run {
      if range.holds(run.true_result()) and run.is_within(:relative, part.real()) {
        run.is_within(:absolute, bound.real())
      }
    }
  } by {
    (error, x, size) = (run.error(), run.true_result(), range.magnitude())
    number.compare_with_product(result else part, part, size)
    real.within_by_size(error.div(x), part.real())
    real.product_is_within(error.div(x), part.real(), x, size.real())
    real.div_undoes_mul(error, x)
    real.within_by_size(error, part.real().mul(size.real()))
  }

  part.mul(range.magnitude(), term_digits, :ceiling) catch OutOfRange {} { return none }
}

// Returns the goal's kind of bound, as `bound_both` would.
pub fn bound_for_goal(
  formula: Formula,
  machine: Machine,
  goal: Goal,
  range: Interval,
  effort: Effort,
) -> Search {
  claim if succeeds
      and is_range(formula, range.low.real(), range.high.real())
      and result.worst.outcome is :bounded(bound) {
    is_bound(formula, machine, goal.measure(), bound.real())
  }

  match goal.measure() {
    :absolute => bound_both(formula, machine, goal, range, effort).absolute
    :relative => bound_error(formula, machine, :relative, goal, effort)
  }
}

pub fn bound_error(
  formula: Formula,
  machine: Machine,
  measure: Measure,
  goal: Goal,
  effort: Effort,
) -> Search {
  claim if succeeds and result.worst.outcome is :bounded(bound) {
    is_bound(formula, machine, measure, bound.real())
  }

  target = if goal.measure() == measure { some(goal.limit()) } else { none }
  options = search.Options { max_boxes: effort.max_boxes, target }
  search.maximize(
    ranges.whole_box(formula),
    options,
    box => error_in(box, formula, machine, measure, effort).total,
  )
}

pub fn error_in(
  box: InputBox,
  formula: Formula,
  machine: Machine,
  measure: Measure,
  effort: Effort,
) -> Terms {
  claim if succeeds {
    every run: Run {
      if boxes.holds(box, run.inputs) and run.follows(formula, machine) {
        run.is_safe(formula, machine) and run.is_within(measure, result.total.real())
      }
    }
  }

  worst_case(box, formula, machine, measure, effort).terms
}

// One case of a box, with its terms for the measure that's wanted.
pub data Case { errors: CaseErrors, terms: Terms }

pub fn worst_case(
  box: InputBox,
  formula: Formula,
  machine: Machine,
  measure: Measure,
  effort: Effort,
) -> Case {
  claim if succeeds {
    every run: Run {
      if boxes.holds(box, run.inputs) and run.follows(formula, machine) {
        run.is_safe(formula, machine) and run.is_within(measure, result.terms.total.real())
      }
    }
  }

  cases = errors_over(formula, box, machine, effort.digits)
  var worst = 0, most = terms_of(cases[0].of_result, formula, measure, effort)
  for at in 1..cases.size {
    invariant every run: Run, done: Size {
      if done < at and cases[done].of_result.cover(run) {
        run.is_within(measure, most.total.real())
      }
    }

    terms = terms_of(cases[at].of_result, formula, measure, effort)
    if most.total.is_below(terms.total) {
      worst = at
      most = terms
    }
  }

  Case { errors: cases[worst], terms: most }
}

fn terms_of(found: StepErrors, formula: Formula, measure: Measure, effort: Effort) -> Terms {
  claim if succeeds {
    every run: Run {
      if found.cover(run) { run.is_within(measure, result.total.real()) }
    }
  } by {
    real.within_by_size(run.error(), result.total.real())
    real.within_by_size(run.error().div(run.true_result()), result.total.real())
  }

  match measure {
    :absolute => found.absolute
    :relative => found.relative
      else fail ranges.zero_result(formula.steps.size - 1, found.exact, effort.digits)
  }
}
