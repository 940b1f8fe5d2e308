// The guaranteed bound on a formula's error at one precision.
import parallel
import ./boxes { InputBox }
import ./errors { CaseErrors, errors_over }
import ./formula { Formula }
import ./goal { Goal, Measure }
import ./interval { Interval }
import ./machine { Machine }
import ./math/real
import ./meaning { Run, is_bound, is_range }
import ./number { Number, OutOfRange }
import ./ranges
import ./routine { Routine }
import ./search { Effort, Outcome, Search }
import ./step_errors { StepErrors }
import ./terms { Terms, term_digits }

// Where a bound comes from. It's mostly the search for its own measure. But an absolute bound is
// capped by the relative one times the result's largest size.
pub type Basis = searched(Measure) | relative_times(size: Number)

// The measure of the terms that make up the bound.
pub fn Basis.measure(self) -> Measure {
  match self {
    :searched(measure) => measure
    :relative_times(_) => :relative
  }
}

// Returns what some or all of those terms add to the bound, given their own total.
pub fn Basis.convert(self, total: Number) -> Number {
  match self {
    :searched(_) => total
    :relative_times(size) => total.mul(size, term_digits, :ceiling)
  }
}

// A bound on one measure of the error, or what prevents one.
pub data Bound {
  outcome: Outcome,
  box: InputBox,  // where it's worst
  basis: Basis,
  search: Search,  // for the bound's own measure, even if the cap did better
}

// Returns the bound that a search for this measure found.
pub fn Bound.new(take search: Search, measure: Measure) -> Bound {
  Bound { outcome: search.worst.outcome, box: search.worst.box, basis: :searched(measure), search }
}

pub fn Bound.proves(self, goal: Goal) -> Bool {
  claim result == (@outcome is :bounded(bound) and goal.allows(bound))

  @outcome.is_within(goal.limit())
}

pub data Bounds { absolute: Bound, relative: Bound }

pub fn Bounds.of(self, measure: Measure) -> read Bound {
  match measure {
    :absolute => @absolute
    :relative => @relative
  }
}

// All that a routine's bounds depend on, apart from the calculator's precision.
pub type Problem {
  pub readonly routine: Routine,
  pub readonly effort: Effort,
  range: Interval,  // of the true result
}
  claim is_range(@routine.formula, @range.low.real(), @range.high.real())

pub fn Problem.new(take routine: Routine, take range: Interval, effort: Effort) -> Problem {
  proved require is_range(routine.formula, range.low.real(), range.high.real())

  Problem { routine, effort, range }
}

pub fn Problem.bound_both(self, machine: Machine) -> Bounds {
  claim if succeeds and result.relative.outcome is :bounded(bound) {
    is_bound(@routine.formula, machine, :relative, bound.real())
  }

  claim if succeeds and result.absolute.outcome is :bounded(bound) {
    is_bound(@routine.formula, machine, :absolute, bound.real())
  }

  Routine { formula, goal, .. } = @routine
  (absolute, relative) = parallel.both_complete(
    () => bound_error(formula, machine, :absolute, goal, @effort),
    () => bound_error(formula, machine, :relative, goal, @effort),
  )
  Bounds { absolute: capped(absolute, relative, @range), relative }
}

// Over wide ranges, the search for an absolute bound may stay far above what the relative bound
// implies. `range` is that of the true result.
fn capped(take absolute: Bound, relative: Bound, range: Interval) -> Bound {
  claim every run: Run {
    if range.holds(run.true_result())
        and (old absolute).holds(run, :absolute)
        and relative.holds(run, :relative) {
      result.holds(run, :absolute)
    }
  }

  claim if result.outcome is :bounded(_) {
    (old absolute).outcome is :bounded(_) or relative.outcome is :bounded(_)
  }

  :bounded(part) = relative.outcome else return absolute
  basis = Basis.relative_times(range.magnitude())
  cap = basis.convert(part) catch OutOfRange {} { return absolute }
  if absolute.outcome.is_within(cap) { return absolute }
  prove every run: Run {
    if range.holds(run.true_result()) and run.is_within(:relative, part.real()) {
      run.is_within(:absolute, cap.real())
    }
  } by {
    (error, x, size) = (run.error(), run.true_result(), range.magnitude())
    number.compare_with_product(cap, part, size)
    real.within_by_size(error.div(x), part.real())
    real.product_is_within(error.div(x), part.real(), x, size.real())
    real.div_undoes_mul(error, x)
    real.within_by_size(error, part.real().mul(size.real()))
  }

  Bound { outcome: :bounded(cap), box: relative.box, basis, search: absolute.search }
}

spec fn Bound.holds(self, run: Run, measure: Measure) -> Bool {
  if @outcome is :bounded(bound) { run.is_within(measure, bound.real()) } else { true }
}

// Returns the goal's kind of bound, as `bound_both` would.
pub fn Problem.bound_for_goal(self, machine: Machine) -> Bound {
  claim if succeeds and result.outcome is :bounded(bound) {
    is_bound(@routine.formula, machine, @routine.goal.measure(), bound.real())
  }

  Routine { formula, goal, .. } = @routine
  measure = goal.measure()

  // Nothing caps a relative bound, so it doesn't need the other search.
  if measure == :relative { return bound_error(formula, machine, measure, goal, @effort) }
  @bound_both(machine).of(measure)
}

pub fn bound_error(
  formula: Formula,
  machine: Machine,
  measure: Measure,
  goal: Goal,
  effort: Effort,
) -> Bound {
  claim if succeeds and result.outcome is :bounded(bound) {
    is_bound(formula, machine, measure, bound.real())
  }

  target = if goal.measure() == measure { some(goal.limit()) } else { none }
  options = search.Options { max_boxes: effort.max_boxes, target }
  found = search.maximize(
    ranges.whole_box(formula),
    options,
    box => error_in(box, formula, machine, measure, effort).total,
  )
  Bound(found, measure)
}

pub fn error_in(
  box: InputBox,
  formula: Formula,
  machine: Machine,
  measure: Measure,
  effort: Effort,
) -> Terms {
  claim if succeeds {
    every run: Run {
      if boxes.holds(box, run.inputs) and run.follows(formula, machine) {
        run.is_safe(formula, machine) and run.is_within(measure, result.total.real())
      }
    }
  }

  worst_case(box, formula, machine, measure, effort).terms
}

// One case of a box, with its terms for the measure that's wanted.
pub data Case { errors: CaseErrors, terms: Terms }

pub fn worst_case(
  box: InputBox,
  formula: Formula,
  machine: Machine,
  measure: Measure,
  effort: Effort,
) -> Case {
  claim if succeeds {
    every run: Run {
      if boxes.holds(box, run.inputs) and run.follows(formula, machine) {
        run.is_safe(formula, machine) and run.is_within(measure, result.terms.total.real())
      }
    }
  }

  cases = errors_over(formula, box, machine, effort.digits)
  var worst = 0, most = terms_of(cases[0].of_result, formula, measure, effort)
  for at in 1..cases.size {
    invariant every run: Run, done: Size {
      if done < at and cases[done].of_result.cover(run) {
        run.is_within(measure, most.total.real())
      }
    }

    terms = terms_of(cases[at].of_result, formula, measure, effort)
    if most.total.is_below(terms.total) {
      worst = at
      most = terms
    }
  }

  Case { errors: cases[worst], terms: most }
}

fn terms_of(found: StepErrors, formula: Formula, measure: Measure, effort: Effort) -> Terms {
  claim if succeeds {
    every run: Run {
      if found.cover(run) { run.is_within(measure, result.total.real()) }
    }
  } by {
    real.within_by_size(run.error(), result.total.real())
    real.within_by_size(run.error().div(run.true_result()), result.total.real())
  }

  match measure {
    :absolute => found.absolute
    :relative => found.relative
      else fail ranges.zero_result(formula.steps.size - 1, found.exact, effort.digits)
  }
}
