// Works out the errors of a formula's result over a box, from the trace of each of its cases.
import ./boxes
import ./formula { Formula }
import ./interval { Interval }
import ./machine { Machine }
import ./math/real { Unknowns, whole }
import ./meaning { Run }
import ./number { Digits, Number }
import ./ranges { Truth }
import ./step_errors { StepErrors, errors_between }
import ./terms { Source, StandIn, Terms, term_digits }
import ./trace { Trace, flows_hold, is_run_in, traces }

// The result's errors in one case of a box, with what's needed to say which steps they come from.
pub data CaseErrors {
  of_result: StepErrors,
  underflows: List<Size>,    // the steps that may underflow
  stand_ins: List<StandIn>,  // for the result's terms that aren't roundings
}

// Returns the errors in each case of the box (forks.stet). `digits` is the analyzer's own
// precision. Fails with an Obstacle if there's no bound.
pub fn errors_over(
  formula: Formula,
  box: [Interval],
  machine: Machine,
  digits: Digits,
) -> List<CaseErrors> {
  claim if succeeds {
    every run: Run {
      if boxes.holds(box, run.inputs) and run.follows(formula, machine) {
        run.is_safe(formula, machine) and any case in result { case.of_result.cover(run) }
      }
    }
  }

  claim if succeeds {
    every case in result {
      (case.of_result.relative is none) == case.of_result.exact.holds(whole(0))
    }
  }

  truths = ranges.truths(formula, box, digits)
  var cases = List<CaseErrors>()
  for at, truth in truths {
    invariant every case in cases { case.of_result.is_complete() }
    invariant every run: Run, done: Size {
      if done < at and is_run_in(run, box, formula, machine, truths[done]) {
        run.is_safe(formula, machine) and any case in cases { case.of_result.cover(run) }
      }
    }

    cases.append(errors_given(truth, formula, box, machine, digits))
  }

  cases
}

fn errors_given(
  truth: Truth,
  formula: Formula,
  box: [Interval],
  machine: Machine,
  digits: Digits,
) -> List<CaseErrors> {
  claim if succeeds {
    every case in result { case.of_result.is_complete() }
  }

  claim if succeeds {
    every run: Run {
      if is_run_in(run, box, formula, machine, truth) {
        run.is_safe(formula, machine) and any case in result { case.of_result.cover(run) }
      }
    }
  }

  truth.check(formula, digits)
  all = traces(formula, box, machine, digits, truth)
  var cases = List<CaseErrors>()
  for at, trace in all {
    invariant cases.size == at and every case in cases { case.of_result.is_complete() }
    invariant every run: Run, done: Size {
      if done < at and all[done].explains(run, formula.steps.size) {
        run.is_safe_on(formula, machine) and cases[done].of_result.cover(run)
      }
    }

    trace.check()
    cases.push(after_slip(trace, trace.result()))
  }

  cases
}

// Later steps may undo what the wrong arm did, as when a value is scaled and then scaled back.
// Terms don't cancel that well, so then the result's two ranges give the better bound.
fn after_slip(trace: Trace, take errors: StepErrors) -> CaseErrors {
  require trace.is_measured[trace.formula.steps.size - 1]

  claim if succeeds and (old errors).is_complete() { result.of_result.is_complete() }
  claim if succeeds {
    every run: Run, noise: Unknowns {
      if trace.is_right(run, noise, trace.formula.steps.size) and (old errors).cover(run) {
        result.of_result.cover(run)
      }
    }
  }

  slip = first_slip(trace) else return as_traced(trace, errors)
  end = trace.formula.steps.size
  direct = errors_between(end, errors.exact, trace.computed.ranges[end - 1])
  prove every run: Run, noise: Unknowns {
    if trace.is_right(run, noise, end) and errors.cover(run) { direct.cover(run) }
  } by {
    flows_hold(trace, run, noise, end)
    prove trace.has_run(run, end - 1)
    prove direct.describe_next(noise, run.true_result(), run.computed[end - 1])
    prove every more: Unknowns {
      if direct.describe(more, run.true_result(), run.computed[end - 1]) { direct.cover(run) }
    } by {
      step_errors.totals_cover(direct, run, more)
    }
  }

  twice = direct.absolute.total.mul(Number(2), term_digits, :ceiling)
  if errors.absolute.total.is_at_most(twice) { return as_traced(trace, errors) }
  stand_in = StandIn {
    source: Source { step: end, kind: :absolute },
    terms: Terms.single(Source { step: slip, kind: :absolute }, Number(1)),
  }

  CaseErrors { of_result: direct, underflows: trace.underflows, stand_ins: [stand_in] }
}

fn as_traced(trace: Trace, take errors: StepErrors) -> CaseErrors {
  CaseErrors { of_result: errors, underflows: trace.underflows, stand_ins: trace.stand_ins }
}

// Returns the first comparison that the calculator decides the other way throughout this case.
fn first_slip(trace: Trace) -> Size? {
  if not trace.formula.has_branch() { return none }
  for at, may_run in trace.flow().may_run() {
    if may_run
        and trace.formula.steps[at].operation is :compare(_)
        and trace.is_measured[at]
        and trace.exact[at].is_apart_from(trace.computed.ranges[at]) {
      return at
    }
  }

  none
}
