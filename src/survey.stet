// Surveys what may happen at each step in a box, and searches for the inputs at which it does.
import ./boxes { InputBox }
import ./formula { Formula }
import ./interval { Interval }
import ./machine { Machine }
import ./math/real { Unknowns }
import ./meaning { Run, item, never_slips, runs }
import ./number { Digits, Number }
import ./ranges { Obstacle, Truth }
import ./search { Blocker, Effort, Outcome }
import ./trace { Trace, flows_hold, is_run_in, traces }

// A slip is when the truth and the calculator both reach a comparison, and decide it differently.
pub data Slip { step: Size, box: InputBox }

// Whether every comparison that isn't in the list goes the same way for all inputs.
pub spec fn has_every_slip(listed: [Slip], formula: Formula, machine: Machine) -> Bool {
  every at in 0..formula.steps.size { accounts_for(listed, formula, machine, at) }
}

spec fn accounts_for(listed: [Slip], formula: Formula, machine: Machine, at: Int) -> Bool {
  require 0 <= at < formula.steps.size

  formula.steps[at].operation is not :compare(_)
    or never_slips(formula, machine, at)
    or any slip in listed { slip.step == at }
}

// Returns the comparisons that may slip, in the file's order.
pub fn slips(formula: Formula, machine: Machine, effort: Effort) -> List<Slip> {
  claim if succeeds { has_every_slip(result, formula, machine) }

  var found = List<Slip>()
  for at, step in formula.steps {
    invariant every done in 0..at { accounts_for(found, formula, machine, done) }

    if step.operation is not :compare(_) { continue }
    box = place_of(:slip, at, ranges.whole_box(formula), formula, machine, effort) else continue
    found.push(Slip { step: at, box })
  }

  found.sorted_by(slip => (formula.steps[slip.step].line, formula.steps[slip.step].offset))
}

pub type Event = slip | inexact_operand | underflow

// Returns none if the event is ruled out wherever the step runs in `whole`.
pub fn place_of(
  event: Event,
  step: Size,
  whole: InputBox,
  formula: Formula,
  machine: Machine,
  effort: Effort,
) -> InputBox? {
  claim if succeeds and result is none and event == :slip and step < formula.steps.size {
    every run: Run {
      if boxes.holds(whole, run.inputs) and run.follows(formula, machine) {
        not run.slips_at(formula, step)
      }
    }
  }

  options = search.Options { max_boxes: effort.max_boxes }
  found = search.find_worst(
    whole,
    options,
    box => rule_out(event, step, box, formula, machine, effort.digits),
  )
  if found.worst.outcome is :blocked(_) { found.worst.box } else { none }
}

// An event that couldn't be ruled out in a box. `spread` is the width of the range that it turns
// on.
data Suspicion { step: Size, spread: Number }

Suspicion is Blocker {
  fn step(self) -> Size { @step }
  fn spread(self) -> Number { @spread }
  fn with_spread(self, take spread: Number) -> Suspicion { Suspicion { ..self, spread } }
}

// Returns a bound of zero for the search, or a Suspicion for it to close in on.
fn rule_out(
  event: Event,
  step: Size,
  box: InputBox,
  formula: Formula,
  machine: Machine,
  digits: Digits,
) -> Outcome<Suspicion> {
  claim if succeeds and result is :bounded(_) and event == :slip and step < formula.steps.size {
    every run: Run {
      if boxes.holds(box, run.inputs) and run.follows(formula, machine) {
        not run.slips_at(formula, step)
      }
    }
  }

  cases = surveys(formula, box, machine, digits) catch Obstacle(met) {
    return :blocked(Suspicion { step: met.step, spread: met.spread })
  }

  for survey in cases {
    if may_happen(event, step, formula, survey) {
      range = survey.truth.gaps[step] else survey.truth.ranges[step]
      return :blocked(Suspicion { step, spread: range.width(digits) })
    }
  }

  :bounded(Number(0))
}

fn may_happen(event: Event, step: Size, formula: Formula, survey: Survey) -> Bool {
  (in_truth, on_calculator) = (survey.truth_runs[step], survey.calculator_runs[step])
  match event {
    :slip => in_truth and on_calculator and not survey.is_exact[step]
    :inexact_operand => (in_truth or on_calculator)
      and formula.steps[step].operation.operands().any(operand => not survey.is_exact[operand])
    :underflow => on_calculator and survey.underflows.has(step)
  }
}

// What may happen at each step, in one case of a box.
pub data Survey {
  truth: Truth,
  truth_runs: List<Bool>,
  calculator_runs: List<Bool>,
  is_exact: List<Bool>,
  underflows: List<Size>,
}

pub spec fn Survey.covers(self, formula: Formula, run: Run) -> Bool {
  size = formula.steps.size
  @truth_runs.size == size
    and @calculator_runs.size == size
    and @is_exact.size == size
    and (every at in 0..size {
      if runs(formula, run.exact, at) { @truth_runs[at] }
    })
    and (every at in 0..size {
      if runs(formula, run.computed, at) { @calculator_runs[at] }
    })
    and every at in 0..size {
      if @is_exact[at] { item(run.computed, at) == item(run.exact, at) }
    }
}

// No hazard prevents these, in a formula that has a branch.
pub fn surveys(
  formula: Formula,
  box: [Interval],
  machine: Machine,
  digits: Digits,
) -> List<Survey> {
  claim if succeeds {
    every run: Run {
      if boxes.holds(box, run.inputs) and run.follows(formula, machine) {
        any case in result { case.covers(formula, run) }
      }
    }
  }

  truths = ranges.truths(formula, box, digits)
  var cases = List<Survey>()
  for at, truth in truths {
    invariant every run: Run, done: Size {
      if done < at and is_run_in(run, box, formula, machine, truths[done]) {
        any case in cases { case.covers(formula, run) }
      }
    }

    more = traces(formula, box, machine, digits, truth).map(trace => survey_of(trace))
    prove every run: Run {
      if is_run_in(run, box, formula, machine, truth) {
        any case in more { case.covers(formula, run) }
      }
    }

    cases.append(more)
  }

  cases
}

fn survey_of(trace: Trace) -> Survey {
  claim every run: Run, noise: Unknowns {
    if trace.is_right(run, noise, trace.formula.steps.size) { result.covers(trace.formula, run) }
  } by {
    flows_hold(trace, run, noise, trace.formula.steps.size)
  }

  Survey {
    truth: trace.truth,
    truth_runs: trace.truth.flow(trace.formula).may_run(),
    calculator_runs: trace.flow().may_run(),
    is_exact: trace.is_exact,
    underflows: trace.underflows,
  }
}
