// Searches a box for inputs at which something may happen at a step, as a hazard is searched for.
import ./boxes { InputBox }
import ./errors { Survey, surveys }
import ./formula { Formula }
import ./machine { Machine }
import ./meaning { Run, never_slips }
import ./number { Digits, Number }
import ./ranges { Obstacle }
import ./search { Effort }

// A slip is when the truth and the calculator both reach a comparison, and decide it differently.
pub data Slip { step: Size, box: InputBox }

// Whether every comparison that isn't in the list goes the same way for all inputs.
pub spec fn has_every_slip(listed: [Slip], formula: Formula, machine: Machine) -> Bool {
  every at in 0..formula.steps.size { accounts_for(listed, formula, machine, at) }
}

spec fn accounts_for(listed: [Slip], formula: Formula, machine: Machine, at: Int) -> Bool {
  require 0 <= at < formula.steps.size

  formula.steps[at].operation is not :compare(_)
    or never_slips(formula, machine, at)
    or any slip in listed { slip.step == at }
}

// Returns the comparisons that may slip, in the file's order.
pub fn slips(formula: Formula, machine: Machine, effort: Effort) -> List<Slip> {
  claim if succeeds { has_every_slip(result, formula, machine) }

  var found = List<Slip>()
  for at, step in formula.steps {
    invariant every done in 0..at { accounts_for(found, formula, machine, done) }

    if step.operation is not :compare(_) { continue }
    box = place_of(:slip, at, ranges.whole_box(formula), formula, machine, effort) else continue
    found.push(Slip { step: at, box })
  }

  found.sorted_by(slip => (formula.steps[slip.step].line, formula.steps[slip.step].offset))
}

pub type Event = slip | inexact_operand | underflow

// Returns none if the event is ruled out wherever the step runs in `whole`.
pub fn place_of(
  event: Event,
  step: Size,
  whole: InputBox,
  formula: Formula,
  machine: Machine,
  effort: Effort,
) -> InputBox? {
  claim if succeeds and result is none and event == :slip and step < formula.steps.size {
    every run: Run {
      if boxes.holds(whole, run.inputs) and run.follows(formula, machine) {
        not run.slips_at(formula, step)
      }
    }
  }

  options = search.Options { max_boxes: effort.max_boxes }
  found = search.maximize(
    whole,
    options,
    box => rule_out(event, step, box, formula, machine, effort.digits),
  )
  if found.worst.outcome is :blocked(_) { found.worst.box } else { none }
}

// Returns a bound of zero for the search, or fails with an Obstacle for it to close in on.
fn rule_out(
  event: Event,
  step: Size,
  box: InputBox,
  formula: Formula,
  machine: Machine,
  digits: Digits,
) -> Number {
  claim if succeeds and event == :slip and step < formula.steps.size {
    every run: Run {
      if boxes.holds(box, run.inputs) and run.follows(formula, machine) {
        not run.slips_at(formula, step)
      }
    }
  }

  for survey in surveys(formula, box, machine, digits) {
    if may_happen(event, step, formula, survey) {
      range = survey.truth.gaps[step] else survey.truth.ranges[step]
      fail Obstacle { hazard: :sought, step, world: :computed, spread: range.width(digits) }
    }
  }

  Number(0)
}

fn may_happen(event: Event, step: Size, formula: Formula, survey: Survey) -> Bool {
  (in_truth, on_calculator) = (survey.truth_runs[step], survey.calculator_runs[step])
  match event {
    :slip => in_truth and on_calculator and not survey.is_exact[step]
    :inexact_operand => (in_truth or on_calculator)
      and formula.steps[step].operation.operands().any(operand => not survey.is_exact[operand])
    :underflow => on_calculator and survey.underflows.has(step)
  }
}
