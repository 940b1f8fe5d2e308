// Searches a box for inputs at which something may happen at a step, as a hazard is searched for.
import ./boxes { InputBox }
import ./errors { Survey, surveys }
import ./formula { Formula }
import ./machine { Machine }
import ./number { Digits, Number }
import ./ranges { Obstacle }
import ./search { Effort }

// A slip is when the truth and the calculator both reach a comparison, and decide it differently.
pub data Slip { step: Size, box: InputBox }

// Returns the comparisons that may slip, in the file's order.
pub fn slips(formula: Formula, machine: Machine, effort: Effort) -> List<Slip> {
  var found = List<Slip>()
  for at, step in formula.steps {
    if step.operation is not :compare(_) { continue }
    box = place_of(at, ranges.whole_box(formula), formula, machine, effort) else continue
    found.push(Slip { step: at, box })
  }

  found.sorted_by(slip => (formula.steps[slip.step].line, formula.steps[slip.step].offset))
}

// Returns none if a slip is ruled out in all of `whole`.
fn place_of(
  step: Size,
  whole: InputBox,
  formula: Formula,
  machine: Machine,
  effort: Effort,
) -> InputBox? {
  options = search.Options { max_boxes: effort.max_boxes }
  found =
    search.maximize(whole, options, box => rule_out(step, box, formula, machine, effort.digits))
  if found.worst.outcome is :blocked(_) { found.worst.box } else { none }
}

// Returns a bound of zero for the search, or fails with an Obstacle for it to close in on.
fn rule_out(
  step: Size,
  box: InputBox,
  formula: Formula,
  machine: Machine,
  digits: Digits,
) -> Number {
  for survey in surveys(formula, box, machine, digits) {
    if may_happen(step, survey) {
      range = survey.truth.gaps[step] else survey.truth.ranges[step]
      fail Obstacle { hazard: :sought, step, world: :computed, spread: range.width(digits) }
    }
  }

  Number(0)
}

fn may_happen(step: Size, survey: Survey) -> Bool {
  survey.truth_runs[step] and survey.calculator_runs[step] and not survey.is_exact[step]
}
