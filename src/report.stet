// Words an analysis for the people who wrote the routine.
import unicode
import ./analysis { Analysis, Breakdown }
import ./bounds { Bound }
import ./boxes { InputBox }
import ./cancellation { Cancellation }
import ./formula { Formula, Input, Step }
import ./goal { Goal }
import ./interval { Interval }
import ./machine { Machine }
import ./notation { write, write_bound }
import ./number { Number }
import ./ranges { Hazard, World }
import ./routine { Routine }
import ./survey { Slip }
import ./sweep { Sweep }

const default_roundings = 5
const range_digits = 6

// `max_entries` is how many roundings and subtractions are shown. Without it, only the roundings
// are cut short. The comparisons never are, since one that's left out is taken to be safe.
pub fn report(routine: Routine, found: Analysis, max_entries: Int?) -> Text {
  var sections: List<Text> = [summary(routine, found)]
  if found.breakdown is some(breakdown) and not breakdown.shares.is_empty() {
    sections.push(roundings(routine.formula, breakdown, max_entries else default_roundings))
  }

  if found.range is not none {
    sections.push(subtractions(routine, found.cancellations, max_entries))
  }

  if found.slips is some(slips) { sections.push(comparisons(routine.formula, slips)) }

  sections.join("\n")
}

fn summary(routine: Routine, found: Analysis) -> Text {
  Routine { name, formula, machine, goal } = routine
  verdict = if found.meets_goal { "proved" } else { "not proved" }
  range = if found.range is some(range) {
    "within {range.widened(range_digits)}"
  } else {
    "no range found"
  }

  rows: List<List<Text>> = [
    ["True result", range],
    ["Absolute error", bound_text(found.bounds.absolute, formula, _ => "")],
    ["Relative error", bound_text(found.bounds.relative, formula, bound => digits_note(bound))],
    ["Goal", "{goal_text(goal)}: {verdict}"],
    ["Lowest precision", sweep_text(found.sweep, goal)],
  ]

  section("{name} at {machine_text(machine)}", rows, [])
}

fn machine_text(machine: Machine) -> Text {
  text = "{digits_text(machine.precision)}, rounding {machine.rounding.word}"
  exponents = machine.exponents else return text
  "{text}, exponents [{exponents.low}, {exponents.high}]"
}

fn section(title: Str, rows: [List<Text>], alignments: [unicode.Align]) -> Text {
  var text = "{title}\n"
  for line in unicode.format_table(rows, alignments).lines() { text.add("  {line}\n") }
  text
}

fn goal_text(goal: Goal) -> Text {
  limit = "{goal.measure().name} error at most {write(goal.limit())}"
  match goal {
    :at_most(_, _) => limit
    :digits(count) => "{digits_text(count)} ({limit})"
  }
}

fn bound_text(
  found: Bound,
  formula: Formula,
  note: fn(Number) -> Text fails number.OutOfRange,
) -> Text {
  text = match found.outcome {
    :bounded(bound) => "at most {write_bound(bound)}{note(bound)}"
    :blocked(obstacle) => {
      hazard = hazard_text(obstacle.hazard, obstacle.world, formula.steps[obstacle.step])
      "no bound: {hazard}{place(" for ", formula.inputs, found.box)}"
    }
  }

  with_advice(text, found.search.ran_out_of_boxes)
}

fn with_advice(text: Str, ran_out_of_boxes: Bool) -> Text {
  if ran_out_of_boxes { "{text} (more --boxes may improve on this)" } else { text }
}

fn sweep_text(sweep: Sweep, goal: Goal) -> Text {
  text = match sweep.lowest {
    :found(precision, bound) => {
      hidden = if goal is :digits(shown) { " ({max(precision - shown, 0)} hidden)" } else { "" }
      "{digits_text(precision)}{hidden}, with {goal.measure().name} error at most {write_bound(bound)}"
    }
    :none_up_to(highest) => "none up to {digits_text(highest)} proves the goal"
    :untested => "none tested, since rounding isn't what prevents a bound"
  }

  with_advice(text, sweep.ran_out_of_boxes)
}

fn digits_text(count: Int) -> Text { count.with_noun("digit", "digits") }

fn digits_note(relative_error: Number) -> Text {
  if relative_error.is_zero() { return "" }
  " ({goal.digits_within(relative_error).with_noun("good digit", "good digits")})"
}

fn hazard_text(hazard: Hazard, world: World, step: Step) -> Text {
  subject = "{step.text} on line {step.line}"
  cause = if world == :computed { "after rounding, " } else { "" }
  match hazard {
    :zero_divisor => "{cause}{subject} may divide by zero"
    :negative_root => "{cause}{subject} may be the root of a negative number"
    :zero_result => "the true result may be zero"
    :overflow => "{cause}{subject} may overflow"
    :out_of_range => "{subject} may be too large or too small to analyze"
  }
}

// Describes a box after `lead`, or returns nothing if there are no inputs.
fn place(lead: Str, inputs: [Input], box: InputBox) -> Text {
  if box.is_empty() { return "" }
  var sides = List<Text>()
  for at, input in inputs { sides.push(side_text(input.name, box[at])) }
  "{lead}{sides.join(", ")}"
}

fn side_text(name: Str, range: Interval) -> Text {
  shown = range.widened(range_digits)
  if shown.is_point() { "{name} = {write(shown.low)}" } else { "{name} in {shown}" }
}

fn others_text(count: Int) -> Text { count.with_noun("other", "others") }

fn roundings(formula: Formula, breakdown: Breakdown, max_entries: Int) -> Text {
  var rows: List<List<Text>> = [["share", "at most", "line", "rounding of"]]
  for share in breakdown.shares.first_items(max_entries) {
    step = formula.steps[share.step]
    rows.push([
      percentage(share.size, breakdown.total),
      write_bound(share.size),
      "{step.line}",
      if share.may_underflow { "{step.text} (may underflow)" } else { step.text },
    ])
  }

  if breakdown.shares.size > max_entries {
    others = breakdown.shares[max_entries..]
    var rest = Number(0)
    for share in others { rest = rest.add(share.size, 9, :ceiling) }
    rows.push([percentage(rest, breakdown.total), write_bound(rest), "", others_text(others.size)])
  }

  title = "Roundings that add most to the {breakdown.measure.name} bound"
  section("{title}{place(", which is worst for ", formula.inputs, breakdown.box)}", rows, [
    :right,
    :left,
    :right,
  ])
}

fn percentage(part: Number, whole: Number) -> Text {
  // The quotient of a far smaller part could be beyond a Number's exponents.
  if part.order() < whole.order() - 2 { return "<1%" }
  percent = part.mul(Number(100), 9, :floor).div(whole, 9, :floor)
  if percent.is_below(Number(1)) { return "<1%" }
  "{write(percent.rounded(percent.order() + 1, :half_up))}%"
}

fn subtractions(routine: Routine, cancellations: [Cancellation], max_entries: Int?) -> Text {
  if cancellations.is_empty() { return "No subtraction was found to magnify error.\n" }
  var rows: List<List<Text>> = [["digits lost", "factor", "line", "operation", "worst seen near"]]
  shown = cancellations.first_items(max_entries else cancellations.size)
  for found in shown {
    step = routine.formula.steps[found.step]
    rows.push([
      digits_lost(found.factor, routine.machine.precision),
      if found.factor is some(factor) { write(factor.rounded(2, :half_up)) } else { "no limit" },
      "{step.line}",
      step.text,
      rough_point(found.inputs, found.box),
    ])
  }

  others = cancellations.size - shown.size
  if others > 0 { rows.push(["", "", "", others_text(others)]) }
  section("Subtractions that magnify error", rows, [:right, :left, :right])
}

// This is the factor's logarithm. It's only a guide, so a float will do.
fn digits_lost(factor: Number?, precision: Int) -> Text {
  known = factor else return "all"
  if known.order() >= precision { return "all" }
  short = known.rounded(9, :half_up)
  mantissa = short.mantissa.to_float() else panic("nine digits fit in a float")
  (mantissa.log10() + F64(short.exponent)).to_fixed(1)
}

fn rough_point(inputs: [Input], box: InputBox) -> Text {
  place("", inputs, box.map(side => Interval.point(side.low.rounded(range_digits, :half_even))))
}

fn comparisons(formula: Formula, slips: [Slip]) -> Text {
  if slips.is_empty() {
    return "Every comparison goes the same way on the calculator.\n"
  }

  var rows = List<List<Text>>()
  for slip in slips {
    step = formula.steps[slip.step]
    rows.push(["{step.text} on line {step.line}{place(" for ", formula.inputs, slip.box)}"])
  }

  section("Comparisons that may go the other way", rows, [])
}
