import ./analysis { Share }
import ./bounds { Bounds }
import ./goal { Measure }
import ./search { Finding, Search }
import ./samples { number_of }

fn bounded_by(bound: Str, measure: Measure) -> Bound {
  found = Finding { box: [], outcome: :bounded(number_of(bound)) }
  Bound(Search { worst: found, sample: found, pieces: [found], ran_out_of_boxes: false }, measure)
}

fn bounds_of(absolute: Str, relative: Str) -> Bounds {
  Bounds { absolute: bounded_by(absolute, :absolute), relative: bounded_by(relative, :relative) }
}

// Each number is just past a short one, so rounding it to the nearest would narrow it.
test "each figure is rounded outward, and is printed beside its own label" {
  found = Analysis {
    range: Interval(number_of("1.9999999999"), number_of("3.0000000001")),
    bounds: bounds_of(absolute: "1.0000000001e-7", relative: "5.0000000001e-8"),
    meets_goal: false,
    sweep: Sweep { lowest: :found(12, number_of("4.0000000001e-11")) },
  }

  text = summary(routine.parse("precision 9\nrounding truncate\ngoal 10 digits\ny = 2"), found)
  expect text.lines() == [
    "y at 9 digits, rounding truncate",
    "  True result       within [1.99999, 3.00001]",
    "  Absolute error    at most 1.01e-7",
    "  Relative error    at most 5.01e-8 (6 good digits)",
    "  Goal              10 digits (relative error at most 5e-11): not proved",
    "  Lowest precision  12 digits (2 hidden), with relative error at most 4.01e-11",
  ]
}

// Returns the sections of a report whose three lists each have `size` entries. The nth entry is on
// line n, and each rounding adds 1 to a bound of 100.
fn sections_of(size: Size, max_entries: Int?) -> List<Text> {
  var text = "v0 = 2\n"
  for at in 1..size { text.add("v{at} = v{at - 1} * v{at - 1}\n") }
  shares = List.filled_by(size, step => Share { step, size: Number(1), may_underflow: step == 1 })
  found = Analysis {
    range: Interval.whole(2),
    bounds: bounds_of(absolute: "100", relative: "50"),
    meets_goal: false,
    sweep: Sweep { lowest: :none_up_to(40) },
    breakdown: Breakdown { measure: :absolute, box: [], total: Number(100), shares },
    cancellations: List.filled_by(size, step => Cancellation {
      step,
      factor: none,
      inputs: [],
      box: [],
    }),
    slips: List.filled_by(size, step => Slip { step, box: [] }),
  }

  printed = report(routine.parse("{text}precision 9\ngoal 9 digits"), found, max_entries)
  expect not printed.contains(" \n")
  printed.split_text("\n\n").map(section_text => "{section_text}")
}

fn unpadded_lines(text: Str) -> List<Text> {
  text.lines().map(line => line.words().list().join(" "))
}

test "a list keeps its first entries and counts the rest, but the summary and comparisons are whole" {
  (size, max_entries) = (each(1..=8), each(1..=9))
  (whole, cut) = (sections_of(size, size), sections_of(size, max_entries))
  expect cut.size == 4 and cut[0] == whole[0] and cut[3] == whole[3]
  expect unpadded_lines(cut[3]).size == 1 + size
  if size <= max_entries {
    expect cut == whole
    return
  }

  rest = size - max_entries
  others = if rest == 1 { "1 other" } else { "{rest} others" }
  headings = 2
  for (at, last) in [(1, "{rest}% {rest} {others}"), (2, others)] {
    expect unpadded_lines(whole[at]).size == headings + size
    expect unpadded_lines(cut[at]) == unpadded_lines(whole[at])[..headings + max_entries] + [last]
  }
}

test "by default, only the roundings are cut, to five" {
  usual = sections_of(8, none)
  expect usual[..2] == sections_of(8, 5)[..2]
  expect usual[2..] == sections_of(8, 8)[2..]
}

fn share_of(part: Str, whole: Str) -> Text { percentage(number_of(part), number_of(whole)) }

test share_of {
  "1e-600000000", "1e600000000" => "<1%"
  "0.999", "100"                => "<1%"
  "1", "101"                    => "<1%"
  "1", "100"                    => "1%"
  "9.9", "100"                  => "10%"
}
