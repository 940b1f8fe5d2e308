import ./search { Finding }
import ./samples { number_of }

fn bounded_by(bound: Str) -> Search {
  found = Finding { box: [], outcome: :bounded(number_of(bound)) }
  Search { worst: found, sample: found, pieces: [found], ran_out_of_boxes: false }
}

// Each number is just past a short one, so rounding it to the nearest would narrow it.
test "each figure is rounded outward, and is printed beside its own label" {
  found = Analysis {
    range: Interval(number_of("1.9999999999"), number_of("3.0000000001")),
    absolute: bounded_by("1.0000000001e-7"),
    relative: bounded_by("5.0000000001e-8"),
    meets_goal: false,
    sweep: Sweep { lowest: :found(12, number_of("4.0000000001e-11")) },
  }

  text = summary(routine.parse("precision 9\nrounding truncate\ngoal 10 digits\ny = 2"), found)
  expect text.lines() == [
    "y at 9 digits, rounding truncate",
    "  True result       within [1.99999, 3.00001]",
    "  Absolute error    at most 1.01e-7",
    "  Relative error    at most 5.01e-8 (6 good digits)",
    "  Goal              10 digits (relative error at most 5e-11): not proved",
    "  Lowest precision  12 digits (2 hidden), with relative error at most 4.01e-11",
  ]
}
