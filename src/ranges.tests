import ./samples { formula_of }

fn range_of(lines: Str) -> Text {
  formula = formula_of(lines)
  ranges = exact_ranges(formula, whole_box(formula), 30) catch obstacle {
    return "{obstacle.hazard} in {formula.steps[obstacle.step].text}"
  }

  "{ranges[ranges.size - 1].widened(4)}"
}

test range_of {
  "y = 0.1 + 0.2 - 0.3"                       => "[0, 0]"
  "input x in [-1, 2]; y = sqrt(x * x)"       => "[0, 2]"
  "input x in [-1, 2]; y = -1 / (abs(x) + 1)" => "[-1, -0.3333]"
  "input x in [0, 2]; y = 1 + 1 / x"          => "zero_divisor in 1 / x"
  "input x in [0, 2]; y = sqrt(x - 1e-99)"    => "negative_root in sqrt(x - 1e-99)"
  "x = 1e999999999; y = x * x"                => "out_of_range in x * x"
}
