import ./samples { formula_of }

fn range_of(lines: Str) -> Text {
  formula = formula_of(lines)
  range = result_range(formula, whole_box(formula), 30) catch Obstacle(obstacle) {
    return "{obstacle.hazard} in {formula.steps[obstacle.step].text}"
  }

  "{range.widened(4)}"
}

test range_of {
  "y = 0.1 + 0.2 - 0.3"                       => "[0, 0]"
  "input x in [-1, 2]; y = sqrt(x * x)"       => "[0, 2]"
  "input x in [-1, 2]; y = -1 / (abs(x) + 1)" => "[-1, -0.3333]"
  "input x in [0, 2]; y = 1 + 1 / x"          => "zero_divisor in 1 / x"
  "input x in [0, 2]; y = sqrt(x - 1e-99)"    => "negative_root in sqrt(x - 1e-99)"
  "x = 1e999999999; y = x * x"                => "out_of_range in x * x"
}

test "a range follows what two operands have in common" {
  expect range_of("input x in [1e-9, 1]; y = (1 + x) - 1") == "[1e-9, 1]"
  expect range_of("input x in [1, 2]; input z in [3, 4]; y = (x + z) * (x - z) - x * x + z * z")
    == "[0, 0]"
  expect range_of("input x in [1e6, 1.01e6]; y = sqrt(x + 1) - sqrt(x)") == "[4.975e-4, 5e-4]"
  expect range_of("input x in [1000, 1001]; y = 1 / x - 1 / (x + 1)") == "[9.97e-7, 9.991e-7]"
}

test "each comparison decides a tie in its own way" {
  (relation, expected) = each(("<", "[2, 2]"), ("<=", "[1, 2]"), (">", "[1, 2]"), (">=", "[1, 1]"))
  expect range_of("input x in [3, 4]; y = if(x {relation} 3, 1, 2)") == expected
}

test "a comparison follows what its sides have in common" {
  expect range_of("input x in [1, 1e6]; y = if(x < x + 1, 1, 2)") == "[1, 1]"
}
