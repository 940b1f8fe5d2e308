import random
import ./interval { Interval }
import ./model
import ./notation
import ./samples { routine_of }
import ./search { Effort }

const effort = Effort { digits: 40, max_boxes: 20 }

// Holds the result of any routine here, so that the sweep can be tried where no range is found.
const any_result = Interval.plus_or_minus(Number(1, 9999))

fn bound_at(routine: Routine, precision: Precision) -> Bound {
  machine = Machine { ..routine.machine, precision }
  Problem(routine, any_result, effort).bound_for_goal(machine)
}

fn lowest_up_to(highest: Precision, routine: Routine) -> Lowest {
  working = bound_at(routine, routine.machine.precision)
  sweep(Problem(routine, any_result, effort), working, highest).lowest
}

fn lowest_for(lines: Str) -> Text {
  parsed = routine_of(lines)
  match lowest_up_to(15, parsed) {
    :found(precision, bound) => "{precision}: {notation.write_bound(bound)}"
    :none_up_to(highest) => "none up to {highest}"
    :untested => "untested"
  }
}

test lowest_for {
  "precision 3; goal absolute 0; input x in [1, 9] digits 4; y = x * x"        => "8: 0"
  "precision 3; goal absolute 0; y = 1 / 3"                                    => "none up to 15"
  "precision 3; goal 5 digits; y = 1 / (1.00000001 - 1)"                       => "9: 0"
  "precision 3; goal 1 digit; input x in [0, 1]; y = x"                        => "none up to 15"
  "precision 3; goal 1 digit; input x in [0, 1]; y = 3 * x - 1"                => "none up to 15"
  "precision 3; goal 1 digit; input x in [1, 1e12]; y = sqrt(x + 1) - sqrt(x)" => "untested"
}

test "no lower precision would have proved a random routine's goal" (seed: u32) {
  set_time_limit(120s)
  var rng = random.new(seed)
  goal = ["2 digits", "absolute 0.001"][rng.below(2)]
  case = match each(0..3) {
    0 => model.random_case(edit rng)
    1 => model.cramped_case(edit rng)
    else => model.branching_case(edit rng)
  }

  parsed = routine.parse(case.text(goal))
  first =
    [1, 2, 3, 4, 5, 6].first_where(precision => bound_at(parsed, precision).proves(parsed.goal))
  match lowest_up_to(6, parsed) {
    :found(precision, _) => expect first == precision
    :none_up_to(_) | :untested => expect first is none
  }
}

// A search at each of these precisions would take longer than this test's limit.
test "a wrong arm that no precision avoids is only searched for once" {
  (goal, tie) = each(("absolute 1e-3", "1.5"), ("3 digits", "7.3"))
  comparison = "{each("x", "x/3*2.9", "sqrt(x*x + 0.1)")} {each("<", "<=", ">", ">=")} {tie}"
  parsed =
    routine.parse("precision 14\ngoal {goal}\ninput x in [1, 10]\ny = x + if({comparison}, 1, 2)")
  expect lowest_up_to(500, parsed) == :none_up_to(500)
}
