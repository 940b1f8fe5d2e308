type Degree = Int where 1 <= it <= 4
type Few = Int where 2 <= it <= 12
type Tenths = Int where -10 <= it <= 10
type Operator = add | subtract | multiply | divide | root
type Steps = List<(Operator, u8)> where it.size <= 5

// The values that the model allows where its variables have these values.
fn Model.at(self, variables: [Interval]) -> Interval {
  var sum = Interval.whole(0)
  for layer in @layers {
    for monomial, coefficient in layer {
      var term = copy coefficient
      for variable in monomial { term = term.mul(variables[variable], 99) }
      sum = sum.add(term, 99)
    }
  }

  sum
}

// A model, a range for it over the box, and its true value at one point to 99 digits.
data Tracked { model: Model, range: Interval, value: Interval }

fn tracked_input(
  input: Size,
  middle: Int,
  variable: Interval,
  degree: Size,
  digits: Digits,
) -> Tracked {
  range = Interval(Number(middle - 1), Number(middle + 1))
  Tracked {
    model: Model.input(input, range, degree, digits),
    range,
    value: variable.add(Interval.whole(middle), 99),
  }
}

fn apply(operator: Operator, a: Tracked, b: Tracked) -> Tracked? {
  match operator {
    :add => Tracked {
      model: a.model.add(b.model),
      range: a.range.add(b.range, 9),
      value: a.value.add(b.value, 99),
    }
    :subtract => Tracked {
      model: a.model.add(b.model.neg()),
      range: a.range.sub(b.range, 9),
      value: a.value.sub(b.value, 99),
    }
    :multiply => Tracked {
      model: a.model.mul(b.model),
      range: a.range.mul(b.range, 9),
      value: a.value.mul(b.value, 99),
    }
    :divide => {
      if b.range.has_zero() { return none }
      model = try a.model.div(b.model, b.range)
      Tracked { model, range: a.range.div(b.range, 9), value: a.value.div(b.value, 99) }
    }
    :root => {
      if a.range.low.sign() < 0 { return none }
      range = a.range.sqrt(9)
      Tracked { model: try a.model.sqrt(range), range, value: a.value.sqrt(99) }
    }
  }
}

fn overlaps(a: Interval, b: Interval) -> Bool {
  a.low.is_at_most(b.high) and b.low.is_at_most(a.high)
}

// Low degrees and few digits make what a model leaves out large enough to see.
test "a model holds the true value at each point" (
  steps: Steps,
  s: Tenths,
  t: Tenths,
  degree: Degree,
  digits: Few,
) {
  variables = [Interval.point(Number(s, -1)), Interval.point(Number(t, -1))]
  var all: List<Tracked> = [
    tracked_input(0, 2, variables[0], degree, digits),
    tracked_input(1, 7, variables[1], degree, digits),
  ]
  for (operator, other) in steps {
    next = apply(operator, all[all.size - 1], all[Int(other) % all.size]) else continue
    expect overlaps(next.model.at(variables), next.value)
    expect overlaps(next.model.range(), next.value)
    all.push(next)
  }
}
