import ./notation

type Step = Int where 0 <= it <= 3

fn term(step: Size, size: Int) -> Terms {
  Terms.single(Source { step, kind: :absolute }, Number(size))
}

test "terms cancel only when they come from the same rounding" (sizes: List<(Step, i8)>) {
  var terms = Terms.zero(), model = [0; 4]
  for (step, size) in sizes {
    terms = terms.plus(term(step, size))
    model[step] += size
  }

  expect terms.total.compare(Number(model.sum(size => size.abs()))) == 0
  expect terms.plus(terms.neg()).is_zero()
  expect terms.by_step().keys() == [0, 1, 2, 3].filter(step => model[step] != 0)
}

test "a factor that isn't known exactly doesn't cancel" {
  scaled = term(0, 10).times(Interval(Number(1), Number(2)))
  expect notation.write(scaled.total) == "20"
  expect notation.write(scaled.plus(scaled.neg()).total) == "10"
}
