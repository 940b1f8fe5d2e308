// How what a model holds changes with its terms.
part of taylor

proof fn empty_holds_zero(model: Model) {
  require every layer in model.layers { layer.size == 0 }
  claim every point: Unknowns { model.holds(point, whole(0)) } by {
    zeros = model.layers.map(_ => whole(0))
    prove every layer in model.layers { adds_up(layer, point, whole(0)) } by {
      prove allows(layer, []) and sum_with(layer, point, [], layer.size) == whole(0)
    }

    total_of_zeros(zeros, zeros.size)
  }
}

proof fn total_of_zeros(zeros: [Real], count: Int) {
  require every zero in zeros { zero == whole(0) }
  claim total(zeros, count) == whole(0)

  if count > 0 { total_of_zeros(zeros, count - 1) }
}

proof fn holds_total(model: Model, point: Unknowns, sums: [Real]) {
  require model.has_sums(point, sums)
  claim model.holds(point, total(sums, sums.size))
}

proof fn position_finds(range: Interval, x: Real) {
  require range.holds(x)
  claim position(range, x).is_within(whole(1))
  claim center(range).add(radius(range).mul(position(range, x))) == x

  (middle, reach, offset) = (center(range), radius(range), x.sub(center(range)))
  ends_from_center(range.low.real(), range.high.real())
  unfold position(range, x)
  real.sub_undoes_add(x, middle)
  real.add_to_both(offset, reach, middle)
  real.add_to_both(reach.neg(), offset, middle)
  real.part_of_limit(offset, reach)
}

proof fn ends_from_center(low: Real, high: Real) {
  spec half = decimals.decimal_of(5, -1)
  claim high.add(low).mul(half).add(high.sub(low).mul(half)) == high by {
    real.distribute(high.add(low), high.sub(low), half)
    real.regroup_sum(high, low, high, low.neg())
    half_of_double(high)
  }

  claim high.add(low).mul(half).sub(high.sub(low).mul(half)) == low by {
    real.distribute(high.add(low), high.sub(low).neg(), half)
    real.neg_of_sum(high, low.neg())
    real.regroup_sum(high, low, high.neg(), low)
  }
}

proof fn half_of_double(x: Real) {
  spec half = decimals.decimal_of(5, -1)
  claim x.add(x).mul(half) == x

  decimals.add(5, 5, -1)
  decimals.shift_once(1, 0)
  real.distribute(x, x, half)
  real.distribute(half, half, x)
}

// The term at `at`, which may be new, has had `coefficient` added to it.
proof fn term_grows(
  before: Layer,
  after: Layer,
  at: Int,
  monomial: Monomial,
  coefficient: Interval,
) {
  spec was = before.entry_list()
  spec now = after.entry_list()

  require 0 <= at <= was.size, now.size == max(was.size, at + 1), now[at].key == monomial
  require every i in 0..was.size {
    now[i].key == was[i].key and (i == at or identical(now[i].value, was[i].value))
  }

  require every a: Real, c: Real {
    if coefficient.holds(c)
        and (if at < was.size { was[at].value.holds(a) } else { a == whole(0) }) {
      now[at].value.holds(a.add(c))
    }
  }

  claim every point: Unknowns, sum: Real, c: Real {
    if adds_up(before, point, sum) and coefficient.holds(c) {
      adds_up(after, point, sum.add(c.mul(product_of(monomial, point))))
    }
  } by {
    grown = sum.add(c.mul(product_of(monomial, point)))
    prove every picks: List<Real> {
      if allows(before, picks) and sum == sum_with(before, point, picks, before.size) {
        adds_up(after, point, grown)
      }
    } by {
      changed = if at < was.size {
        picks.with_item_at(at, picks[at].add(c))
      } else {
        picks + [whole(0).add(c)]
      }

      pick_grows(before, after, point, picks, changed, at, c, before.size)
      prove allows(after, changed) and grown == sum_with(after, point, changed, after.size)
    }
  }
}

proof fn pick_grows(
  before: Layer,
  after: Layer,
  point: Unknowns,
  picks: [Real],
  changed: [Real],
  at: Int,
  c: Real,
  count: Int,
) {
  require at >= 0,
    count <= before.size,
    count <= after.size,
    count <= picks.size,
    count <= changed.size
  require every i in 0..count { after.entry_list()[i].key == before.entry_list()[i].key }
  require every i in 0..count {
    changed[i] == if i == at { picks[i].add(c) } else { picks[i] }
  }

  decreases count
  claim sum_with(after, point, changed, count)
    == if at < count {
      sum_with(before, point, picks, count)
        .add(c.mul(product_of(after.entry_list()[at].key, point)))
    } else {
      sum_with(before, point, picks, count)
    }

  if count <= 0 { return }
  last = count - 1
  pick_grows(before, after, point, picks, changed, at, c, last)
  (rest, power) =
    (sum_with(before, point, picks, last), product_of(after.entry_list()[last].key, point))
  if at == last {
    real.distribute(picks[last], c, power)
    real.add_associates(rest, picks[last].mul(power), c.mul(power))
  }

  if at < last {
    real.swap_addends(
      rest,
      picks[last].mul(power),
      c.mul(product_of(after.entry_list()[at].key, point)),
    )
  }
}

proof fn layer_grows(
  before: Model,
  after: Model,
  degree: Int,
  point: Unknowns,
  x: Real,
  more: Real,
) {
  require before.holds(point, x),
    after.layers.size == before.layers.size,
    0 <= degree < before.layers.size
  require every at in 0..before.layers.size {
    at == degree or identical(after.layers[at], before.layers[at])
  }

  require every sum: Real {
    if adds_up(before.layers[degree], point, sum) {
      adds_up(after.layers[degree], point, sum.add(more))
    }
  }

  claim after.holds(point, x.add(more))

  prove every sums: List<Real> {
    if before.has_sums(point, sums) { after.holds(point, total(sums, sums.size).add(more)) }
  } by {
    changed = sums.with_item_at(degree, sums[degree].add(more))
    total_grows(sums, degree, more, sums.size)
    holds_total(after, point, changed)
  }
}

proof fn total_grows(sums: [Real], at: Int, more: Real, count: Int) {
  require 0 <= at < sums.size, count <= sums.size
  decreases count
  claim total(sums.with_item_at(at, sums[at].add(more)), count)
    == if at < count { total(sums, count).add(more) } else { total(sums, count) }

  if count <= 0 { return }
  total_grows(sums, at, more, count - 1)
  real.add_associates(total(sums, count - 1), sums[count - 1], more)
  real.swap_addends(total(sums, count - 1), sums[count - 1], more)
}

spec fn is_opposite(layer: Layer, negated: Layer) -> Bool {
  (was, now) = (layer.entry_list(), negated.entry_list())
  now.size == was.size and every at in 0..was.size {
    now[at].key == was[at].key
      and now[at].value.low.value() == -was[at].value.high.value()
      and now[at].value.high.value() == -was[at].value.low.value()
  }
}

proof fn layer_is_negated(layer: Layer, negated: Layer, point: Unknowns, sum: Real) {
  require is_opposite(layer, negated), adds_up(layer, point, sum)
  claim adds_up(negated, point, sum.neg())

  prove every picks: List<Real> {
    if allows(layer, picks) {
      adds_up(negated, point, sum_with(layer, point, picks, layer.size).neg())
    }
  } by {
    opposites = picks.map(pick => pick.neg())
    sum_is_negated(layer, negated, point, picks, opposites, layer.size)
    prove every at in 0..layer.size { negated.entry_list()[at].value.holds(opposites[at]) } by {
      prove layer.entry_list()[at].value.neg().holds(picks[at].neg())
    }
  }
}

proof fn sum_is_negated(
  layer: Layer,
  negated: Layer,
  point: Unknowns,
  picks: [Real],
  opposites: [Real],
  count: Int,
) {
  require is_opposite(layer, negated),
    count <= layer.size,
    picks.size == layer.size,
    are_opposite(picks, opposites)
  decreases count
  claim sum_with(negated, point, opposites, count) == sum_with(layer, point, picks, count).neg()

  if count <= 0 { return }
  sum_is_negated(layer, negated, point, picks, opposites, count - 1)
  real.neg_of_sum(
    sum_with(layer, point, picks, count - 1),
    term_with(layer, point, picks, count - 1),
  )
}

spec fn are_opposite(values: [Real], opposites: [Real]) -> Bool {
  opposites.size == values.size and every at in 0..values.size { opposites[at] == values[at].neg() }
}

proof fn model_is_negated(model: Model, negated: Model, point: Unknowns, x: Real) {
  require model.holds(point, x), negated.layers.size == model.layers.size
  require every at in 0..model.layers.size { is_opposite(model.layers[at], negated.layers[at]) }
  claim negated.holds(point, x.neg())

  prove every sums: List<Real> {
    if model.has_sums(point, sums) { negated.holds(point, total(sums, sums.size).neg()) }
  } by {
    opposites = sums.map(sum => sum.neg())
    prove every at in 0..sums.size { adds_up(negated.layers[at], point, opposites[at]) } by {
      layer_is_negated(model.layers[at], negated.layers[at], point, sums[at])
    }

    total_is_negated(sums, opposites, sums.size)
  }
}

proof fn total_is_negated(sums: [Real], opposites: [Real], count: Int) {
  require count <= sums.size, are_opposite(sums, opposites)
  decreases count
  claim total(opposites, count) == total(sums, count).neg()

  if count <= 0 { return }
  total_is_negated(sums, opposites, count - 1)
  real.neg_of_sum(total(sums, count - 1), sums[count - 1])
}

spec fn total_from(sums: [Real], start: Int) -> Real {
  decreases sums.size - start

  if 0 <= start < sums.size { total_from(sums, start + 1).add(sums[start]) } else { whole(0) }
}

proof fn split_total(sums: [Real], at: Int) {
  require 0 <= at <= sums.size
  decreases sums.size - at
  claim total(sums, at).add(total_from(sums, at)) == total(sums, sums.size)

  if at == sums.size { return }
  split_total(sums, at + 1)
  real.add_associates(total(sums, at), sums[at], total_from(sums, at + 1))
}

proof fn add_in_turn(x: Real, first: Real, second: Real, factor: Real) {
  claim x.add(first.mul(factor)).add(second.mul(factor)) == x.add(first.add(second).mul(factor))

  real.distribute(first, second, factor)
  real.add_associates(x, first.mul(factor), second.mul(factor))
}

proof fn product_in_two_parts(x: Real, lefts: [Real], at: Int, rights: [Real], cut: Int) {
  spec right = total(rights, rights.size)

  require 0 <= at < lefts.size, 0 <= cut <= rights.size

  claim x.add(total(lefts, at + 1).mul(right))
    == x
      .add(total(lefts, at).mul(right))
      .add(lefts[at].mul(total(rights, cut)))
      .add(lefts[at].mul(total_from(rights, cut)))

  split_total(rights, cut)
  add_in_turn(
    x.add(total(lefts, at).mul(right)),
    total(rights, cut),
    total_from(rights, cut),
    lefts[at],
  )
  add_in_turn(x, total(lefts, at), lefts[at], right)
}

// One of the values that a model holds. An estimate stands for nothing, so any will do for it.
spec fn Model.sample(self, point: Unknowns) -> Real {
  opaque

  claim @holds(point, result)

  sums = @layers.map(layer => sample_of(layer, point))
  proof holds_total(self, point, sums)
  total(sums, sums.size)
}

spec fn sample_of(layer: Layer, point: Unknowns) -> Real {
  opaque

  claim adds_up(layer, point, result)

  lows = layer.entry_list().map(entry => entry.value.low.real())
  prove allows(layer, lows)
  sum_with(layer, point, lows, layer.size)
}

proof fn division_step(x: Real, y: Real, q: Real, n: Real) {
  claim x.sub(q.mul(y)).add(n.neg().mul(y)) == x.sub(q.add(n).mul(y))

  add_in_turn(x, q, n, y.neg())
}

proof fn division_ends(x: Real, y: Real, q: Real) {
  require y != whole(0)
  claim q.add(x.sub(q.mul(y)).div(y)) == x.div(y)

  real.distribute(x, q.mul(y).neg(), y.inverse())
  real.div_undoes_mul(q, y)
  real.sub_undoes_add(x.div(y), q)
}

proof fn root_step(x: Real, r: Real, n: Real) {
  claim x.sub(r.mul(r)).add(n.neg().mul(r)).add(n.neg().mul(r.add(n)))
    == x.sub(r.add(n).mul(r.add(n)))

  division_step(x, r, r, n)
  division_step(x, r.add(n), r, n)
}

proof fn root_ends(x: Real, r: Real) {
  require not x.is_negative(), r.add(x.sqrt()) != whole(0)
  claim r.add(x.sub(r.mul(r)).div(r.add(x.sqrt()))) == x.sqrt()

  real.sqrt_is_root(x)
  real.difference_of_squares(x.sqrt(), r)
  real.div_undoes_mul(x.sqrt().sub(r), x.sqrt().add(r))
  real.sub_undoes_add(x.sqrt(), r)
}
