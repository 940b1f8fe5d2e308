// The basic laws of arithmetic, proved from the recipes. No other proof looks inside a Real.
part of real

spec fn Real.is_made_by(self, a: Int) -> Bool { converges(a) and is_same(@recipe(), a) }

proof fn count_of_tally(n: Int) { claim count(tally_of(n)) == max(n, 0) }

proof fn tally_of_count(tally: Tally) { claim tally_of(count(tally)) == tally }

proof fn equal_by_recipe(x: Real, y: Real) {
  require is_same(x.recipe(), y.recipe())
  claim x == y

  tally_of_count(x.tally)
  tally_of_count(y.tally)
}

proof fn make_whole(value: Int) {
  claim whole(value).is_made_by(recipe.whole(value))

  recipe.whole_converges(value)
}

proof fn make_sum(x: Real, a: Int, y: Real, b: Int) {
  require x.is_made_by(a), y.is_made_by(b)
  claim x.add(y).is_made_by(recipe.sum(a, b))

  recipe.sum_converges(x.recipe(), y.recipe())
  recipe.sum_keeps_order(x.recipe(), a, y.recipe())
  recipe.sum_keeps_order(a, x.recipe(), y.recipe())
  recipe.sum_keeps_order(y.recipe(), b, a)
  recipe.sum_keeps_order(b, y.recipe(), a)
  recipe.laws_of_sums(a, y.recipe(), 0)
  recipe.laws_of_sums(a, b, 0)
}

proof fn make_product(x: Real, a: Int, y: Real, b: Int) {
  require x.is_made_by(a), y.is_made_by(b)
  claim x.mul(y).is_made_by(recipe.product(a, b))

  recipe.product_converges(x.recipe(), y.recipe())
  recipe.product_stays_the_same(x.recipe(), a, y.recipe())
  recipe.product_stays_the_same(y.recipe(), b, a)
  recipe.laws_of_products(a, y.recipe(), 0)
  recipe.laws_of_products(a, b, 0)
}

pub proof fn add_commutes(x: Real, y: Real) {
  about x.add(y)
  claim x.add(y) == y.add(x)

  recipe.laws_of_sums(x.recipe(), y.recipe(), 0)
  equal_by_recipe(x.add(y), y.add(x))
}

pub proof fn add_associates(x: Real, y: Real, z: Real) {
  claim x.add(y).add(z) == x.add(y.add(z))

  (a, b, c) = (x.recipe(), y.recipe(), z.recipe())
  make_sum(x.add(y), recipe.sum(a, b), z, c)
  make_sum(x, a, y.add(z), recipe.sum(b, c))
  recipe.laws_of_sums(a, b, c)
  equal_by_recipe(x.add(y).add(z), x.add(y.add(z)))
}

pub proof fn mul_commutes(x: Real, y: Real) {
  about x.mul(y)
  claim x.mul(y) == y.mul(x)

  recipe.laws_of_products(x.recipe(), y.recipe(), 0)
}

pub proof fn mul_associates(x: Real, y: Real, z: Real) {
  claim x.mul(y).mul(z) == x.mul(y.mul(z))

  (a, b, c) = (x.recipe(), y.recipe(), z.recipe())
  make_product(x, a, y, b)
  make_product(y, b, z, c)
  recipe.product_associates(a, b, c)
  equal_by_recipe(x.mul(y).mul(z), x.mul(y.mul(z)))
}

pub proof fn distribute(x: Real, y: Real, z: Real) {
  claim x.add(y).mul(z) == x.mul(z).add(y.mul(z))

  (a, b, c) = (x.recipe(), y.recipe(), z.recipe())
  make_product(x.add(y), recipe.sum(a, b), z, c)
  make_sum(x.mul(z), recipe.product(a, c), y.mul(z), recipe.product(b, c))
  recipe.laws_of_products(a, b, c)
  equal_by_recipe(x.add(y).mul(z), x.mul(z).add(y.mul(z)))
}

proof fn identities(x: Real) {
  claim x.add(whole(0)) == x, x.mul(whole(1)) == x, x.add(x.mul(whole(-1))) == whole(0)

  a = x.recipe()
  make_whole(0)
  recipe.laws_of_sums(a, 0, 0)
  recipe.laws_of_products(a, 0, 0)
  make_sum(x, a, whole(0), recipe.whole(0))
  equal_by_recipe(x.add(whole(0)), x)
  make_product(x, a, whole(1), recipe.whole(1))
  equal_by_recipe(x.mul(whole(1)), x)
  make_sum(x, a, x.mul(whole(-1)), recipe.product(a, recipe.whole(-1)))
  equal_by_recipe(x.add(x.mul(whole(-1))), whole(0))
}

pub proof fn wholes(a: Int, b: Int) {
  claim whole(a).add(whole(b)) == whole(a + b), whole(a).mul(whole(b)) == whole(a * b)
  claim whole(a).is_at_most(whole(b)) == (a <= b)

  make_whole(a)
  make_sum(whole(a), recipe.whole(a), whole(b), recipe.whole(b))
  make_product(whole(a), recipe.whole(a), whole(b), recipe.whole(b))
  recipe.wholes_combine(a, b)
  equal_by_recipe(whole(a).add(whole(b)), whole(a + b))
  equal_by_recipe(whole(a).mul(whole(b)), whole(a * b))
  recipe.wholes_are_in_order(a, b)
}

pub proof fn order_is_total(x: Real, y: Real) {
  about x.is_at_most(y)
  claim x.is_at_most(y) or y.is_at_most(x)
  claim (x.is_at_most(y) and y.is_at_most(x)) == (x == y)

  recipe.order_is_total(x.recipe(), y.recipe())
  if is_same(x.recipe(), y.recipe()) { equal_by_recipe(x, y) }
}

pub proof fn order_is_transitive(x: Real, y: Real, z: Real) {
  about x.is_at_most(y), y.is_at_most(z)
  claim if x.is_at_most(y) and y.is_at_most(z) { x.is_at_most(z) }
}

proof fn add_keeps_order(x: Real, y: Real, z: Real) {
  claim if x.is_at_most(y) { x.add(z).is_at_most(y.add(z)) }

  if x.is_at_most(y) { recipe.sum_keeps_order(x.recipe(), y.recipe(), z.recipe()) }
}

proof fn mul_keeps_sign(x: Real, y: Real) {
  require whole(0).is_at_most(x), whole(0).is_at_most(y)
  claim whole(0).is_at_most(x.mul(y))

  unfold whole(0).is_at_most(x)
  unfold whole(0).is_at_most(y)
  unfold whole(0).is_at_most(x.mul(y))
  make_whole(0)
  make_product(x, x.recipe(), y, y.recipe())
  recipe.product_keeps_sign(x.recipe(), y.recipe())
}

proof fn inverse_root_inverts(x: Real) {
  require not x.is_at_most(whole(0))
  claim x.inverse_root().mul(x.inverse_root()).mul(x) == whole(1)

  make_whole(1)
  recipe.positive_has_inverse_root(x.recipe())
  (root, r) = (x.inverse_root(), recipe.inverse_root(x.recipe()))
  make_product(root, r, root, r)
  make_product(root.mul(root), recipe.product(r, r), x, x.recipe())
  equal_by_recipe(root.mul(root).mul(x), whole(1))
}

pub proof fn some_whole_is_above(x: Real) {
  claim any k: Whole { x.is_at_most(whole(k.value)) }

  recipe.some_whole_is_above(x.recipe())
}
