// Fixed-point arithmetic on whole numbers that count nths, and how far off it can be. This is the
// groundwork for recipe.stet.

pub spec fn is_within(value: Int, limit: Int) -> Bool { -limit <= value <= limit }

// The product of a/n and b/n, in nths, rounded down.
pub spec fn product(a: Int, b: Int, n: Int) -> Int {
  opaque

  claim if n > 0 { result * n <= a * b < result * n + n }

  if n > 0 { (a * b).floor_div(n) } else { 0 }
}

// One over the root of a/n, in nths, rounded down.
pub spec fn inverse_root(a: Int, n: Int) -> Int {
  opaque

  claim if a > 0 and n > 0 { is_inverse_root(result, a, n) }

  if a > 0 and n > 0 { largest_root(a, n * n * n) } else { 0 }
}

pub spec fn is_inverse_root(r: Int, a: Int, n: Int) -> Bool {
  r >= 0 and r * r * a <= n * n * n < (r + 1) * (r + 1) * a
}

spec fn largest_root(a: Int, limit: Int) -> Int {
  require a > 0, limit >= 0
  claim result >= 0 and result * result * a <= limit < (result + 1) * (result + 1) * a

  if limit == 0 { return 0 }
  r = largest_root(a, limit - 1)
  if (r + 1) * (r + 1) * a <= limit { r + 1 } else { r }
}

pub proof fn scale_up(a: Int, b: Int, factor: Int) {
  claim if a <= b and factor >= 0 { a * factor <= b * factor }
}

pub proof fn multiply_limits(a: Int, a_limit: Int, b: Int, b_limit: Int) {
  require is_within(a, a_limit), is_within(b, b_limit)
  claim is_within(a * b, a_limit * b_limit)
}

pub proof fn product_by_whole(a: Int, whole: Int, n: Int) {
  require n > 0
  claim product(a, whole * n, n) == a * whole
}

pub proof fn product_distributes(a: Int, b: Int, c: Int, n: Int) {
  require n > 0
  claim is_within(product(a + b, c, n) - product(a, c, n) - product(b, c, n), 2)
}

pub proof fn product_associates(a: Int, b: Int, c: Int, n: Int, j: Int, k: Int) {
  require n > 0, is_within(a, j * n), is_within(c, k * n)
  claim is_within(product(product(a, b, n), c, n) - product(a, product(b, c, n), n), j + k + 1)

  (ab, bc) = (product(a, b, n), product(b, c, n))
  multiply_limits(ab * n - a * b, n, c, k * n)
  multiply_limits(bc * n - b * c, n, a, j * n)
}

pub proof fn product_stays_close(a: Int, b: Int, c: Int, n: Int, gap: Int, k: Int) {
  require n > 0, is_within(a - b, gap), is_within(c, k * n)
  claim is_within(product(a, c, n) - product(b, c, n), gap * k + 1)

  multiply_limits(a - b, gap, c, k * n)
}

pub proof fn product_keeps_sign(a: Int, b: Int, n: Int, gap: Int, j: Int, k: Int) {
  require n > 0, gap >= 0, a >= -gap, b >= -gap, is_within(a, j * n), is_within(b, k * n)
  claim product(a, b, n) >= -(gap * (j + k) + 1)
}

pub proof fn product_is_limited(a: Int, b: Int, n: Int, j: Int, k: Int) {
  require n > 0, j > 0, k > 0, is_within(a, j * n), is_within(b, k * n)
  claim is_within(product(a, b, n), (2 * j * k + 1) * n)

  multiply_limits(a, j * n, b, k * n)
}

// `fine_a` and `fine_b` count parts that are m times smaller.
pub proof fn product_refines(
  a: Int,
  b: Int,
  fine_a: Int,
  fine_b: Int,
  n: Int,
  m: Int,
  j: Int,
  k: Int,
) {
  require n > 0, m > 0, is_within(a, j * n), is_within(fine_b, k * (n * m))
  require is_within(fine_a - a * m, j * m), is_within(fine_b - b * m, k * m)
  claim is_within(product(fine_a, fine_b, n * m) - product(a, b, n) * m, (2 * j * k + 1) * m)

  (coarse, fine) = (product(a, b, n), product(fine_a, fine_b, n * m))
  multiply_limits(fine_a - a * m, j * m, fine_b, k * (n * m))
  multiply_limits(a * m, j * n * m, fine_b - b * m, k * m)
  scale_up(coarse * n, a * b, m * m)
}

pub proof fn root_is_limited(r: Int, a: Int, n: Int, c: Int) {
  require n > 0, c > 0, n <= c * a, is_inverse_root(r, a, n)
  claim r <= c * n

  scale_up(r * r * a, n * n * n, c)
}

// `a` has been raised to `positive`, whose inverse root is `r`.
pub proof fn root_inverts(r: Int, a: Int, positive: Int, n: Int, c: Int, k: Int) {
  require n > 0, c > 0, positive > 0, n <= c * positive, is_inverse_root(r, positive, n)
  require is_within(a - positive, k + 1), is_within(a, k * n), positive <= k * n
  claim is_within(product(product(r, r, n), a, n) - n, 3 * c * k + c * c * (k + 1) + k + 1)

  square = product(r, r, n)
  root_is_limited(r, positive, n, c)
  multiply_limits(2 * r + 1, 3 * c * n, positive, k * n)
  multiply_limits(r * r, c * n * c * n, a - positive, k + 1)
  multiply_limits(square * n - r * r, n, a, k * n)
}

proof fn compare_roots(x: Int, a: Int, y: Int, b: Int, gap: Int, slope: Int) {
  require a > 0, y > 0, gap >= 0, x * x * a <= y * y * b, b <= a + gap, y <= slope * a
  claim x <= y + slope * gap

  scale_up(y, slope * a, gap)
  if x > y {
    scale_up(y, x, x * a)
    scale_up(b, a + gap, y * y)
  }
}

pub proof fn root_refines(
  r: Int,
  a: Int,
  fine_r: Int,
  fine_a: Int,
  n: Int,
  m: Int,
  c: Int,
  k: Int,
) {
  require n > 0, m > 0, c > 0, a > 0, fine_a > 0, n <= c * a, n * m <= c * fine_a
  require is_inverse_root(r, a, n), is_inverse_root(fine_r, fine_a, n * m)
  require is_within(fine_a - a * m, k * m)
  claim is_within(fine_r - r * m, ((c + 1) * c * k + 1) * m)

  root_is_limited(r, a, n, c)
  root_is_limited(fine_r, fine_a, n * m, c)
  prove fine_r <= (r + 1) * m + (c + 1) * c * (k * m) by {
    compare_roots(fine_r, fine_a, (r + 1) * m, a * m, k * m, (c + 1) * c)
  }

  prove r * m <= fine_r + 1 + (c + 1) * c * (k * m) by {
    compare_roots(r * m, a * m, fine_r + 1, fine_a, k * m, (c + 1) * c)
  }
}
