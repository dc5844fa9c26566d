// Why rounding a corner to the micrometer does no harm.
part of outline

proof fn product_is_bounded(a: Int, a_limit: Int, b: Int, b_limit: Int) {
  require a.abs() <= a_limit and b.abs() <= b_limit
  claim (a * b).abs() <= a_limit * b_limit
}

// The corners p and q are rounded from r·a and s·b, and b is well clockwise from a.
proof fn rounding_keeps_order(
  p: Vector,
  r: Reach,
  a: Direction,
  q: Vector,
  s: Reach,
  b: Direction,
) {
  require r >= least_reach and is_rounded(p, r, a)
  require s >= least_reach and is_rounded(q, s, b)
  require a.x * b.y - a.y * b.x >= unit * unit / 100
  claim p.x * q.y - p.y * q.x > 0

  // First, q is clockwise from a.
  product_is_bounded(a.x, unit, q.y * unit - s * b.y, unit / 2)
  product_is_bounded(a.y, unit, q.x * unit - s * b.x, unit / 2)
  prove (a.x * q.y - a.y * q.x) * 100 >= (s - 100) * unit
  prove r * (a.x * q.y - a.y * q.x) * 100 >= least_reach * (s - 100) * unit

  // That's by more than rounding p can take away.
  product_is_bounded(p.x * unit - r * a.x, unit / 2, q.y, s)
  product_is_bounded(p.y * unit - r * a.y, unit / 2, q.x, s)
}

proof fn rounding_keeps_length(it: Vector, reach: Reach, toward: Direction) {
  require is_rounded(it, reach, toward)
  require toward.x * toward.x + toward.y * toward.y <= (unit + 1) * (unit + 1)
  claim 16 * (it.x * it.x + it.y * it.y) <= (4 * reach + 3) * (4 * reach + 3)

  (dx, dy) = (it.x * unit - reach * toward.x, it.y * unit - reach * toward.y)
  product_is_bounded(dx, unit / 2, dx, unit / 2)
  product_is_bounded(dy, unit / 2, dy, unit / 2)
  slack = unit / 4 * 3 - reach
  lengths_add_up(reach * toward.x, reach * toward.y, reach * (unit + 1), dx, dy, slack)
}

// Placing a corner takes it up to three quarters of a micrometer out, and a twist adds far less.
proof fn twisting_keeps_length(after: Vector, before: Vector, reach: Reach, twist: Direction) {
  require is_rotated(after, before, twist) and before.x.abs() <= 42_000 and before.y.abs() <= 42_000
  require twist.x * twist.x + twist.y * twist.y <= (unit + 1) * (unit + 1)
  require 16 * (before.x * before.x + before.y * before.y) <= (4 * reach + 3) * (4 * reach + 3)
  claim after.x * after.x + after.y * after.y <= (reach + 1) * (reach + 1) * 1_000_000

  (x, y) = (before.x * twist.x - before.y * twist.y, before.x * twist.y + before.y * twist.x)
  product_is_bounded(
    16 * (before.x * before.x + before.y * before.y),
    (4 * reach + 3) * (4 * reach + 3),
    twist.x * twist.x + twist.y * twist.y,
    (unit + 1) * (unit + 1),
  )

  (dx, dy) = (after.x * unit - x * 1000, after.y * unit - y * 1000)
  product_is_bounded(dx, unit / 2, dx, unit / 2)
  product_is_bounded(dy, unit / 2, dy, unit / 2)
  length = 250 * (4 * reach + 3) * (unit + 1)
  lengths_add_up(x * 1000, y * 1000, length, dx, dy, (reach + 1) * 1000 * unit - length)
}

// The triangle inequality, for (x, y) within r of the origin, and (u, v) within s.
proof fn lengths_add_up(x: Int, y: Int, r: Int, u: Int, v: Int, s: Int) {
  require r >= 0 and x * x + y * y <= r * r
  require s >= 0 and u * u + v * v <= s * s
  claim (x + u) * (x + u) + (y + v) * (y + v) <= (r + s) * (r + s)

  (dot, cross) = (x * u + y * v, x * v - y * u)
  product_is_bounded(x * x + y * y, r * r, u * u + v * v, s * s)
  prove cross * cross >= 0
  root_is_bounded(dot, r * s)
}

proof fn root_is_bounded(a: Int, limit: Int) {
  require limit >= 0 and a * a <= limit * limit
  claim a <= limit
}
