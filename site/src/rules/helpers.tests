// What the tests of the rules share. Lengths here are in millimeters.
import random
import ./jobs { Job }
import ./layout { Layout, step }
import ./nuts
import ./outline { Corner, Nut, Placed, Pose }
import ./plane { Spot }

pub fn at(nut: Nut, x: F64, y: F64, degrees: Int = 0) -> Placed {
  Placed { nut, pose: Pose { x: micrometers(x), y: micrometers(y), degrees } }
}

pub fn micrometers(millimeters: F64) -> Int { (millimeters * 1000.0).round().to_int_clamped() }

// An upright square whose sides have this length.
pub fn block(side: F64) -> Nut { nuts.square(side / 2.0.sqrt()) }

// No job has this nut. Its long way is across.
pub fn diamond(size: F64) -> Nut {
  corners = List.filled_by(4, i => Corner {
    bearing: 900 * i,
    reach: micrometers(size * [1.0, 0.55][i % 2]),
  })

  Nut { name: "Diamond", corners }
}

pub fn every_kind(size: F64) -> List<Nut> {
  [
    nuts.triangle(size), nuts.square(size), nuts.pentagon(size), nuts.hex(size),
    nuts.octagon(size), nuts.worn(size), nuts.bar(size), diamond(size), nuts.star(size),
    nuts.ratchet(size), nuts.cross(size), nuts.tri_wing(size), nuts.wing(size), nuts.spline(size),
    nuts.kite(size), nuts.one_flat(size),
  ]
}

// A generated nut and pose. The values are coarse, so that edges and corners often coincide.
pub data Sample {
  kind: Int where 0 <= it < 16,
  size: Int where 2 <= it <= 5,
  x: Int where -4 <= it <= 4,
  y: Int where -4 <= it <= 4,
  twelfths: Int where 0 <= it < 12,
  skew: Int where 0 <= it < 3,
}

pub fn Sample.placed(self) -> Placed {
  nut = every_kind(F64(@size) * 2.0)[@kind]
  at(nut, F64(@x) * 2.0, F64(@y) * 2.0, degrees: @twelfths * 30 + @skew * 7)
}

// A slow model that shares none of the rules' geometry. It works in floats, on plain polygons.
pub fn polygon(placed: Placed, degrees: F64 = 0.0) -> List<Spot> {
  center = Spot { x: F64(placed.pose.x), y: F64(placed.pose.y) }
  placed.nut.corners.map(corner => {
    angle = (F64(corner.bearing) / 10.0 + F64(placed.pose.degrees) + degrees).to_radians()
    (center + Spot { x: angle.cos(), y: angle.sin() } * F64(corner.reach)) / 1000.0
  })
}

// The spans of the line at height `y` that are inside the polygon.
pub fn spans(polygon: [Spot], y: F64) -> List<(F64, F64)> {
  var xs = List<F64>()
  for i, a in polygon {
    b = polygon[(i + 1) % polygon.size]
    if (a.y > y) != (b.y > y) { xs.push(a.x + (y - a.y) / (b.y - a.y) * (b.x - a.x)) }
  }

  xs.sort_with((a, b) => a < b)
  List.filled_by(xs.size / 2, i => (xs[2 * i], xs[2 * i + 1]))
}

pub fn encloses(polygon: [Spot], spot: Spot) -> Bool {
  spans(polygon, spot.y).any(((left, right)) => left <= spot.x <= right)
}

pub fn distance_to_border(polygon: [Spot], spot: Spot) -> F64 {
  var nearest = F64.infinity()
  for i, a in polygon {
    (edge, offset) = (polygon[(i + 1) % polygon.size] - a, spot - a)
    t = (edge.x * offset.x + edge.y * offset.y) / (edge.x * edge.x + edge.y * edge.y)
    nearest = min(nearest, (offset - edge * t.clamp(0.0, 1.0)).length())
  }

  nearest
}

// The placed outlines' corners in millimeters, just as they were rounded.
pub fn corners_of(placed: [Placed]) -> List<List<Spot>> {
  placed.map(
    nut => nut.outline().map(it => Spot { x: F64(it.rim.from.x), y: F64(it.rim.from.y) } / 1000.0)
  )
}

// The area of the polygons' union. Between the heights of their corners and crossings, its width
// changes evenly, so the width halfway up each such strip gives that strip's area exactly.
pub fn union_area(polygons: [List<Spot>]) -> F64 {
  sides =
    polygons.flat_map(it => List.filled_by(it.size, i => (it[i], it[(i + 1) % it.size] - it[i])))
  var heights = sides.map(((from, _)) => from.y)
  for i, (a, u) in sides {
    for (b, v) in sides[..i] {
      (s, t) = (cross(b - a, v) / cross(u, v), cross(b - a, u) / cross(u, v))
      if 0.0 < s < 1.0 and 0.0 < t < 1.0 { heights.push(a.y + s * u.y) }
    }
  }

  heights.sort_with((a, b) => a < b)
  var total = 0.0
  for i in 1..heights.size {
    total += (heights[i] - heights[i - 1]) * width(polygons, (heights[i] + heights[i - 1]) / 2.0)
  }

  total
}

pub fn cross(a: Spot, b: Spot) -> F64 { a.x * b.y - a.y * b.x }

fn width(polygons: [List<Spot>], y: F64) -> F64 {
  var all = polygons.flat_map(it => spans(it, y)), reached = -100.0, total = 0.0
  all.sort_with((a, b) => a.0 < b.0)
  for (left, right) in all {
    total += max(right - max(left, reached), 0.0)
    reached = max(reached, right)
  }

  total
}

// A layout that a player could make. Half are on a coarse grid, where walls and corners coincide.
pub fn random_layout(job: Job, seed: u64) -> Layout {
  var rng = random.new(seed), made = job.first_layout()
  (stride, notch) = [(1, 1), (1, 1), (1, 1), (10, 15), (5, 90), (25, 30)][rng.below(6)]
  spread = [0, 10, 30, 60, 150][rng.below(5)] / stride
  for i in 0..made.placed.size {
    (x, y) = (rng.below(2 * spread + 1) - spread, rng.below(2 * spread + 1) - spread)
    made.put(i, x * stride * step, y * stride * step, rng.below(360 / notch) * notch)
  }

  made
}
