import ./helpers { at, block, every_kind }
import ./nuts

fn corners(placed: Placed, turn: Turn = 0) -> List<(Int, Int)> {
  placed.twisted(turn).map(tip => (rounded(tip.x, 1000), rounded(tip.y, 1000)))
}

// This is in micrometers.
fn distance(a: FinePoint, b: FinePoint) -> F64 { F64(a.x - b.x).hypot(F64(a.y - b.y)) / 1000.0 }

test "an outline is drawn round the nut's center" {
  expect corners(at(block(4.0), 10.0, -1.0))
    == [(12_000, 1000), (8000, 1000), (8000, -3000), (12_000, -3000)]
}

test "a pose and a twist both turn a nut clockwise about its own center" {
  kite = nuts.kite(10.0)
  expect corners(at(kite, 3.0, 2.0))[0] == (13_000, 2000)
  expect corners(at(kite, 3.0, 2.0, degrees: 90))[0] == (3000, 12_000)
  expect corners(at(kite, 3.0, 2.0), turn: 300)[0] == (11_660, 7000)
  expect corners(at(kite, 3.0, 2.0, degrees: 30), turn: 2400)[0] == (3000, -8000)
}

test "turning keeps every corner's distance from the center and its neighbor" (
  pose: Pose,
  turn: Turn,
) {
  for nut in every_kind(9.0) {
    (placed, upright) = (Placed { nut, pose }, at(nut, 0.0, 0.0).sides(0))
    center = FinePoint { x: pose.x * 1000, y: pose.y * 1000 }
    for i, put in placed.sides(0) {
      (reach, length) = (distance(put.from, center), distance(put.from, put.to))
      expect reach.is_near(F64(nut.corners[i].reach), 0.71)
      expect length.is_near(distance(upright[i].from, upright[i].to), 2.83)

      twisted = placed.sides(turn)[i]
      expect distance(twisted.from, center).is_near(reach, 0.001)
      expect distance(twisted.from, twisted.to).is_near(length, 0.002)
    }
  }
}

test "a nut contains its border, but not the gap between its arms" {
  cross = at(nuts.cross(10.0), 0.0, 0.0)
  expect cross.contains(Point { x: 9511, y: 0 }) and cross.contains(Point {})
  expect not cross.contains(Point { x: 9512, y: 0 })
  expect not cross.contains(Point { x: 4000, y: 4000 })
}

fn is_nut(bearings: [Turn], reach: Reach = 5000) -> Bool {
  is_fan(bearings.map(bearing => Corner { bearing, reach }))
}

test "a nut can't run backward, go round twice, or leave its center outside" {
  expect is_nut([0, 1200, 2400])
  expect not is_nut([0, 2400, 1200]) and not is_nut([0, 1440, 2880, 720, 2160])
  expect not is_nut([0, 900, 1800]) and not is_nut([0, 1200, 2400], reach: 0)
}
