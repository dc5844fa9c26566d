import ./nuts

fn two_nuts(leeway: Reach = blank_radius) -> Layout {
  Layout([nuts.hex(11.0), nuts.square(6.0)], leeway)
}

test "a nut goes where it's put, and the others stay" {
  var layout = two_nuts()
  layout.put(1, 9000, -12_000, -10)
  expect layout.poses() == [Pose {}, Pose { x: 9000, y: -12_000, degrees: 350 }]
}

test "a nut that's pulled off the blank stops at its edge" {
  var layout = two_nuts()
  layout.put(0, 30_000, 40_000, 0)
  layout.put(1, -90_000, 0, 0)
  expect layout.poses() == [Pose { x: 6000, y: 8000 }, Pose { x: -15_000 }]
}

test "a job's leeway holds the centers nearer than that" {
  var layout = two_nuts(leeway: 1000)
  layout.put(1, 0, 1100, 0)
  expect layout.poses()[1] == Pose { y: 1000 }
}

test "no corner ever leaves the blank" (x: i32, y: i32, degrees: Int, leeway: Reach) {
  var layout = two_nuts(leeway: leeway)
  layout.put(0, x, y, degrees)
  for wedge in layout.placed[0].outline() {
    expect F64(wedge.rim.from.x).hypot(F64(wedge.rim.from.y)) <= F64(blank_radius) + 0.71
  }
}

test "a nut that's pulled too far stops within a step each way of the edge" (x: i32, y: i32) {
  var layout = two_nuts()
  layout.put(0, x, y, 0)
  (pose, share) = (layout.poses()[0], min(10_000.0 / F64(x).hypot(F64(y)), 1.0))
  if max(Int(x).abs(), Int(y).abs()) <= longest_pull {
    expect F64(pose.x).is_near(F64(x) * share, 101.0) and F64(pose.y).is_near(F64(y) * share, 101.0)
  }
}

test "the longest pull there is leaves a nut at the edge" {
  var layout = two_nuts()
  layout.put(0, Int.min_value(), Int.max_value(), Int.min_value())
  expect layout.poses()[0] == Pose { x: -7000, y: 7000, degrees: 352 }
}

// The shaft's radius is 10 steps, so its edge goes through (10, 0), (8, 6) and (6, 8).
test "a nudge gives way to the edge by as little as it can, and stops where that's too steep" {
  for (right, down, x, y) in [
    (1, 0, 1000, 0), (0, 4, 900, 400), (0, -6, 800, -600), (0, 10, 600, 800),
  ] {
    var layout = two_nuts(leeway: 1000)
    layout.put(1, 1000, 0, 0)
    layout.nudge(1, i8(right), i8(down), 0)
    expect layout.poses()[1] == Pose { x, y }
  }
}

test "too few or too many saved poses are harmless" {
  var layout = two_nuts()
  layout.arrange([Pose { x: 500 }])
  expect layout.poses() == [Pose { x: 500 }, Pose {}]
  layout.arrange([Pose {}, Pose { y: 21_000 }, Pose { x: 1 }])
  expect layout.poses() == [Pose {}, Pose { y: 15_000 }]
}
