// The triangle with corners at (0, 0), (100, 0) and (0, 100).
const corner = Wedge {
  center: Point {},
  rim: Edge { from: Point { x: 100, y: 0 }, to: Point { x: 0, y: 100 } },
}

// Gives the uncovered stretches of an edge as percentages of its length.
fn percents(from: (Int, Int), to: (Int, Int), wedges: [Wedge]) -> List<(Int, Int)> {
  edge = Edge { from: Point { x: from.0, y: from.1 }, to: Point { x: to.0, y: to.1 } }
  uncovered(edge.fine(), wedges)
    .map(s => (s.from.top * 100 / s.from.bottom, s.to.top * 100 / s.to.bottom))
}

test "an edge that crosses a wedge is left with its two ends" {
  expect percents((-100, 50), (100, 50), [corner]) == [(0, 50), (75, 100)]
}

test "an edge is all uncovered if it misses, or if there are no wedges" {
  expect percents((60, 60), (200, 0), [corner]) == [(0, 100)]
  expect percents((10, 10), (20, 20), []) == [(0, 100)]
}

test "a wedge covers its own border" { expect percents((100, 0), (0, 100), [corner]).is_empty() }

test "an edge is split where a corner just touches it" {
  expect percents((100, -10), (100, 30), [corner]) == [(0, 25), (25, 100)]
}
