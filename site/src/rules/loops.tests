import ./cover { full_stretch }
import ./plane { Edge, Point }

// Walls between numbered spots.
fn walls(pairs: [(Int, Int)]) -> List<Wall> {
  rim = Edge { from: Point {}, to: Point {} }
  pairs.map(((from, to)) => Wall {
    owner: 0,
    rim,
    stretch: full_stretch,
    from: Spot { x: F64(from) },
    to: Spot { x: F64(to) },
  })
}

fn joined(pairs: [(Int, Int)]) -> List<Text>? {
  join(walls(pairs)).map(loops => loops.map(it => it.spots.map(spot => "{spot.x}").join("")))
}

test "walls are joined in whatever order they come" {
  expect joined([(1, 2), (3, 1), (2, 3)]) == ["123"] and joined([]) == []
}

test "a path that crosses itself is two loops" {
  expect joined([(1, 2), (2, 4), (4, 5), (5, 2), (2, 3), (3, 1)]) == ["245", "123"]
}

test "a dead end is noticed, even if it's the last wall" {
  expect joined([(1, 2), (3, 1)]) is none
  expect joined([(1, 2), (2, 3), (3, 1), (4, 5)]) is none
}
