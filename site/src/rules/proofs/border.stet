// Why a wall has metal on its left. Any wedge that holds a point of it has its rim along the wall,
// and so lies to the right. A short enough step off the wall enters no other wedge.
part of border

proof fn more_walls_keep_rims_walled(a: [Wall], b: [Wall], outlines: [List<Wedge>]) {
  claim every rim: Edge {
    every owner: Int {
      if is_walled(rim, owner, a, outlines) or is_walled(rim, owner, b, outlines) {
        is_walled(rim, owner, a + b, outlines)
      }
    }
  }
}

// A wedge's three sides are its rim and these.
spec fn outward(wedge: Wedge) -> Edge { Edge { from: wedge.center, to: wedge.rim.from } }
spec fn inward(wedge: Wedge) -> Edge { Edge { from: wedge.rim.to, to: wedge.center } }

// This is twice the wedge's area.
spec fn size(wedge: Wedge) -> Int { side(wedge.rim, exactly(wedge.center)) }

proof fn side_along(line: Edge, edge: Edge, t: Fraction) {
  claim side(line, along(edge, t))
    == side(line, exactly(edge.from)) * (t.bottom - t.top) + side(line, exactly(edge.to)) * t.top
}

// A step is too short to cross a line, so it only matters to one that it starts on.
proof fn step_keeps_side(line: Edge, from: Place, toward: Point, nearness: Nearness) {
  spec after = side(line, stepped(from, toward, nearness))
  claim if side(line, from) > 0 { after > 0 }
  claim if side(line, from) < 0 { after < 0 }
  claim if side(line, from) == 0 { after == line.side_of(toward) }

  prove after == side(line, from) * nearness + line.side_of(toward)
}

proof fn holds_beside_its_rim(wedge: Wedge, t: Fraction, toward: Point, nearness: Nearness) {
  require size(wedge) > 0 and is_inside(full_stretch, t) and wedge.rim.side_of(toward) >= 0
  claim holds(wedge, stepped(along(wedge.rim, t), toward, nearness))

  place = along(wedge.rim, t)
  prove side(outward(wedge), place) == size(wedge) * t.top
  prove side(inward(wedge), place) == size(wedge) * (t.bottom - t.top)
  step_keeps_side(outward(wedge), place, toward, nearness)
  step_keeps_side(inward(wedge), place, toward, nearness)
}

proof fn misses_the_left(wedge: Wedge, rim: Edge, t: Fraction, toward: Point, nearness: Nearness) {
  require not holds(wedge, along(rim, t)) or runs_along(wedge.rim, rim)
  require rim.side_of(toward) < 0
  claim not holds(wedge, stepped(along(rim, t), toward, nearness))

  place = along(rim, t)
  step_keeps_side(wedge.rim, place, toward, nearness)
  step_keeps_side(outward(wedge), place, toward, nearness)
  step_keeps_side(inward(wedge), place, toward, nearness)
  if runs_along(wedge.rim, rim) {
    side_along(wedge.rim, rim, t)
    one_line_has_one_left(wedge.rim, rim, toward)
  }
}

spec fn dot(a: Edge, b: Edge) -> Int {
  (a.to.x - a.from.x) * (b.to.x - b.from.x) + (a.to.y - a.from.y) * (b.to.y - b.from.y)
}

// Two edges on one line run the same way exactly if they agree on which side is the left.
proof fn one_line_has_one_left(a: Edge, b: Edge, point: Point) {
  require a.side_of(b.from) == 0 and a.side_of(b.to) == 0 and b.side_of(point) < 0
  claim runs_along(a, b) == (a.side_of(point) < 0)

  // Split the way to the point into a part along b and a part across it.
  share = dot(b, Edge { from: b.from, to: point })
  prove dot(b, b) * side(a, exactly(point))
    == dot(a, b) * side(b, exactly(point))
      + (dot(b, b) - share) * side(a, exactly(b.from))
      + share * side(a, exactly(b.to))
  prove dot(b, b) > 0

  same_sign(dot(b, b), side(a, exactly(point)), -side(b, exactly(point)), -dot(a, b))
}

proof fn same_sign(p: Int, a: Int, q: Int, b: Int) {
  require p > 0 and q > 0 and p * a == q * b
  claim (a < 0) == (b < 0) and (a == 0) == (b == 0)
}
