// Finds the parts of a FineEdge that some triangles leave uncovered. Both the cut and the grip test
// come down to this: a wall of the opening is a part of an outline that no other outline covers,
// and a nut meets metal when a part of its outline is covered by none.
import ./plane {
  Edge, FineEdge, FinePoint, Fraction, Place, Point, Scale, along, one, place_on, precedes, side,
  zero,
}

// A triangle whose corners run clockwise. An outline is a fan of these round its center.
pub data Wedge { center: Point, rim: Edge }

pub data Stretch { from: Fraction, to: Fraction } where is_end(from) and is_end(to)

// A stretch ends where its edge does, or where that crosses a line, so its numbers never grow.
fn is_end(t: Fraction) -> Bool { 0 <= t.top <= t.bottom <= 1 << 46 }

// A wedge holds its own border, so a nut that only touches a wall hasn't met metal.
pub spec fn holds(wedge: Wedge, place: Place) -> Bool {
  side(wedge.rim, place) >= 0
    and side(Edge { from: wedge.center, to: wedge.rim.from }, place) >= 0
    and side(Edge { from: wedge.rim.to, to: wedge.center }, place) >= 0
}

pub fn Wedge.contains(self, point: FinePoint, scale: Scale) -> Bool {
  claim result == holds(self, Place { x: point.x, y: point.y, scale })

  @rim.side_of_fine(point, scale) >= 0
    and Edge { from: @center, to: @rim.from }.side_of_fine(point, scale) >= 0
    and Edge { from: @rim.to, to: @center }.side_of_fine(point, scale) >= 0
}

pub spec fn is_inside(stretch: Stretch, t: Fraction) -> Bool {
  precedes(stretch.from, t) and precedes(t, stretch.to)
}

spec fn is_on(stretch: Stretch?, t: Fraction) -> Bool {
  stretch is some(s) and not precedes(t, s.from) and not precedes(s.to, t)
}

pub const full_stretch = Stretch { from: zero, to: one }

// Adding the tops and the bottoms gives a fraction between the two, and keeps its numbers small.
pub fn Stretch.somewhere(self) -> Fraction {
  claim if precedes(@from, @to) { is_inside(self, result) }

  Fraction { top: @from.top + @to.top, bottom: @from.bottom + @to.bottom }
}

// Returns the stretches of `edge` that lie in none of the wedges, in order.
pub fn uncovered(edge: FineEdge, wedges: [Wedge]) -> List<Stretch> {
  claim every t: Fraction {
    (any stretch in result { is_inside(stretch, t) })
      == (is_inside(full_stretch, t)
        and every wedge in wedges { not holds(wedge, place_on(edge, t)) })
  }

  claim every stretch in result { precedes(stretch.from, stretch.to) }

  var open: List<Stretch> = [full_stretch]
  for wedge in wedges {
    if open.is_empty() { break }
    if covered(edge, wedge) is some(hidden) { open = without(open, hidden) }
  }

  open
}

fn covered(edge: FineEdge, wedge: Wedge) -> Stretch? {
  claim every t: Fraction {
    is_on(result, t) == (is_on(full_stretch, t) and holds(wedge, place_on(edge, t)))
  }

  first = try right_of(wedge.rim, edge, full_stretch)
  second = try right_of(Edge { from: wedge.center, to: wedge.rim.from }, edge, first)
  right_of(Edge { from: wedge.rim.to, to: wedge.center }, edge, second)
}

// Narrows a stretch of `edge` to the part that's on `line` or to its right.
fn right_of(line: Edge, edge: FineEdge, stretch: Stretch) -> Stretch? {
  claim every t: Fraction {
    if is_on(full_stretch, t) {
      is_on(result, t) == (is_on(stretch, t) and side(line, place_on(edge, t)) >= 0)
    }
  }

  start = line.side_of_fine(edge.from, edge.scale)
  end = line.side_of_fine(edge.to, edge.scale)
  prove every t: Fraction {
    side(line, place_on(edge, t)) == start * (t.bottom - t.top) + end * t.top
  }

  if start >= 0 and end >= 0 { return stretch }
  if start < 0 and end < 0 { return none }
  if start < 0 {
    stretch.starting_at(Fraction { top: -start, bottom: end - start })
  } else {
    stretch.ending_at(Fraction { top: start, bottom: start - end })
  }
}

fn Stretch.starting_at(self, entry: Fraction) -> Stretch? {
  require is_end(entry)
  claim every t: Fraction {
    is_on(result, t) == (is_on(self, t) and not precedes(t, entry))
  }

  if @to.is_before(entry) { return none }
  if @from.is_before(entry) { Stretch { ..self, from: entry } } else { self }
}

fn Stretch.ending_at(self, exit: Fraction) -> Stretch? {
  require is_end(exit)
  claim every t: Fraction {
    is_on(result, t) == (is_on(self, t) and not precedes(exit, t))
  }

  if exit.is_before(@from) { return none }
  if exit.is_before(@to) { Stretch { ..self, to: exit } } else { self }
}

fn without(stretches: [Stretch], hidden: Stretch) -> List<Stretch> {
  claim every t: Fraction {
    (any stretch in result { is_inside(stretch, t) })
      == (not is_on(hidden, t) and any stretch in stretches { is_inside(stretch, t) })
  }

  claim every stretch in result { precedes(stretch.from, stretch.to) }

  var left = List<Stretch>()
  for stretch in stretches {
    if stretch.before(hidden.from) is some(head) { left.push(head) }
    if stretch.after(hidden.to) is some(tail) { left.push(tail) }
  }

  left
}

fn Stretch.before(self, limit: Fraction) -> Stretch? {
  require is_end(limit)
  claim every t: Fraction {
    (result is some(part) and is_inside(part, t)) == (is_inside(self, t) and precedes(t, limit))
  }

  claim if result is some(part) { precedes(part.from, part.to) }

  to = if limit.is_before(@to) { limit } else { @to }
  if @from.is_before(to) { Stretch { ..self, to } } else { none }
}

fn Stretch.after(self, limit: Fraction) -> Stretch? {
  require is_end(limit)
  claim every t: Fraction {
    (result is some(part) and is_inside(part, t)) == (is_inside(self, t) and precedes(limit, t))
  }

  claim if result is some(part) { precedes(part.from, part.to) }

  from = if @from.is_before(limit) { limit } else { @from }
  if from.is_before(@to) { Stretch { ..self, from } } else { none }
}

pub spec fn is_clockwise(wedge: Wedge) -> Bool {
  side(wedge.rim, Place { x: wedge.center.x, y: wedge.center.y, scale: 1 }) >= 0
}

pub proof fn holds_its_rim(wedge: Wedge, t: Fraction) {
  require is_clockwise(wedge) and is_inside(full_stretch, t)
  claim holds(wedge, along(wedge.rim, t))

  area = side(wedge.rim, Place { x: wedge.center.x, y: wedge.center.y, scale: 1 })
  place = along(wedge.rim, t)

  // The place is on the rim.
  prove side(wedge.rim, place) == 0

  // It splits the wedge's area between the other two sides.
  prove side(Edge { from: wedge.center, to: wedge.rim.from }, place) == area * t.top

  // The other side has the rest.
  prove side(Edge { from: wedge.rim.to, to: wedge.center }, place) == area * (t.bottom - t.top)
}
