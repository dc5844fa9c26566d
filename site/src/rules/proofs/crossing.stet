// Why a path out of the opening crosses a wall. Take the last point of the path that's in any
// wedge. Each wedge that holds that point is left there, and by its rim, since a spoke only leads
// into the next wedge. Those rims are on one line, so the earliest outline among them has a wall
// there.
part of border

spec fn is_closed_fan(outline: [Wedge]) -> Bool {
  every wedge in outline {
    size(wedge) > 0
      and (any next in outline {
        next.center == wedge.center and next.rim.from == wedge.rim.to
      })
      and any last in outline {
        last.center == wedge.center and last.rim.to == wedge.rim.from
      }
  }
}

proof fn outline_is_closed_fan(nut: Placed) {
  claim is_closed_fan(nut.outline())

  outline = nut.outline()
  prove every i, wedge in outline { size(wedge) > 0 } by { runs_clockwise(nut, i) }

  prove every i, wedge in outline {
    any last in outline {
      last.center == wedge.center and last.rim.to == wedge.rim.from
    }
  } by {
    before = if i == 0 { outline.size - 1 } else { i - 1 }
    prove outline[before].rim.to == wedge.rim.from
  }
}

spec fn is_on_path(t: Fraction) -> Bool { 0 <= t.top <= t.bottom }

// At t, the path is on the line, and is going to its left.
spec fn leaves_by(line: Edge, path: Edge, t: Fraction) -> Bool {
  side(line, along(path, t)) == 0 and line.side_of(path.to) < 0
}

spec fn leaves(wedge: Wedge, path: Edge, t: Fraction) -> Bool {
  leaves_by(wedge.rim, path, t)
    or leaves_by(outward(wedge), path, t)
    or leaves_by(inward(wedge), path, t)
}

// Where an edge crosses a line, if its ends are on opposite sides.
spec fn crossing(edge: Edge, line: Edge) -> Fraction {
  (start, end) = (line.side_of(edge.from).abs(), line.side_of(edge.to).abs())
  Fraction { top: start, bottom: max(start + end, 1) }
}

// The last point of the path that isn't on the line's left.
spec fn limit(line: Edge, path: Edge) -> Fraction {
  if line.side_of(path.to) < 0 { crossing(path, line) } else { Fraction { top: 1, bottom: 1 } }
}

proof fn limit_is_last(line: Edge, path: Edge, t: Fraction, u: Fraction) {
  require is_on_path(t) and side(line, along(path, t)) >= 0
  require is_on_path(u) and not precedes(u, t) and not precedes(limit(line, path), u)
  claim side(line, along(path, u)) >= 0

  side_along(line, path, u)
  (start, end) = (line.side_of(path.from), line.side_of(path.to))
  if end < 0 {
    limit_is_ahead(line, path, t)
    stays_right_until(start, end, limit(line, path), u)
  } else {
    stays_right(start, end, t, u)
  }
}

proof fn stays_right_until(start: Int, end: Int, last: Fraction, u: Fraction) {
  require last.top == start and last.bottom == start - end and not precedes(last, u)
  claim start * (u.bottom - u.top) + end * u.top >= 0
}

proof fn stays_right(start: Int, end: Int, t: Fraction, u: Fraction) {
  require end >= 0 and is_on_path(u) and not precedes(u, t)
  require start * (t.bottom - t.top) + end * t.top >= 0
  claim start * (u.bottom - u.top) + end * u.top >= 0
}

proof fn limit_is_ahead(line: Edge, path: Edge, t: Fraction) {
  require is_on_path(t) and side(line, along(path, t)) >= 0
  claim is_on_path(limit(line, path)) and not precedes(limit(line, path), t)
  claim if line.side_of(path.to) < 0 {
    line.side_of(path.from) >= 0 and precedes(limit(line, path), Fraction { top: 1, bottom: 1 })
  }

  claim if line.side_of(path.to) < 0 and not precedes(t, limit(line, path)) {
    leaves_by(line, path, t)
  }

  side_along(line, path, t)
}

spec fn earlier(a: Fraction, b: Fraction) -> Fraction {
  if precedes(b, a) { b } else { a }
}

// Where the path leaves a wedge that it's in at some point.
spec fn exit_from(wedge: Wedge, path: Edge) -> Fraction {
  earlier(earlier(limit(wedge.rim, path), limit(outward(wedge), path)), limit(inward(wedge), path))
}

proof fn exit_is_last(wedge: Wedge, path: Edge, t: Fraction) {
  require is_on_path(t) and holds(wedge, along(path, t)) and not holds(wedge, exactly(path.to))

  spec exit = exit_from(wedge, path)
  claim is_on_path(exit) and holds(wedge, along(path, exit)) and not precedes(exit, t)
  claim precedes(t, exit) or leaves(wedge, path, t)

  limit_is_ahead(wedge.rim, path, t)
  limit_is_ahead(outward(wedge), path, t)
  limit_is_ahead(inward(wedge), path, t)
  limit_is_last(wedge.rim, path, t, exit)
  limit_is_last(outward(wedge), path, t, exit)
  limit_is_last(inward(wedge), path, t, exit)
}

spec fn is_last_exit(t: Fraction, wedges: [Wedge], path: Edge) -> Bool {
  is_on_path(t)
    and (any wedge in wedges { holds(wedge, along(path, t)) })
    and every wedge in wedges {
      if holds(wedge, along(path, t)) { leaves(wedge, path, t) }
    }
}

// Goes on from t to the far side of any wedge that it's in, until none leads further.
proof fn has_last_exit(wedges: [Wedge], path: Edge, t: Fraction) {
  require every wedge in wedges { not holds(wedge, exactly(path.to)) }
  require is_on_path(t) and any wedge in wedges { holds(wedge, along(path, t)) }
  claim any last: Fraction { is_last_exit(last, wedges, path) }
  decreases wedges.count(it => precedes(t, exit_from(it, path)))

  if wedges.find_where(it => holds(it, along(path, t)) and not leaves(it, path, t)) is some(at) {
    exit_is_last(wedges[at], path, t)
    next = exit_from(wedges[at], path)
    fewer_lie_ahead(wedges, path, t, next)
    has_last_exit(wedges, path, next)
  }
}

proof fn fewer_lie_ahead(wedges: [Wedge], path: Edge, t: Fraction, next: Fraction) {
  require precedes(t, next)

  spec before = wedges.count(it => precedes(t, exit_from(it, path)))
  spec after = wedges.count(it => precedes(next, exit_from(it, path)))
  claim after <= before
  claim if any wedge in wedges { exit_from(wedge, path) == next } { after < before }

  if wedges.last() is some(last) { fewer_lie_ahead(wedges[..wedges.size - 1], path, t, next) }
}

// A place is a blend of a wedge's corners, each weighted by its distance from the opposite side.
proof fn blend(wedge: Wedge, line: Edge, place: Place) {
  claim size(wedge) * side(line, place)
    == side(wedge.rim, place) * side(line, exactly(wedge.center))
      + side(inward(wedge), place) * side(line, exactly(wedge.rim.from))
      + side(outward(wedge), place) * side(line, exactly(wedge.rim.to))
  claim size(wedge) * place.scale
    == side(wedge.rim, place) + side(inward(wedge), place) + side(outward(wedge), place)
}

// A path that misses a wedge's corners is on at most one of its sides at a time.
proof fn is_on_one_side(wedge: Wedge, path: Edge, t: Fraction) {
  require size(wedge) > 0 and misses_wedge_corners(path, wedge)

  spec place = along(path, t)
  claim Int(side(wedge.rim, place) == 0)
      + Int(side(inward(wedge), place) == 0)
      + Int(side(outward(wedge), place) == 0)
    <= 1

  blend(wedge, path, place)
  prove side(path, place) == 0
  prove size(wedge) * place.scale > 0
}

// Two wedges that share a spoke hold the same part of it.
proof fn spoke_is_shared(first: Wedge, second: Wedge, place: Place) {
  require size(first) > 0 and size(second) > 0
  require first.center == second.center and first.rim.to == second.rim.from
  claim side(inward(first), place) == -side(outward(second), place)
  claim if side(inward(first), place) == 0 { holds(first, place) == holds(second, place) }

  if side(inward(first), place) == 0 {
    blend(first, second.rim, place)
    blend(first, inward(second), place)
    prove side(second.rim, exactly(first.rim.to)) == 0
    prove side(inward(second), exactly(first.center)) == 0
    prove side(inward(second), exactly(first.rim.to)) == size(second)
    same_sign(size(first), side(second.rim, place), size(second), side(first.rim, place))
    same_sign(size(first), side(inward(second), place), size(second), side(outward(first), place))
  }
}

proof fn leaves_by_its_rim(outline: [Wedge], at: Size, path: Edge, t: Fraction) {
  require is_closed_fan(outline) and every it in outline { misses_wedge_corners(path, it) }
  require every it in outline {
    if holds(it, along(path, t)) { leaves(it, path, t) }
  }

  require at < outline.size and holds(outline[at], along(path, t))
  claim leaves_by(outline[at].rim, path, t)

  wedge = outline[at]
  next =
    outline.first_where(it => it.center == wedge.center and it.rim.from == wedge.rim.to) else never
  last =
    outline.first_where(it => it.center == wedge.center and it.rim.to == wedge.rim.from) else never
  spoke_leads_on(wedge, next, path, t)
  spoke_leads_on(last, wedge, path, t)
}

proof fn spoke_leads_on(first: Wedge, second: Wedge, path: Edge, t: Fraction) {
  require size(first) > 0 and size(second) > 0
  require first.center == second.center and first.rim.to == second.rim.from
  require misses_wedge_corners(path, first) and misses_wedge_corners(path, second)
  claim if holds(first, along(path, t)) and leaves_by(inward(first), path, t) {
    holds(second, along(path, t)) and not leaves(second, path, t)
  }

  claim if holds(second, along(path, t)) and leaves_by(outward(second), path, t) {
    holds(first, along(path, t)) and not leaves(first, path, t)
  }

  spoke_is_shared(first, second, along(path, t))
  spoke_is_shared(first, second, exactly(path.to))
  is_on_one_side(first, path, t)
  is_on_one_side(second, path, t)
}

// The point where the path leaves by a rim is a point of that rim, and is the same to every line.
proof fn is_on_the_rim(wedge: Wedge, path: Edge, t: Fraction, line: Edge) {
  require size(wedge) > 0 and misses_wedge_corners(path, wedge)
  require holds(wedge, along(path, t)) and side(wedge.rim, along(path, t)) == 0

  spec met = along(wedge.rim, crossing(wedge.rim, path))
  claim is_inside(full_stretch, crossing(wedge.rim, path)) and side(path, met) == 0
  claim (side(line, met) < 0) == (side(line, along(path, t)) < 0)

  place = along(path, t)
  (b, c) = (side(inward(wedge), place), side(outward(wedge), place))
  (start, end) = (path.side_of(wedge.rim.from), path.side_of(wedge.rim.to))
  (u, v) = (line.side_of(wedge.rim.from), line.side_of(wedge.rim.to))
  is_on_one_side(wedge, path, t)
  blend(wedge, path, place)
  blend(wedge, line, place)
  prove side(path, place) == 0
  same_sign(b, start, c, -end)
  prove b * start.abs() == c * end.abs()
  side_along(path, wedge.rim, crossing(wedge.rim, path))
  side_along(line, wedge.rim, crossing(wedge.rim, path))
  prove side(line, met) == u * end.abs() + v * start.abs()
  same_blend(b, c, end.abs(), start.abs(), u, v, size(wedge), side(line, place))
}

proof fn same_blend(b: Int, c: Int, p: Int, q: Int, u: Int, v: Int, area: Int, it: Int) {
  require b > 0 and p > 0 and area > 0 and b * q == c * p and area * it == b * u + c * v
  claim (u * p + v * q < 0) == (it < 0)
}

spec fn is_left_by_rims(outlines: [List<Wedge>], path: Edge, t: Fraction) -> Bool {
  every outline in outlines {
    every it in outline {
      if holds(it, along(path, t)) { leaves_by(it.rim, path, t) }
    }
  }
}

proof fn exit_is_bare(outlines: [List<Wedge>], owner: Size, at: Size, path: Edge, t: Fraction) {
  require misses_corners(path, outlines) and is_left_by_rims(outlines, path, t)
  require owner < outlines.size and at < outlines[owner].size
  require size(outlines[owner][at]) > 0 and holds(outlines[owner][at], along(path, t))
  require every index in 0..owner {
    every it in outlines[index] { not holds(it, along(path, t)) }
  }

  spec wedge = outlines[owner][at]
  claim is_bare(wedge.rim, crossing(wedge.rim, path), owner, outlines)
  claim side(path, along(wedge.rim, crossing(wedge.rim, path))) == 0

  met = along(wedge.rim, crossing(wedge.rim, path))
  is_on_the_rim(wedge, path, t, path)
  prove every index, outline in outlines {
    every it in outline {
      if holds(it, met) { index >= owner and runs_along(it.rim, wedge.rim) }
    }
  } by {
    is_on_the_rim(wedge, path, t, it.rim)
    is_on_the_rim(wedge, path, t, outward(it))
    is_on_the_rim(wedge, path, t, inward(it))
    prove holds(it, along(path, t))
    prove leaves_by(it.rim, path, t) and misses_crossing(path, it.rim, wedge.rim)
    one_line_has_one_left(it.rim, wedge.rim, path.to)
  }
}

proof fn last_exit_is_on_a_wall(outlines: [List<Wedge>], walls: [Wall], path: Edge, t: Fraction) {
  require every outline in outlines { is_closed_fan(outline) }
  require every owner, outline in outlines {
    every it in outline { is_walled(it.rim, owner, walls, outlines) }
  }

  require misses_corners(path, outlines) and is_last_exit(t, outlines.flat_map(it => it), path)
  claim any wall in walls { crosses(path, wall) }

  prove every outline in outlines {
    every it in outline {
      if holds(it, along(path, t)) { leaves(it, path, t) }
    }
  }

  prove every outline in outlines {
    every at, it in outline {
      if holds(it, along(path, t)) { leaves_by(it.rim, path, t) }
    }
  } by {
    leaves_by_its_rim(outline, at, path, t)
  }

  owner = outlines.find_where(outline => outline.any(it => holds(it, along(path, t)))) else never
  at = outlines[owner].find_where(it => holds(it, along(path, t))) else never
  rim = outlines[owner][at].rim
  exit_is_bare(outlines, owner, at, path, t)
  limit_is_ahead(rim, path, t)
}
