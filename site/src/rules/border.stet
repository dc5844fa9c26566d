// Finds the walls of the opening: the parts of the outlines that have metal beside them.
import ./cover { Stretch, Wedge, full_stretch, holds, is_inside, uncovered }
import ./grip { is_metal }
import ./outline { Placed, runs_clockwise }
import ./plane { Edge, Fraction, Place, Point, Spot, along, in_millimeters, precedes, side }

part proofs/border
part proofs/crossing

// A stretch of one rim, with the opening on its right. `owner` says whose outline it's a part of.
pub data Wall { owner: Int, rim: Edge, stretch: Stretch, from: Spot, to: Spot }

// The walls are all the bare parts of the rims, and nothing else.
pub spec fn are_the_walls(walls: [Wall], placed: [Placed]) -> Bool {
  outlines = placed.map(nut => nut.outline())
  (every wall in walls { is_wall(wall, outlines) }) and every owner, outline in outlines {
    every wedge in outline { is_walled(wedge.rim, owner, walls, outlines) }
  }
}

spec fn is_wall(wall: Wall, outlines: [List<Wedge>]) -> Bool {
  0 <= wall.owner < outlines.size
    and (any wedge in outlines[wall.owner] { wedge.rim == wall.rim })
    and is_bare_stretch(wall, outlines)
}

spec fn is_bare_stretch(wall: Wall, outlines: [List<Wedge>]) -> Bool {
  precedes(wall.stretch.from, wall.stretch.to)
    and identical(wall.from, in_millimeters(along(wall.rim, wall.stretch.from)))
    and identical(wall.to, in_millimeters(along(wall.rim, wall.stretch.to)))
    and every t: Fraction {
      if is_inside(wall.stretch, t) { is_bare(wall.rim, t, wall.owner, outlines) }
    }
}

spec fn is_walled(rim: Edge, owner: Int, walls: [Wall], outlines: [List<Wedge>]) -> Bool {
  every t: Fraction {
    if is_bare(rim, t, owner, outlines) {
      any wall in walls {
        wall.owner == owner and wall.rim == rim and is_inside(wall.stretch, t)
      }
    }
  }
}

// Where two outlines share a wall, each covers the other's, so the earlier one keeps it.
spec fn is_bare(rim: Edge, t: Fraction, owner: Int, outlines: [List<Wedge>]) -> Bool {
  is_inside(full_stretch, t) and every index, outline in outlines {
    every wedge in outline {
      not holds(wedge, along(rim, t)) or (index >= owner and runs_along(wedge.rim, rim))
    }
  }
}

pub fn walls_of(placed: [Placed]) -> List<Wall> {
  claim are_the_walls(result, placed)
  claim terminates

  outlines = placed.map(nut => nut.outline())
  var walls = List<Wall>()
  for owner, outline in outlines {
    invariant every wall in walls { is_wall(wall, outlines) }
    invariant every done in 0..owner {
      every wedge in outlines[done] { is_walled(wedge.rim, done, walls, outlines) }
    }

    for at, wedge in outline {
      invariant every wall in walls { is_wall(wall, outlines) }
      invariant every done in 0..owner {
        every it in outlines[done] { is_walled(it.rim, done, walls, outlines) }
      }

      invariant every done in 0..at { is_walled(outline[done].rim, owner, walls, outlines) }

      more = walls_along(wedge.rim, owner, outlines)
      proof more_walls_keep_rims_walled(walls, more, outlines)
      walls.append(more)
    }
  }

  walls
}

fn walls_along(rim: Edge, owner: Int, outlines: [List<Wedge>]) -> List<Wall> {
  claim every wall in result {
    wall.owner == owner and wall.rim == rim and is_bare_stretch(wall, outlines)
  }

  claim is_walled(rim, owner, result, outlines)

  fine = rim.fine()
  uncovered(fine, hiding(rim, owner, outlines)).map(stretch => Wall {
    owner,
    rim,
    stretch,
    from: fine.spot_at(stretch.from),
    to: fine.spot_at(stretch.to),
  })
}

// The wedges that can hide a part of this rim.
fn hiding(rim: Edge, owner: Int, outlines: [List<Wedge>]) -> List<Wedge> {
  claim every place: Place {
    (every wedge in result { not holds(wedge, place) }) == every index, outline in outlines {
      every wedge in outline {
        not holds(wedge, place) or (index >= owner and runs_along(wedge.rim, rim))
      }
    }
  }

  var others = List<Wedge>()
  for index, outline in outlines {
    if index < owner {
      others.extend(outline)
    } else {
      others.append(outline.filter(wedge => not runs_along(wedge.rim, rim)))
    }
  }

  others
}

fn runs_along(a: Edge, b: Edge) -> Bool {
  dot = (a.to.x - a.from.x) * (b.to.x - b.from.x) + (a.to.y - a.from.y) * (b.to.y - b.from.y)
  dot > 0 and a.side_of(b.from) == 0 and a.side_of(b.to) == 0
}

// Step off a wall toward any point, by little enough, and you're in metal if that point is on the
// wall's left, and in the opening if it isn't.
pub proof fn walls_part_metal_from_opening(
  placed: [Placed],
  walls: [Wall],
  index: Size,
  t: Fraction,
  toward: Point,
  nearness: Nearness,
) {
  require are_the_walls(walls, placed) and index < walls.size and is_inside(walls[index].stretch, t)

  spec wall = walls[index]
  spec beside = stepped(along(wall.rim, t), toward, nearness)
  claim is_metal(placed, beside) == (wall.rim.side_of(toward) < 0)

  outlines = placed.map(nut => nut.outline())
  at = outlines[wall.owner].find_where(it => it.rim == wall.rim) else never
  runs_clockwise(placed[wall.owner], at)
  own = outlines[wall.owner][at]
  if wall.rim.side_of(toward) >= 0 {
    holds_beside_its_rim(own, t, toward, nearness)
  } else {
    prove every owner, outline in outlines {
      every wedge in outline { not holds(wedge, beside) }
    } by {
      misses_the_left(wedge, wall.rim, t, toward, nearness)
    }
  }
}

pub type Nearness = Int where it > 1 << 34

// The larger `nearness` is, the shorter the step.
pub spec fn stepped(from: Place, toward: Point, nearness: Nearness) -> Place {
  Place {
    x: from.x * nearness + toward.x,
    y: from.y * nearness + toward.y,
    scale: from.scale * nearness + 1,
  }
}

// No wall is missing: a straight path from the opening into metal crosses one, from right to left.
pub proof fn every_way_out_crosses_a_wall(placed: [Placed], walls: [Wall], path: Edge) {
  require are_the_walls(walls, placed) and misses_corners(path, placed.map(nut => nut.outline()))
  require not is_metal(placed, exactly(path.from)) and is_metal(placed, exactly(path.to))
  claim any wall in walls { crosses(path, wall) }

  outlines = placed.map(nut => nut.outline())
  prove every owner, outline in outlines { is_closed_fan(outline) } by {
    outline_is_closed_fan(placed[owner])
  }

  wedges = outlines.flat_map(it => it)
  start = Fraction { top: 0, bottom: 1 }
  prove along(path, start) == exactly(path.from)
  has_last_exit(wedges, path, start)
  prove every t: Fraction {
    if is_last_exit(t, wedges, path) {
      any wall in walls { crosses(path, wall) }
    }
  } by {
    last_exit_is_on_a_wall(outlines, walls, path, t)
  }
}

spec fn exactly(point: Point) -> Place { Place { x: point.x, y: point.y, scale: 1 } }

// The path's ends are on either side of the wall's line, and a point of the wall is on the path's.
pub spec fn crosses(path: Edge, wall: Wall) -> Bool {
  wall.rim.side_of(path.from) >= 0 and wall.rim.side_of(path.to) < 0 and any t: Fraction {
    is_inside(wall.stretch, t) and side(path, along(wall.rim, t)) == 0
  }
}

// The path's line goes through no nut's center or corner, and no point where two rims' lines cross.
// That's true of nearly every line.
pub spec fn misses_corners(path: Edge, outlines: [List<Wedge>]) -> Bool {
  every outline in outlines {
    every a in outline {
      misses_wedge_corners(path, a) and every other in outlines {
        every b in other { misses_crossing(path, a.rim, b.rim) }
      }
    }
  }
}

spec fn misses_wedge_corners(path: Edge, wedge: Wedge) -> Bool {
  path.side_of(wedge.center) != 0
    and path.side_of(wedge.rim.from) != 0
    and path.side_of(wedge.rim.to) != 0
}

spec fn misses_crossing(path: Edge, a: Edge, b: Edge) -> Bool {
  (a.side_of(b.from) == 0 and a.side_of(b.to) == 0)
    or every t: Fraction { side(a, along(path, t)) != 0 or side(b, along(path, t)) != 0 }
}
