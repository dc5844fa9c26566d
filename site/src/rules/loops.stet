// Joins walls end to end into closed loops, which are what's drawn and measured.
import ./border { Wall }
import ./plane { Spot }

part proofs/loops

// A closed run of walls that never touches itself. It goes clockwise round a hole, and
// counterclockwise round an island of metal.
pub data Loop { spots: List<Spot> }

// The lines that are drawn for a loop, with the last going back to its start.
spec fn sides(it: Loop) -> [(Spot, Spot)] {
  range_list(0, it.spots.size).map(i => (it.spots[i], it.spots[(i + 1) % it.spots.size]))
}

spec fn ends(wall: Wall) -> (Spot, Spot) { (wall.from, wall.to) }

// Every wall is drawn once, the right way round, and nothing else is.
pub spec fn draws(loops: [Loop], walls: [Wall]) -> Bool {
  is_permutation(loops.flat_map(sides), walls.map(ends))
    and every it in loops { it.spots.size > 0 and has_no_repeats(it.spots) }
}

spec fn has_no_repeats(spots: [Spot]) -> Bool {
  every later in 0..spots.size {
    every earlier in 0..later { not identical(spots[earlier], spots[later]) }
  }
}

// More walls arrive at some spot than leave it, so no loops could be made of them.
pub spec fn has_dead_end(walls: [Wall]) -> Bool {
  any wall in walls { surplus(walls, wall.to) > 0 }
}

spec fn surplus(walls: [Wall], spot: Spot) -> Int {
  walls.count(it => identical(it.to, spot)) - walls.count(it => identical(it.from, spot))
}

// Follows the walls, and closes a loop whenever the path comes back to itself.
pub fn join(walls: [Wall]) -> List<Loop>? {
  claim if result is some(loops) { draws(loops, walls) } else { has_dead_end(walls) }
  claim terminates

  var left: List<Wall> = walls, path = List<Wall>(), loops = List<Loop>()
  spec var done = List<Wall>()
  while not left.is_empty() or not path.is_empty() {
    invariant is_permutation(done + path + left, walls)
    invariant identical(loops.flat_map(sides), done.map(ends))
    invariant every it in loops { it.spots.size > 0 and has_no_repeats(it.spots) }
    invariant is_chain(path) and has_no_repeats(path.map(it => it.from))
    invariant every it in path { not identical(it.from, path[path.size - 1].to) }
    invariant every spot: Spot { surplus(done, spot) == 0 }
    decreases left.size

    next = if path.last() is some(last) {
      left.find_where(wall => wall.from.is_same(last.to)) else {
        proof is_stuck(done, path, left, walls)
        return none
      }
    } else {
      0
    }

    wall = left.remove(next)
    path.push(copy wall)
    if path.find_where(it => it.from.is_same(wall.to)) is some(start) {
      closed = Loop { spots: path[start..].map(it => it.from) }
      proof closes(path[start..], closed, done)
      spec done = done + path[start..]
      loops.push(closed)
      path.truncate(start)
    }
  }

  prove is_permutation(done, walls)
  proof permutation_map(done, walls, ends)
  loops
}

// This is in square millimeters, and is negative for an island.
pub fn Loop.area(self) -> F64 {
  var twice = 0.0
  for i in 2..@spots.size {
    (a, b) = (@spots[i - 1] - @spots[0], @spots[i] - @spots[0])
    twice += a.x * b.y - a.y * b.x
  }

  twice / 2.0
}

pub fn Loop.middle(self) -> Spot {
  Spot { x: @spots.sum(spot => spot.x), y: @spots.sum(spot => spot.y) } / F64(@spots.size)
}
