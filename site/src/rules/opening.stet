// Traces the border of the union of the placed outlines, to draw it, measure it, and see whether
// it's one hole.
import ./border { Wall, are_the_walls, walls_of }
import ./outline { Placed }
import ./plane { Spot }

// A closed run of walls that never touches itself. It goes clockwise round a hole, and
// counterclockwise round an island of metal.
pub data Loop { spots: List<Spot> }

pub data Opening { walls: List<Wall>, loops: List<Loop> }

// What stops an opening from being cut as one hole. Outlines that only touch at a point are still
// separate holes, and metal that hangs by only a point is still an island.
pub type Flaw = separate_holes(count: Int) | islands(count: Int)

// An area in tenths of a square millimeter, which is what's shown and scored.
pub type Area = Size

pub fn Opening.new(placed: [Placed]) -> Opening {
  claim are_the_walls(result.walls, placed)

  walls = walls_of(placed)
  Opening { loops: join(walls), walls }
}

// Follows the walls end to end, and closes a loop whenever the path comes back to itself.
fn join(walls: [Wall]) -> List<Loop> {
  var left: List<Wall> = walls, path = List<Spot>(), loops = List<Loop>()
  while not left.is_empty() {
    if path.size <= 1 { path = [left[0].from] }
    end = path[path.size - 1]
    next = left.find_where(wall => wall.from == end) else panic("the border has a gap")
    spot = left.remove(next).to
    if path.find(spot) is some(start) {
      loops.push(Loop { spots: path[start..] })
      path.truncate(start)
    }

    path.push(spot)
  }

  loops
}

// This is in square millimeters, and is negative for an island.
pub fn Loop.area(self) -> F64 {
  var twice = 0.0
  for i in 2..@spots.size {
    (a, b) = (@spots[i - 1] - @spots[0], @spots[i] - @spots[0])
    twice += a.x * b.y - a.y * b.x
  }

  twice / 2.0
}

pub fn Loop.middle(self) -> Spot {
  Spot { x: @spots.sum(spot => spot.x), y: @spots.sum(spot => spot.y) } / F64(@spots.size)
}

pub fn Opening.area(self) -> Area {
  (@loops.sum(it => it.area()) * 10.0).round().to_int_clamped(0, Size.largest())
}

pub fn Opening.islands(self) -> List<Loop> { @loops.filter(it => it.area() < 0.0) }

pub fn Opening.flaw(self) -> Flaw? {
  claim (result is none) == (@loops.size == 1)

  if @loops.size == 1 { return none }
  islands = @islands().size
  holes = @loops.size - islands
  if holes == 1 { :islands(islands) } else { :separate_holes(holes) }
}
