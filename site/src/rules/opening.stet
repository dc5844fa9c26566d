// Traces the border of the union of the placed outlines, to draw it, measure it, and see whether
// it's one hole.
import ./border { Wall, are_the_walls, walls_of }
import ./loops { Loop, draws, has_dead_end, join }
import ./outline { Placed }

must not panic

// There are no loops if the walls didn't join up.
pub data Opening { walls: List<Wall>, loops: List<Loop> }

// What stops an opening from being cut as one hole. Outlines that only touch at a point are still
// separate holes, and metal that hangs by only a point is still an island. A gap in the border
// has never been seen, but isn't proved impossible.
pub type Flaw = separate_holes(count: Int) | islands(count: Int) | gap

// An area in tenths of a square millimeter, which is what's shown and scored.
pub type Area = Size

pub fn Opening.new(placed: [Placed]) -> Opening {
  claim are_the_walls(result.walls, placed)
  claim draws(result.loops, result.walls)
    or (result.loops.is_empty() and has_dead_end(result.walls))
  claim never panics
  claim terminates

  walls = walls_of(placed)
  Opening { loops: join(walls) else [], walls }
}

pub fn Opening.area(self) -> Area {
  (@loops.sum(it => it.area()) * 10.0).round().to_int_clamped(0, Size.largest())
}

pub fn Opening.islands(self) -> List<Loop> { @loops.filter(it => it.area() < 0.0) }

pub fn Opening.flaw(self) -> Flaw? {
  claim (result is none) == (@loops.size == 1)

  if @loops.size == 1 { return none }
  if @loops.is_empty() and not @walls.is_empty() { return :gap }
  islands = @islands().size
  holes = @loops.size - islands
  if holes == 1 { :islands(islands) } else { :separate_holes(holes) }
}
