// A nut's shape, and its outline once it has been put somewhere on the blank.
import json { Json }
import ./compass {
  Direction, Turn, direction, full_turn, half_turn, per_degree, steps_are_equal, unit,
}
import ./cover { Wedge }
import ./plane {
  Edge, FineEdge, FinePoint, Place, Point, has_room_to_shift, is_well_inside, per_micrometer,
  per_millimeter, side,
}

part proofs/outline

// No part of a nut may be further than this from the middle of the blank.
pub const blank_radius = 21 * per_millimeter

pub type Reach = Int where 0 <= it <= blank_radius
pub type Offset = Int where -blank_radius <= it <= blank_radius
pub type Degrees = Int where 0 <= it < 360

// A corner is given by its direction and distance from the nut's center, where the bolt is. So
// posing a nut only adds to its bearings, and can neither move that center nor change the shape.
pub data Corner { bearing: Turn, reach: Reach }

// The corners run once round, clockwise, and the whole outline can be seen from the center.
pub data Nut { name: Text, corners: List<Corner> } where corners.size >= 3 and is_fan(corners)

// Rounding could flip a wedge that was much thinner than this, or much flatter or shorter.
const least_gap = per_degree
const least_reach = 300

fn is_fan(corners: [Corner]) -> Bool {
  every i, corner in corners {
    corner.reach >= least_reach and least_gap <= gap_after(corners, i) <= half_turn - least_gap
  }
}

fn gap_after(corners: [Corner], i: Int) -> Int {
  require 0 <= i < corners.size

  next = if i + 1 < corners.size { corners[i + 1].bearing } else { corners[0].bearing + full_turn }
  next - corners[i].bearing
}

pub data Pose { x: Offset = 0, y: Offset = 0, degrees: Degrees = 0 }
pub Pose is Json

pub data Placed { nut: Nut, pose: Pose }

pub fn Nut.reach(self) -> Reach {
  claim every corner in @corners { corner.reach <= result }
  claim any corner in @corners { corner.reach == result }

  @corners.map(corner => corner.reach).max() else 0
}

pub fn Pose.center(self) -> Point { Point { x: @x, y: @y } }

// The nut's outline as a fan of wedges, where it was put.
pub fn Placed.outline(self) -> List<Wedge> {
  claim result.size == @nut.corners.size
  claim every wedge in result { wedge.center == Point { x: @pose.x, y: @pose.y } }

  // Each rim starts at its corner, and ends where the next one starts.
  claim every i, wedge in result { is_at(wedge.rim.from, @nut.corners[i], @pose) }
  claim every i, wedge in result { wedge.rim.to == result[(i + 1) % result.size].rim.from }

  points = @nut.corners.map(corner => locate(corner, @pose))
  List.filled_by(points.size, i => Wedge {
    center: @pose.center(),
    rim: Edge { from: points[i], to: points[(i + 1) % points.size] },
  })
}

// The point is the corner's reach from the nut's center, to the nearest micrometer. It's in the
// direction of the corner's bearing, once the pose's angle has been added to that.
pub spec fn is_at(point: Point, corner: Corner, pose: Pose) -> Bool {
  is_rounded(offset(point, pose), corner.reach, direction(heading(corner, pose)))
}

pub spec data Vector { x: Int, y: Int }

pub spec fn offset(point: Point, pose: Pose) -> Vector {
  Vector { x: point.x - pose.x, y: point.y - pose.y }
}

spec fn heading(corner: Corner, pose: Pose) -> Turn { (corner.bearing + pose.degrees * 10) % 3600 }

spec fn is_rounded(it: Vector, reach: Reach, toward: Direction) -> Bool {
  (it.x * unit - reach * toward.x).abs() <= unit / 2
    and (it.y * unit - reach * toward.y).abs() <= unit / 2
}

fn locate(corner: Corner, pose: Pose) -> Point {
  claim is_at(result, corner, pose)

  (x, y) = arm(corner, pose)
  Point { x: pose.x + x, y: pose.y + y }
}

// The way from a placed nut's center to its corner.
fn arm(corner: Corner, pose: Pose) -> (Offset, Offset) {
  toward = direction((corner.bearing + pose.degrees * per_degree) % full_turn)
  (rounded(corner.reach * toward.x, unit), rounded(corner.reach * toward.y, unit))
}

// Halves are rounded away from zero, so that a nut's opposite corners stay opposite.
fn rounded(exact: Int, divisor: Int) -> Int {
  require -(1 << 46) <= exact <= 1 << 46 and 0 < divisor <= unit

  (if exact < 0 { exact - divisor / 2 } else { exact + divisor / 2 }) / divisor
}

pub fn Placed.contains(self, point: Point) -> Bool {
  fine = FinePoint { x: point.x, y: point.y }
  @outline().any(wedge => wedge.contains(fine, 1))
}

// The corners of the placed outline, in nanometers, once it has been twisted by `turn`. They're
// rotated from where they were put, so it's the very shape that was cut.
pub fn Placed.twisted(self, turn: Turn) -> List<FinePoint> {
  claim result.size == @nut.corners.size
  claim every i, tip in result { is_twisted(tip, @outline()[i].rim.from, @pose, turn) }
  claim every tip in result { is_well_inside(tip) }

  twist = direction(turn)
  @nut.corners.map(corner => {
    (x, y) = arm(corner, @pose)
    FinePoint {
      x: @pose.x * per_micrometer + rounded(x * twist.x - y * twist.y, unit / per_micrometer),
      y: @pose.y * per_micrometer + rounded(x * twist.y + y * twist.x, unit / per_micrometer),
    }
  })
}

// The point has been rotated about the nut's own center, clockwise by the angle that's named, and
// is right to the nearest nanometer.
pub spec fn is_twisted(tip: FinePoint, point: Point, pose: Pose, turn: Turn) -> Bool {
  after = Vector { x: tip.x - pose.x * 1000, y: tip.y - pose.y * 1000 }
  is_rotated(after, offset(point, pose), direction(turn))
}

spec fn is_rotated(after: Vector, before: Vector, twist: Direction) -> Bool {
  (after.x * unit - (before.x * twist.x - before.y * twist.y) * 1000).abs() <= unit / 2
    and (after.y * unit - (before.x * twist.y + before.y * twist.x) * 1000).abs() <= unit / 2
}

// The twisted nut's sides, each from its corner to the next.
pub fn Placed.sides(self, turn: Turn) -> List<FineEdge> {
  claim result.size == @nut.corners.size
  claim every i, it in result { it.scale == 1000 and it.from == @twisted(turn)[i] }
  claim every i, it in result { it.to == result[(i + 1) % result.size].from }
  claim every it in result { has_room_to_shift(it) }

  tips = @twisted(turn)
  List.filled_by(tips.size, i => FineEdge {
    from: tips[i],
    to: tips[(i + 1) % tips.size],
    scale: per_micrometer,
  })
}

// The lines that the corners travel between `turn` and the next step clockwise. Each is within ten
// nanometers of its arc.
pub fn Placed.tracks(self, turn: Turn) -> List<FineEdge> {
  claim result.size == @nut.corners.size
  claim every i, it in result { it.scale == 1000 and it.from == @twisted(turn)[i] }
  claim every i, it in result { it.to == @twisted((turn + 1) % 3600)[i] }

  (starts, ends) = (@twisted(turn), @twisted((turn + 1) % full_turn))
  List.filled_by(starts.size, i => FineEdge { from: starts[i], to: ends[i], scale: per_micrometer })
}

// Wherever a nut is and however it's turned, its center is strictly on the right of every rim.
pub proof fn runs_clockwise(placed: Placed, index: Size) {
  require index < placed.nut.corners.size

  spec wedge = placed.outline()[index]
  claim side(wedge.rim, Place { x: wedge.center.x, y: wedge.center.y, scale: 1 }) > 0

  (corners, pose) = (placed.nut.corners, placed.pose)
  (first, second) = (corners[index], corners[(index + 1) % corners.size])
  (start, end) = (heading(first, pose), heading(second, pose))
  prove end == (start + gap_after(corners, index)) % full_turn
  steps_are_equal(start, gap_after(corners, index))
  (from, to) = (offset(wedge.rim.from, pose), offset(wedge.rim.to, pose))
  rounding_keeps_order(from, first.reach, direction(start), to, second.reach, direction(end))
}

// If a nut's center is within `room` of the middle, a corner is no more than its reach further out.
pub proof fn stays_in_reach(placed: Placed, turn: Turn, index: Size, room: Reach) {
  require index < placed.nut.corners.size
  require placed.pose.x * placed.pose.x + placed.pose.y * placed.pose.y <= room * room

  spec corner = placed.nut.corners[index]
  spec tip = placed.twisted(turn)[index]
  spec limit = (room + corner.reach + 1) * 1000
  claim tip.x * tip.x + tip.y * tip.y <= limit * limit

  (x, y) = (placed.pose.x * 1000, placed.pose.y * 1000)
  before = offset(placed.outline()[index].rim.from, placed.pose)
  after = Vector { x: tip.x - x, y: tip.y - y }
  steps_are_equal(heading(corner, placed.pose), 0)
  rounding_keeps_length(before, corner.reach, direction(heading(corner, placed.pose)))
  steps_are_equal(turn, 0)
  twisting_keeps_length(after, before, corner.reach, direction(turn))
  lengths_add_up(x, y, room * 1000, after.x, after.y, (corner.reach + 1) * 1000)
}
