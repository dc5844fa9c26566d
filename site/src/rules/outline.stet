// A nut's shape, and its outline once it has been put somewhere on the blank.
import json { Json }
import ./compass {
  Component, Direction, Turn, direction, full_turn, half_turn, per_degree, steps_are_equal,
  turns_add_up, unit,
}
import ./cover { Wedge }
import ./plane { Edge, Place, Point, per_millimeter, side }

part proofs/outline

// No part of a nut may be further than this from the middle of the blank.
pub const blank_radius = 21 * per_millimeter

pub type Reach = Int where 0 <= it <= blank_radius
pub type Offset = Int where -blank_radius <= it <= blank_radius
pub type Degrees = Int where 0 <= it < 360

// A corner is given by its direction and distance from the nut's center, where the bolt is. So
// turning a nut only adds to its bearings, and can neither move that center nor change the shape.
pub data Corner { bearing: Turn, reach: Reach }

// The corners run once round, clockwise, and the whole outline can be seen from the center.
pub data Nut { name: Text, corners: List<Corner> } where corners.size >= 3 and is_fan(corners)

// Rounding could flip a wedge that was much thinner than this, or much flatter or shorter.
const least_gap = per_degree
const least_reach = 300

fn is_fan(corners: [Corner]) -> Bool {
  every i, corner in corners {
    corner.reach >= least_reach and least_gap <= gap_after(corners, i) <= half_turn - least_gap
  }
}

fn gap_after(corners: [Corner], i: Int) -> Int {
  require 0 <= i < corners.size

  next = if i + 1 < corners.size { corners[i + 1].bearing } else { corners[0].bearing + full_turn }
  next - corners[i].bearing
}

pub data Pose { x: Offset = 0, y: Offset = 0, degrees: Degrees = 0 }
pub Pose is Json

pub data Placed { nut: Nut, pose: Pose }

pub fn Nut.reach(self) -> Reach {
  claim every corner in @corners { corner.reach <= result }
  claim any corner in @corners { corner.reach == result }

  @corners.map(corner => corner.reach).max() else 0
}

pub fn Pose.center(self) -> Point { Point { x: @x, y: @y } }

// The nut's outline as a fan of wedges, after it has been twisted by `turn` from where it was put.
pub fn Placed.outline(self, turn: Turn = 0) -> List<Wedge> {
  claim result.size == @nut.corners.size
  claim every wedge in result { wedge.center == Point { x: @pose.x, y: @pose.y } }

  // Each rim starts at its corner, and ends where the next one starts.
  claim every i, wedge in result { is_at(wedge.rim.from, @nut.corners[i], @pose, turn) }
  claim every i, wedge in result { wedge.rim.to == result[(i + 1) % result.size].rim.from }

  points = @nut.corners.map(corner => locate(corner, @pose, turn))
  List.filled_by(points.size, i => Wedge {
    center: @pose.center(),
    rim: Edge { from: points[i], to: points[(i + 1) % points.size] },
  })
}

// The point is the corner's reach from the nut's center, to the nearest micrometer. It's in the
// direction of the corner's bearing, once the pose's angle and the twist have been added to that.
pub spec fn is_at(point: Point, corner: Corner, pose: Pose, turn: Turn) -> Bool {
  is_rounded(offset(point, pose), corner.reach, direction(heading(corner, pose, turn)))
}

pub spec data Vector { x: Int, y: Int }

pub spec fn offset(point: Point, pose: Pose) -> Vector {
  Vector { x: point.x - pose.x, y: point.y - pose.y }
}

spec fn heading(corner: Corner, pose: Pose, turn: Turn) -> Turn {
  (corner.bearing + pose.degrees * 10 + turn) % 3600
}

spec fn is_rounded(it: Vector, reach: Reach, toward: Direction) -> Bool {
  (it.x * unit - reach * toward.x).abs() <= unit / 2
    and (it.y * unit - reach * toward.y).abs() <= unit / 2
}

// This is the only rounding that a verdict depends on, and it's to the nearest micrometer.
fn locate(corner: Corner, pose: Pose, turn: Turn) -> Point {
  claim is_at(result, corner, pose, turn)

  toward = direction((corner.bearing + pose.degrees * per_degree + turn) % full_turn)
  Point { x: pose.x + scaled(corner.reach, toward.x), y: pose.y + scaled(corner.reach, toward.y) }
}

// Halves are rounded away from zero, so that a nut's opposite corners stay opposite.
fn scaled(reach: Reach, factor: Component) -> Offset {
  claim (result * unit - reach * factor).abs() <= unit / 2

  exact = reach * factor
  (if exact < 0 { exact - unit / 2 } else { exact + unit / 2 }) / unit
}

pub fn Placed.contains(self, point: Point) -> Bool {
  @outline().any(wedge => wedge.contains(point))
}

// A twist rotates every corner about the nut's own center, clockwise by the angle that's named, and
// is right to the nearest nanometer.
pub proof fn twists_about_its_center(placed: Placed, turn: Turn, index: Size) {
  require index < placed.nut.corners.size

  spec before = offset(placed.outline()[index].rim.from, placed.pose)
  spec after = offset(placed.outline(turn: turn)[index].rim.from, placed.pose)
  spec twist = direction(turn)
  claim (after.x * unit - (before.x * twist.x - before.y * twist.y)).abs() <= unit / 2000
  claim (after.y * unit - (before.x * twist.y + before.y * twist.x)).abs() <= unit / 2000

  corner = placed.nut.corners[index]
  (start, end) = (heading(corner, placed.pose, 0), heading(corner, placed.pose, turn))
  turns_add_up(start, turn)
  rounding_keeps_rotation(corner.reach, before, direction(start), after, direction(end), twist)
}

// Wherever a nut is and however it's twisted, its center is strictly on the right of every rim.
pub proof fn runs_clockwise(placed: Placed, turn: Turn, index: Size) {
  require index < placed.nut.corners.size

  spec wedge = placed.outline(turn: turn)[index]
  claim side(wedge.rim, Place { x: wedge.center.x, y: wedge.center.y, scale: 1 }) > 0

  (corners, pose) = (placed.nut.corners, placed.pose)
  (first, second) = (corners[index], corners[(index + 1) % corners.size])
  (start, end) = (heading(first, pose, turn), heading(second, pose, turn))
  prove end == (start + gap_after(corners, index)) % full_turn
  steps_are_equal(start, gap_after(corners, index))
  (from, to) = (offset(wedge.rim.from, pose), offset(wedge.rim.to, pose))
  rounding_keeps_order(from, first.reach, direction(start), to, second.reach, direction(end))
}

// If a nut's center is within `room` of the middle, a corner is no more than its reach further out.
pub proof fn stays_in_reach(placed: Placed, turn: Turn, index: Size, room: Reach) {
  require index < placed.nut.corners.size
  require placed.pose.x * placed.pose.x + placed.pose.y * placed.pose.y <= room * room

  spec corner = placed.nut.corners[index]
  spec point = placed.outline(turn: turn)[index].rim.from
  spec limit = room + corner.reach + 1
  claim point.x * point.x + point.y * point.y <= limit * limit

  arm = offset(point, placed.pose)
  steps_are_equal(heading(corner, placed.pose, turn), 0)
  rounding_keeps_length(arm, corner.reach, direction(heading(corner, placed.pose, turn)))
  lengths_add_up(placed.pose.x, placed.pose.y, room, arm.x, arm.y, corner.reach + 1)
}
