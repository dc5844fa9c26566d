// A nut's shape, and its outline once it has been put somewhere on the blank.
import json { Json }
import ./compass { Component, Turn, direction, full_turn, per_degree, turns_add_up, unit }
import ./cover { Wedge }
import ./plane { Edge, Point, per_millimeter }

// No part of a nut may be further than this from the middle of the blank.
pub const blank_radius = 21 * per_millimeter

pub type Reach = Int where 0 <= it <= blank_radius
pub type Offset = Int where -blank_radius <= it <= blank_radius
pub type Degrees = Int where 0 <= it < 360

// A corner is given by its direction and distance from the nut's center, where the bolt is. So
// turning a nut only adds to its bearings, and can neither move that center nor change the shape.
pub data Corner { bearing: Turn, reach: Reach }

// The corners run clockwise, and the whole outline can be seen from the center.
pub data Nut { name: Text, corners: List<Corner> }

pub data Pose { x: Offset = 0, y: Offset = 0, degrees: Degrees = 0 }
pub Pose is Json

pub data Placed { nut: Nut, pose: Pose }

pub fn Nut.reach(self) -> Reach {
  claim every corner in @corners { corner.reach <= result }

  @corners.map(corner => corner.reach).max() else 0
}

pub fn Pose.center(self) -> Point { Point { x: @x, y: @y } }

// The nut's outline as a fan of wedges, after it has been twisted by `turn` from where it was put.
pub fn Placed.outline(self, turn: Turn = 0) -> List<Wedge> {
  claim result.size == @nut.corners.size
  claim every wedge in result { wedge.center == Point { x: @pose.x, y: @pose.y } }

  // Each rim starts at its corner, and ends where the next one starts.
  claim every i, wedge in result { is_at(wedge.rim.from, @nut.corners[i], @pose, turn) }
  claim every i, wedge in result { wedge.rim.to == result[(i + 1) % result.size].rim.from }

  points = @nut.corners.map(corner => locate(corner, @pose, turn))
  List.filled_by(points.size, i => Wedge {
    center: @pose.center(),
    rim: Edge { from: points[i], to: points[(i + 1) % points.size] },
  })
}

// The point is the corner's reach from the nut's center, to the nearest micrometer. It's in the
// direction of the corner's bearing, once the pose's angle and the twist have been added to that.
pub spec fn is_at(point: Point, corner: Corner, pose: Pose, turn: Turn) -> Bool {
  toward = direction((corner.bearing + pose.degrees * 10 + turn) % 3600)
  ((point.x - pose.x) * unit - corner.reach * toward.x).abs() <= unit / 2
    and ((point.y - pose.y) * unit - corner.reach * toward.y).abs() <= unit / 2
}

// This is the only rounding that a verdict depends on, and it's to the nearest micrometer.
fn locate(corner: Corner, pose: Pose, turn: Turn) -> Point {
  claim is_at(result, corner, pose, turn)

  toward = direction((corner.bearing + pose.degrees * per_degree + turn) % full_turn)
  Point { x: pose.x + scaled(corner.reach, toward.x), y: pose.y + scaled(corner.reach, toward.y) }
}

// Halves are rounded away from zero, so that a nut's opposite corners stay opposite.
fn scaled(reach: Reach, factor: Component) -> Offset {
  claim (result * unit - reach * factor).abs() <= unit / 2

  exact = reach * factor
  (if exact < 0 { exact - unit / 2 } else { exact + unit / 2 }) / unit
}

pub fn Placed.contains(self, point: Point) -> Bool {
  @outline().any(wedge => wedge.contains(point))
}

// A twist rotates every corner about the nut's own center, clockwise by the angle that's named. The
// corner is rounded both before and after, so it's right to two micrometers.
pub proof fn twists_about_its_center(placed: Placed, turn: Turn, index: Size) {
  require index < placed.nut.corners.size

  spec before = placed.outline()[index].rim.from
  spec after = placed.outline(turn: turn)[index].rim.from
  spec x = before.x - placed.pose.x
  spec y = before.y - placed.pose.y
  spec twist = direction(turn)
  claim ((after.x - placed.pose.x) * unit - (x * twist.x - y * twist.y)).abs() <= 2 * unit
  claim ((after.y - placed.pose.y) * unit - (x * twist.y + y * twist.x)).abs() <= 2 * unit

  corner = placed.nut.corners[index]
  start = (corner.bearing + placed.pose.degrees * per_degree) % full_turn
  end = (start + turn) % full_turn
  prove end == (corner.bearing + placed.pose.degrees * per_degree + turn) % full_turn
  turns_add_up(start, turn)
  (from, to) = (direction(start), direction(end))
  errors_stay_small(
    corner.reach,
    x,
    -y,
    from.x,
    -from.y,
    twist.x,
    twist.y,
    after.x - placed.pose.x,
    to.x,
  )
  errors_stay_small(
    corner.reach,
    x,
    y,
    from.x,
    from.y,
    twist.y,
    twist.x,
    after.y - placed.pose.y,
    to.y,
  )
}

// If a direction is about a·c + b·d, and points are rounded from all three, so is its point.
proof fn errors_stay_small(
  reach: Reach,
  x: Int,
  y: Int,
  a: Int,
  b: Int,
  c: Component,
  d: Component,
  rounded: Int,
  sum: Int,
) {
  require (x * unit - reach * a).abs() <= unit / 2 and (y * unit - reach * b).abs() <= unit / 2
  require (rounded * unit - reach * sum).abs() <= unit / 2
  require (a * c + b * d - sum * unit).abs() <= 2 * unit
  claim (rounded * unit - (x * c + y * d)).abs() <= 2 * unit

  prove ((x * unit - reach * a) * c).abs() <= unit * unit / 2
  prove ((y * unit - reach * b) * d).abs() <= unit * unit / 2
  prove (reach * (a * c + b * d - sum * unit)).abs() <= blank_radius * 2 * unit
}
