// A nut's shape, and its outline once it has been put somewhere on the blank.
import json { Json }
import ./cover { Wedge }
import ./plane { Edge, Point, per_millimeter }

// Angles are in tenths of a degree, clockwise.
pub const per_degree = 10
pub const full_turn = 360 * per_degree

// No part of a nut may be further than this from the middle of the blank.
pub const blank_radius = 21 * per_millimeter

pub type Reach = Int where 0 <= it <= blank_radius
pub type Offset = Int where -blank_radius <= it <= blank_radius
pub type Degrees = Int where 0 <= it < 360
pub type Turn = Int where 0 <= it < full_turn

// A corner is given by its direction and distance from the nut's center, where the bolt is. So
// turning a nut only adds to its bearings, and can neither move that center nor change the shape.
pub data Corner { bearing: Turn, reach: Reach }

// The corners run clockwise, and the whole outline can be seen from the center.
pub data Nut { name: Text, corners: List<Corner> }

pub data Pose { x: Offset = 0, y: Offset = 0, degrees: Degrees = 0 }
pub Pose is Json

pub data Placed { nut: Nut, pose: Pose }

pub fn Nut.reach(self) -> Reach {
  claim every corner in @corners { corner.reach <= result }

  @corners.map(corner => corner.reach).max() else 0
}

pub fn Pose.center(self) -> Point { Point { x: @x, y: @y } }

// The nut's outline as a fan of wedges, after it has been twisted by `turn` from where it was put.
pub fn Placed.outline(self, turn: Turn = 0) -> List<Wedge> {
  claim result.size == @nut.corners.size
  claim every wedge in result { wedge.center == @pose.center() }

  points = @nut.corners.map(corner => locate(corner, @pose, turn))
  List.filled_by(points.size, i => Wedge {
    center: @pose.center(),
    rim: Edge { from: points[i], to: points[(i + 1) % points.size] },
  })
}

// This is the only rounding that a verdict depends on, and it's to the nearest micrometer.
fn locate(corner: Corner, pose: Pose, turn: Turn) -> Point {
  bearing = (corner.bearing + pose.degrees * per_degree + turn) % full_turn
  radians = (F64(bearing) / F64(per_degree)).to_radians()
  Point {
    x: pose.x + scaled(corner.reach, radians.cos()),
    y: pose.y + scaled(corner.reach, radians.sin()),
  }
}

fn scaled(reach: Reach, factor: F64) -> Offset {
  (F64(reach) * factor).round().to_int_clamped(-reach, reach)
}

pub fn Placed.contains(self, point: Point) -> Bool {
  @outline().any(wedge => wedge.contains(point))
}
