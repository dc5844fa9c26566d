// Shapes as the text of SVG paths, in millimeters.
import ./rules/compass { full_turn }
import ./rules/opening { Opening }
import ./rules/outline { Nut, Placed, Pose }
import ./rules/plane { Spot, per_millimeter, zero }

pub fn millimeters(micrometers: Int) -> F64 { F64(micrometers) / F64(per_millimeter) }

pub fn center(pose: Pose) -> Spot { Spot { x: millimeters(pose.x), y: millimeters(pose.y) } }

// The spot that's `radius` from the origin, `degrees` clockwise from straight up.
pub fn on_dial(radius: F64, degrees: F64) -> Spot {
  Spot { x: degrees.to_radians().sin(), y: -degrees.to_radians().cos() } * radius
}

// Adding zero turns −0 into 0.
pub fn pair(spot: Spot) -> Text { "{spot.x.round_to(3) + 0.0} {spot.y.round_to(3) + 0.0}" }

// An arc of a dial between two angles, which are in tenths of a degree.
pub fn arc(radius: F64, from: Int, to: Int) -> Text {
  (start, end) = (on_dial(radius, F64(from) / 10.0), on_dial(radius, F64(to) / 10.0))
  is_long = if (to - from).abs() > full_turn / 2 { 1 } else { 0 }
  is_clockwise = if to > from { 1 } else { 0 }
  "M{pair(start)}A{radius} {radius} 0 {is_long} {is_clockwise} {pair(end)}"
}

pub fn line(spots: [Spot]) -> Text { "M{spots.map(pair).join("L")}" }

fn polygon(spots: [Spot]) -> Text { "{line(spots)}Z" }

pub fn outline(placed: Placed, turn: Int = 0) -> Text {
  polygon(placed.sides(turn.floor_mod(full_turn)).map(side => side.spot_at(zero)))
}

pub fn upright(nut: Nut) -> Text { outline(Placed { nut, pose: Pose {} }) }

pub fn hole(opening: Opening) -> Text { opening.loops.map(it => polygon(it.spots)).join("") }

// The parts of the opening's border that one nut's outline makes.
pub fn walls(opening: Opening, owner: Int) -> Text {
  owned = opening.walls.filter(wall => wall.owner == owner)
  owned.map(wall => "M{pair(wall.from)}L{pair(wall.to)}").join("")
}

// The wrench before it's cut: a round head, and a handle to the right with a hole for its tether.
pub const blank =
  "M17.5 -17.15A24.5 24.5 0 1 0 17.5 17.15Q26.5 8 40 8H142A8 8 0 0 0 142 -8H40Q26.5 -8 17.5 -17.15Z"
    + "M138 0A3.5 3.5 0 1 1 145 0A3.5 3.5 0 1 1 138 0Z"
