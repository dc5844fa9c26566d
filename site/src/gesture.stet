// What a press on the blank takes hold of.
import ./paths
import ./rules/outline { Placed }
import ./rules/plane { Coordinate, Point, Spot, nearest_int, per_millimeter }

const bolt_radius = 1.4

// A press may miss the knob or its ring by this many millimeters. A pen is as exact as a mouse.
pub const mouse_slack = 1.6
pub const finger_slack = 3.0

// A click may wander this many millimeters of the blank, and a tap this many pixels at any zoom.
const click_slop = 0.25
const tap_slop = 8.0

// `spot` is on the blank, and `pixel` in the window. A finger or a pen taps, and a mouse doesn't.
pub data Pointer { id: Int, spot: Spot, pixel: Spot, taps: Bool }

// Whether it's near enough to where it was that the player meant the same place.
pub fn Pointer.is_still_at(self, before: Pointer) -> Bool {
  if not @taps { return (@spot - before.spot).length() <= click_slop }

  // A browser's pixels have rounding errors, which mustn't make a drag of exactly the limit.
  (@pixel - before.pixel).length().round_to(2) <= tap_slop
}

pub type Hold = body | knob

// The nut that a press has taken, and by which part.
pub data Grab { index: Size, hold: Hold }

pub fn ring_radius(placed: Placed) -> F64 { paths.millimeters(placed.nut.reach()) + 2.0 }

pub fn knob(placed: Placed) -> Spot {
  paths.center(placed.pose) + paths.on_dial(ring_radius(placed), F64(placed.pose.degrees))
}

pub fn distance(placed: Placed, spot: Spot) -> F64 { (spot - paths.center(placed.pose)).length() }

pub fn grab_at(placed: [Placed], selected: Size, spot: Spot, slack: F64) -> Grab? {
  current = placed[selected]
  turning = Grab { index: selected, hold: :knob }
  if (spot - knob(current)).length() <= slack { return turning }

  if pick(placed, selected, spot) is some(index) { return Grab { index, hold: :body } }

  if (distance(current, spot) - ring_radius(current)).abs() <= slack { turning } else { none }
}

// The selected nut comes first, so that it can be dragged out from under the rest. But a nut can
// always be taken by its bolt, or a small one couldn't be taken from inside a big one.
fn pick(placed: [Placed], selected: Size, spot: Spot) -> Size? {
  nuts_at(placed, spot).min_by(i => (distance(placed[i], spot) > bolt_radius, i != selected))
}

// The nuts that cover a spot, with the smallest first.
pub fn nuts_at(placed: [Placed], spot: Spot) -> List<Size> {
  x = Coordinate.of(nearest_int(spot.x * F64(per_millimeter))) else return []
  y = Coordinate.of(nearest_int(spot.y * F64(per_millimeter))) else return []
  var found = List<Size>()
  for i, nut in placed {
    if nut.contains(Point { x, y }) { found.push(i) }
  }

  found.sorted_by(i => placed[i].nut.reach())
}
