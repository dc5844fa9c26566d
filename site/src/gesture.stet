// What a press on the blank takes hold of, and where a drag takes it.
import ./paths
import ./rules/layout { step }
import ./rules/outline { Placed, Pose }
import ./rules/plane { Coordinate, Point, Spot, per_millimeter }

const bolt_radius = 1.4

// A click may wander this many millimeters of the blank, and a tap this many pixels at any zoom.
const click_slop = 0.25
const tap_slop = 8.0

// `spot` is on the blank, and `pixel` in the window. A finger or a pen taps, and a mouse doesn't.
pub data Pointer { id: Int, spot: Spot, pixel: Spot, taps: Bool }

// Whether it's near enough to where it was that the player meant the same place.
pub fn Pointer.is_still_at(self, before: Pointer) -> Bool {
  if not @taps { return (@spot - before.spot).length() <= click_slop }

  // A browser's pixels have rounding errors, which mustn't make a drag of exactly the limit.
  (@pixel - before.pixel).length().round_to(2) <= tap_slop
}

pub type Hold = body | knob

// `pose` is the nut's, and `from` the pointer's, when it was pressed.
pub data Grab { index: Size, hold: Hold, pose: Pose, from: Spot }

pub fn ring_radius(placed: Placed) -> F64 { paths.millimeters(placed.nut.reach()) + 2.0 }

pub fn knob(placed: Placed) -> Spot {
  paths.center(placed.pose) + paths.on_dial(ring_radius(placed), F64(placed.pose.degrees))
}

pub fn distance(placed: Placed, spot: Spot) -> F64 { (spot - paths.center(placed.pose)).length() }

// `slack` is how far from the knob or its ring a press may land, which is more for a finger.
pub fn grab_at(placed: [Placed], selected: Size, spot: Spot, slack: F64) -> Grab? {
  current = placed[selected]
  turning = Grab { index: selected, hold: :knob, pose: current.pose, from: spot }
  if (spot - knob(current)).length() <= slack { return turning }

  if pick(placed, selected, spot) is some(index) {
    return Grab { index, hold: :body, pose: placed[index].pose, from: spot }
  }

  if (distance(current, spot) - ring_radius(current)).abs() <= slack { turning } else { none }
}

// The selected nut comes first, so that it can be dragged out from under the rest. But a nut can
// always be taken by its bolt, or a small one couldn't be taken from inside a big one.
fn pick(placed: [Placed], selected: Size, spot: Spot) -> Size? {
  pile(placed, spot).min_by(i => (distance(placed[i], spot) > bolt_radius, i != selected))
}

// The nuts that cover a spot, with the smallest first.
fn pile(placed: [Placed], spot: Spot) -> List<Size> {
  x = Coordinate.of(whole(spot.x * F64(per_millimeter))) else return []
  y = Coordinate.of(whole(spot.y * F64(per_millimeter))) else return []
  var found = List<Size>()
  for i, nut in placed {
    if nut.contains(Point { x, y }) { found.push(i) }
  }

  found.sorted_by(i => placed[i].nut.reach())
}

// Whether a press is at the same spot as the last click, and over the same nuts.
pub fn repeats(placed: [Placed], pointer: Pointer, click: Pointer) -> Bool {
  pointer.is_still_at(click) and pile(placed, pointer.spot) == pile(placed, click.spot)
}

// Clicking the same spot again and again goes down through the pile. From a nut that isn't in it,
// which was clicked by its knob, that starts at the top.
pub fn next_in_pile(placed: [Placed], index: Size, spot: Spot) -> Size {
  found = pile(placed, spot)
  at = found.find(index) else return found.first() else index
  found[(at + 1) % found.size]
}

// How far the pointer has gone since the press, to the nearest step each way.
pub fn Grab.shift(self, to: Spot) -> (Int, Int) {
  steps = (to - @from) * F64(per_millimeter / step)
  (whole(steps.x) * step, whole(steps.y) * step)
}

// How many degrees the pointer has gone round the nut since the press.
pub fn Grab.swing(self, to: Spot) -> Int {
  (before, after) = (@from - paths.center(@pose), to - paths.center(@pose))
  whole((after.y.atan2(after.x) - before.y.atan2(before.x)).to_degrees())
}

fn whole(number: F64) -> Int { number.round().to_int_clamped() }
