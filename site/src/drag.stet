// A pointer that's down on a nut, and where it takes that nut.
import ./gesture { Grab, Pointer }
import ./paths
import ./rules/layout { Layout, step }
import ./rules/outline { Pose }
import ./rules/plane { Spot, nearest_int, per_millimeter }

// `landing` and `before` are the pointer and the layout at the press. Until it has moved, this is a
// click or a tap.
pub data Drag { landing: Pointer, grab: Grab, before: Layout, has_moved: Bool = false }

// Moves or turns the nut by as much as the pointer has gone since the press.
pub fn Drag.follow(self, spot: Spot, edit layout: Layout) {
  (index, start) = (@grab.index, @before.placed[@grab.index].pose)
  now = copy layout.placed[index].pose
  match @grab.hold {
    :body => {
      (across, down) = shift(@landing.spot, spot)
      layout.put(index, start.x + across, start.y + down, now.degrees)
    }
    :knob => layout.put(index, now.x, now.y, start.degrees + swing(start, @landing.spot, spot))
  }
}

// How far the pointer has gone, to the nearest step each way.
fn shift(from: Spot, to: Spot) -> (Int, Int) {
  steps = (to - from) * F64(per_millimeter / step)
  (nearest_int(steps.x) * step, nearest_int(steps.y) * step)
}

// How many degrees the pointer has gone round the nut.
fn swing(nut: Pose, from: Spot, to: Spot) -> Int {
  (before, after) = (from - paths.center(nut), to - paths.center(nut))
  nearest_int((after.y.atan2(after.x) - before.y.atan2(before.x)).to_degrees())
}
