// Where a job's nuts are on the blank. Every nut on the list is always somewhere on it.
import ./compass { Turn }
import ./outline { Nut, Placed, Pose, Reach, blank_radius, stays_in_reach }

must not panic

part proofs/layout

// Nuts are moved in steps of a tenth of a millimeter.
pub const step = 100

// A pull of over a kilometer counts as a kilometer, so that its square fits.
const longest_pull = 1_000_000_000

type Pull = Int where -longest_pull <= it <= longest_pull

// `leeway` is how far a job lets a nut's center be from the middle of the blank.
pub type Layout { pub readonly placed: List<Placed>, pub readonly leeway: Reach }
  claim every it in @placed { is_within(it.pose.x, it.pose.y, room_for(it.nut, @leeway)) }

// How far a nut's center can go while the whole nut, at any angle, stays on the blank.
fn room_for(nut: Nut, leeway: Reach) -> Reach {
  claim result <= leeway
  claim every corner in nut.corners { result + corner.reach <= blank_radius }
  claim result == leeway or any corner in nut.corners { result + corner.reach == blank_radius }

  min(leeway, blank_radius - nut.reach())
}

fn is_within(x: Int, y: Int, room: Reach) -> Bool {
  claim result == (x * x + y * y <= room * room)

  -room <= x <= room and -room <= y <= room and x * x + y * y <= room * room
}

// Every nut starts in the middle.
pub fn Layout.new(nuts: [Nut], leeway: Reach) -> Layout {
  claim result.placed.map(it => it.nut) == nuts and result.leeway == leeway

  Layout { placed: nuts.map(nut => Placed { nut, pose: Pose {} }), leeway }
}

// Puts one nut at (x, y), or as far toward it from the middle as there's room for.
pub fn Layout.put(edit self, index: Size, x: Int, y: Int, degrees: Int) {
  require index < @placed.size
  spec before = old @placed
  claim @placed.size == before.size and @leeway == old @leeway
  claim every i, it in @placed { it.nut == before[i].nut and (i == index or it == before[i]) }
  claim @placed[index].pose.degrees == degrees.floor_mod(360)
  claim if is_within(x, y, room_for(before[index].nut, @leeway)) {
    @placed[index].pose.x == x and @placed[index].pose.y == y
  }

  spot = pulled_in(x, y, room_for(@placed[index].nut, @leeway))
  @placed[index].pose = Pose { x: spot.0, y: spot.1, degrees: degrees.floor_mod(360) }
}

// Moves one nut by some steps, either across or down, and turns it by some degrees.
pub fn Layout.nudge(edit self, index: Size, right: i8, down: i8, degrees: i8) {
  require index < @placed.size and (right == 0 or down == 0)
  spec before = old @placed
  spec from = before[index].pose
  spec x = from.x + Int(right) * step
  spec y = from.y + Int(down) * step
  claim @placed.size == before.size and @leeway == old @leeway
  claim every i, it in @placed { it.nut == before[i].nut and (i == index or it == before[i]) }
  claim @placed[index].pose.degrees == (from.degrees + degrees).floor_mod(360)
  claim if is_within(x, y, room_for(before[index].nut, @leeway)) {
    @placed[index].pose.x == x and @placed[index].pose.y == y
  }

  claim is_as_asked(from, @placed[index].pose, right, down)

  (pose, room) = (@placed[index].pose, room_for(@placed[index].nut, @leeway))
  (slid_x, slid_y) = slide(pose.x, pose.y, right, room)
  (end_y, end_x) = slide(slid_y, slid_x, down, room)
  @put(index, end_x, end_y, pose.degrees + degrees)
}

// It goes neither backward nor too far, and no further to the side than it goes ahead.
spec fn is_as_asked(from: Pose, to: Pose, right: Int, down: Int) -> Bool {
  (x, y) = (to.x - from.x, to.y - from.y)
  (ahead, aside, steps) = if down == 0 { (x, y, right) } else { (y, x, down) }
  min(steps, 0) * step <= ahead <= max(steps, 0) * step and aside.abs() <= ahead.abs()
}

// Moves a center along one axis. To get round the edge, it may give way by a step on the other axis
// for each step that it goes.
fn slide(ahead: Int, aside: Int, steps: i8, room: Reach) -> (Int, Int) {
  require is_within(ahead, aside, room)
  claim is_within(result.0, result.1, room)
  claim min(Int(steps), 0) * step <= result.0 - ahead <= max(Int(steps), 0) * step
  claim (result.1 - aside).abs() <= (result.0 - ahead).abs()

  goal = ahead + Int(steps) * step
  if is_within(goal, aside, room) { return (goal, aside) }

  var at = (ahead, aside)
  for _ in 0..Int(steps).abs() {
    next = at.0 + (goal - at.0).clamp(-step, step)
    inward = at.1 - at.1.clamp(-step, step)
    if is_within(next, at.1, room) {
      at = (next, at.1)
    } else if is_within(next, inward, room) {
      at = (next, inward)
    }
  }

  at
}

fn pulled_in(x: Int, y: Int, room: Reach) -> (Int, Int) {
  claim is_within(result.0, result.1, room)
  claim if is_within(x, y, room) { result == (x, y) }

  if is_within(x, y, room) { return (x, y) }

  // The distance is rounded up and the steps toward zero, so this can only fall short of the edge.
  (far_x, far_y) = (x.clamp(-longest_pull, longest_pull), y.clamp(-longest_pull, longest_pull))
  distance = root_rounded_up(far_x * far_x + far_y * far_y)
  (near_x, near_y) = (shrunk(far_x, room, distance), shrunk(far_y, room, distance))
  proof stays_within(far_x, far_y, near_x, near_y, room, distance)
  (near_x, near_y)
}

fn root_rounded_up(square: Int) -> Int {
  require square > 0
  claim result > 0 and result * result >= square

  (square - 1).isqrt() + 1
}

fn shrunk(pull: Pull, room: Reach, distance: Int) -> Int {
  require distance > 0
  claim result.abs() * distance <= pull.abs() * room

  pull * room / distance / step * step
}

pub fn Layout.poses(self) -> List<Pose> { @placed.map(it => it.pose) }

// Takes up saved poses. Any that are missing or out of bounds leave a valid layout all the same.
pub fn Layout.arrange(edit self, poses: [Pose]) {
  claim @placed.size == (old @placed).size and @leeway == old @leeway
  claim every i, it in @placed { it.nut == (old @placed)[i].nut }

  // Each pose that there's room for is taken up as it is.
  claim every i in 0..min(poses.size, @placed.size) {
    if is_within(poses[i].x, poses[i].y, room_for(@placed[i].nut, @leeway)) {
      @placed[i].pose == poses[i]
    }
  }

  for index, pose in poses {
    if index < @placed.size { @put(index, pose.x, pose.y, pose.degrees) }
  }
}

// So "Lay it out again" brings back the very layout whose poses were kept.
pub fn is_restored(take now: Layout, kept: Layout) -> Bool {
  require now.leeway == kept.leeway
    and now.placed.map(it => it.nut) == kept.placed.map(it => it.nut)
  claim result

  now.arrange(kept.poses())
  now.placed == kept.placed
}

// However a nut is twisted, no corner is off the blank by more than its rounding.
pub proof fn stays_on_the_blank(layout: Layout, index: Size, turn: Turn, corner: Size) {
  require index < layout.placed.size and corner < layout.placed[index].nut.corners.size

  spec nut = layout.placed[index]
  spec tip = nut.twisted(turn)[corner]
  claim tip.x * tip.x + tip.y * tip.y <= 21_001_000 * 21_001_000
  claim nut.pose.x * nut.pose.x + nut.pose.y * nut.pose.y <= layout.leeway * layout.leeway

  room = room_for(nut.nut, layout.leeway)
  stays_in_reach(nut, turn, corner, room)
}
