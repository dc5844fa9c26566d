// A layout as a short piece of text for a link, such as "handrail_0.0.0_-16.-22.202". Each nut has
// its x and y in steps, and its angle.
import ./rules/jobs { Job }
import ./rules/layout { step }
import ./rules/outline { Degrees, Offset, Pose }

pub data Shared { job: Job, poses: List<Pose> }

pub fn write(shared: Shared) -> Text {
  poses = shared.poses.map(pose => "{pose.x / step}.{pose.y / step}.{pose.degrees}")
  "{shared.job.name}_{poses.join("_")}"
}

pub fn read(text: Str) -> Shared? {
  claim if result is some(shared) { shared.poses.size == shared.job.nuts().size }
  claim never panics

  job = try Job.all.first_where(it => text.starts_with("{it.name}_"))
  var poses = List<Pose>()
  for part in text[job.name.size + 1..].split('_') { poses.push(try read_pose(part)) }
  if poses.size == job.nuts().size { Shared { job, poses } } else { none }
}

fn read_pose(text: Str) -> Pose? {
  [x, y, degrees] = text.split('.').list() else return none
  Pose {
    x: try read_offset(x),
    y: try read_offset(y),
    degrees: try Degrees.of(try degrees.to_int()),
  }
}

fn read_offset(text: Str) -> Offset? { Offset.of(try (try text.to_int()).checked_mul(step)) }
