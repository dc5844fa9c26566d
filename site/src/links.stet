// A layout as a short piece of text for a link, such as "handrail_0.0.0_-16.-22.202". Each nut has
// its x and y in steps, and its angle. If the wrench was cut in gloves, "_gloves" follows.
import ./rules/jobs { Job, Mode }
import ./rules/layout { step }
import ./rules/outline { Degrees, Offset, Pose }

const in_gloves = "_gloves"

pub data Shared { job: Job, poses: List<Pose>, mode: Mode = :plain }

pub fn write(shared: Shared) -> Text {
  poses = shared.poses.map(pose => "{pose.x / step}.{pose.y / step}.{pose.degrees}")
  "{shared.job.name}_{poses.join("_")}{if shared.mode == :gloved { in_gloves } else { "" }}"
}

pub fn read(text: Str) -> Shared? {
  claim if result is some(shared) { shared.poses.size == shared.job.nuts().size }
  claim never panics

  layout = text.strip_suffix(in_gloves) else return read_plain(text)
  Shared { ..try read_plain(layout), mode: :gloved }
}

fn read_plain(text: Str) -> Shared? {
  job = try Job.all.first_where(it => text.starts_with("{it.name}_"))
  var poses = List<Pose>()
  for part in text[job.name.size + 1..].split('_') { poses.push(try read_pose(part)) }
  if poses.size == job.nuts().size { Shared { job, poses } } else { none }
}

fn read_pose(text: Str) -> Pose? {
  [x, y, degrees] = text.split('.').list() else return none
  Pose {
    x: try read_offset(x),
    y: try read_offset(y),
    degrees: try Degrees.of(try degrees.to_int()),
  }
}

fn read_offset(text: Str) -> Offset? { Offset.of(try (try text.to_int()).checked_mul(step)) }
