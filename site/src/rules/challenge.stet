// A job in one mode. Each has its own best and its own stars.
import ./jobs { Job, Mode }

pub data Challenge { job: Job, mode: Mode }

pub fn Challenge.new(job: Job, mode: Mode) -> Challenge { Challenge { job, mode } }

pub fn Challenge.all() -> List<Challenge> {
  claim every it: Challenge { result.has(it) }

  Mode.all.flat_map(mode => Job.all.map(job => Challenge { job, mode }))
}

// What a logbook keeps its best under. Gloved bests share the plain ones' map, since a tab from
// before there were gloves keeps a name that it doesn't know, where it would drop a new field.
pub fn Challenge.name(self) -> Text {
  if @mode == :gloved { "{@job.name} in gloves" } else { @job.name }
}
