// What's kept between visits: each job's layout as it was left, and the best wrench cut for it.
import json { Json }
import ./jobs { Job }
import ./opening { Area }
import ./outline { Pose }
import ./wrench { Stars, Wrench, stars_for }

pub data Best { area: Area, poses: List<Pose> }
Best is Json

// Jobs are kept by name, so that a logbook can still be read after the list of jobs has changed.
pub type Logbook {
  last_job: Text = "",
  drafts: Map<Text, List<Pose>> = Map(),
  bests: Map<Text, Best> = Map(),
}
  // Whatever is done to a logbook, no job's best area grows, and no job loses a star.
  claim every method {
    every job: Job {
      if (old self).best(job) is some(before) {
        @best(job) is some(after) and after.area <= before.area
      }
    }
  }
  claim every method {
    every job: Job { @stars(job) >= (old self).stars(job) }
  }

pub Logbook is Json

pub fn Logbook.new() -> Logbook { Logbook {} }

pub fn Logbook.job(self) -> Job { Job.from_name(@last_job) else :handrail }
pub fn Logbook.draft(self, job: Job) -> List<Pose> { @drafts.get(job.name) else [] }
pub fn Logbook.best(self, job: Job) -> Best? { @bests.get(job.name) }

pub fn Logbook.stars(self, job: Job) -> Stars {
  @best(job).map(best => stars_for(job, best.area)) else 0
}

pub fn Logbook.keep_draft(edit self, job: Job, poses: [Pose]) {
  claim @job() == job and @draft(job) == poses
  claim every other: Job { other == job or @draft(other) == (old self).draft(other) }
  claim identical(@bests, old @bests)
  claim never panics

  @last_job = job.name
  @drafts[job.name] = poses
}

// Returns true if the wrench is the best yet for its job.
pub fn Logbook.enter(edit self, wrench: Wrench) -> Bool {
  claim never panics

  // Only a wrench that grips every nut is entered, and no job ever loses a star.
  claim if result { wrench.stars() > 0 } else { identical(self, old self) }
  claim every job: Job { @stars(job) >= (old self).stars(job) }
  claim @stars(wrench.job) >= wrench.stars()

  // It's entered exactly when it's smaller than the best so far, so a tie keeps the earlier one.
  spec is_smallest = if (old self).best(wrench.job) is some(best) {
    wrench.opening.area() < best.area
  } else {
    true
  }

  claim result == (wrench.stars() > 0 and is_smallest)

  // What's kept is this wrench's own area and poses, and nothing else changes.
  claim if result {
    @best(wrench.job) is some(best)
      and best.area == wrench.opening.area()
      and best.poses == wrench.placed.map(it => it.pose)
  }

  claim every job: Job { job == wrench.job or @best(job) == (old self).best(job) }
  claim identical(self, Logbook { ..old self, bests: @bests })

  area = wrench.opening.area()
  if wrench.stars() == 0 { return false }
  if @best(wrench.job) is some(best) and best.area <= area { return false }
  @bests[wrench.job.name] = Best { area, poses: wrench.placed.map(it => it.pose) }
  true
}
