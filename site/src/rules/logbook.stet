// What's kept between visits: each job's layout as it was left, and the best wrench cut for it.
import json { Json }
import ./jobs { Job }
import ./opening { Area }
import ./outline { Pose }
import ./wrench { Stars, Wrench, stars_for }

pub data Best { area: Area, poses: List<Pose> }
Best is Json

// Jobs are kept by name, so that a logbook can still be read after the list of jobs has changed.
pub type Logbook {
  last_job: Text = "",
  drafts: Map<Text, List<Pose>> = Map(),
  bests: Map<Text, Best> = Map(),
}

pub Logbook is Json

pub fn Logbook.new() -> Logbook { Logbook {} }

pub fn Logbook.job(self) -> Job { Job.from_name(@last_job) else :handrail }
pub fn Logbook.draft(self, job: Job) -> List<Pose> { @drafts.get(job.name) else [] }
pub fn Logbook.best(self, job: Job) -> Best? { @bests.get(job.name) }

pub fn Logbook.stars(self, job: Job) -> Stars {
  @best(job).map(best => stars_for(job, best.area)) else 0
}

pub fn Logbook.keep_draft(edit self, job: Job, poses: [Pose]) {
  claim identical(@bests, old @bests)

  @last_job = job.name
  @drafts[job.name] = poses
}

// Returns true if the wrench is the best yet for its job.
pub fn Logbook.enter(edit self, wrench: Wrench) -> Bool {
  // Only a wrench that grips every nut is entered, and no job ever loses a star.
  claim if result { wrench.stars() > 0 } else { identical(self, old self) }
  claim every job: Job { @stars(job) >= (old self).stars(job) }
  claim @stars(wrench.job) >= wrench.stars()

  area = wrench.opening.area()
  if wrench.stars() == 0 { return false }
  if @best(wrench.job) is some(best) and best.area <= area { return false }
  @bests[wrench.job.name] = Best { area, poses: wrench.placed.map(it => it.pose) }
  true
}
