// What's kept between visits: each job's layout as it was left, and the best wrench cut for it.
import json { Json }
import ./jobs { Job }
import ./layout { Layout }
import ./opening { Area }
import ./outline { Pose }
import ./wrench { Stars, Wrench, starred_area, stars_for }

pub data Best { area: Area, poses: List<Pose> }
Best is Json

// Jobs are kept by name, so that a logbook can still be read after the list of jobs has changed.
pub type Logbook {
  last_job: Text = "",
  drafts: Map<Text, List<Pose>> = Map(),
  bests: Map<Text, Best> = Map(),
}
  // Whatever else is done to a logbook, no job's best area grows, and no job loses a star.
  claim every method except [recheck] {
    every job: Job {
      if (old self).best(job) is some(before) {
        @best(job) is some(after) and after.area <= before.area
      }
    }
  }
  claim every method except [recheck] {
    every job: Job { @stars(job) >= (old self).stars(job) }
  }

pub Logbook is Json

pub fn Logbook.new() -> Logbook { Logbook {} }

// A logbook whose bests are yet to be read.
data Rough is Json {
  last_job: Text = "",
  drafts: Map<Text, List<Pose>> = Map(),
  bests: Map<Text, json.RawJson> = Map(),
}

// A best without its area.
data Places is Json { poses: List<Pose> }

// A damaged best mustn't cost a player the others, so it's read as far as it can be, and left for
// `recheck` to measure or remove.
pub fn read(text: Str) -> Logbook? {
  claim if json.try_decode<Logbook>(text) is some(book) { result == book }

  if json.try_decode<Logbook>(text) is some(book) { return book }
  rough = try json.try_decode<Rough>(text)
  var book = Logbook { last_job: rough.last_job, drafts: rough.drafts }
  for name, best in rough.bests {
    poses = json.try_decode<Places>(best.text())?.poses else []
    book.bests[name] = json.try_decode<Best>(best.text()) else Best { area: Area.largest(), poses }
  }

  book
}

pub fn Logbook.job(self) -> Job { Job.from_name(@last_job) else :handrail }
pub fn Logbook.draft(self, job: Job) -> List<Pose> { @drafts.get(job.name) else [] }
pub fn Logbook.best(self, job: Job) -> Best? { @bests.get(job.name) }

pub fn Logbook.stars(self, job: Job) -> Stars {
  @best(job).map(best => stars_for(job, :plain, best.area)) else 0
}

pub fn Logbook.keep_draft(edit self, job: Job, poses: [Pose]) {
  claim @job() == job and @draft(job) == poses
  claim every other: Job { other == job or @draft(other) == (old self).draft(other) }
  claim identical(@bests, old @bests)
  claim never panics

  @last_job = job.name
  @drafts[job.name] = poses
}

// Returns true if the wrench is the best yet for its job.
pub fn Logbook.enter(edit self, wrench: Wrench) -> Bool {
  claim never panics

  // Only a wrench that grips every nut is entered, and no job ever loses a star.
  claim if result { wrench.stars() > 0 } else { identical(self, old self) }
  claim every job: Job { @stars(job) >= (old self).stars(job) }
  claim @stars(wrench.job) >= wrench.stars()

  // It's entered exactly when it's smaller than the best so far, so a tie keeps the earlier one.
  spec is_smallest = if (old self).best(wrench.job) is some(best) {
    wrench.opening.area() < best.area
  } else {
    true
  }

  claim result == (wrench.stars() > 0 and is_smallest)

  // What's kept is this wrench's own area and poses, and nothing else changes.
  claim if result {
    @best(wrench.job) is some(best)
      and best.area == wrench.opening.area()
      and best.poses == wrench.placed.map(it => it.pose)
  }

  claim every job: Job { job == wrench.job or @best(job) == (old self).best(job) }
  claim identical(self, Logbook { ..old self, bests: @bests })

  area = wrench.opening.area()
  if wrench.stars() == 0 { return false }
  if @best(wrench.job) is some(best) and best.area <= area { return false }
  @bests[wrench.job.name] = Best { area, poses: wrench.placed.map(it => it.pose) }
  true
}

// Makes each best count for just what its layout earns now. Returns the jobs that lost theirs.
pub fn Logbook.recheck(edit self) -> List<Job> {
  claim every job: Job { as_earned(job, (old self).best(job)) returns _ }
  claim every job: Job { @best(job) == as_earned(job, (old self).best(job)) }
  claim every job: Job {
    result.has(job) == ((old self).best(job) is not none and @best(job) is none)
  }

  claim identical(self, Logbook { ..old self, bests: @bests })
  claim never panics
  claim terminates

  before = copy self
  for i, job in Job.all {
    invariant every other: Job {
      if Int(other) < i { as_earned(other, before.best(other)) returns _ }
    }

    invariant every other: Job {
      @best(other)
        == if Int(other) < i { as_earned(other, before.best(other)) } else { before.best(other) }
    }

    if as_earned(job, before.best(job)) is some(best) {
      @bests[job.name] = best
    } else {
      _ = @bests.swap_remove(job.name)
    }
  }

  Job.all.filter(job => before.best(job) is not none and @best(job) is none)
}

fn as_earned(job: Job, best: Best?) -> Best? {
  poses = try best?.poses
  Best { area: try starred_area(job, :plain, try job.laid_out(poses)), poses }
}

// No star or area is left that its layout wouldn't earn if it were cut.
pub fn leaves_only_what_is_earned(take book: Logbook, job: Job) -> Bool {
  claim result

  _ = book.recheck()
  best = book.best(job) else return book.stars(job) == 0
  layout = job.laid_out(best.poses) else return false
  made = wrench.cut(job, :plain, layout) else return false
  best.area == made.opening.area() and book.stars(job) == made.stars()
}

// A best whose layout earns a star is never lost, and has that layout's own area and stars,
// whatever area was saved with it.
pub fn keeps_an_honest_best(take book: Logbook, job: Job, layout: Layout) -> Bool {
  require job.is_its_layout(layout) and book.best(job)?.poses == layout.poses()
  claim result

  made = wrench.cut(job, :plain, layout) else return true
  if made.stars() == 0 { return true }
  lost = book.recheck()
  book.best(job) == Best { area: made.opening.area(), poses: layout.poses() }
    and book.stars(job) == made.stars()
    and not lost.has(job)
}
