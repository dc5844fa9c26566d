// What's kept between visits: each job's layout as it was left, and the best wrenches cut for it.
import json { Json, RawJson }
import ./challenge { Challenge }
import ./entry { Best, Entry, as_earned, entries_for }
import ./jobs { Job }
import ./layout { Layout }
import ./opening { Area }
import ./outline { Pose }
import ./wrench { Stars, Wrench, stars_for }

part recheck, salvage

// Jobs are kept by name, so that a logbook can still be read after the list of jobs has changed.
pub type Logbook {
  last_job: Text = "",
  drafts: Map<Text, List<Pose>> = Map(),
  bests: Map<Text, Best> = Map(),
}
  // Whatever else is done to a logbook, no job's best area grows, and no job loses a star.
  claim every method except [recheck] {
    every it: Challenge {
      if (old self).best(it) is some(before) {
        @best(it) is some(after) and after.area <= before.area
      }
    }
  }
  claim every method except [recheck] {
    every it: Challenge { @stars(it) >= (old self).stars(it) }
  }

pub Logbook is Json

pub fn Logbook.new() -> Logbook { Logbook {} }

pub fn Logbook.job(self) -> Job { Job.from_name(@last_job) else :handrail }
pub fn Logbook.draft(self, job: Job) -> List<Pose> { @drafts.get(job.name) else [] }
pub fn Logbook.best(self, challenge: Challenge) -> Best? { @bests.get(challenge.name()) }

pub fn Logbook.stars(self, challenge: Challenge) -> Stars {
  @best(challenge).map(best => stars_for(challenge.job, challenge.mode, best.area)) else 0
}

pub fn Logbook.keep_draft(edit self, job: Job, poses: [Pose]) {
  claim @job() == job and @draft(job) == poses
  claim every other: Job { other == job or @draft(other) == (old self).draft(other) }
  claim identical(@bests, old @bests)
  claim never panics

  @last_job = job.name
  @drafts[job.name] = poses
}

// Each challenge is left with the smallest of its own best and the entries. A tie keeps its own.
pub fn Logbook.take_in(edit self, entries: [Entry]) {
  claim every it in entries {
    @best(it.challenge) is some(best) and best.area <= it.best.area
  }

  claim every challenge: Challenge {
    @best(challenge) == (old self).best(challenge) or any it in entries {
      it.challenge == challenge and @best(challenge) == it.best and (old self).would_take(it)
    }
  }

  claim if every it in entries { not (old self).would_take(it) } { identical(self, old self) }
  claim identical(self, Logbook { ..old self, bests: @bests })
  claim never panics

  for it in entries {
    if @would_take(it) { @bests[it.challenge.name()] = it.best }
  }
}

fn Logbook.would_take(self, entry: Entry) -> Bool {
  if @best(entry.challenge) is some(kept) { entry.best.area < kept.area } else { true }
}

// Returns true if the wrench is the best yet for its job, in the mode that it was cut in.
pub fn Logbook.enter(edit self, wrench: Wrench) -> Bool {
  claim never panics

  // Only a wrench that grips every nut is entered.
  claim if wrench.stars() == 0 { identical(self, old self) }

  spec cut_for = wrench.challenge()
  claim @stars(cut_for) >= wrench.stars()
  claim result == takes_over(wrench, cut_for, (old self).best(cut_for))
  claim if not result and wrench.mode == :plain { identical(self, old self) }

  // What's kept is this wrench's own area and poses, and nothing else changes.
  spec own = Best { area: wrench.opening.area(), poses: wrench.placed.map(it => it.pose) }
  claim every it: Challenge {
    if takes_over(wrench, it, (old self).best(it)) {
      @best(it) == own
    } else {
      @best(it) == (old self).best(it)
    }
  }

  claim identical(self, Logbook { ..old self, bests: @bests })

  before = @best(wrench.challenge())
  @take_in(entries_for(wrench))
  @best(wrench.challenge()) != before
}

// A gloved wrench counts for its job in both modes, and a plain one only in its own. It has to be
// smaller than the best so far, so a tie keeps the earlier one.
spec fn takes_over(wrench: Wrench, challenge: Challenge, before: Best?) -> Bool {
  wrench.stars() > 0
    and challenge.job == wrench.job
    and (challenge.mode == :plain or wrench.mode == :gloved)
    and if before is some(best) { wrench.opening.area() < best.area } else { true }
}

pub fn Logbook.has(self, entry: Entry) -> Bool { @best(entry.challenge) == entry.best }

pub fn Logbook.entries(self) -> List<Entry> {
  Challenge.all().filter_map(challenge => @best(challenge).map(best => Entry { challenge, best }))
}
