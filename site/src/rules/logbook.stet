// What's kept between visits: each job's layout as it was left, and the best wrenches cut for it.
import json { Json }
import ./challenge { Challenge }
import ./jobs { Job }
import ./layout { Layout }
import ./opening { Area }
import ./outline { Pose }
import ./salvage
import ./wrench { Stars, Wrench, starred_area, stars_for }

pub data Best { area: Area, poses: List<Pose> }
Best is Json

// Jobs are kept by name, so that a logbook can still be read after the list of jobs has changed.
pub type Logbook {
  last_job: Text = "",
  drafts: Map<Text, List<Pose>> = Map(),
  bests: Map<Text, Best> = Map(),
}
  // Whatever else is done to a logbook, no job's best area grows, and no job loses a star.
  claim every method except [recheck] {
    every it: Challenge {
      if (old self).best(it) is some(before) {
        @best(it) is some(after) and after.area <= before.area
      }
    }
  }
  claim every method except [recheck] {
    every it: Challenge { @stars(it) >= (old self).stars(it) }
  }

pub Logbook is Json

pub fn Logbook.new() -> Logbook { Logbook {} }

// What couldn't be read: some jobs' layouts, or anything else but a best.
pub data Damage { layouts: List<Job> = [], is_elsewhere: Bool = false }

// A best without its area.
data Places is Json { poses: List<Pose> }

// Damage costs only the entry that it's in. This is none if it has left no layout and no best.
pub fn read(text: Str) -> Logbook? {
  claim if json.try_decode<Logbook>(text) is some(book) { result == book }

  (book, damage) = read_around_damage(text)
  is_empty = book.drafts.is_empty() and book.bests.all((_, best) => best.poses.is_empty())
  if damage.is_elsewhere and is_empty { none } else { book }
}

pub fn damage_in(text: Str) -> Damage { read_around_damage(text).1 }

fn read_around_damage(text: Str) -> (Logbook, Damage) {
  if json.try_decode<Logbook>(text) is some(book) { return (book, Damage {}) }
  parts = salvage.parts_of(text, Challenge.all().map(it => it.name()))
  var book = Logbook { last_job: parts.last_job }
  for name, draft in parts.drafts {
    if json.try_decode<List<Pose>>(draft) is some(poses) { book.drafts[name] = poses }
  }

  // A damaged best is read as far as it can be, and left for `recheck` to measure or remove.
  for name, best in parts.bests {
    poses = json.try_decode<Places>(best)?.poses else []
    book.bests[name] = json.try_decode<Best>(best) else Best { area: Area.largest(), poses }
  }

  unread = parts.drafts.keys().filter(name => not book.drafts.has(name))
  layouts = Job.all.filter(job => unread.has(job.name))
  (book, Damage { layouts, is_elsewhere: not parts.is_whole or unread.size > layouts.size })
}

pub fn Logbook.job(self) -> Job { Job.from_name(@last_job) else :handrail }
pub fn Logbook.draft(self, job: Job) -> List<Pose> { @drafts.get(job.name) else [] }
pub fn Logbook.best(self, challenge: Challenge) -> Best? { @bests.get(challenge.name()) }

pub fn Logbook.stars(self, challenge: Challenge) -> Stars {
  @best(challenge).map(best => stars_for(challenge.job, challenge.mode, best.area)) else 0
}

pub fn Logbook.keep_draft(edit self, job: Job, poses: [Pose]) {
  claim @job() == job and @draft(job) == poses
  claim every other: Job { other == job or @draft(other) == (old self).draft(other) }
  claim identical(@bests, old @bests)
  claim never panics

  @last_job = job.name
  @drafts[job.name] = poses
}

// Returns true if the wrench is the best yet for its job, in the mode that it was cut in.
pub fn Logbook.enter(edit self, wrench: Wrench) -> Bool {
  claim never panics

  // Only a wrench that grips every nut is entered.
  claim if wrench.stars() == 0 { identical(self, old self) }

  spec cut_for = wrench.challenge()
  claim @stars(cut_for) >= wrench.stars()
  claim result == takes_over(wrench, cut_for, (old self).best(cut_for))
  claim if not result and wrench.mode == :plain { identical(self, old self) }

  // What's kept is this wrench's own area and poses, and nothing else changes.
  spec own = Best { area: wrench.opening.area(), poses: wrench.placed.map(it => it.pose) }
  claim every it: Challenge {
    if takes_over(wrench, it, (old self).best(it)) {
      @best(it) == own
    } else {
      @best(it) == (old self).best(it)
    }
  }

  claim identical(self, Logbook { ..old self, bests: @bests })

  if wrench.stars() == 0 { return false }
  best = Best { area: wrench.opening.area(), poses: wrench.placed.map(it => it.pose) }
  if wrench.mode == :gloved { _ = @offer(Challenge(wrench.job, :plain), best) }
  @offer(wrench.challenge(), best)
}

// A gloved wrench counts for its job in both modes, and a plain one only in its own. It has to be
// smaller than the best so far, so a tie keeps the earlier one.
spec fn takes_over(wrench: Wrench, challenge: Challenge, before: Best?) -> Bool {
  wrench.stars() > 0
    and challenge.job == wrench.job
    and (challenge.mode == :plain or wrench.mode == :gloved)
    and if before is some(best) { wrench.opening.area() < best.area } else { true }
}

fn Logbook.offer(edit self, challenge: Challenge, best: Best) -> Bool {
  if @best(challenge) is some(kept) and kept.area <= best.area { return false }
  @bests[challenge.name()] = best
  true
}

// One best, apart from any logbook.
pub data Entry { challenge: Challenge, best: Best }

pub fn Entry.rivals(self, other: Entry) -> Bool { @challenge == other.challenge }

// This is as `recheck` would leave it in a logbook.
pub fn Entry.rechecked(self) -> Entry? {
  Entry { ..self, best: try as_earned(@challenge, copy @best) }
}

pub fn Logbook.has(self, entry: Entry) -> Bool { @best(entry.challenge) == entry.best }

pub fn Logbook.entries(self) -> List<Entry> {
  Challenge.all().filter_map(challenge => @best(challenge).map(best => Entry { challenge, best }))
}

// Each challenge is left with the smallest of its own best and the spares.
pub fn Logbook.take_in(edit self, spares: [Entry]) {
  claim every it in spares {
    @best(it.challenge) is some(best) and best.area <= it.best.area
  }

  claim every challenge: Challenge {
    @best(challenge) == (old self).best(challenge)
      or any it in spares { it.challenge == challenge and @best(challenge) == it.best }
  }

  claim identical(self, Logbook { ..old self, bests: @bests })
  claim never panics

  for it in spares { _ = @offer(it.challenge, it.best) }
}

// Makes each best count for just what its layout earns now, by its own test. Returns the challenges
// whose bests were removed.
pub fn Logbook.recheck(edit self) -> List<Challenge> {
  claim every it: Challenge { as_earned(it, (old self).best(it)) returns _ }
  claim every it: Challenge { @best(it) == as_earned(it, (old self).best(it)) }
  claim every it: Challenge {
    result.has(it) == ((old self).best(it) is not none and @best(it) is none)
  }

  claim identical(self, Logbook { ..old self, bests: @bests })
  claim never panics
  claim terminates

  (before, all) = (copy self, Challenge.all())
  for i, challenge in all {
    invariant every it in all[..i] { as_earned(it, before.best(it)) returns _ }
    invariant every it in all[..i] { @best(it) == as_earned(it, before.best(it)) }

    if as_earned(challenge, before.best(challenge)) is some(best) {
      @bests[challenge.name()] = best
    } else {
      _ = @bests.swap_remove(challenge.name())
    }
  }

  all.filter(it => before.best(it) is not none and @best(it) is none)
}

fn as_earned(challenge: Challenge, best: Best?) -> Best? {
  poses = try best?.poses
  layout = try challenge.job.laid_out(poses)
  Best { area: try starred_area(challenge.job, challenge.mode, layout), poses }
}

// No star or area is left that its layout wouldn't earn if it were cut.
pub fn leaves_only_what_is_earned(take book: Logbook, challenge: Challenge) -> Bool {
  claim result

  _ = book.recheck()
  best = book.best(challenge) else return book.stars(challenge) == 0
  layout = challenge.job.laid_out(best.poses) else return false
  made = wrench.cut(challenge.job, challenge.mode, layout) else return false
  best.area == made.opening.area() and book.stars(challenge) == made.stars()
}

// A best whose layout earns a star is never lost, and has that layout's own area and stars,
// whatever area was saved with it.
pub fn keeps_an_honest_best(take book: Logbook, challenge: Challenge, layout: Layout) -> Bool {
  require challenge.job.is_its_layout(layout) and book.best(challenge)?.poses == layout.poses()
  claim result

  made = wrench.cut(challenge.job, challenge.mode, layout) else return true
  if made.stars() == 0 { return true }
  lost = book.recheck()
  book.best(challenge) == Best { area: made.opening.area(), poses: layout.poses() }
    and book.stars(challenge) == made.stars()
    and not lost.has(challenge)
}
