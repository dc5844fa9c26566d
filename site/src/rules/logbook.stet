// What's kept between visits: each job's layout as it was left, and the best wrenches cut for it.
import json { Json }
import ./jobs { Job, Mode }
import ./layout { Layout }
import ./opening { Area }
import ./outline { Pose }
import ./salvage
import ./wrench { Stars, Wrench, starred_area, stars_for }

pub data Best { area: Area, poses: List<Pose> }
Best is Json

// Jobs are kept by name, so that a logbook can still be read after the list of jobs has changed.
pub type Logbook {
  last_job: Text = "",
  drafts: Map<Text, List<Pose>> = Map(),
  bests: Map<Text, Best> = Map(),
}
  // Whatever else is done to a logbook, no job's best area grows, and no job loses a star.
  claim every method except [recheck, recheck_in] {
    every job: Job {
      every mode: Mode {
        if (old self).best(job, mode) is some(before) {
          @best(job, mode) is some(after) and after.area <= before.area
        }
      }
    }
  }
  claim every method except [recheck, recheck_in] {
    every job: Job {
      every mode: Mode { @stars(job, mode) >= (old self).stars(job, mode) }
    }
  }

pub Logbook is Json

pub fn Logbook.new() -> Logbook { Logbook {} }

// What couldn't be read: some jobs' layouts, or anything else but a best.
pub data Damage { layouts: List<Job> = [], is_elsewhere: Bool = false }

// A best without its area.
data Places is Json { poses: List<Pose> }

// Damage costs only the entry that it's in. This is none if it has left no layout and no best.
pub fn read(text: Str) -> Logbook? {
  claim if json.try_decode<Logbook>(text) is some(book) { result == book }

  (book, damage) = read_around_damage(text)
  is_empty = book.drafts.is_empty() and book.bests.all((_, best) => best.poses.is_empty())
  if damage.is_elsewhere and is_empty { none } else { book }
}

pub fn damage_in(text: Str) -> Damage { read_around_damage(text).1 }

fn read_around_damage(text: Str) -> (Logbook, Damage) {
  if json.try_decode<Logbook>(text) is some(book) { return (book, Damage {}) }
  parts = salvage.parts_of(text, Job.all.flat_map(job => Mode.all.map(mode => key(job, mode))))
  var book = Logbook { last_job: parts.last_job }
  for name, draft in parts.drafts {
    if json.try_decode<List<Pose>>(draft) is some(poses) { book.drafts[name] = poses }
  }

  // A damaged best is read as far as it can be, and left for `recheck` to measure or remove.
  for name, best in parts.bests {
    poses = json.try_decode<Places>(best)?.poses else []
    book.bests[name] = json.try_decode<Best>(best) else Best { area: Area.largest(), poses }
  }

  unread = parts.drafts.keys().filter(name => not book.drafts.has(name))
  layouts = Job.all.filter(job => unread.has(job.name))
  (book, Damage { layouts, is_elsewhere: not parts.is_whole or unread.size > layouts.size })
}

pub fn Logbook.job(self) -> Job { Job.from_name(@last_job) else :handrail }
pub fn Logbook.draft(self, job: Job) -> List<Pose> { @drafts.get(job.name) else [] }
pub fn Logbook.best(self, job: Job, mode: Mode) -> Best? { @bests.get(key(job, mode)) }

// Gloved bests share the plain ones' map. A tab from before there were gloves keeps a name that it
// doesn't know, where it would drop a new field.
fn key(job: Job, mode: Mode) -> Text {
  if mode == :gloved { "{job.name} in gloves" } else { job.name }
}

pub fn Logbook.stars(self, job: Job, mode: Mode) -> Stars {
  @best(job, mode).map(best => stars_for(job, mode, best.area)) else 0
}

pub fn Logbook.keep_draft(edit self, job: Job, poses: [Pose]) {
  claim @job() == job and @draft(job) == poses
  claim every other: Job { other == job or @draft(other) == (old self).draft(other) }
  claim identical(@bests, old @bests)
  claim never panics

  @last_job = job.name
  @drafts[job.name] = poses
}

// Returns true if the wrench is the best yet for its job, in the mode that it was cut in.
pub fn Logbook.enter(edit self, wrench: Wrench) -> Bool {
  claim never panics

  // Only a wrench that grips every nut is entered, and no job ever loses a star.
  claim if wrench.stars() == 0 { identical(self, old self) }
  claim every job: Job {
    every mode: Mode { @stars(job, mode) >= (old self).stars(job, mode) }
  }

  claim @stars(wrench.job, wrench.mode) >= wrench.stars()
  claim result == takes_over(wrench, wrench.mode, (old self).best(wrench.job, wrench.mode))
  claim if not result and wrench.mode == :plain { identical(self, old self) }

  // What's kept is this wrench's own area and poses, and nothing else changes.
  spec own = Best { area: wrench.opening.area(), poses: wrench.placed.map(it => it.pose) }
  claim every job: Job {
    every mode: Mode {
      if job == wrench.job and takes_over(wrench, mode, (old self).best(job, mode)) {
        @best(job, mode) == own
      } else {
        @best(job, mode) == (old self).best(job, mode)
      }
    }
  }

  claim identical(self, Logbook { ..old self, bests: @bests })

  if wrench.stars() == 0 { return false }
  best = Best { area: wrench.opening.area(), poses: wrench.placed.map(it => it.pose) }
  if wrench.mode == :gloved { _ = @offer(wrench.job, :plain, best) }
  @offer(wrench.job, wrench.mode, best)
}

// A gloved wrench counts in both modes, and a plain one only in its own. It has to be smaller than
// the best so far, so a tie keeps the earlier one.
spec fn takes_over(wrench: Wrench, mode: Mode, before: Best?) -> Bool {
  wrench.stars() > 0
    and (mode == :plain or wrench.mode == :gloved)
    and if before is some(best) { wrench.opening.area() < best.area } else { true }
}

fn Logbook.offer(edit self, job: Job, mode: Mode, best: Best) -> Bool {
  if @best(job, mode) is some(kept) and kept.area <= best.area { return false }
  @bests[key(job, mode)] = best
  true
}

// One best, apart from any logbook.
pub data Entry { job: Job, mode: Mode, best: Best }

pub fn Entry.rivals(self, other: Entry) -> Bool { @job == other.job and @mode == other.mode }

// This is as `recheck` would leave it in a logbook.
pub fn Entry.rechecked(self) -> Entry? {
  Entry { ..self, best: try as_earned(@job, @mode, copy @best) }
}

pub fn Logbook.has(self, entry: Entry) -> Bool { @best(entry.job, entry.mode) == entry.best }

pub fn Logbook.entries(self) -> List<Entry> {
  Job.all.flat_map(job => Mode.all.filter_map(mode => @best(job, mode)
    .map(best => Entry { job, mode, best })))
}

// Each job and mode is left with the smallest of its own best and the spares.
pub fn Logbook.take_in(edit self, spares: [Entry]) {
  claim every it in spares {
    @best(it.job, it.mode) is some(best) and best.area <= it.best.area
  }

  claim every job: Job {
    every mode: Mode {
      @best(job, mode) == (old self).best(job, mode) or any it in spares {
        it.job == job and it.mode == mode and @best(job, mode) == it.best
      }
    }
  }

  claim identical(self, Logbook { ..old self, bests: @bests })
  claim never panics

  for it in spares { _ = @offer(it.job, it.mode, it.best) }
}

// The jobs that have lost each kind of best.
pub data Lost { plain: List<Job> = [], gloved: List<Job> = [] }

fn Lost.has(self, job: Job, mode: Mode) -> Bool {
  if mode == :plain { @plain.has(job) } else { @gloved.has(job) }
}

// Makes each best count for just what its layout earns now, by its own test.
pub fn Logbook.recheck(edit self) -> Lost {
  claim every job: Job {
    every mode: Mode { as_earned(job, mode, (old self).best(job, mode)) returns _ }
  }

  claim every job: Job {
    every mode: Mode {
      @best(job, mode) == as_earned(job, mode, (old self).best(job, mode))
    }
  }

  claim every job: Job {
    every mode: Mode {
      result.has(job, mode) == ((old self).best(job, mode) is not none and @best(job, mode) is none)
    }
  }

  claim identical(self, Logbook { ..old self, bests: @bests })
  claim never panics
  claim terminates

  Lost { plain: @recheck_in(:plain), gloved: @recheck_in(:gloved) }
}

fn Logbook.recheck_in(edit self, mode: Mode) -> List<Job> {
  claim every job: Job { as_earned(job, mode, (old self).best(job, mode)) returns _ }
  claim every job: Job {
    @best(job, mode) == as_earned(job, mode, (old self).best(job, mode))
  }

  claim every job: Job {
    result.has(job) == ((old self).best(job, mode) is not none and @best(job, mode) is none)
  }

  claim every job: Job {
    every other: Mode {
      other == mode or @best(job, other) == (old self).best(job, other)
    }
  }

  claim identical(self, Logbook { ..old self, bests: @bests })

  before = copy self
  for i, job in Job.all {
    invariant every other: Job {
      if Int(other) < i { as_earned(other, mode, before.best(other, mode)) returns _ }
    }

    invariant every other: Job {
      every kind: Mode {
        @best(other, kind)
          == if kind == mode and Int(other) < i {
            as_earned(other, mode, before.best(other, mode))
          } else {
            before.best(other, kind)
          }
      }
    }

    if as_earned(job, mode, before.best(job, mode)) is some(best) {
      @bests[key(job, mode)] = best
    } else {
      _ = @bests.swap_remove(key(job, mode))
    }
  }

  Job.all.filter(job => before.best(job, mode) is not none and @best(job, mode) is none)
}

fn as_earned(job: Job, mode: Mode, best: Best?) -> Best? {
  poses = try best?.poses
  Best { area: try starred_area(job, mode, try job.laid_out(poses)), poses }
}

// No star or area is left that its layout wouldn't earn if it were cut.
pub fn leaves_only_what_is_earned(take book: Logbook, job: Job, mode: Mode) -> Bool {
  claim result

  _ = book.recheck()
  best = book.best(job, mode) else return book.stars(job, mode) == 0
  layout = job.laid_out(best.poses) else return false
  made = wrench.cut(job, mode, layout) else return false
  best.area == made.opening.area() and book.stars(job, mode) == made.stars()
}

// A best whose layout earns a star is never lost, and has that layout's own area and stars,
// whatever area was saved with it.
pub fn keeps_an_honest_best(take book: Logbook, job: Job, mode: Mode, layout: Layout) -> Bool {
  require job.is_its_layout(layout) and book.best(job, mode)?.poses == layout.poses()
  claim result

  made = wrench.cut(job, mode, layout) else return true
  if made.stars() == 0 { return true }
  lost = book.recheck()
  book.best(job, mode) == Best { area: made.opening.area(), poses: layout.poses() }
    and book.stars(job, mode) == made.stars()
    and not lost.has(job, mode)
}
