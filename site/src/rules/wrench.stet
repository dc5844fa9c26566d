// Cuts a wrench from a layout, tries the job's nuts in it, and scores it.
import ./border { are_the_walls }
import ./challenge { Challenge }
import ./gloves { Slip, barehanded }
import ./grip { Trial, is_fair, shows_its_jams }
import ./jobs { Job, Mode, marks }
import ./layout { Layout }
import ./loops { draws }
import ./opening { Area, Opening }
import ./outline { Placed }

pub type Stars = Int where 0 <= it <= 3

pub type Wrench {
  pub readonly job: Job,
  pub readonly mode: Mode,
  pub readonly placed: List<Placed>,
  pub readonly opening: Opening,
  pub readonly trials: List<Trial>,
}
  // What's measured and drawn was traced from the outlines that were tested, and is one hole.
  claim if Opening(@placed) returns traced { identical(@opening, traced) }
  claim @opening.loops.size == 1
  claim are_the_walls(@opening.walls, @placed) and draws(@opening.loops, @opening.walls)
  // Every nut on the job's list has one verdict, and it's the right one for the job's play.
  claim @placed.map(it => it.nut) == @job.nuts()
  claim @trials.size == @placed.size
  claim every i, nut in @placed {
    is_fair(barehanded(@trials[i]).verdict, @placed, nut, @job.play)
  }
  // A nut only slips in gloves, and there it's gripped only if no shift within the wobble clears
  // it.
  claim every i, nut in @placed {
    if @mode == :gloved and barehanded(@trials[i]).verdict == :gripped {
      gloves.is_fair(@trials[i].verdict, @placed, nut, @job.play, @job.wobble)
    } else {
      @trials[i].verdict is not :slips(_)
    }
  }
  // The angles and spots that it shows are where each nut first meets metal.
  claim every i, nut in @placed {
    shows_its_jams(barehanded(@trials[i]), @placed, nut, @job.play)
  }

// Returns none if the outlines don't make one hole.
pub fn cut(job: Job, mode: Mode, layout: Layout) -> Wrench? {
  require layout.placed.map(it => it.nut) == job.nuts()
  claim (result is none) == (Opening(layout.placed).flaw() is not none)
  claim if result is some(wrench) {
    wrench.job == job and wrench.mode == mode and wrench.placed == layout.placed
  }

  claim never panics
  claim terminates

  opening = Opening(layout.placed)
  if opening.flaw() is not none { return none }
  Wrench { job, mode, placed: layout.placed, opening, trials: try_all(job, mode, layout.placed) }
}

fn try_all(job: Job, mode: Mode, placed: [Placed]) -> List<Trial> {
  match mode {
    :plain => grip.try_all(placed, job.play)
    :gloved => gloves.try_all(placed, job.play, job.wobble)
  }
}

// The area of the wrench that a layout would cut, or none if that wouldn't earn a star. It's
// quicker than cutting, since no nut is twisted further than the play.
pub fn starred_area(job: Job, mode: Mode, layout: Layout) -> Area? {
  require layout.placed.map(it => it.nut) == job.nuts()
  claim if cut(job, mode, layout) is some(made) and made.stars() > 0 {
    result == made.opening.area()
  } else {
    result is none
  }

  claim never panics
  claim terminates

  opening = Opening(layout.placed)
  if opening.flaw() is not none { return none }
  if grips_all(job, mode, layout.placed) { opening.area() } else { none }
}

fn grips_all(job: Job, mode: Mode, placed: [Placed]) -> Bool {
  claim result == every trial in try_all(job, mode, placed) { trial.verdict == :gripped }

  for index in 0..placed.size {
    if not would_grip(job, mode, placed, index) { return false }
  }

  true
}

fn would_grip(job: Job, mode: Mode, placed: [Placed], index: Size) -> Bool {
  require index < placed.size
  claim result == (try_all(job, mode, placed)[index].verdict == :gripped)

  bites = grip.bites(placed, placed[index], job.play)
  match mode {
    :plain => bites.has_both()
    :gloved => gloves.foretold(bites, placed, placed[index], job.play, job.wobble) == :gripped
  }
}

pub fn Wrench.challenge(self) -> Challenge { Challenge(@job, @mode) }

pub fn Wrench.stars(self) -> Stars {
  claim (result > 0) == every trial in @trials { trial.verdict == :gripped }
  claim if result > 0 { result == stars_for(@job, @mode, @opening.area()) }

  // However small it is, a wrench never earns a star if a nut can get past its play untouched.
  claim if result > 0 {
    every nut in @placed {
      grip.jams_within(@placed, nut, :clockwise, @job.play)
        and grip.jams_within(@placed, nut, :counterclockwise, @job.play)
    }
  }

  // Nor does it earn a gloved star if it could wobble off a nut.
  claim if result > 0 and @mode == :gloved {
    every nut in @placed {
      every slip: Slip {
        not gloves.can_slip(slip, @placed, nut, @job.play, @job.wobble)
      }
    }
  }

  if @trials.any(trial => trial.verdict != :gripped) { return 0 }
  stars_for(@job, @mode, @opening.area())
}

// A wrench that earns a gloved star is entered as a plain one too. That's honest, since its layout
// would earn a plain star with the same area.
pub fn a_gloved_star_is_a_plain_one_too(job: Job, layout: Layout) -> Bool {
  require layout.placed.map(it => it.nut) == job.nuts()
  claim result

  gloved = cut(job, :gloved, layout) else return true
  plain = cut(job, :plain, layout) else return false
  gloved.stars() == 0 or (plain.stars() > 0 and plain.opening.area() == gloved.opening.area())
}

// What an opening of this size earns, if it grips every nut.
pub fn stars_for(job: Job, mode: Mode, area: Area) -> Stars {
  claim result >= 1
  claim (result >= 2) == (area <= marks(job, mode).good)
  claim (result == 3) == (area <= marks(job, mode).par)

  if area <= marks(job, mode).par { 3 } else if area <= marks(job, mode).good { 2 } else { 1 }
}
