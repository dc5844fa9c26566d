// The test that each nut gets: it's seated where it was placed, and twisted each way about its own
// center, a tenth of a degree at a time, until it meets metal.
import ./compass { Turn, full_turn }
import ./cover { Wedge, holds, holds_its_rim, is_clockwise, is_inside, uncovered, whole }
import ./outline { Placed, runs_clockwise }
import ./plane { Fraction, Place, Segment, Spot, along, in_millimeters, place_on }

// This covers the modules that are imported too.
must not panic

// The most that a nut may turn, either way, before it has to meet metal.
pub type Play = Int where 0 < it < full_turn / 2

// A loose nut does jam in the end, but only after more than the allowed play.
pub type Verdict = gripped | loose | spins

// How far the nut had been twisted when it first met metal, and where that was.
pub data Jam { turn: Turn, spot: Spot }
pub data Stops { clockwise: Jam, counterclockwise: Jam }

// A nut that spins has no stops.
pub data Trial { stops: Stops?, verdict: Verdict }

// The stops that come within the play, which the bench shows before anything is cut.
pub data Bites { clockwise: Jam?, counterclockwise: Jam? }

// This defines the opening: there's metal everywhere but in the placed outlines.
pub spec fn is_metal(placed: [Placed], place: Place) -> Bool {
  every nut in placed {
    every wedge in nut.outline() { not holds(wedge, place) }
  }
}

pub spec fn meets_metal(placed: [Placed], nut: Placed, turn: Turn) -> Bool {
  any segment in nut.sides(turn) {
    any t: Fraction {
      is_inside(whole, t) and is_metal(placed, place_on(segment, t))
    }
  }
}

// The spot is on the twisted nut's outline, and in metal.
spec fn meets_metal_at(placed: [Placed], nut: Placed, turn: Turn, spot: Spot) -> Bool {
  any segment in nut.sides(turn) {
    any t: Fraction {
      is_inside(whole, t)
        and is_metal(placed, place_on(segment, t))
        and identical(spot, in_millimeters(place_on(segment, t)))
    }
  }
}

// Gives each placed nut its one trial, in the order that they're listed.
pub fn try_all(placed: [Placed], play: Play) -> List<Trial> {
  claim terminates
  claim result.size == placed.size
  claim every i, nut in placed { is_fair(result[i].verdict, placed, nut, play) }
  claim every i, nut in placed { shows_its_jams(result[i], placed, nut, play) }

  placed.map(nut => try_nut(placed, nut, play))
}

// Turning counterclockwise by some angle is the same as turning clockwise by the rest of a turn.
pub spec fn is_fair(verdict: Verdict, placed: [Placed], nut: Placed, play: Play) -> Bool {
  tightens = any turn in 1..=play { meets_metal(placed, nut, turn) }
  loosens = any turn in (full_turn - play)..full_turn { meets_metal(placed, nut, turn) }
  ever_jams = any turn in 1..full_turn { meets_metal(placed, nut, turn) }
  (verdict == :gripped) == (tightens and loosens) and (verdict == :spins) == not ever_jams
}

// The stops are where the nut first meets metal each way, however long after the play that is, and
// the verdict is the one that someone would read from them.
pub spec fn shows_its_jams(trial: Trial, placed: [Placed], nut: Placed, play: Play) -> Bool {
  stops = trial.stops else return trial.verdict == :spins
  is_in_time = stops.clockwise.turn <= play and stops.counterclockwise.turn <= play
  is_first_clockwise(stops.clockwise, placed, nut)
    and is_first_counterclockwise(stops.counterclockwise, placed, nut)
    and trial.verdict == if is_in_time { :gripped } else { :loose }
}

spec fn is_first_clockwise(jam: Jam, placed: [Placed], nut: Placed) -> Bool {
  jam.turn > 0
    and meets_metal_at(placed, nut, jam.turn, jam.spot)
    and every turn in 1..jam.turn { not meets_metal(placed, nut, turn) }
}

spec fn is_first_counterclockwise(jam: Jam, placed: [Placed], nut: Placed) -> Bool {
  jam.turn > 0
    and meets_metal_at(placed, nut, full_turn - jam.turn, jam.spot)
    and every turn in (full_turn - jam.turn + 1)..full_turn { not meets_metal(placed, nut, turn) }
}

fn try_nut(placed: [Placed], nut: Placed, play: Play) -> Trial {
  claim is_fair(result.verdict, placed, nut, play)
  claim shows_its_jams(result, placed, nut, play)
  claim (result.stops is none) == (result.verdict == :spins)

  clockwise = jam_clockwise(placed, nut, full_turn - 1)
    else return Trial { stops: none, verdict: :spins }
  counterclockwise =
    jam_counterclockwise(placed, nut, full_turn - 1) else panic("a jam is met from both sides")
  is_gripped = clockwise.turn <= play and counterclockwise.turn <= play
  Trial {
    stops: Stops { clockwise, counterclockwise },
    verdict: if is_gripped { :gripped } else { :loose },
  }
}

// Twists the nut until it first meets metal, but by no more than `limit`.
fn jam_clockwise(placed: [Placed], nut: Placed, limit: Turn) -> Jam? {
  claim if result is some(jam) { meets_metal_at(placed, nut, jam.turn, jam.spot) }
  claim if result is some(jam) {
    0 < jam.turn <= limit
      and meets_metal(placed, nut, jam.turn)
      and identical(contact(nut.sides(jam.turn), wedges_of(placed)), some(jam.spot))
  }

  claim every turn in 1..(result?.turn else limit + 1) { not meets_metal(placed, nut, turn) }

  opening = wedges_of(placed)
  for turn in 1..=limit {
    if contact(nut.sides(turn), opening) is some(spot) { return Jam { turn, spot } }
  }

  none
}

fn jam_counterclockwise(placed: [Placed], nut: Placed, limit: Turn) -> Jam? {
  claim if result is some(jam) { meets_metal_at(placed, nut, full_turn - jam.turn, jam.spot) }
  claim if result is some(jam) {
    0 < jam.turn <= limit
      and meets_metal(placed, nut, full_turn - jam.turn)
      and identical(contact(nut.sides(full_turn - jam.turn), wedges_of(placed)), some(jam.spot))
  }

  claim every turn in (full_turn - (result?.turn else limit + 1) + 1)..full_turn {
    not meets_metal(placed, nut, turn)
  }

  opening = wedges_of(placed)
  for turn in reverse (full_turn - limit)..full_turn {
    if contact(nut.sides(turn), opening) is some(spot) {
      return Jam { turn: full_turn - turn, spot }
    }
  }

  none
}

// This runs at every move of a drag, so it twists the nut no further than the play.
pub fn bites(placed: [Placed], nut: Placed, play: Play) -> Bites {
  claim terminates
  claim (result.clockwise is not none) == any turn in 1..=play { meets_metal(placed, nut, turn) }
  claim (result.counterclockwise is not none)
    == any turn in (full_turn - play)..full_turn { meets_metal(placed, nut, turn) }

  // A bite is never at a spot that the nut could only reach by passing through metal.
  claim if result.clockwise is some(jam) { is_first_clockwise(jam, placed, nut) }
  claim if result.counterclockwise is some(jam) { is_first_counterclockwise(jam, placed, nut) }

  Bites {
    clockwise: jam_clockwise(placed, nut, play),
    counterclockwise: jam_counterclockwise(placed, nut, play),
  }
}

// The bench never tells a player one thing about a nut, and its test another.
pub proof fn bites_foretell_the_trial(placed: [Placed], index: Size, play: Play) {
  require index < placed.size

  spec shown = bites(placed, placed[index], play)
  spec trial = try_all(placed, play)[index]
  claim (trial.verdict == :gripped)
    == (shown.clockwise is not none and shown.counterclockwise is not none)
  claim identical(shown.clockwise, if_in_time(trial.stops?.clockwise, play))
  claim identical(shown.counterclockwise, if_in_time(trial.stops?.counterclockwise, play))
}

spec fn if_in_time(stop: Jam?, play: Play) -> Jam? {
  if stop is some(jam) and jam.turn <= play { stop } else { none }
}

spec fn is_outside(opening: [Wedge], place: Place) -> Bool {
  every wedge in opening { not holds(wedge, place) }
}

fn wedges_of(placed: [Placed]) -> List<Wedge> {
  claim every place: Place { is_outside(result, place) == is_metal(placed, place) }

  placed.flat_map(nut => nut.outline())
}

// Finds a spot where a segment has left the opening.
fn contact(segments: [Segment], opening: [Wedge]) -> Spot? {
  claim (result is not none) == any segment in segments {
    any t: Fraction {
      is_inside(whole, t) and is_outside(opening, place_on(segment, t))
    }
  }

  claim if result is some(spot) {
    any segment in segments {
      any t: Fraction {
        is_inside(whole, t)
          and is_outside(opening, place_on(segment, t))
          and identical(spot, in_millimeters(place_on(segment, t)))
      }
    }
  }

  for segment in segments {
    if uncovered(segment, opening).first() is some(stretch) {
      return segment.spot_at(stretch.somewhere())
    }
  }

  none
}

// Whatever else is placed, a nut goes into the opening at the pose where it was cut.
pub proof fn admits(placed: [Placed], index: Size) {
  require index < placed.size
  claim every wedge in placed[index].outline() {
    every t: Fraction {
      not (is_inside(whole, t) and is_metal(placed, along(wedge.rim, t)))
    }
  }

  prove every i, wedge in placed[index].outline() { is_clockwise(wedge) } by {
    runs_clockwise(placed[index], i)
  }

  prove every wedge in placed[index].outline() {
    every t: Fraction {
      if is_inside(whole, t) { holds(wedge, along(wedge.rim, t)) }
    }
  } by {
    holds_its_rim(wedge, t)
  }
}
