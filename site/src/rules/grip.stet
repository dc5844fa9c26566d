// The test that each nut gets: it's seated where it was placed, and twisted each way about its own
// center, a tenth of a degree at a time, until it meets metal.
import ./compass { full_turn }
import ./cover { Wedge, full_stretch, holds, holds_its_rim, is_clockwise, is_inside, uncovered }
import ./gloves { Slip }
import ./outline { Placed, runs_clockwise }
import ./plane { FineEdge, Fraction, Place, Spot, along, in_millimeters, place_on }

// This covers the modules that are imported too.
must not panic

// The most that a nut may turn, either way, before it has to meet metal.
pub type Play = Int where 0 < it < full_turn / 2

// A twist's steps are numbered from 1, so a step's number is also the angle at which it ends.
pub type Step = Int where 1 <= it <= full_turn

pub type Way = clockwise | counterclockwise

pub fn Way.sign(self) -> Int {
  if self == :clockwise { 1 } else { -1 }
}

// A loose nut does jam in the end, but only after more than the allowed play. A nut only slips in
// gloves.
pub type Verdict = gripped | loose | spins | slips(Slip)

// The step in which the nut first met metal, and where that was.
pub data Jam { turn: Step, spot: Spot }
pub data Stops { clockwise: Jam, counterclockwise: Jam }

// A nut that spins has no stops.
pub data Trial { stops: Stops?, verdict: Verdict }

// The stops that come within the play, which the bench shows before anything is cut.
pub data Bites { clockwise: Jam?, counterclockwise: Jam? }

pub fn Bites.has_both(self) -> Bool { @clockwise is not none and @counterclockwise is not none }

// This defines the opening: there's metal everywhere but in the placed outlines.
pub spec fn is_metal(placed: [Placed], place: Place) -> Bool {
  every nut in placed {
    every wedge in nut.outline() { not holds(wedge, place) }
  }
}

// What a step has to keep clear of metal: the nut's sides where the step ends, and the tracks of
// its corners on the way there. With the sides where it began, they fence in all that it sweeps
// over. Turning counterclockwise by some angle is the same as turning clockwise by the rest of a
// turn.
fn swept(nut: Placed, way: Way, step: Step) -> List<FineEdge> {
  match way {
    :clockwise => nut.sides(step % full_turn) + nut.tracks(step - 1)
    :counterclockwise => nut.sides(full_turn - step) + nut.tracks(full_turn - step)
  }
}

pub spec fn meets_metal(placed: [Placed], nut: Placed, way: Way, step: Step) -> Bool {
  reaches_metal(placed, swept(nut, way, step))
}

spec fn reaches_metal(placed: [Placed], edges: [FineEdge]) -> Bool {
  any edge in edges {
    any t: Fraction {
      is_inside(full_stretch, t) and is_metal(placed, place_on(edge, t))
    }
  }
}

// The spot is on one of the edges, and in metal.
spec fn reaches_metal_at(placed: [Placed], edges: [FineEdge], spot: Spot) -> Bool {
  any edge in edges {
    any t: Fraction {
      is_inside(full_stretch, t)
        and is_metal(placed, place_on(edge, t))
        and identical(spot, in_millimeters(place_on(edge, t)))
    }
  }
}

pub spec fn jams_within(placed: [Placed], nut: Placed, way: Way, limit: Step) -> Bool {
  any step in 1..=limit { meets_metal(placed, nut, way, step) }
}

// Gives each placed nut its one trial, in the order that they're listed.
pub fn try_all(placed: [Placed], play: Play) -> List<Trial> {
  claim terminates
  claim result.size == placed.size
  claim every i, nut in placed { is_fair(result[i].verdict, placed, nut, play) }
  claim every i, nut in placed { shows_its_jams(result[i], placed, nut, play) }

  placed.map(nut => try_nut(placed, nut, play))
}

pub spec fn is_fair(verdict: Verdict, placed: [Placed], nut: Placed, play: Play) -> Bool {
  tightens = jams_within(placed, nut, :clockwise, play)
  loosens = jams_within(placed, nut, :counterclockwise, play)
  ever_jams = jams_within(placed, nut, :clockwise, full_turn)
    or jams_within(placed, nut, :counterclockwise, full_turn)
  (verdict == :gripped) == (tightens and loosens) and (verdict == :spins) == not ever_jams
}

// The stops are where the nut first meets metal each way, however long after the play that is, and
// the verdict is the one that someone would read from them.
pub spec fn shows_its_jams(trial: Trial, placed: [Placed], nut: Placed, play: Play) -> Bool {
  stops = trial.stops else return trial.verdict == :spins
  is_in_time = stops.clockwise.turn <= play and stops.counterclockwise.turn <= play
  is_first(stops.clockwise, placed, nut, :clockwise)
    and is_first(stops.counterclockwise, placed, nut, :counterclockwise)
    and trial.verdict == if is_in_time { :gripped } else { :loose }
}

spec fn is_first(jam: Jam, placed: [Placed], nut: Placed, way: Way) -> Bool {
  reaches_metal_at(placed, swept(nut, way, jam.turn), jam.spot)
    and every step in 1..jam.turn { not meets_metal(placed, nut, way, step) }
}

fn try_nut(placed: [Placed], nut: Placed, play: Play) -> Trial {
  claim is_fair(result.verdict, placed, nut, play)
  claim shows_its_jams(result, placed, nut, play)
  claim (result.stops is none) == (result.verdict == :spins)

  proof is_met_from_both_sides(placed, nut)
  clockwise = first_jam(placed, nut, :clockwise, full_turn)
    else return Trial { stops: none, verdict: :spins }
  counterclockwise =
    first_jam(placed, nut, :counterclockwise, full_turn) else panic("a jam is met from both sides")
  is_gripped = clockwise.turn <= play and counterclockwise.turn <= play
  Trial {
    stops: Stops { clockwise, counterclockwise },
    verdict: if is_gripped { :gripped } else { :loose },
  }
}

// A full turn has the same sides and tracks, whichever way it goes.
proof fn is_met_from_both_sides(placed: [Placed], nut: Placed) {
  spec tightens = jams_within(placed, nut, :clockwise, full_turn)
  spec loosens = jams_within(placed, nut, :counterclockwise, full_turn)
  claim tightens == loosens

  // Each angle ends one step each way.
  prove every turn in 0..full_turn {
    if reaches_metal(placed, nut.sides(turn)) {
      meets_metal(placed, nut, :clockwise, if turn == 0 { full_turn } else { turn })
        and meets_metal(placed, nut, :counterclockwise, full_turn - turn)
    }
  }

  // Each track is traveled in one step each way.
  prove every turn in 0..full_turn {
    if reaches_metal(placed, nut.tracks(turn)) {
      meets_metal(placed, nut, :clockwise, turn + 1)
        and meets_metal(placed, nut, :counterclockwise, full_turn - turn)
    }
  }
}

// Twists the nut until it first meets metal, but by no more than `limit`.
fn first_jam(placed: [Placed], nut: Placed, way: Way, limit: Step) -> Jam? {
  claim if result is some(jam) {
    reaches_metal_at(placed, swept(nut, way, jam.turn), jam.spot)
  }

  claim if result is some(jam) {
    jam.turn <= limit
      and meets_metal(placed, nut, way, jam.turn)
      and identical(contact(swept(nut, way, jam.turn), wedges_of(placed)), some(jam.spot))
  }

  claim every step in 1..(result?.turn else limit + 1) { not meets_metal(placed, nut, way, step) }

  opening = wedges_of(placed)
  for step in 1..=limit {
    if contact(swept(nut, way, step), opening) is some(spot) { return Jam { turn: step, spot } }
  }

  none
}

// This runs at every move of a drag, so it twists the nut no further than the play.
pub fn bites(placed: [Placed], nut: Placed, play: Play) -> Bites {
  claim terminates
  claim (result.clockwise is not none) == jams_within(placed, nut, :clockwise, play)
  claim (result.counterclockwise is not none) == jams_within(placed, nut, :counterclockwise, play)

  // A bite is never at a spot that the nut could only reach by passing through metal.
  claim if result.clockwise is some(jam) { is_first(jam, placed, nut, :clockwise) }
  claim if result.counterclockwise is some(jam) { is_first(jam, placed, nut, :counterclockwise) }

  Bites {
    clockwise: first_jam(placed, nut, :clockwise, play),
    counterclockwise: first_jam(placed, nut, :counterclockwise, play),
  }
}

// The bench never tells a player one thing about a nut, and its test another.
pub proof fn bites_foretell_the_trial(placed: [Placed], index: Size, play: Play) {
  require index < placed.size

  spec shown = bites(placed, placed[index], play)
  spec trial = try_all(placed, play)[index]
  claim (trial.verdict == :gripped)
    == (shown.clockwise is not none and shown.counterclockwise is not none)
  claim identical(shown.clockwise, if_in_time(trial.stops?.clockwise, play))
  claim identical(shown.counterclockwise, if_in_time(trial.stops?.counterclockwise, play))
}

spec fn if_in_time(stop: Jam?, play: Play) -> Jam? {
  if stop is some(jam) and jam.turn <= play { stop } else { none }
}

pub spec fn is_outside(opening: [Wedge], place: Place) -> Bool {
  every wedge in opening { not holds(wedge, place) }
}

pub fn wedges_of(placed: [Placed]) -> List<Wedge> {
  claim every place: Place { is_outside(result, place) == is_metal(placed, place) }

  placed.flat_map(nut => nut.outline())
}

// Finds a spot where an edge has left the opening.
fn contact(edges: [FineEdge], opening: [Wedge]) -> Spot? {
  claim (result is not none) == any edge in edges {
    any t: Fraction {
      is_inside(full_stretch, t) and is_outside(opening, place_on(edge, t))
    }
  }

  claim if result is some(spot) {
    any edge in edges {
      any t: Fraction {
        is_inside(full_stretch, t)
          and is_outside(opening, place_on(edge, t))
          and identical(spot, in_millimeters(place_on(edge, t)))
      }
    }
  }

  for edge in edges {
    if uncovered(edge, opening).first() is some(stretch) {
      return edge.spot_at(stretch.somewhere())
    }
  }

  none
}

// Whatever else is placed, a nut goes into the opening at the pose where it was cut.
pub proof fn admits(placed: [Placed], index: Size) {
  require index < placed.size
  claim every wedge in placed[index].outline() {
    every t: Fraction {
      not (is_inside(full_stretch, t) and is_metal(placed, along(wedge.rim, t)))
    }
  }

  prove every i, wedge in placed[index].outline() { is_clockwise(wedge) } by {
    runs_clockwise(placed[index], i)
  }

  prove every wedge in placed[index].outline() {
    every t: Fraction {
      if is_inside(full_stretch, t) { holds(wedge, along(wedge.rim, t)) }
    }
  } by {
    holds_its_rim(wedge, t)
  }
}
