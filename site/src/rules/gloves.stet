// The harder test. In gloves the wrench wobbles, so it slides off a nut that a small shift would
// let turn to the end of its play.
import ./compass { Turn, full_turn }
import ./cover { Wedge }
import ./grip { Bites, Play, Trial, Verdict, Way, contact, is_outside, reaches_metal, wedges_of }
import ./outline { Placed }
import ./plane { End, Place, Segment, Spot }

must not panic

// Wobbles and shifts are in tenths of a millimeter.
const most_wobble = 10
const nanometers_per_tenth = 100_000

pub type Wobble = Int where 0 <= it <= most_wobble
pub type Tenths = Int where -most_wobble <= it <= most_wobble

// How the nut moves in the opening. The wrench moves the other way.
pub data Shift { across: Tenths, down: Tenths }

pub data Slip { way: Way, shift: Shift }

// Lengths are compared by their squares, which are exact.
fn Shift.square(self) -> Int { @across * @across + @down * @down }

pub fn Shift.in_millimeters(self) -> Spot { Spot { x: F64(@across), y: F64(@down) } / 10.0 }

// Gives each placed nut its one trial in gloves, in the order that they're listed.
pub fn try_all(placed: [Placed], play: Play, wobble: Wobble) -> List<Trial> {
  plain = grip.try_all(placed, play)
  List.filled_by(placed.size, i => {
    if plain[i].verdict == :gripped {
      Trial { ..plain[i], verdict: wobbled(placed, placed[i], play, wobble) }
    } else {
      plain[i]
    }
  })
}

// What the bench says of a nut that has these bites. It says nothing unless there are both.
pub fn foretold(
  bites: Bites,
  placed: [Placed],
  nut: Placed,
  play: Play,
  wobble: Wobble,
) -> Verdict? {
  if bites.has_both() { wobbled(placed, nut, play, wobble) } else { none }
}

// The verdict in gloves on a nut that's gripped without them.
fn wobbled(placed: [Placed], nut: Placed, play: Play, wobble: Wobble) -> Verdict {
  if shortest_slip(placed, nut, play, wobble) is some(slip) { :slips(slip) } else { :gripped }
}

// The trial that the same nut would have had without gloves.
pub spec fn barehanded(trial: Trial) -> Trial {
  if trial.verdict is :slips(_) { Trial { ..trial, verdict: :gripped } } else { trial }
}

// Returns none if no shift within the wobble clears the nut at either end of its play.
fn shortest_slip(placed: [Placed], nut: Placed, play: Play, wobble: Wobble) -> Slip? {
  opening = wedges_of(placed)
  ahead = shortest_shift(nut.sides(play), opening, wobble)
  behind = shortest_shift(nut.sides(full_turn - play), opening, wobble)
  if behind is some(shift) and is_shorter(shift, ahead) {
    return Slip { way: :counterclockwise, shift }
  }

  Slip { way: :clockwise, shift: try ahead }
}

fn is_shorter(shift: Shift, best: Shift?) -> Bool {
  if best is some(other) { shift.square() < other.square() } else { true }
}

fn shortest_shift(sides: [Segment], opening: [Wedge], wobble: Wobble) -> Shift? {
  var best: Shift? = none
  for down in -wobble..=wobble {
    for across in -wobble..=wobble {
      shift = Shift { across, down }
      if shift.square() > wobble * wobble or not is_shorter(shift, best) { continue }
      if fits(sides.map(side => shifted(side, shift)), opening) { best = shift }
    }
  }

  best
}

// Nearly every shift leaves a corner in metal, which is much quicker to find than a stretch of a
// side.
fn fits(sides: [Segment], opening: [Wedge]) -> Bool {
  sides.all(side => opening.any(wedge => wedge.contains_end(side.from, side.scale)))
    and contact(sides, opening) is none
}

fn shifted(side: Segment, shift: Shift) -> Segment {
  (x, y) = (shift.across * nanometers_per_tenth, shift.down * nanometers_per_tenth)
  Segment {
    ..side,
    from: End { x: side.from.x + x, y: side.from.y + y },
    to: End { x: side.to.x + x, y: side.to.y + y },
  }
}
