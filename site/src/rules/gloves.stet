// The harder test. In gloves the wrench wobbles, so it slides off a nut that a small shift would
// let turn to the end of its play.
import ./compass { full_turn }
import ./cover { Wedge, full_stretch, is_inside, uncovered }
import ./grip { Bites, Play, Trial, Verdict, Way, is_metal, is_outside, wedges_of }
import ./outline { Placed }
import ./plane { FineEdge, FinePoint, Fraction, Place, Spot, has_room_to_shift, place_on }

must not panic

// Wobbles and shifts are in tenths of a millimeter.
const most_wobble = 10
const nanometers_per_tenth = 100_000

pub type Wobble = Int where 0 <= it <= most_wobble
pub type Tenths = Int where -most_wobble <= it <= most_wobble

// How the nut moves in the opening. The wrench moves the other way.
pub data Shift { across: Tenths, down: Tenths }

pub data Slip { way: Way, shift: Shift }

// Lengths are compared by their squares, which are exact.
fn Shift.square(self) -> Int {
  claim result == @across * @across + @down * @down

  @across * @across + @down * @down
}

pub fn Shift.in_millimeters(self) -> Spot { Spot { x: F64(@across), y: F64(@down) } / 10.0 }

// The shift is within the wobble, and clears the nut at that end of its play.
pub spec fn can_slip(
  slip: Slip,
  placed: [Placed],
  nut: Placed,
  play: Play,
  wobble: Wobble,
) -> Bool {
  end_of_play = if slip.way == :clockwise { play } else { 3600 - play }
  slip.shift.square() <= wobble * wobble and clears(slip.shift, nut.sides(end_of_play), placed)
}

// Once they're shifted, neither a corner nor any other point of a side is in metal.
spec fn clears(shift: Shift, sides: [FineEdge], placed: [Placed]) -> Bool {
  every side in sides {
    not is_metal(placed, moved(corner(side), shift)) and every t: Fraction {
      not (is_inside(full_stretch, t) and is_metal(placed, moved(place_on(side, t), shift)))
    }
  }
}

spec fn corner(side: FineEdge) -> Place {
  Place { x: side.from.x, y: side.from.y, scale: side.scale }
}

// A place is in micrometers.
spec fn moved(place: Place, shift: Shift) -> Place {
  Place {
    x: place.x + shift.across * 100 * place.scale,
    y: place.y + shift.down * 100 * place.scale,
    scale: place.scale,
  }
}

// What gloves make of a nut that's gripped without them. It's still gripped only if it can't slip.
// Otherwise it has the shortest slip, and that's clockwise if there's a tie.
pub spec fn is_fair(
  verdict: Verdict,
  placed: [Placed],
  nut: Placed,
  play: Play,
  wobble: Wobble,
) -> Bool {
  :slips(slip) = verdict
    else return verdict == :gripped
      and every any_slip: Slip { not can_slip(any_slip, placed, nut, play, wobble) }

  can_slip(slip, placed, nut, play, wobble) and every other: Slip {
    if can_slip(other, placed, nut, play, wobble) {
      slip.shift.square() < other.shift.square()
        or (slip.shift.square() == other.shift.square()
          and (slip.way == :clockwise or other.way == :counterclockwise))
    }
  }
}

// The trial that the same nut would have had without gloves.
pub spec fn barehanded(trial: Trial) -> Trial {
  if trial.verdict is :slips(_) { Trial { ..trial, verdict: :gripped } } else { trial }
}

// Gives each placed nut its one trial in gloves, in the order that they're listed.
pub fn try_all(placed: [Placed], play: Play, wobble: Wobble) -> List<Trial> {
  claim terminates
  claim result.size == placed.size
  claim every i, trial in result { identical(barehanded(trial), grip.try_all(placed, play)[i]) }
  claim every i, trial in result {
    if barehanded(trial).verdict == :gripped {
      trial.verdict == wobbled(placed, placed[i], play, wobble)
    }
  }

  claim every i, trial in result {
    if barehanded(trial).verdict == :gripped {
      is_fair(trial.verdict, placed, placed[i], play, wobble)
    }
  }

  plain = grip.try_all(placed, play)
  List.filled_by(placed.size, i => {
    if plain[i].verdict == :gripped {
      Trial { ..plain[i], verdict: wobbled(placed, placed[i], play, wobble) }
    } else {
      plain[i]
    }
  })
}

// What the bench says of a nut that has these bites. It says nothing unless there are both.
pub fn foretold(
  bites: Bites,
  placed: [Placed],
  nut: Placed,
  play: Play,
  wobble: Wobble,
) -> Verdict? {
  claim terminates

  if bites.has_both() { wobbled(placed, nut, play, wobble) } else { none }
}

// What the bench says is what the test then finds, down to the very shift. It's silent just when
// the nut would be too loose or spin.
pub proof fn the_bench_foretells_a_slip(placed: [Placed], index: Size, play: Play, wobble: Wobble) {
  require index < placed.size

  spec said = foretold(grip.bites(placed, placed[index], play), placed, placed[index], play, wobble)
  spec found = try_all(placed, play, wobble)[index].verdict
  claim if found is :loose | :spins { said is none } else { said == found }
}

// The verdict in gloves on a nut that's gripped without them.
fn wobbled(placed: [Placed], nut: Placed, play: Play, wobble: Wobble) -> Verdict {
  claim is_fair(result, placed, nut, play, wobble)

  if shortest_slip(placed, nut, play, wobble) is some(slip) { :slips(slip) } else { :gripped }
}

// Returns none if no shift within the wobble clears the nut at either end of its play.
fn shortest_slip(placed: [Placed], nut: Placed, play: Play, wobble: Wobble) -> Slip? {
  ahead = shortest_shift(nut.sides(play), placed, wobble)
  behind = shortest_shift(nut.sides(full_turn - play), placed, wobble)
  if behind is some(shift) and is_shorter(shift, ahead) {
    return Slip { way: :counterclockwise, shift }
  }

  Slip { way: :clockwise, shift: try ahead }
}

fn is_shorter(shift: Shift, best: Shift?) -> Bool {
  if best is some(other) { shift.square() < other.square() } else { true }
}

fn shortest_shift(sides: [FineEdge], placed: [Placed], wobble: Wobble) -> Shift? {
  proved require every side in sides { has_room_to_shift(side) }
  claim if result is some(best) {
    best.square() <= wobble * wobble and clears(best, sides, placed)
  }

  claim every other: Shift {
    if other.square() <= wobble * wobble and clears(other, sides, placed) {
      not is_shorter(other, result)
    }
  }

  opening = wedges_of(placed)
  var best: Shift? = none
  for down in -wobble..=wobble {
    invariant is_shortest(best, sides, placed, wobble, down, -wobble)

    for across in -wobble..=wobble {
      invariant is_shortest(best, sides, placed, wobble, down, across)

      shift = Shift { across, down }
      if shift.square() > wobble * wobble or not is_shorter(shift, best) { continue }
      if fits(sides, shift, opening) { best = shift }
    }
  }

  best
}

// It's the shortest shift that clears the sides, of those in the rows above `down` and those before
// `across` in its own.
spec fn is_shortest(
  best: Shift?,
  sides: [FineEdge],
  placed: [Placed],
  wobble: Wobble,
  down: Int,
  across: Int,
) -> Bool {
  (if best is some(shift) {
    shift.square() <= wobble * wobble and clears(shift, sides, placed)
  })
    and every other: Shift {
      is_tried = other.down < down or (other.down == down and other.across < across)
      if is_tried and other.square() <= wobble * wobble and clears(other, sides, placed) {
        not is_shorter(other, best)
      }
    }
}

// Nearly every shift leaves a corner in metal, which is much quicker to find than a stretch of a
// side.
fn fits(sides: [FineEdge], shift: Shift, opening: [Wedge]) -> Bool {
  proved require every side in sides { has_room_to_shift(side) }
  claim every placed: [Placed] {
    if (every place: Place { is_outside(opening, place) == is_metal(placed, place) }) {
      result == clears(shift, sides, placed)
    }
  }

  sides.all(side => corner_fits(side, shift, opening))
    and sides.all(side => side_fits(side, shift, opening))
}

fn corner_fits(side: FineEdge, shift: Shift, opening: [Wedge]) -> Bool {
  proved require has_room_to_shift(side)
  claim result == not is_outside(opening, moved(corner(side), shift))

  tip = shifted(side, shift).from
  opening.any(wedge => wedge.contains(tip, side.scale))
}

fn side_fits(side: FineEdge, shift: Shift, opening: [Wedge]) -> Bool {
  proved require has_room_to_shift(side)
  claim result == every t: Fraction {
    not (is_inside(full_stretch, t) and is_outside(opening, moved(place_on(side, t), shift)))
  }

  stretch = uncovered(shifted(side, shift), opening).first() else return true

  // Any point of the stretch is in metal.
  spec t = stretch.somewhere()
  prove is_inside(full_stretch, t) and is_outside(opening, place_on(shifted(side, shift), t))
  false
}

fn shifted(side: FineEdge, shift: Shift) -> FineEdge {
  proved require has_room_to_shift(side)
  claim corner(result) == moved(corner(side), shift)
  claim every t: Fraction { place_on(result, t) == moved(place_on(side, t), shift) }

  (x, y) = (shift.across * nanometers_per_tenth, shift.down * nanometers_per_tenth)
  FineEdge {
    ..side,
    from: FinePoint { x: side.from.x + x, y: side.from.y + y },
    to: FinePoint { x: side.to.x + x, y: side.to.y + y },
  }
}
