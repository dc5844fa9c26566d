import ./helpers { Sample, at, block, distance_to_border, encloses, every_kind, polygon }
import ./nuts
import ./outline { Pose }

fn verdicts(placed: [Placed], play: Play) -> List<Verdict> {
  try_all(placed, play).map(trial => trial.verdict)
}

// The last nut's clockwise and counterclockwise jams, in tenths of a degree.
fn turns(placed: [Placed]) -> (Int, Int)? {
  stops = try try_all(placed, 50)[placed.size - 1].stops
  (stops.clockwise.turn, stops.counterclockwise.turn)
}

test "every kind of nut is snug in its own hole" {
  for nut in every_kind(9.0) { expect turns([at(nut, 1.3, -2.0, degrees: 17)]) == (1, 1) }
}

test "a small nut in the middle of a big one spins" {
  placed = [at(nuts.hex(10.0), 0.0, 0.0), at(nuts.square(8.6), 0.0, 0.0)]
  expect verdicts(placed, 1700) == [:gripped, :spins]
}

// The corners are 5√2 from the center and the walls are 6, and 45° − acos(6 / 5√2) is 13.05°.
test "a square in a larger square jams at the angle that trigonometry gives" {
  placed = [at(block(12.0), 0.0, 0.0), at(block(10.0), 0.0, 0.0)]
  expect turns(placed) == (131, 131)
  expect verdicts(placed, 131) == [:gripped, :gripped]
  expect verdicts(placed, 130) == [:gripped, :loose]
}

test "a nut that jams soon enough in only one direction is loose" {
  ahead = [at(block(12.0), 0.0, 0.0), at(block(10.0), 0.0, 0.0, degrees: 10)]
  behind = [at(block(12.0), 0.0, 0.0), at(block(10.0), 0.0, 0.0, degrees: 350)]
  expect turns(ahead) == (31, 231) and turns(behind) == (231, 31)
  expect verdicts(ahead, 50)[1] == :loose and verdicts(behind, 50)[1] == :loose
}

// The square is 0.5 to the right, so its corners reach that wall first, acos(5.5 / 5√2) or 38.94°
// from level. At 6.1° a corner is 0.003 into the wall, and 5√2 sin 38.9°, or 4.44, from the axis.
test "a jam that comes after the play has its own angle and spot" {
  placed = [at(block(12.0), 0.0, 0.0), at(block(10.0), 0.5, 0.0)]
  trial = try_all(placed, 10)[1]
  stops = trial.stops else panic("it spun")
  expect trial.verdict == :loose and turns(placed) == (61, 61)
  expect (stops.clockwise.spot - Spot { x: 6.0, y: -4.44 }).length() < 0.03
  expect (stops.counterclockwise.spot - Spot { x: 6.0, y: 4.44 }).length() < 0.03
}

test "a nut turns about its own center, so one that's tucked against a wall is gripped" {
  placed = [at(block(20.0), 0.0, 0.0), at(block(6.0), 7.0, 0.0)]
  stops = try_all(placed, 50)[1].stops else panic("it spun")
  expect (stops.clockwise.turn, stops.counterclockwise.turn) == (1, 1)

  // Clockwise, it's the upper right corner that swings into the wall.
  expect stops.clockwise.spot.x > 10.0 and stops.clockwise.spot.y < 0.0
  expect stops.counterclockwise.spot.x > 10.0 and stops.counterclockwise.spot.y > 0.0
}

test "a corner that just touches a wall as it passes hasn't met metal" {
  expect turns([at(block(20.0), 0.0, 0.0), at(nuts.triangle(10.0), 0.0, 0.0)]) is none
  expect turns([at(block(20.0), 0.0, 0.0), at(nuts.triangle(10.01), 0.0, 0.0, degrees: 15)])
    is not none
}

// The wing nut's waist is a corner of metal 5.6 from the middle, and the bar's long sides are 5.541
// from there. They reach it after acos(5.541 / 5.6), or 8.34°, while the bar's corners are clear.
test "a corner of the metal can stop a nut by its flat" {
  placed = [at(nuts.wing(20.0), 0.0, 0.0), at(nuts.bar(16.2), 0.0, 0.0)]
  expect turns(placed) == (84, 84)
}

test "the wedges of every kind of nut run clockwise at every angle" {
  for nut in every_kind(4.0) {
    for degrees in 0..360 {
      expect at(nut, 0.0, 0.0, degrees: degrees).outline().all(w => w.rim.side_of(w.center) > 0)
    }
  }
}

// The model rounds nothing, so it may differ from the rules by a micrometer or two.
fn is_in_opening(opening: [List<Spot>], spot: Spot) -> Bool {
  opening.any(it => encloses(it, spot) or distance_to_border(it, spot) < 0.002)
}

fn is_clear(opening: [List<Spot>], outline: [Spot]) -> Bool {
  List
    .filled_by(outline.size * 10, i => {
      (from, to) = (outline[i / 10], outline[(i / 10 + 1) % outline.size])
      from + (to - from) * (F64(i % 10) / 10.0)
    })
    .all(spot => is_in_opening(opening, spot))
}

test "a plain model agrees on where a nut jams, and that it's clear until then" (
  a: Sample,
  b: Sample,
) {
  set_time_limit(120s)
  placed = [a.placed(), at(nuts.hex(12.0), 0.0, 0.0), b.placed()]
  opening = placed.map(nut => polygon(nut))
  stops = try_nut(placed, placed[0], 50).stops else {
    for step in 0..24 {
      expect is_clear(opening, polygon(placed[0], degrees: F64(step) * 15.1))
    }

    return
  }

  for (jam, sign) in [(stops.clockwise, 0.1), (stops.counterclockwise, -0.1)] {
    expect distance_to_border(polygon(placed[0], degrees: F64(jam.turn) * sign), jam.spot) < 0.002
    expect opening.all(it => not encloses(it, jam.spot) or distance_to_border(it, jam.spot) < 0.002)
    for turn in [jam.turn / 2, jam.turn - 1] {
      expect is_clear(opening, polygon(placed[0], degrees: F64(turn) * sign))
    }
  }
}

// The second nut is moved a little from the middle of the first, so that its corners often graze.
test "a nut's bites are the stops of its trial that come within the play" (
  a: Sample,
  b: Sample,
  play: Play,
) {
  set_time_limit(120s)
  big = a.placed()
  near = Pose { ..b.placed().pose, x: big.pose.x + b.x * 300, y: big.pose.y + b.y * 300 }
  placed = [big, Placed { nut: b.placed().nut, pose: near }]
  for nut in placed {
    (shown, trial) = (bites(placed, nut, play), try_nut(placed, nut, play))
    stops = trial.stops else {
      expect shown == Bites { clockwise: none, counterclockwise: none }
      continue
    }

    for (bite, stop) in [
      (shown.clockwise, stops.clockwise),
      (shown.counterclockwise, stops.counterclockwise),
    ] {
      expect bite == if stop.turn <= play { some(stop) } else { none }
    }
  }
}
