import ./gloves { Shift, Slip }
import ./grip { Verdict, Way }
import ./jobs { best_poses }

// The hex is 259.8 mm² and its lower flat is at y = 8.66. The square's sides are 9.9 long.
fn handrail(square_y: Int) -> Wrench? {
  var layout = Layout(Job.handrail.nuts(), Job.handrail.leeway)
  layout.put(1, 0, square_y, 0)
  cut(:handrail, :plain, layout)
}

fn score(square_y: Int) -> (Area, Stars)? {
  handrail(square_y).map(wrench => (wrench.opening.area(), wrench.stars()))
}

test "the further the square sticks out, the fewer stars it earns" {
  expect score(3700) == (2598, 3)
  expect score(5000) == (2726, 2)
  expect score(6000) == (2825, 1)
}

test "the smallest opening earns nothing if a nut spins in it" { expect score(0) == (2598, 0) }

test "outlines that are apart can't be cut" { expect handrail(14_000) is none }

test "an area that's exactly on a mark earns its star" {
  expect [2600, 2601, 2750, 2751].map(area => stars_for(:handrail, :plain, area)) == [3, 2, 2, 1]
  expect [2660, 2661, 2800, 2801].map(area => stars_for(:handrail, :gloved, area)) == [3, 2, 2, 1]
}

// The hex is in the middle, and the square is placed in tenths of a millimeter.
fn in_gloves(x: Int, y: Int, degrees: Int) -> Wrench {
  var layout = Layout(Job.handrail.nuts(), Job.handrail.leeway)
  layout.put(1, x * 100, y * 100, degrees)
  cut(:handrail, :gloved, layout) else panic("it's one hole")
}

fn slips(way: Way, across: Int, down: Int) -> Verdict {
  :slips(Slip { way, shift: Shift { across, down } })
}

test "in gloves, only a nut that would be gripped can slip, and then there's no star" {
  for (x, y, degrees, verdict, stars) in [
    (0, 30, 0, slips(:clockwise, 0, -3), 0),
    (0, 44, 0, :gripped, 2),
    (-11, 40, 19, slips(:counterclockwise, 3, -9), 0),
    (-10, 19, 55, slips(:clockwise, 0, 0), 0),  // It has passed through the metal that it met.
    (0, 20, 0, :loose, 0),
    (0, 0, 0, :spins, 0),
  ] {
    made = in_gloves(x, y, degrees)
    expect made.trials.map(it => it.verdict) == [:gripped, verdict] and made.stars() == stars
  }
}

fn slip_length(trial: Trial) -> (Way, F64)? {
  :slips(slip) = trial.verdict else return none
  (slip.way, slip.shift.in_millimeters().length().round_to(2))
}

test "a shift that's exactly as long as the wobble counts" {
  expect slip_length(in_gloves(0, 43, 0).trials[1]) == (:clockwise, 1.0)
}

// The ratchet could also slip clockwise, with 0.4 mm.
test "the best plain wrench for everything lets two nuts slip" {
  layout = Job.everything.laid_out(best_poses(:everything)) else panic("each nut has room")
  made = cut(:everything, :gloved, layout) else panic("it's one hole")
  expect made.trials[..5].all(it => it.verdict == :gripped)
  expect made.trials[5..].map(slip_length) == [(Way.counterclockwise, 0.1), (:clockwise, 0.1)]
}
