import ./helpers { at, block, corners_of, cross, distance_to_border, encloses }
import ./jobs { Job, Mode, tight_layout }
import ./nuts

// The last nut's slip, as its way and its shift.
fn slip_of(placed: [Placed], play: Play, wobble: Wobble) -> (Way, Int, Int)? {
  slip = try shortest_slip(placed, placed[placed.size - 1], play, wobble)
  (slip.way, slip.shift.across, slip.shift.down)
}

// After 5°, the small block's corners reach 3 (cos 5° + sin 5°), or 3.25, from its center.
test "a nut that's against one wall slips straight away from it, and clockwise wins the tie" {
  for (x, y, across, down) in [
    (7.0, 0.0, -3, 0), (-7.0, 0.0, 3, 0), (0.0, 7.0, 0, -3), (0.0, -7.0, 0, 3),
  ] {
    placed = [at(block(20.0), 0.0, 0.0), at(block(6.0), x, y)]
    expect slip_of(placed, 50, 10) == (:clockwise, across, down)
    expect slip_of(placed, 50, 3) == (:clockwise, across, down) and slip_of(placed, 50, 2) is none
  }
}

// In a corner it has to go 0.3 from each wall, which is 0.42 in all.
test "it's a shift's straight length that has to be within the wobble" {
  placed = [at(block(20.0), 0.0, 0.0), at(block(6.0), 7.0, 7.0)]
  expect slip_of(placed, 50, 4) is none and slip_of(placed, 50, 5) == (:clockwise, -3, -3)
}

// Its corners reach 3.34 after 7°, and 3.15 after 3°.
test "the way with the shorter shift is the one that's found" {
  big = at(block(20.0), 0.0, 0.0)
  expect slip_of([big, at(block(6.0), 6.9, 0.0, degrees: 2)], 50, 10) == (:counterclockwise, -1, 0)
  expect slip_of([big, at(block(6.0), 6.9, 0.0, degrees: 358)], 50, 10) == (:clockwise, -1, 0)
}

// A quarter turn is exact, and leaves the bar's long sides 4.104 from its center.
test "an outline that just touches a wall is clear, and one that's a micrometer further isn't" {
  for (x, across) in [(15.896, 0), (15.897, -1), (15.996, -1), (15.997, -2)] {
    placed = [at(nuts.square(20.0), 5.858, 0.0), at(nuts.bar(12.0), x, 0.0)]
    expect slip_of(placed, 900, 10) == (:clockwise, across, 0)
  }
}

test "a nut in its own hole doesn't slip" {
  expect slip_of([at(nuts.hex(10.0), 0.0, 0.0)], 120, 10) is none
}

// The model turns the placed corners in floats. It cuts each side wherever an outline's side
// crosses it, and looks at the middle of each piece.
fn is_clear(opening: [List<Spot>], outline: [Spot]) -> Bool {
  for i, from in outline {
    side = outline[(i + 1) % outline.size] - from
    var cuts: List<F64> = [0.0, 1.0]
    for polygon in opening {
      for j, start in polygon {
        wall = polygon[(j + 1) % polygon.size] - start
        t = cross(start - from, wall) / cross(side, wall)
        if 0.0 < t < 1.0 { cuts.push(t) }
      }
    }

    cuts.sort_with((a, b) => a < b)
    for k in 1..cuts.size {
      middle = from + side * ((cuts[k - 1] + cuts[k]) / 2.0)
      if not opening.any(it => encloses(it, middle) or distance_to_border(it, middle) < 1e-9) {
        return false
      }
    }
  }

  true
}

// Every slip within the wobble, clockwise ones first.
fn all_slips(placed: [Placed], index: Size, play: Play, wobble: Wobble) -> List<Slip> {
  opening = corners_of(placed)
  center = Spot { x: F64(placed[index].pose.x), y: F64(placed[index].pose.y) } / 1000.0
  var found = List<Slip>()
  for (way, sign) in [(Way.clockwise, 1.0), (Way.counterclockwise, -1.0)] {
    angle = (sign * F64(play) / 10.0).to_radians()
    turned = opening[index].map(corner => {
      arm = corner - center
      center + arm * angle.cos() + Spot { x: -arm.y, y: arm.x } * angle.sin()
    })

    for across in -10..=10 {
      for down in -10..=10 {
        move = Spot { x: F64(across), y: F64(down) } / 10.0
        if move.length() > F64(wobble) / 10.0 + 1e-9 { continue }
        if is_clear(opening, turned.map(it => it + move)) {
          found.push(Slip { way, shift: Shift { across, down } })
        }
      }
    }
  }

  found
}

fn length(slip: Slip) -> F64 {
  F64(slip.shift.across).hypot(F64(slip.shift.down)).round_to(6)
}

test "a model that tries every shift agrees on the slip, in tight layouts of every job" {
  set_time_limit(480s)
  var kinds = Set<Way?>()
  for job in Job.all {
    for seed in 0..6 {
      placed = tight_layout(job, u64(seed), mode: Mode.all[seed % 2])
      for i, nut in placed {
        wobble = [10, 5, 1][(seed + i) % 3]
        (found, all) =
          (shortest_slip(placed, nut, job.play, wobble), all_slips(placed, i, job.play, wobble))
        _ = kinds.add(found?.way)
        expect (found is none) == all.is_empty()
        slip = found else continue
        expect all.has(slip) and all.all(it => length(it) >= length(slip))
        expect all.first_where(it => length(it) == length(slip))?.way == slip.way
      }
    }
  }

  expect kinds.size == 3
}
