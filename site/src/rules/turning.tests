// Compares the grip test with a model that turns a nut's placed outline rigidly, by any angle.
import ./grip { Jam }
import ./helpers { corners_of, distance_to_border, encloses }
import ./jobs { Job, tight_layout }
import ./opening { Opening }
import ./plane { Spot }

const nanometer = 1e-6

// `sign` is 1 for a clockwise turn, and -1 for the other way.
data Model {
  nut: List<Spot>,
  center: Spot,
  sign: F64,
  outlines: List<List<Spot>>,
  metal_corners: List<Spot>,
}

fn depth_in(polygon: [Spot], spot: Spot) -> F64 {
  distance_to_border(polygon, spot) * if encloses(polygon, spot) { 1.0 } else { -1.0 }
}

// How far a corner of the nut is in the metal, or a corner of the metal is in the nut, after some
// tenths of a degree. It's negative while they're apart.
fn Model.depth(self, tenths: F64) -> F64 {
  angle = (@sign * tenths / 10.0).to_radians()
  turned = @nut.map(corner => {
    arm = corner - @center
    @center + arm * angle.cos() + Spot { x: -arm.y, y: arm.x } * angle.sin()
  })

  var deepest = -F64.infinity()
  for corner in @metal_corners { deepest = max(deepest, depth_in(turned, corner)) }
  for corner in turned {
    var outside = F64.infinity()
    for outline in @outlines { outside = min(outside, -depth_in(outline, corner)) }
    deepest = max(deepest, outside)
  }

  deepest
}

// The deepest that the nut gets at some evenly spaced moments in one step of its twist.
fn Model.deepest_in(self, turn: Int, moments: Int = 4) -> F64 {
  var deepest = -F64.infinity()
  for part in 1..=moments {
    deepest = max(deepest, @depth(F64(turn - 1) + F64(part) / F64(moments)))
  }

  deepest
}

// Gives each nut's model and its bite, each way.
fn twists(job: Job, seed: u64) -> List<(Model, Jam?)> {
  placed = tight_layout(job, seed)
  (outlines, metal_corners) = (corners_of(placed), Opening(placed).walls.map(wall => wall.from))
  var all = List<(Model, Jam?)>()
  for i, nut in placed {
    center = Spot { x: F64(nut.pose.x), y: F64(nut.pose.y) } / 1000.0
    bites = grip.bites(placed, nut, job.play)
    for (sign, jam) in [(1.0, bites.clockwise), (-1.0, bites.counterclockwise)] {
      all.push((Model { nut: outlines[i], center, sign, outlines, metal_corners }, jam))
    }
  }

  all
}

test "a nut is only said to jam where a rigid one reaches metal" (job: Job, seed: u32) {
  set_time_limit(120s)
  for more in 0..20 {
    for (model, bite) in twists(job, u64(seed) * 20 + u64(more)) {
      jam = bite else continue

      // A corner may be in the metal for only a sliver of the step.
      expect model.deepest_in(jam.turn) > -nanometer
        or model.deepest_in(jam.turn, moments: 20_000) > 0.0
    }
  }
}

test "a rigid nut is clear of metal until its jam, between the steps too" (job: Job, seed: u32) {
  set_time_limit(120s)
  for more in 0..10 {
    for (model, bite) in twists(job, u64(seed) * 10 + u64(more)) {
      for turn in 1..(bite?.turn else job.play + 1) {
        expect model.deepest_in(turn) < 10.0 * nanometer
      }
    }
  }
}
