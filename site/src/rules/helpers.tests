// What the tests of the rules share. Lengths here are in millimeters.
import ./nuts
import ./outline { Nut, Placed, Pose }

pub fn at(nut: Nut, x: F64, y: F64, degrees: Int = 0) -> Placed {
  Placed { nut, pose: Pose { x: micrometers(x), y: micrometers(y), degrees } }
}

pub fn micrometers(millimeters: F64) -> Int { (millimeters * 1000.0).round().to_int_clamped() }

// An upright square whose sides have this length.
pub fn block(side: F64) -> Nut { nuts.square(side / 2.0.sqrt()) }

pub fn every_kind(size: F64) -> List<Nut> {
  [
    nuts.triangle(size), nuts.square(size), nuts.pentagon(size), nuts.hex(size),
    nuts.octagon(size), nuts.worn(size), nuts.bar(size), nuts.diamond(size), nuts.star(size),
    nuts.ratchet(size), nuts.cross(size), nuts.tri_wing(size), nuts.wing(size), nuts.spline(size),
    nuts.kite(size), nuts.one_flat(size),
  ]
}
