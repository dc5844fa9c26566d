// The kinds of nut that the station uses. Sizes are in millimeters, from the center to a corner.
import ./compass { full_turn, per_degree }
import ./outline { Corner, Nut }
import ./plane { nearest_int, per_millimeter }

pub fn triangle(size: F64) -> Nut { repeated("Triangle", 3, [(30.0, size)]) }
pub fn square(size: F64) -> Nut { repeated("Square", 4, [(45.0, size)]) }
pub fn pentagon(size: F64) -> Nut { repeated("Pentagon", 5, [(54.0, size)]) }
pub fn hex(size: F64) -> Nut { repeated("Hex", 6, [(0.0, size)]) }
pub fn octagon(size: F64) -> Nut { repeated("Octagon", 8, [(22.5, size)]) }
pub fn worn(size: F64) -> Nut { repeated("Worn nut", 12, [(15.0, size)]) }

pub fn bar(size: F64) -> Nut { repeated("Bar", 2, [(20.0, size), (160.0, size)]) }
pub fn star(size: F64) -> Nut { repeated("Star", 5, [(18.0, size * 0.52), (54.0, size)]) }
pub fn ratchet(size: F64) -> Nut { repeated("Ratchet", 5, [(0.0, size), (8.0, size * 0.66)]) }

pub fn cross(size: F64) -> Nut {
  repeated("Cross", 4, [(18.0, size), (45.0, size * 0.437), (72.0, size)])
}

pub fn tri_wing(size: F64) -> Nut {
  repeated("Tri-wing", 3, [(16.0, size), (44.0, size), (90.0, size * 0.38)])
}

pub fn wing(size: F64) -> Nut {
  repeated("Wing nut", 2, [(26.0, size), (90.0, size * 0.28), (154.0, size)])
}

pub fn spline(size: F64) -> Nut {
  repeated("Spline", 6, [(8.0, size), (30.0, size * 0.7), (52.0, size)])
}

pub fn kite(size: F64) -> Nut {
  repeated("Kite", 1, [(0.0, size), (110.0, size * 0.6), (180.0, size * 0.62), (250.0, size * 0.6)])
}

// This is nearly round, apart from one flat.
pub fn one_flat(size: F64) -> Nut {
  repeated("D-nut", 1, List.filled_by(12, i => (48.0 + 24.0 * F64(i), size)))
}

// Repeats a pattern of (degrees, millimeters) corners evenly round the center.
fn repeated(name: Str, times: Int, pattern: [(F64, F64)]) -> Nut {
  var corners = List<Corner>()
  for repeat in 0..times {
    for (degrees, millimeters) in pattern {
      corners.push(Corner {
        bearing: repeat * full_turn / times + nearest_int(degrees * F64(per_degree)),
        reach: nearest_int(millimeters * F64(per_millimeter)),
      })
    }
  }

  Nut { name, corners }
}
