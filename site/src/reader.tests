// Reads drawn paths back, as a laser cutter would.
import ./rules/helpers { distance_to_border, encloses }
import ./rules/plane { Spot }

// The path has to be closed polygons and nothing else.
pub fn polygons_in(path: Str) -> List<List<Spot>> {
  inner = path.strip_prefix("M")?.strip_suffix("Z") else panic("not closed polygons: {path}")
  inner.split_text("ZM").list().map(part => part.split('L').list().map(spot_in))
}

fn spot_in(text: Str) -> Spot {
  [some(x), some(y)] = text.split(' ').list().map(it => it.to_float()) else {
    panic("not a point: {text}")
  }

  Spot { x, y }
}

// Tries a grid over the blank, and spots a hundredth of a millimeter from each corner and side.
pub fn is_union(drawn: [List<Spot>], outlines: [List<Spot>]) -> Bool {
  var spots =
    List.filled_by(225, i => Spot { x: F64(i % 15) * 2.9 - 20.3, y: F64(i / 15) * 2.9 - 20.3 })
  for polygon in drawn + outlines {
    for i, corner in polygon {
      for near in [corner, (corner + polygon[(i + 1) % polygon.size]) / 2.0] {
        for (x, y) in [(0.0093, 0.0037), (-0.0037, 0.0093), (-0.0093, -0.0037), (0.0037, -0.0093)] {
          spots.push(near + Spot { x, y })
        }
      }
    }
  }

  // A path's numbers are rounded to the micrometer.
  spots.all(spot => {
    is_filled = drawn.count(it => encloses(it, spot)) % 2 == 1
    is_filled == outlines.any(it => encloses(it, spot))
      or outlines.any(it => distance_to_border(it, spot) < 0.001)
  })
}
