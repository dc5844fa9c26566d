// Points and lines. As on a screen, y points down. Verdicts are worked out in whole numbers, so
// that nothing about them is rounded, and those come in two sizes:
//
// - A Point and an Edge are in micrometers. The outlines that are cut are made of them.
// - A FinePoint and a FineEdge can be in nanometers. They're what is tried against those outlines.
//
// One size wouldn't do for both. A step of a twist can move a nut's flat by under a micrometer. But
// if outlines were in nanometers too, their products could pass 2⁵³, which is as far as a browser's
// own numbers are exact.

pub const per_millimeter = 1000

// A center is within the blank's 21 mm, and a corner is within as much again of its center.
pub type Coordinate = Int where -42 * per_millimeter <= it <= 42 * per_millimeter

pub data Point { x: Coordinate = 0, y: Coordinate = 0 }
pub data Edge { from: Point, to: Point }

// How far along an edge something is, from 0 at its start to 1 at its end.
pub data Fraction { top: Int, bottom: Int } where bottom > 0

pub const zero = Fraction { top: 0, bottom: 1 }
pub const one = Fraction { top: 1, bottom: 1 }

pub fn Fraction.is_before(self, other: Fraction) -> Bool {
  claim result == precedes(self, other)

  i128(@top) * other.bottom < i128(other.top) * @bottom
}

// This is twice the area of a triangle of Points.
pub type Side = Int where -(1 << 34) <= it <= 1 << 34

// This is positive for a point on the right of someone who walks along the edge, and zero for one
// on its line. Outlines run clockwise, so their inside is on the right.
pub fn Edge.side_of(self, point: Point) -> Side {
  claim result == side(self, Place { x: point.x, y: point.y, scale: 1 })

  (@to.x - @from.x) * (point.y - @from.y) - (@to.y - @from.y) * (point.x - @from.x)
}

pub const per_micrometer = 1000

pub type FineCoordinate = Int where -64_000 * per_micrometer <= it <= 64_000 * per_micrometer
pub type Scale = Int where 1 <= it <= per_micrometer

// These count in units of which `scale` make a micrometer. A twisted nut's are nanometers.
pub data FinePoint { x: FineCoordinate, y: FineCoordinate }
pub data FineEdge { from: FinePoint, to: FinePoint, scale: Scale }

// The edge is in nanometers, and its ends would still be in range a millimeter further out.
pub spec fn has_room_to_shift(edge: FineEdge) -> Bool {
  edge.scale == 1000 and is_well_inside(edge.from) and is_well_inside(edge.to)
}

pub spec fn is_well_inside(point: FinePoint) -> Bool {
  point.x.abs() <= 63_000_000 and point.y.abs() <= 63_000_000
}

// This leaves the edge in micrometers, so that `spot_at` has exact numbers to divide.
pub fn Edge.fine(self) -> FineEdge {
  claim every t: Fraction { place_on(result, t) == along(self, t) }

  FineEdge {
    from: FinePoint { x: @from.x, y: @from.y },
    to: FinePoint { x: @to.x, y: @to.y },
    scale: 1,
  }
}

pub type FineSide = Int where -(1 << 45) <= it <= 1 << 45

// This is `side_of` for a FinePoint. Both are needed, since the proofs in border.stet rely on the
// smaller range of a Side.
pub fn Edge.side_of_fine(self, point: FinePoint, scale: Scale) -> FineSide {
  claim result == side(self, Place { x: point.x, y: point.y, scale })

  (@to.x - @from.x) * (point.y - @from.y * scale) - (@to.y - @from.y) * (point.x - @from.x * scale)
}

pub fn nearest_int(number: F64) -> Int { number.round().to_int_clamped() }

// A position in millimeters, for measuring and drawing. No verdict depends on one.
pub data Spot { x: F64 = 0.0, y: F64 = 0.0 }
pub Spot is vector

pub fn Spot.length(self) -> F64 { @x.hypot(@y) }

// A proof needs the bits to match. They're slow to get at in a browser, so they're compared last.
pub fn Spot.is_same(self, other: Spot) -> Bool {
  claim result == identical(self, other)

  not (@x < other.x or @x > other.x) and @x.bits() == other.x.bits() and @y.bits() == other.y.bits()
}

// On one that `Edge.fine` made, each coordinate comes from one division of two exact numbers. So
// however a point is reached, and along whichever edge, it gives the very same Spot.
pub fn FineEdge.spot_at(self, t: Fraction) -> Spot {
  claim identical(result, in_millimeters(place_on(self, t)))

  (top, bottom) = (i128(t.top), i128(t.bottom))
  divisor = F64(bottom * @scale * per_millimeter)
  Spot {
    x: F64(@from.x * (bottom - top) + @to.x * top) / divisor,
    y: F64(@from.y * (bottom - top) + @to.y * top) / divisor,
  }
}

// For claims, the exact point (x / scale, y / scale), which may lie between micrometers.
pub spec data Place { x: Int, y: Int, scale: Int }

pub spec fn along(edge: Edge, t: Fraction) -> Place {
  Place {
    x: edge.from.x * (t.bottom - t.top) + edge.to.x * t.top,
    y: edge.from.y * (t.bottom - t.top) + edge.to.y * t.top,
    scale: t.bottom,
  }
}

pub spec fn place_on(edge: FineEdge, t: Fraction) -> Place {
  Place {
    x: edge.from.x * (t.bottom - t.top) + edge.to.x * t.top,
    y: edge.from.y * (t.bottom - t.top) + edge.to.y * t.top,
    scale: t.bottom * edge.scale,
  }
}

pub spec fn side(edge: Edge, place: Place) -> Int {
  (edge.to.x - edge.from.x) * (place.y - edge.from.y * place.scale)
    - (edge.to.y - edge.from.y) * (place.x - edge.from.x * place.scale)
}

pub spec fn precedes(a: Fraction, b: Fraction) -> Bool { a.top * b.bottom < b.top * a.bottom }

// This is as near as a float can get, as long as the place's numbers are under 2⁵³.
pub spec fn in_millimeters(place: Place) -> Spot {
  Spot { x: F64(place.x) / F64(place.scale * 1000), y: F64(place.y) / F64(place.scale * 1000) }
}
