// Which part of the blank is in the picture.
import ./gesture { Pointer }
import ./paths
import ./rules/outline { Placed }
import ./rules/plane { Spot }

// `size` is how many millimeters are shown across the picture's shorter side.
pub data Camera { center: Spot, size: F64 }

pub const wide = Camera { center: Spot {}, size: 54.0 }

// Frames the nuts, with room for their knobs.
pub fn close_on(placed: [Placed]) -> Camera {
  largest = placed.max_by(it => it.nut.reach()) else return wide
  center = paths.center(largest.pose)
  var radius = 0.0
  for it in placed {
    radius = max(radius, gesture.distance(it, center) + gesture.ring_radius(it))
  }

  // If they're too spread out to frame, it's still worth going in on the biggest.
  Camera { center, size: min((2.0 * radius + 3.0).ceil(), 40.0) }
}

pub fn Camera.view_box(self) -> Text { "{paths.pair(@center - @size / 2.0)} {@size} {@size}" }

pub fn Camera.spot_of(self, event: PointerEvent) -> Spot {
  from_middle = Spot { x: event.x - event.width / 2.0, y: event.y - event.height / 2.0 }
  @center + from_middle * (@size / max(min(event.width, event.height), 1.0))
}

pub fn Camera.pointer_of(self, event: PointerEvent) -> Pointer {
  Pointer {
    id: event.id,
    spot: @spot_of(event),
    pixel: Spot { x: event.client_x, y: event.client_y },
    taps: event.touch or event.pen,
  }
}
