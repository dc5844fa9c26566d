// The repairs that the station needs, from the easiest to the hardest.
import ./gloves { Wobble }
import ./grip { Play }
import ./layout { Layout }
import ./nuts
import ./opening { Area }
import ./outline { Nut, Pose, Reach, blank_radius }
import ./plane { nearest_int }

// Each job can be done either way, and has separate stars for each.
pub type Mode = plain | gloved

// An opening earns a second star at `good` and a third at `par`.
pub data Marks { good: Area, par: Area }

pub table Job  | title: Str     | play: Play | wobble: Wobble | leeway: Reach {
  handrail     | "Handrail"     | 120        | 10             | blank_radius
  solar_array  | "Solar array"  | 100        | 10             | blank_radius
  coolant_pump | "Coolant pump" | 80         | 10             | blank_radius
  airlock      | "Airlock"      | 80         | 5              | 1000
  plumbing     | "Old plumbing" | 60         | 5              | blank_radius
  antenna      | "Antenna"      | 50         | 10             | blank_radius
  gyroscope    | "Gyroscope"    | 40         | 1              | 1000
  everything   | "Everything"   | 30         | 10             | blank_radius
}

// Each par is a little above the best layout that a long search found, and jobs.tests has those
// layouts.
pub table marks(job: Job, mode: Mode) -> Marks {
  :handrail     | :plain  => Marks { good: 2750, par: 2600 }
  :handrail     | :gloved => Marks { good: 2800, par: 2660 }
  :solar_array  | :plain  => Marks { good: 2500, par: 2390 }
  :solar_array  | :gloved => Marks { good: 2550, par: 2430 }
  :coolant_pump | :plain  => Marks { good: 2900, par: 2750 }
  :coolant_pump | :gloved => Marks { good: 2900, par: 2750 }
  :airlock      | :plain  => Marks { good: 2700, par: 2600 }
  :airlock      | :gloved => Marks { good: 2700, par: 2600 }
  :plumbing     | :plain  => Marks { good: 3220, par: 3150 }
  :plumbing     | :gloved => Marks { good: 3450, par: 3310 }
  :antenna      | :plain  => Marks { good: 2750, par: 2580 }
  :antenna      | :gloved => Marks { good: 2750, par: 2600 }
  :gyroscope    | :plain  => Marks { good: 3550, par: 3390 }
  :gyroscope    | :gloved => Marks { good: 3550, par: 3390 }
  :everything   | :plain  => Marks { good: 3750, par: 3550 }
  :everything   | :gloved => Marks { good: 3750, par: 3600 }
}

claim every job: Job {
  every mode: Mode { marks(job, mode).par < marks(job, mode).good }
}

// The build makes the lists, so it would stop at a nut whose corners were out of order.
const lists: List<List<Nut>> = Job.all.map(list_for)

pub fn Job.nuts(self) -> List<Nut> { lists[Int(self)] }

fn list_for(job: Job) -> List<Nut> {
  match job {
    :handrail => [nuts.hex(10.0), nuts.square(7.0)]
    :solar_array => [nuts.square(10.0), nuts.triangle(12.5), nuts.pentagon(6.0)]
    :coolant_pump => [nuts.cross(11.0), nuts.bar(12.0), nuts.kite(12.0), nuts.octagon(4.5)]
    :airlock => [nuts.star(12.5), nuts.square(10.0), nuts.triangle(6.5)]
    :plumbing => [nuts.hex(11.0), nuts.worn(9.2), nuts.one_flat(8.5), nuts.octagon(8.0)]
    :antenna => [
      nuts.tri_wing(12.0), nuts.wing(11.5), nuts.kite(11.0), nuts.triangle(9.0), nuts.worn(4.5),
    ]
    :gyroscope => [
      nuts.spline(11.0), nuts.wing(12.5), nuts.triangle(12.0), nuts.pentagon(6.6),
      nuts.one_flat(6.4),
    ]
    :everything => [
      nuts.cross(12.5), nuts.triangle(12.5), nuts.star(12.0), nuts.wing(11.0), nuts.hex(8.5),
      nuts.ratchet(8.0), nuts.worn(6.0),
    ]
  }
}

pub table briefing(job: Job) -> Str {
  :handrail     => "You can take only one wrench outside, so cut one small hole that grips both nuts. Drag the square into the hex. In the middle it will only spin, so move it outward until it's held."
  :solar_array  => "Neither big nut fits inside the other. Turn them until as little as possible sticks out."
  :coolant_pump => "Long nuts can share an arm. The little octagon needs somewhere snug."
  :airlock      => "These bolts are down a narrow shaft, so no nut can go far. The triangle has to catch the corners that the others leave."
  :plumbing     => "Years of bad wrenches have rounded these off. They all fit in the hex, but will it hold them?"
  :antenna      => "Wings and points. Lay them along each other, and then look after the small ones."
  :gyroscope    => "Another shaft, and the tolerances are tight. Mind which corners the big nuts erase."
  :everything   => "Seven nuts, three degrees of play, and one trip outside."
}

pub fn Job.has_shaft(self) -> Bool { @leeway < blank_radius }

pub fn Job.next(self) -> Job? { Job.all.get(Int(self) + 1) }

// The nuts start spread round the blank as far apart as they can go, and askew.
pub fn Job.first_layout(self) -> Layout {
  claim result.placed.size == @nuts().size
  claim every i, it in result.placed { it.nut == @nuts()[i] }
  claim result.leeway == @leeway
  claim never panics

  var spread = Layout(@nuts(), @leeway)
  count = spread.placed.size
  for i in 0..count {
    angle = (180.0 + 360.0 * F64(i) / F64(count)).to_radians()
    spread.put(i, far(angle.cos()), far(angle.sin()), i * 47 % 360)
  }

  spread
}

// Returns none unless there's exactly one pose for each nut, and the nut has room there.
pub fn Job.laid_out(self, poses: [Pose]) -> Layout? {
  claim if result is some(layout) { @is_its_layout(layout) and layout.poses() == poses }
  claim every layout: Layout {
    if @is_its_layout(layout) and layout.poses() == poses { result?.placed == layout.placed }
  }

  claim never panics

  var layout = @first_layout()
  layout.arrange(poses)
  if layout.poses() == poses { layout } else { none }
}

pub fn Job.is_its_layout(self, layout: Layout) -> Bool {
  layout.placed.map(it => it.nut) == @nuts() and layout.leeway == @leeway
}

fn far(factor: F64) -> Int { nearest_int(factor * 2.0 * F64(blank_radius)) }
