// The direction that each angle points in, as whole numbers. A proof can't follow a sine, so the
// build makes a table of them, and checks that it obeys the laws that sines do.

part proofs/compass

// Angles are in tenths of a degree, clockwise.
pub const per_degree = 10
pub const full_turn = 360 * per_degree
pub const half_turn = full_turn / 2
const quarter_turn = full_turn / 4

pub type Turn = Int where 0 <= it < full_turn

// A direction is the point that's this far from the origin that way.
pub const unit = 1_000_000_000

pub type Component = Int where -unit <= it <= unit
pub data Direction { x: Component, y: Component }

type Sines = List<Component> where it.size == quarter_turn + 1 and is_lawful(it)

const sines: Sines = List.filled_by(quarter_turn + 1, turn => {
  sine = (F64(turn) / F64(per_degree)).to_radians().sin()
  (sine * F64(unit)).round().to_int_clamped(0, unit)
})

fn is_lawful(values: [Component]) -> Bool {
  require values.size == quarter_turn + 1

  values[0] == 0
    and values[quarter_turn] == unit
    and (every a in 1..=quarter_turn { values[a] >= a * unit / quarter_turn })
    and every a in 0..quarter_turn {
      every b in 0..=a { subtracts(values, a, b) }
    }
}

// The formulas for sin(a − b) and cos(a − b) hold, to two parts in a billion.
fn subtracts(values: [Component], a: Int, b: Int) -> Bool {
  require values.size == quarter_turn + 1 and 0 <= b <= a <= quarter_turn

  (sin_a, cos_a) = (values[a], values[quarter_turn - a])
  (sin_b, cos_b) = (values[b], values[quarter_turn - b])
  sine_error = sin_a * cos_b - cos_a * sin_b - values[a - b] * unit
  cosine_error = cos_a * cos_b + sin_a * sin_b - values[quarter_turn - (a - b)] * unit
  -2 * unit <= sine_error <= 2 * unit and -2 * unit <= cosine_error <= 2 * unit
}

// These claims and `steps_are_equal` leave only one table: 3,600 equal steps, once round,
// clockwise.
pub fn direction(turn: Turn) -> Direction {
  // No turn points right, and a quarter turn points down the screen.
  claim if turn == 0 { result == Direction { x: unit, y: 0 } }
  claim if turn == quarter_turn { result == Direction { x: 0, y: unit } }

  // All of the first half turn is below the level.
  claim if turn <= half_turn {
    result.y >= min(turn, half_turn - turn) * unit / quarter_turn
  }

  rest = turn % quarter_turn
  (sine, cosine) = (sines[rest], sines[quarter_turn - rest])
  match turn / quarter_turn {
    0 => Direction { x: cosine, y: sine }
    1 => Direction { x: -sine, y: cosine }
    2 => Direction { x: -cosine, y: -sine }
    else => Direction { x: sine, y: -cosine }
  }
}

// The dot and cross products of two directions are the cosine and sine of the angle between them.
pub spec fn are_apart_by(from: Direction, to: Direction, angle: Direction) -> Bool {
  (from.x * to.x + from.y * to.y - angle.x * unit).abs() <= 2 * unit
    and (from.x * to.y - from.y * to.x - angle.y * unit).abs() <= 2 * unit
}

pub proof fn steps_are_equal(start: Turn, turn: Turn) {
  claim are_apart_by(direction(start), direction((start + turn) % full_turn), direction(turn))

  // The table was checked within a quarter, and whole quarters are exact.
  (a, b) = (start % quarter_turn, turn % quarter_turn)
  (p, q) = (start / quarter_turn, turn / quarter_turn)
  steps_are_equal_in_a_quarter(a, b)
  quarters_are_exact(direction(a), direction(a + b), direction(b), p, q)
  add_quarters(a, p)
  add_quarters(b, q)
  add_quarters(a + b, (p + q) % 4)
}
