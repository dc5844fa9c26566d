// From the one quarter that the build checks to the whole turn.
part of compass

proof fn steps_are_equal_in_a_quarter(a: Turn, b: Turn) {
  require a < quarter_turn and b < quarter_turn
  claim are_apart_by(direction(a), direction(a + b), direction(b))

  prove subtracts(sines, max(a, (a + b) % quarter_turn), min(a, (a + b) % quarter_turn))
}

spec fn quartered(it: Direction, quarters: Int) -> Direction {
  match quarters {
    0 => it
    1 => Direction { x: -it.y, y: it.x }
    2 => Direction { x: -it.x, y: -it.y }
    else => Direction { x: it.y, y: -it.x }
  }
}

proof fn add_quarters(turn: Turn, quarters: Int) {
  require 0 <= quarters < 4
  claim direction((turn + quarters * quarter_turn) % full_turn)
    == quartered(direction(turn), quarters)
}

proof fn quarters_are_exact(from: Direction, to: Direction, angle: Direction, p: Int, q: Int) {
  require 0 <= p < 4 and 0 <= q < 4 and are_apart_by(from, to, angle)
  claim are_apart_by(quartered(from, p), quartered(to, (p + q) % 4), quartered(angle, q))
}
