// Why a nut that's pulled in ends up within its room.
part of layout

proof fn stays_within(x: Int, y: Int, near_x: Int, near_y: Int, room: Reach, distance: Int) {
  require distance > 0 and x * x + y * y <= distance * distance
  require near_x.abs() * distance <= x.abs() * room and near_y.abs() * distance <= y.abs() * room
  claim near_x * near_x + near_y * near_y <= room * room

  squares_keep_order(near_x.abs() * distance, x.abs() * room)
  squares_keep_order(near_y.abs() * distance, y.abs() * room)
  prove (x * x + y * y) * (room * room) <= (distance * distance) * (room * room)
}

proof fn squares_keep_order(a: Int, b: Int) {
  require 0 <= a <= b
  claim a * a <= b * b
}
