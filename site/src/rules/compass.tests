test "every direction is its angle's cosine and sine" {
  for turn in 0..full_turn {
    (it, radians) = (direction(turn), F64(turn) * 3.141592653589793 / 1800.0)
    expect F64(it.x).is_near(radians.cos() * 1e9, 0.501)
    expect F64(it.y).is_near(radians.sin() * 1e9, 0.501)
  }
}

test "the build would refuse a table with one sine that's off by a hundred millionth" {
  var values: List<Component> = sines
  values[123] += 10
  expect not is_lawful(values)
}
