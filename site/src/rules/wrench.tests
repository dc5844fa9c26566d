// The hex is 259.8 mm² and its lower flat is at y = 8.66. The square's sides are 9.9 long.
fn handrail(square_y: Int) -> Wrench? {
  var layout = Layout(Job.handrail.nuts(), Job.handrail.leeway)
  layout.put(1, 0, square_y, 0)
  cut(:handrail, layout)
}

fn score(square_y: Int) -> (Area, Stars)? {
  handrail(square_y).map(wrench => (wrench.opening.area(), wrench.stars()))
}

test "the further the square sticks out, the fewer stars it earns" {
  expect score(3700) == (2598, 3)
  expect score(5000) == (2726, 2)
  expect score(6000) == (2825, 1)
}

test "the smallest opening earns nothing if a nut spins in it" { expect score(0) == (2598, 0) }

test "outlines that are apart can't be cut" { expect handrail(14_000) is none }

test "an area that's exactly on a mark earns its star" {
  expect [2600, 2601, 2750, 2751].map(area => stars_for(:handrail, area)) == [3, 2, 2, 1]
}
