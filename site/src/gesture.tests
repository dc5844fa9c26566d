import ./rules/jobs { Job }

// A wide window shows more of the handle than a Point can reach.
test "a press far along the handle takes hold of nothing" {
  placed = Job.handrail.first_layout().placed
  expect grab_at(placed, 1, Spot { x: 14.0 }, mouse_slack)?.index == 1
  expect grab_at(placed, 1, Spot { x: 60.0 }, mouse_slack) is none
}
