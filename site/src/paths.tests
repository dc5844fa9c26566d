import ./rules/helpers { corners_of, random_layout }
import ./rules/jobs { Job }
import ./reader { is_union, polygons_in }

test "the path of a hole fills just what's in an outline" (job: Job, seed: u64) {
  set_time_limit(120s)
  placed = random_layout(job, seed).placed
  expect is_union(polygons_in(hole(Opening(placed))), corners_of(placed))
}

test "each outline's path has its own corners" (job: Job, seed: u64) {
  placed = random_layout(job, seed).placed
  expect placed.flat_map(nut => polygons_in(outline(nut))) == corners_of(placed)
}
