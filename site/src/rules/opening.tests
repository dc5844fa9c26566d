import ./helpers {
  Sample, at, block, corners_of, diamond, distance_to_border, encloses, polygon, random_layout,
  spans, union_area,
}
import ./jobs { Job }
import ./plane { Spot }

fn blocks(centers: [(F64, F64)]) -> Opening {
  Opening(centers.map(((x, y)) => at(block(4.0), x, y)))
}

test "two squares that overlap make one hole, and what they share is counted once" {
  opening = blocks([(0.0, 0.0), (3.0, 1.0)])
  expect opening.flaw() is none and opening.area() == 290
  expect opening.loops[0].spots.map(spot => "{spot.x},{spot.y}").join(" ")
    == "1,2 -2,2 -2,-2 2,-2 2,-1 5,-1 5,3 1,3"
}

test "a nut that's buried in another adds no area and owns no wall" {
  opening = Opening([at(block(4.0), 1.0, 0.0), at(block(10.0), 0.0, 0.0)])
  expect opening.area() == 1000 and opening.walls.all(wall => wall.owner == 1)
}

test "outlines that coincide, or share all or part of a side, make one hole" {
  for (x, y, area) in [(0.0, 0.0, 160), (1.0, 0.0, 200), (4.0, 0.0, 320), (4.0, 3.0, 320)] {
    opening = blocks([(0.0, 0.0), (x, y)])
    expect opening.flaw() is none and opening.area() == area
  }
}

test "outlines that are apart, or touch at only a point, are separate holes" {
  expect blocks([(0.0, 0.0), (4.001, 0.0), (10.0, 0.0)]).flaw() == :separate_holes(3)
  expect blocks([(0.0, 0.0), (4.0, 4.0)]).flaw() == :separate_holes(2)
  tip_on_flat = [at(block(4.0), 0.0, 0.0), at(diamond(5.0), 7.0, 0.0)]
  expect Opening(tip_on_flat).flaw() == :separate_holes(2)
}

test "a ring of outlines leaves an island, which isn't part of the area" {
  opening = blocks([(0.0, -3.0), (3.0, 0.0), (0.0, 3.0), (-3.0, 0.0)])
  expect opening.flaw() == :islands(1) and opening.area() == 600
  expect opening.islands().map(it => it.middle()) == [Spot {}]
}

test "metal that hangs by only a point is an island" {
  expect blocks([(0.0, -4.0), (4.0, 0.0), (0.0, 3.0), (-3.0, 2.0), (-3.0, -1.0)]).flaw()
    == :islands(1)
}

test "a border that doesn't join up is a flaw" {
  expect Opening { walls: blocks([(0.0, 0.0)]).walls[1..], loops: [] }.flaw() == :gap
}

// Adds up the union's width along many level lines.
fn scanned_area(polygons: [List<Spot>]) -> F64 {
  var total = 0.0
  for row in -1000..1000 {
    var all = polygons.flat_map(it => spans(it, (F64(row) + 0.5) * 0.02)), reached = -100.0
    all.sort_with((a, b) => a.0 < b.0)
    for (left, right) in all {
      total += max(right - max(left, reached), 0.0) * 0.02
      reached = max(reached, right)
    }
  }

  total
}

test "the area matches a scan of the outlines" (a: Sample, b: Sample, c: Sample, d: Sample) {
  placed = [a, b, c, d].map(sample => sample.placed())
  scanned = scanned_area(placed.map(nut => polygon(nut)))
  expect (F64(Opening(placed).area()) / 10.0).is_near(scanned, 0.6)
}

test "the loops enclose just the spots that are in an outline" (a: Sample, b: Sample, c: Sample) {
  placed = [a, b, c].map(sample => sample.placed())
  polygons = placed.map(nut => polygon(nut))
  loops = Opening(placed).loops
  for i in 0..400 {
    spot = Spot { x: F64(i % 20) * 1.7 - 16.11, y: F64(i / 20) * 1.7 - 16.13 }
    if polygons.any(it => distance_to_border(it, spot) < 0.001) { continue }
    is_open = loops.count(it => encloses(it.spots, spot)) % 2 == 1
    expect is_open == polygons.any(it => encloses(it, spot))
  }
}

test "squares on a grid, which share walls and corners in every way, add up cell by cell" (
  cells: [(u8, u8)],
) {
  centers = cells[..min(cells.size, 8)].map(((x, y)) => (Int(x % 5), Int(y % 5)))
  covered = Set.of(centers.flat_map(((x, y)) => [(x, y), (x + 1, y), (x, y + 1), (x + 1, y + 1)]))
  expect blocks(centers.map(((x, y)) => (F64(x) * 2.0, F64(y) * 2.0))).area() == covered.size * 40
}

fn is_measured_exactly(placed: [Placed]) -> Bool {
  (opening, exact) = (Opening(placed), union_area(corners_of(placed)))
  opening.flaw() != :gap
    and opening.loops.sum(it => it.area()).is_near(exact, 1e-9)
    and (F64(opening.area()) / 10.0).is_near(exact, 0.05 + 1e-9)
}

test "every job's border joins up, and its area is the union's to the nearest tenth" (seed: u64) {
  set_time_limit(120s)
  for job in Job.all { expect is_measured_exactly(random_layout(job, seed).placed) }
}

test "so does that of any nuts, whose sides often coincide" (samples: [Sample]) {
  expect is_measured_exactly(samples[..min(samples.size, 6)].map(sample => sample.placed()))
}

// The second square adds a strip that's 4 long, so these are 16.048 and 16.052.
test "the area is rounded to the nearest tenth" {
  expect blocks([(0.0, 0.0), (0.012, 0.0)]).area() == 160
  expect blocks([(0.0, 0.0), (0.013, 0.0)]).area() == 161
}

// Counts the groups of cells that are joined by their sides.
fn count_pieces(take cells: Set<(Int, Int)>) -> Int {
  var pieces = 0
  for start in 0..64 {
    var reached: List<(Int, Int)> = [(start % 8, start / 8)]
    if cells.has(reached[0]) { pieces += 1 }
    while reached.pop() is some((x, y)) {
      if not cells.has((x, y)) { continue }
      _ = cells.swap_remove((x, y))
      reached.extend([(x - 1, y), (x + 1, y), (x, y - 1), (x, y + 1)])
    }
  }

  pieces
}

test "squares on a grid can be cut just when the opening and the metal are each in one piece" (
  cells: [(u8, u8)],
) {
  centers = cells[..min(cells.size, 10)].map(((x, y)) => (Int(x % 5) + 1, Int(y % 5) + 1))
  open = Set.of(centers.flat_map(((x, y)) => [(x, y), (x + 1, y), (x, y + 1), (x + 1, y + 1)]))
  metal = Set.of(List.filled_by(64, i => (i % 8, i / 8)).filter(cell => not open.has(cell)))
  flaw = blocks(centers.map(((x, y)) => (F64(x) * 2.0, F64(y) * 2.0))).flaw()
  expect (flaw is none) == (count_pieces(open) == 1 and count_pieces(metal) == 1)
}
