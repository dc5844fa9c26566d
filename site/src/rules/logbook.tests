import ./jobs { Mode }
import ./layout { Layout }
import ./wrench

const plain = Challenge(:handrail, :plain)
const gloved = Challenge(:handrail, :gloved)

// The square is this far below the hex's center. wrench.tests has the areas.
fn handrail(square_y: Int, mode: Mode = :plain) -> Wrench {
  var layout = Layout(Job.handrail.nuts(), Job.handrail.leeway)
  layout.put(1, 0, square_y, 0)
  wrench.cut(:handrail, mode, layout) else panic("it's one hole")
}

test "the best is the first of the smallest wrenches that grip, with its own poses" {
  var book = Logbook()
  for (square_y, is_entered, area, kept_y) in [
    (6000, true, 2825, 6000),
    (5000, true, 2726, 5000),
    (5100, false, 2726, 5000),  // It has as many stars, but is larger.
    (4900, true, 2716, 4900),   // It has no more stars, but is smaller.
    (0, false, 2716, 4900),     // The square spins.
    (3700, true, 2598, 3700),
    (3600, false, 2598, 3700),  // It's a tie.
  ] {
    expect book.enter(handrail(square_y)) == is_entered
    expect book.best(plain) == Best { area, poses: [Pose {}, Pose { y: kept_y }] }
  }

  expect book.best(Challenge(:airlock, :plain)) is none
    and book.stars(Challenge(:airlock, :plain)) == 0
  expect book.best(gloved) is none and book.stars(gloved) == 0
}

test "a wrench that earns a gloved star is a plain one too, and each best is beaten separately" {
  var book = Logbook()
  for (square_y, mode, is_new_best, plain_area, gloved_area) in [
    (3000, Mode.gloved, false, 0, 0),  // It slips, though it would earn three plain stars.
    (6000, Mode.gloved, true, 2825, 2825),
    (4900, Mode.plain, true, 2716, 2825),
    (5000, Mode.gloved, true, 2716, 2726),
    (4400, Mode.gloved, true, 2666, 2666),
    (3700, Mode.plain, true, 2598, 2666),
    (4400, Mode.gloved, false, 2598, 2666),
  ] {
    expect book.enter(handrail(square_y, mode: mode)) == is_new_best
    expect [plain, gloved].map(it => book.best(it)?.area else 0) == [plain_area, gloved_area]
  }

  expect [plain, gloved].map(it => book.stars(it)) == [3, 2]
}

test "a logbook reads back as it was saved" (book: Logbook) {
  expect json.decode<Logbook>(json.encode(book)) == book and read(json.encode(book)) == book
}

test "a best for a job that isn't on the list is left alone" {
  var book = Logbook { bests: Map.of(["hatch"], name => (Text(name), Best { area: 5, poses: [] })) }
  expect book.recheck().is_empty() and book.bests.has("hatch")
}
