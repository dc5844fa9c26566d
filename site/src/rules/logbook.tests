import random
import ./jobs { Mode }
import ./layout { Layout }
import ./wrench

const plain = Challenge(:handrail, :plain)
const gloved = Challenge(:handrail, :gloved)

// The square is this far below the hex's center. wrench.tests has the areas.
fn handrail(square_y: Int, mode: Mode = :plain) -> Wrench {
  var layout = Layout(Job.handrail.nuts(), Job.handrail.leeway)
  layout.put(1, 0, square_y, 0)
  wrench.cut(:handrail, mode, layout) else panic("it's one hole")
}

test "the best is the first of the smallest wrenches that grip, with its own poses" {
  var book = Logbook()
  for (square_y, is_entered, area, kept_y) in [
    (6000, true, 2825, 6000),
    (5000, true, 2726, 5000),
    (5100, false, 2726, 5000),  // It has as many stars, but is larger.
    (4900, true, 2716, 4900),   // It has no more stars, but is smaller.
    (0, false, 2716, 4900),     // The square spins.
    (3700, true, 2598, 3700),
    (3600, false, 2598, 3700),  // It's a tie.
  ] {
    expect book.enter(handrail(square_y)) == is_entered
    expect book.best(plain) == Best { area, poses: [Pose {}, Pose { y: kept_y }] }
  }

  expect book.best(Challenge(:airlock, :plain)) is none
    and book.stars(Challenge(:airlock, :plain)) == 0
  expect book.best(gloved) is none and book.stars(gloved) == 0
}

test "a wrench that earns a gloved star is a plain one too, and each best is beaten separately" {
  var book = Logbook()
  for (square_y, mode, is_new_best, plain_area, gloved_area) in [
    (3000, Mode.gloved, false, 0, 0),  // It slips, though it would earn three plain stars.
    (6000, Mode.gloved, true, 2825, 2825),
    (4900, Mode.plain, true, 2716, 2825),
    (5000, Mode.gloved, true, 2716, 2726),
    (4400, Mode.gloved, true, 2666, 2666),
    (3700, Mode.plain, true, 2598, 2666),
    (4400, Mode.gloved, false, 2598, 2666),
  ] {
    expect book.enter(handrail(square_y, mode: mode)) == is_new_best
    expect [plain, gloved].map(it => book.best(it)?.area else 0) == [plain_area, gloved_area]
  }

  expect [plain, gloved].map(it => book.stars(it)) == [3, 2]
}

test "a logbook reads back as it was saved" (book: Logbook) {
  expect json.decode<Logbook>(json.encode(book)) == book and read(json.encode(book)) == book
}

test "a damaged best costs a logbook nothing else" (book: Logbook) {
  var whole = book
  whole.bests["handrail"] = Best { area: 0, poses: [] }
  var found = read(json.encode(whole).replace(`"handrail":{"area":0,`, `"handrail":{"area":-1,`))
    else panic("it can be read")
  found.bests["handrail"].area = 0
  expect found == whole
}

test "a best for a job that isn't on the list is left alone" {
  var book = Logbook { bests: Map.of(["hatch"], name => (Text(name), Best { area: 5, poses: [] })) }
  expect book.recheck().is_empty() and book.bests.has("hatch")
}

// Every job has a layout and both bests, and no two are alike.
fn full_logbook() -> Logbook {
  var book = Logbook()
  for i, job in Job.all {
    book.keep_draft(job, [Pose { x: i }, Pose { y: -i }])
    for mode in Mode.all {
      book.bests[Challenge(job, mode).name()] = Best {
        area: 100 * i + Int(mode),
        poses: [Pose { degrees: i }],
      }
    }
  }

  book
}

fn member<T: Json>(name: Str, value: T) -> Text { "\"{name}\":{json.encode(value)}" }

// Whatever is still in the text as it was saved has to be read, however the rest is damaged.
fn expect_the_rest_is_read(book: Logbook, text: Str) {
  found = read(text) else Logbook()
  for name, poses in book.drafts {
    if text.contains(`"drafts"`) and text.contains(member(name, poses)) {
      expect found.drafts.get(name) == poses
    }
  }

  for name, best in book.bests {
    if text.contains(`"bests"`) and text.contains(member(name, best)) {
      expect found.bests.get(name) == best
    }
  }
}

// Some of these aren't even JSON.
const junk: List<Text> = [
  `7`, `"x"`, `null`, `{}`, `[{"x":99999999999}]`, `[{"degrees":394}]`, `[{"y":0.5}]`, `[[]]`,
  `{"area":-1}`, `[{"x":1,"x":2}]`, `[{"x":NaN}]`, `[{"x":1`, `{"area":`, `]}`, `"`, "",
]

test "whichever entries are damaged, and however, the rest are read" (seed: u64) {
  book = full_logbook()
  var text = json.encode(book), rng = random.new(seed)
  for _ in 0..=rng.below(4) {
    job = Job.all[rng.below(Job.all.size)]
    (name, value) = [
      (job.name, json.encode(book.draft(job))),
      (job.name, json.encode(book.best(Challenge(job, :plain)))),
      ("last_job", json.encode(book.last_job)),
      ("drafts", json.encode(book.drafts)),
      ("bests", json.encode(book.bests)),
    ][rng.below(5)]

    text = text.replace("\"{name}\":{value}", "\"{name}\":{junk[rng.below(junk.size)]}")
  }

  expect_the_rest_is_read(book, text)
}

test "wherever the text is cut short, or loses or gains a character, the rest is read" (seed: u64) {
  book = full_logbook()
  text = json.encode(book)
  var rng = random.new(seed)
  at = rng.below(text.size)
  stray = ["\"", "\{", "}", "[", "]", ",", ":", "x", "\\"][rng.below(9)]
  for ending in ["", text[at + 1..], "{stray}{text[at..]}"] {
    expect_the_rest_is_read(book, "{text[..at]}{ending}")
  }
}
