import random
import ./jobs { Mode }

test "a damaged best costs a logbook nothing else" (book: Logbook) {
  var whole = book
  whole.bests["handrail"] = Best { area: 0, poses: [] }
  var found = read(json.encode(whole).replace(`"handrail":{"area":0,`, `"handrail":{"area":-1,`))
    else panic("it can be read")
  found.bests["handrail"].area = 0
  expect found == whole
}

// Every job has a layout and both bests, and no two are alike.
fn full_logbook() -> Logbook {
  var book = Logbook()
  for i, job in Job.all {
    book.keep_draft(job, [Pose { x: i }, Pose { y: -i }])
    for mode in Mode.all {
      book.bests[Challenge(job, mode).name()] = Best {
        area: 100 * i + Int(mode),
        poses: [Pose { degrees: i }],
      }
    }
  }

  book
}

fn member<T: Json>(name: Str, value: T) -> Text { "\"{name}\":{json.encode(value)}" }

// Whatever is still in the text as it was saved has to be read, however the rest is damaged.
fn expect_the_rest_is_read(book: Logbook, text: Str) {
  found = read(text) else Logbook()
  for name, poses in book.drafts {
    if text.contains(`"drafts"`) and text.contains(member(name, poses)) {
      expect found.drafts.get(name) == poses
    }
  }

  for name, best in book.bests {
    if text.contains(`"bests"`) and text.contains(member(name, best)) {
      expect found.bests.get(name) == best
    }
  }
}

// Some of these aren't even JSON.
const junk: List<Text> = [
  `7`, `"x"`, `null`, `{}`, `[{"x":99999999999}]`, `[{"degrees":394}]`, `[{"y":0.5}]`, `[[]]`,
  `{"area":-1}`, `[{"x":1,"x":2}]`, `[{"x":NaN}]`, `[{"x":1`, `{"area":`, `]}`, `"`, "",
]

test "whichever entries are damaged, and however, the rest are read" (seed: u64) {
  book = full_logbook()
  var text = json.encode(book), rng = random.new(seed)
  for _ in 0..=rng.below(4) {
    job = Job.all[rng.below(Job.all.size)]
    (name, value) = [
      (job.name, json.encode(book.draft(job))),
      (job.name, json.encode(book.best(Challenge(job, :plain)))),
      ("last_job", json.encode(book.last_job)),
      ("drafts", json.encode(book.drafts)),
      ("bests", json.encode(book.bests)),
    ][rng.below(5)]

    text = text.replace("\"{name}\":{value}", "\"{name}\":{junk[rng.below(junk.size)]}")
  }

  expect_the_rest_is_read(book, text)
}

test "wherever the text is cut short, or loses or gains a character, the rest is read" (seed: u64) {
  book = full_logbook()
  text = json.encode(book)
  var rng = random.new(seed)
  at = rng.below(text.size)
  stray = ["\"", "\{", "}", "[", "]", ",", ":", "x", "\\"][rng.below(9)]
  for ending in ["", text[at + 1..], "{stray}{text[at..]}"] {
    expect_the_rest_is_read(book, "{text[..at]}{ending}")
  }
}
