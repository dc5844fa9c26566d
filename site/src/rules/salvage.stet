// Reads a logbook's text, taking it apart if it's damaged, so that damage costs only the entry that
// it's in.
part of logbook

// What couldn't be read. A damaged best isn't counted here, since `recheck` measures or removes it.
pub data Damage {
  layouts: List<Job> = [],     // These jobs' layouts.
  is_elsewhere: Bool = false,  // Something besides a job's layout or a best.
  is_total: Bool = false,      // That damage has left no layout and no best.
}

// This is none if the damage is total.
pub fn read(text: Str) -> Logbook? {
  claim if json.try_decode<Logbook>(text) is some(book) { result == book }

  (book, damage) = read_around_damage(text)
  if damage.is_total { none } else { book }
}

pub fn damage_in(text: Str) -> Damage { read_around_damage(text).1 }

fn read_around_damage(text: Str) -> (Logbook, Damage) {
  if json.try_decode<Logbook>(text) is some(book) { return (book, Damage {}) }
  parts = parts_of(text)
  var book = Logbook { last_job: parts.last_job }
  for name, draft in parts.drafts {
    if json.try_decode<List<Pose>>(draft) is some(poses) { book.drafts[name] = poses }
  }

  for name, best in parts.bests { book.bests[name] = read_best(best) }

  unread = parts.drafts.keys().filter(name => not book.drafts.has(name))
  layouts = Job.all.filter(job => unread.has(job.name))
  is_elsewhere = not parts.is_intact or unread.size > layouts.size
  is_empty = book.drafts.is_empty() and book.bests.all((_, best) => best.poses.is_empty())
  (book, Damage { layouts, is_elsewhere, is_total: is_elsewhere and is_empty })
}

// A best whose area can't be read counts as the worst there could be, until `recheck` measures it.
// So it has the fewest stars, and keeps out no wrench or spare.
const unread_area = Area.largest()

// A best without its area.
data Places is Json { poses: List<Pose> }

// A damaged best is read as far as it can be, and left for `recheck` to measure or remove.
fn read_best(text: Str) -> Best {
  json.try_decode<Best>(text)
    else Best { area: unread_area, poses: json.try_decode<Places>(text)?.poses else [] }
}

// Each entry's text, by name. Unless `is_intact`, something besides an entry is damaged, and some
// entries may be missing.
data Parts { last_job: Text, drafts: Map<Text, Text>, bests: Map<Text, Text>, is_intact: Bool }

data Fields is Json { last_job: RawJson? = none, drafts: RawJson? = none, bests: RawJson? = none }

fn parts_of(text: Str) -> Parts {
  fields = json.try_decode<Fields>(text) else return search(text)
  last_job = json.try_decode<Text>(fields.last_job?.text() else `""`)
  drafts = members(fields.drafts?.text() else `{}`)
  bests = members(fields.bests?.text() else `{}`)
  Parts {
    is_intact: last_job is not none and drafts is not none and bests is not none,
    last_job: last_job else "",
    drafts: drafts else search(text).drafts,
    bests: bests else search(text).bests,
  }
}

fn members(text: Str) -> Map<Text, Text>? {
  var found = Map<Text, Text>()
  for name, value in try json.try_decode<Map<Text, RawJson>>(text) { found[name] = value.json() }
  found
}

// The text needn't be JSON. A layout is a list and a best is an object, and layouts come first.
fn search(text: Str) -> Parts {
  var found = Parts { last_job: "", drafts: Map(), bests: Map(), is_intact: false }
  for name in Challenge.all().map(it => it.name()) {
    if text.contains("\"last_job\":\"{name}\"") { found.last_job = name }
    values = text.split_text("\"{name}\":").list()[1..].map(rest => bracketed(rest.trim()))
    if values.first_where(it => it.starts_with("[")) is some(draft) { found.drafts[name] = draft }
    if values.last_where(it => it.starts_with("\{")) is some(best) { found.bests[name] = best }
  }

  found
}

// The start of the text, as far as the bracket that closes its first.
fn bracketed(text: Str) -> Text {
  var depth = 0
  for i, byte in text.bytes {
    if byte is '[' | '{' { depth += 1 }
    if byte is ']' | '}' {
      depth -= 1
      if depth <= 0 { return text[..i + 1] }
    }
  }

  text
}
