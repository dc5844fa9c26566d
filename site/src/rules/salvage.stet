// Takes a damaged logbook's text apart, so that each entry can be read by itself.
import json { Json, RawJson }

// Each entry's text, by name. Unless `is_whole`, something besides an entry is damaged, and some
// entries may be missing.
pub data Parts { last_job: Text, drafts: Map<Text, Text>, bests: Map<Text, Text>, is_whole: Bool }

data Fields is Json { last_job: RawJson? = none, drafts: RawJson? = none, bests: RawJson? = none }

// `names` are those to search for, wherever the text isn't as it should be.
pub fn parts_of(text: Str, names: [Text]) -> Parts {
  fields = json.try_decode<Fields>(text) else return search(text, names)
  last_job = json.try_decode<Text>(fields.last_job?.text() else `""`)
  drafts = members(fields.drafts?.text() else `{}`)
  bests = members(fields.bests?.text() else `{}`)
  Parts {
    is_whole: last_job is not none and drafts is not none and bests is not none,
    last_job: last_job else "",
    drafts: drafts else search(text, names).drafts,
    bests: bests else search(text, names).bests,
  }
}

fn members(text: Str) -> Map<Text, Text>? {
  var found = Map<Text, Text>()
  for name, value in try json.try_decode<Map<Text, RawJson>>(text) { found[name] = value.json() }
  found
}

// The text needn't be JSON. A layout is a list and a best is an object, and layouts come first.
fn search(text: Str, names: [Text]) -> Parts {
  var found = Parts { last_job: "", drafts: Map(), bests: Map(), is_whole: false }
  for name in names {
    if text.contains("\"last_job\":\"{name}\"") { found.last_job = name }
    values = text.split_text("\"{name}\":").list()[1..].map(rest => bracketed(rest.trim()))
    if values.first_where(it => it.starts_with("[")) is some(draft) { found.drafts[name] = draft }
    if values.last_where(it => it.starts_with("\{")) is some(best) { found.bests[name] = best }
  }

  found
}

// The start of the text, as far as the bracket that closes its first.
fn bracketed(text: Str) -> Text {
  var depth = 0
  for i, byte in text.bytes {
    if byte is '[' | '{' { depth += 1 }
    if byte is ']' | '}' {
      depth -= 1
      if depth <= 0 { return text[..i + 1] }
    }
  }

  text
}
