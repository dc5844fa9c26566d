// A spare copy of each best that's cut, under a key of its own in the browser's storage.
//
// A browser has no lock on its storage, so a tab may save a logbook that lacks what another has
// just entered. But a spare's key has its area, so no tab writes a larger wrench over it, and it's
// only removed if a smaller spare is there too, or it no longer passes its test.
import json
import storage
import ./rules/challenge { Challenge }
import ./rules/entry { Best, Entry, entries_for }
import ./rules/jobs { Job, Mode }
import ./rules/wrench { Wrench }

const prefix = "one-wrench-best"

// Each of these has passed its test.
pub var all = List<Entry>()

live other_tabs = storage.watch(prefix, on.outside_change: read_again())

pub fn keep(wrench: Wrench) {
  entries = entries_for(wrench)
  for entry in entries {
    if @all.any(it => it.rivals(entry) and it.best.area <= entry.best.area) { continue }

    // If there's no room, the logbook either has this best or says that it couldn't be saved.
    _ = Storage.set(:local, key_of(entry), json.encode(entry.best))
  }

  gather(@all + entries)
}

pub fn read_again() { gather(copy @all) }

// Reads the spares, and removes those that fail or are beaten. A test takes time, so it's left out
// for any that's in `passed`.
pub fn gather(passed: [Entry]) {
  var found = List<(Text, Entry)>()
  for key in Storage.keys(:local) {
    stored = entry_at(key) else continue
    earned = if passed.has(stored) { stored } else { stored.rechecked() }
    if earned is some(entry) { found.push((key, entry)) } else { remove(key) }
  }

  @all.clear()
  for (key, entry) in found {
    is_beaten = found.any(((_, it)) => it.rivals(entry) and it.best.area < entry.best.area)
    if is_beaten { remove(key) } else { @all.push(entry) }
  }
}

fn key_of(entry: Entry) -> Text {
  "{prefix}/{entry.challenge.job.name}/{entry.challenge.mode.name}/{entry.best.area}"
}

fn entry_at(key: Str) -> Entry? {
  [first, job, mode, _] = key.split('/').list() else return none
  if first != prefix { return none }
  Entry {
    challenge: Challenge(try Job.from_name(job), try Mode.from_name(mode)),
    best: try json.try_decode<Best>(try Storage.get(:local, key)),
  }
}

fn remove(key: Str) { _ = Storage.set(:local, key, none) }
