// The logbook and the Gloves switch, in the browser's storage. arrival.stet has the order in which
// the logbook is put right as the page opens.
import json
import storage
import ./rules/challenge { Challenge }
import ./rules/entry { Entry }
import ./rules/jobs { Job, Mode }
import ./rules/logbook { Logbook }
import ./rules/outline { Pose }
import ./rules/wrench { Wrench }
import ./spares

pub const logbook_key = "one-wrench"

live slot = storage.slot(logbook_key, Logbook(), from_text: logbook.read)
live gloves = storage.slot("one-wrench-gloves", false)

// The bests that `recheck` removed or measured again, as they had been saved.
var overruled = List<Entry>()

pub live book = with_spares(@slot.value, spares.all)

// This is as the switch was last set, in any tab.
pub live last_mode = if @gloves.value { Mode.gloved } else { Mode.plain }

// The spares are only merged here. Another tab's save may drop a best at any time, so a logbook
// goes through this before its bests are shown or compared.
fn with_spares(take book: Logbook, entries: [Entry]) -> Logbook {
  book.take_in(entries)
  book
}

pub fn keep_draft(job: Job, poses: [Pose]) { @slot.change(it => it.keep_draft(job, poses)) }

pub fn keep_mode(mode: Mode) { @gloves.set(mode == :gloved) }

// Returns true if it's the best yet. This starts from the newest logbook that any tab has saved,
// which may be ahead of `book`.
pub fn enter(wrench: Wrench) -> Bool {
  entries = copy spares.all
  is_best = @slot.change(it => {
    it = with_spares(it, entries)
    it.enter(wrench)
  })

  spares.keep(wrench)
  is_best
}

// After a failed save, reading the logbook would lose the changes that only this tab has.
pub fn read_again() {
  if not @slot.has_failed { @slot.read_again() }
  spares.read_again()
}

pub fn logbook_text() -> Text { Storage.get(:local, logbook_key) else `{}` }

// Checks the saved bests, and returns the challenges that lost theirs. Where there's no logbook to
// check, this doesn't start one.
pub fn recheck() -> List<Challenge> {
  if @slot.found is none { return [] }
  before = @slot.value.entries()
  removed = @slot.change(it => it.recheck())
  @overruled = before.filter(it => not @slot.value.has(it))
  removed
}

// A tab that hadn't heard of the check may save an overruled best again.
pub live has_overruled_best = @overruled.any(it => @slot.value.has(it))

pub fn overrule_again() { _ = @slot.change(it => it.recheck()) }

// Reads the spares, and saves the logbook with them. Its own bests have to have been checked, since
// a spare that's the same as one of them isn't tested again.
pub fn restore_spares() {
  spares.gather(@slot.value.entries())
  if @book != @slot.value { @slot.set(copy @book) }
}

// Saves what was read in place of the damaged text, so that the next visit has nothing to tell. The
// slot wouldn't, since its value hasn't changed.
pub fn set_aside(damaged: Str) {
  if Storage.set(:local, logbook_key, json.encode(@book)) {
    _ = Storage.set(:local, "{logbook_key}.unread", damaged)
  }
}
