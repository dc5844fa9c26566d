// The logbook and the Gloves switch, in the browser's storage.
import json
import storage
import ./rules/challenge { Challenge }
import ./rules/entry { Entry }
import ./rules/jobs { Job, Mode }
import ./rules/logbook { Damage, Logbook }
import ./rules/outline { Pose }
import ./rules/wrench { Wrench }
import ./spares

const logbook_key = "one-wrench"

live slot = storage.slot(logbook_key, Logbook(), from_text: logbook.read)
live gloves = storage.slot("one-wrench-gloves", false)
live other_tabs = storage.watch(logbook_key, on.outside_change: note_damage(saved_text()))

// The bests that the opening check removed or measured again, as they had been saved.
var overruled = List<Entry>()

// What couldn't be read, as the page opened or when another tab last saved.
pub var damage = Damage {}

// Whether that left the player with nothing.
pub var is_afresh = false

pub live book = with_spares(@slot.value, spares.all)

// This is as the switch was last set, in any tab.
pub live last_mode = if @gloves.value { Mode.gloved } else { Mode.plain }

// A tab that the browser has put to sleep doesn't hear what the others save.
task read_on_waking {
  loop {
    await Window.wait_for(["visibilitychange", "pageshow"])
    if not @slot.has_failed { @slot.read_again() }
    spares.read_again()
    note_damage(saved_text())
  }
}

// A tab that hadn't heard of the check may save them again.
task overrule_again {
  run while @overruled.any(it => @slot.value.has(it))

  _ = @slot.change(it => it.recheck())
}

fn with_spares(take book: Logbook, entries: [Entry]) -> Logbook {
  book.take_in(entries)
  book
}

fn saved_text() -> Text { Storage.get(:local, logbook_key) else `{}` }

fn note_damage(text: Str) {
  @damage = logbook.damage_in(text)
  @is_afresh = @damage.is_elsewhere and logbook.read(text) is none and spares.all.is_empty()
}

pub fn keep_draft(job: Job, poses: [Pose]) { @slot.change(it => it.keep_draft(job, poses)) }

pub fn keep_mode(mode: Mode) { @gloves.set(mode == :gloved) }

// Where there's no logbook to check, this doesn't start one.
pub fn recheck() -> List<Challenge> {
  (text, before) = (saved_text(), @slot.value.entries())
  lost = if @slot.found is none { List<Challenge>() } else { @slot.change(it => it.recheck()) }
  @overruled = before.filter(it => not @slot.value.has(it))

  // The spares come second, or a false best could keep an honest one out.
  spares.gather(@slot.value.entries())
  if @book != @slot.value { @slot.set(copy @book) }
  note_damage(text)
  if @damage != Damage {} and not @is_afresh { set_aside(text) }

  // Where a spare has taken a best's place, the job hasn't lost one.
  gone = lost.filter(it => @book.best(it) is none)
  if gone != lost { @damage.is_elsewhere = true }
  gone
}

// Saves what was read in place of the damaged text, so that the next visit has nothing to tell. The
// slot wouldn't, since its value hasn't changed.
fn set_aside(damaged: Str) {
  if Storage.set(:local, logbook_key, json.encode(@book)) {
    _ = Storage.set(:local, "{logbook_key}.unread", damaged)
  }
}

pub fn enter(wrench: Wrench) -> Bool {
  entries = copy spares.all
  is_best = @slot.change(it => {
    it.take_in(entries)
    it.enter(wrench)
  })

  spares.keep(wrench)
  is_best
}
