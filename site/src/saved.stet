// The logbook and the Gloves switch, in the browser's storage.
import storage
import ./rules/jobs { Job, Mode }
import ./rules/logbook { Entry, Logbook, Lost }
import ./rules/outline { Pose }
import ./rules/wrench { Wrench }
import ./spares

live slot = storage.slot("one-wrench", Logbook(), from_text: logbook.read)
live gloves = storage.slot("one-wrench-gloves", false)

// The bests that the opening check removed or measured again, as they had been saved.
var overruled = List<Entry>()

pub live book = with_spares(@slot.value, spares.all)
pub live is_unreadable = @slot.is_unreadable

// This is as the switch was last set, in any tab.
pub live last_mode = if @gloves.value { Mode.gloved } else { Mode.plain }

// A tab that the browser has put to sleep doesn't hear what the others save.
task read_on_waking {
  loop {
    await Window.wait_for(["visibilitychange", "pageshow"])
    if not @slot.has_failed { @slot.read_again() }
    spares.read_again()
  }
}

// A tab that hadn't heard of the check may save them again.
task overrule_again {
  run while @overruled.any(it => @slot.value.has(it))

  _ = @slot.change(it => it.recheck())
}

fn with_spares(take book: Logbook, entries: [Entry]) -> Logbook {
  book.take_in(entries)
  book
}

pub fn keep_draft(job: Job, poses: [Pose]) { @slot.change(it => it.keep_draft(job, poses)) }

pub fn keep_mode(mode: Mode) { @gloves.set(mode == :gloved) }

// Where there's no logbook to check, this doesn't start one.
pub fn recheck() -> Lost {
  before = @slot.value.entries()
  lost = if @slot.found is none { Lost {} } else { @slot.change(it => it.recheck()) }
  @overruled = before.filter(it => not @slot.value.has(it))

  // The spares come second, or a false best could keep an honest one out.
  spares.gather(@slot.value.entries())
  entries = copy spares.all
  if @book != @slot.value { @slot.change(it => it.take_in(entries)) }
  lost
}

pub fn enter(wrench: Wrench) -> Bool {
  entries = copy spares.all
  is_best = @slot.change(it => {
    it.take_in(entries)
    it.enter(wrench)
  })

  spares.keep(wrench)
  is_best
}
