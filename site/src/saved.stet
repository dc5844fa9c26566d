// The logbook and the Gloves switch, in the browser's storage.
import storage
import ./rules/jobs { Job, Mode }
import ./rules/logbook { Logbook, Lost }
import ./rules/outline { Pose }
import ./rules/wrench { Wrench }

live slot = storage.slot("one-wrench", Logbook(), from_text: logbook.read)
live gloves = storage.slot("one-wrench-gloves", false)

pub live book = @slot.value
pub live is_unreadable = @slot.is_unreadable

// This is as the switch was last set, in any tab.
pub live last_mode = if @gloves.value { Mode.gloved } else { Mode.plain }

// A tab that the browser has put to sleep doesn't hear what the others save.
task read_on_waking {
  loop {
    await Window.wait_for(["visibilitychange", "pageshow"])
    if not @slot.has_failed { @slot.read_again() }
  }
}

pub fn keep_draft(job: Job, poses: [Pose]) { @slot.change(it => it.keep_draft(job, poses)) }

pub fn keep_mode(mode: Mode) { @gloves.set(mode == :gloved) }

// Where there's no logbook to check, this doesn't start one.
pub fn recheck() -> Lost {
  if @slot.found is none { Lost {} } else { @slot.change(it => it.recheck()) }
}

pub fn enter(wrench: Wrench) -> Bool { @slot.change(it => it.enter(wrench)) }
