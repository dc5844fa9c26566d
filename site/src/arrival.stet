// Checks the logbook as the page opens, and tells the player of anything that they've lost.
import widgets/toasts
import ./saved
import ./words

task tell_of_damage {
  restart on saved.damage, saved.is_afresh

  if saved.is_afresh {
    return tell("Your saved progress couldn't be read, so you're starting afresh.")
  }

  if words.lost_layouts(saved.damage.layouts) is some(text) { tell(text) }
  if saved.damage.is_elsewhere {
    tell("Some of what was saved couldn't be read, but the rest was kept.")
  }
}

pub fn check_logbook() {
  if words.lost_bests(saved.recheck()) is some(text) { tell(text) }
}

// The player may not be told again, so this stays until it's dismissed.
fn tell(text: Str) { toasts.show(text, kind: :warning, duration: 0s) }
