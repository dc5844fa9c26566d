// Checks the logbook as the page opens, and tells the player of anything that they've lost.
import widgets/toasts
import ./saved
import ./words

task tell_if_unreadable {
  run while saved.is_unreadable

  tell("Your saved progress couldn't be read, so you're starting afresh.")
}

pub fn check_logbook() {
  if words.lost_bests(saved.recheck()) is some(text) { tell(text) }
}

// The player may not be told again, so this stays until it's dismissed.
fn tell(text: Str) { toasts.show(text, kind: :warning, duration: 0s) }
