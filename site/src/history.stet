// The steps that Undo and Redo go through. A run of nudges to one nut is a single step.
import extra/undo
import ./rules/layout { Layout }

pub type Way = back | forward

// `nudged` is the nut whose run is going on.
pub type History { steps: undo.History<Layout>, nudged: Size? = none }

pub fn History.new() -> History { History { steps: undo.History<Layout>.new() } }

pub fn History.can_undo(self) -> Bool { @steps.can_undo() }
pub fn History.can_redo(self) -> Bool { @steps.can_redo() }

// Notes a move, which may be a nudge to one nut. Any other ends the run, even if it changed
// nothing.
pub fn History.record(edit self, before: Layout, after: Layout, nudged: Size? = none) {
  is_in_run = nudged is not none and nudged == @nudged
  if not is_in_run and before != after { @steps.record(before) }
  @nudged = nudged
}

// Takes the layout one step back or forward, which ends the run. Returns false if there's no step.
pub fn History.retrace(edit self, way: Way, edit layout: Layout) -> Bool {
  has_moved = if way == :back { @steps.undo(edit layout) } else { @steps.redo(edit layout) }
  if has_moved { @nudged = none }
  has_moved
}
