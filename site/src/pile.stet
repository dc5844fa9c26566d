// Clicking one spot again and again goes down through the pile of nuts that cover it. A tap counts
// as a click.
import ./gesture { Grab, Pointer, nuts_at }
import ./rules/outline { Placed }
import ./rules/plane { Spot }

// This is none unless a run of clicks is going on.
var last_click: Pointer? = none

// Whether the latest press will go on to the next nut, if it ends as a click.
var goes_on = false

pub fn end_run() { @last_click = none }

// Returns the nut to select as the pointer lands. A click that's repeated goes on from the selected
// nut, whichever one a drag would take.
pub fn press(placed: [Placed], selected: Size, pointer: Pointer, grab: Grab) -> Size {
  is_repeat = @last_click.take() is some(last) and repeats(placed, pointer, last)
  @goes_on = is_repeat or (grab.index == selected and grab.hold == :body)
  if is_repeat { selected } else { grab.index }
}

// Returns the nut to select once the pointer has lifted without dragging.
pub fn click(placed: [Placed], selected: Size, pointer: Pointer) -> Size {
  @last_click = pointer
  if @goes_on { next_nut(placed, selected, pointer.spot) } else { selected }
}

// Whether a press is at the same spot as the last click, and over the same nuts.
fn repeats(placed: [Placed], pointer: Pointer, last: Pointer) -> Bool {
  pointer.is_still_at(last) and nuts_at(placed, pointer.spot) == nuts_at(placed, last.spot)
}

// From a nut that isn't in the pile, which was clicked by its knob, this starts at the top.
fn next_nut(placed: [Placed], index: Size, spot: Spot) -> Size {
  found = nuts_at(placed, spot)
  at = found.find(index) else return found.first() else index
  found[(at + 1) % found.size]
}
