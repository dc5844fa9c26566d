// The job on the bench, how its nuts are laid out, and the drag that's changing that.
import ./gesture { Grab }
import ./rules/jobs { Job }
import ./rules/layout { Layout }
import ./rules/opening { Opening }
import ./rules/plane { Spot }

// A press that goes no further than this, in millimeters, is a click.
const click_slop = 0.25

data Drag { pointer: Int, grab: Grab, before: Layout, was_selected: Bool, has_moved: Bool = false }

pub var job = Job.handrail
pub var layout = @job.first_layout()
pub var selected: Size = 1
var drag: Drag? = none

pub live opening = Opening(@layout.placed)
pub live current = @layout.placed[@selected]
pub live is_dragging = @drag is not none

pub fn open(job: Job) {
  if job == @job { return }
  @drag = none
  @job = job
  @layout = job.first_layout()
  @selected = 1
}

pub fn select(index: Size) {
  if not @is_dragging { @selected = index }
}

// A second finger is ignored while the first is down.
pub fn press(pointer: Int, grab: Grab) {
  if @drag is some(drag) and drag.pointer != pointer { return }
  @drag = Drag { pointer, grab, before: @layout, was_selected: grab.index == @selected }
  @selected = grab.index
}

pub fn drag_to(pointer: Int, spot: Spot) {
  if edit @drag is some(drag) and drag.pointer == pointer {
    grab = copy drag.grab
    if (spot - grab.from).length() > click_slop { drag.has_moved = true }
    if drag.has_moved { follow(grab, spot) }
  }
}

fn follow(grab: Grab, spot: Spot) {
  (start, now, shift) = (grab.pose, copy @current.pose, grab.shift(spot))
  match grab.hold {
    :body => @layout.put(grab.index, start.x + shift.x, start.y + shift.y, now.degrees)
    :knob => @layout.put(grab.index, now.x, now.y, start.degrees + grab.swing(spot))
  }
}

pub fn release(pointer: Int) {
  if @drag?.pointer != pointer { return }
  ended = @drag.take() else return
  if ended.was_selected and not ended.has_moved and ended.grab.hold == :body {
    @selected = gesture.next_in_pile(@layout.placed, @selected, ended.grab.from)
  }
}

// Puts back whatever is being dragged.
pub fn cancel_drag() {
  if @drag.take() is some(ended) { @layout = ended.before }
}
