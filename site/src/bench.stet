// The job on the bench, how its nuts are laid out, and the drag that's changing that.
import ./camera
import ./draft
import ./gesture { Grab, Pointer }
import ./history { History, Way }
import ./rules/challenge { Challenge }
import ./rules/jobs { Job, Mode }
import ./rules/layout { Layout }
import ./rules/opening { Opening }
import ./rules/outline { Pose }
import ./rules/plane { Spot }
import ./saved

// `pointer` is as it landed. Until it has moved, this is a click or a tap, which goes on to the
// next nut in the pile if `steps_on`.
data Drag { pointer: Pointer, grab: Grab, before: Layout, steps_on: Bool, has_moved: Bool = false }

pub var job = saved.book.job()
pub var layout = draft.as_saved(@job)
pub var selected: Size = 1
pub var framing = camera.wide
var drag: Drag? = none
var history = History()

// The Gloves switch. It's only read from storage as the page opens, so it follows no other tab.
pub var mode = saved.last_mode

// The last click or tap, unless something else has been done since.
var last_click: Pointer? = none

pub live challenge = Challenge(@job, @mode)
pub live opening = Opening(@layout.placed)
pub live current = @layout.placed[@selected]
pub live is_dragging = @drag is not none
pub live is_close_up = @framing != camera.wide
pub live can_undo = @history.can_undo()
pub live can_redo = @history.can_redo()

// What a cut requires, and what the views' indexes rely on.
tested claim @layout.placed.map(it => it.nut) == @job.nuts() and @layout.leeway == @job.leeway
tested claim @selected < @layout.placed.size

pub fn open(job: Job) {
  if job == @job { return }
  @job = job
  @selected = 1
  take_up_saved()
  draft.save(@job, @layout)
}

pub fn set_mode(mode: Mode) {
  @mode = mode
  forget_click()
  saved.keep_mode(mode)
}

// Puts the player's latest saved layout on the bench, with nothing to undo or redo.
pub fn take_up_saved() {
  @drag = none
  forget_click()
  @layout = draft.take_up(@job)
  @framing = camera.wide
  @history = History()
}

pub fn try_link(poses: [Pose]) {
  draft.leave_for_link()
  arrange(poses)
  @history = History()
}

// This is one step from the player's latest saved layout, whatever was done to the link's.
pub fn keep_link() {
  cancel_drag()
  @history = History()
  keep(draft.take_up(@job))
}

pub fn select(index: Size) {
  if @is_dragging { return }
  @selected = index
  forget_click()
}

pub fn forget_click() { @last_click = none }

pub fn toggle_close_up() {
  if @is_dragging { return }
  @framing = if @is_close_up { camera.wide } else { camera.close_on(@layout.placed) }
  forget_click()
}

// A second finger is ignored while the first is down.
pub fn press(pointer: Pointer, grab: Grab) {
  if @drag is some(drag) and drag.pointer.id != pointer.id { return }
  is_repeat = @last_click.take() is some(click) and gesture.repeats(@layout.placed, pointer, click)
  steps_on = is_repeat or (grab.index == @selected and grab.hold == :body)
  @drag = Drag { pointer, grab, before: @layout, steps_on }

  // A click that's repeated goes on from the selected nut, whichever one a drag would take.
  if not is_repeat { @selected = grab.index }
}

pub fn drag_to(pointer: Pointer) {
  if edit @drag is some(drag) and drag.pointer.id == pointer.id {
    grab = copy drag.grab
    if not pointer.is_still_at(drag.pointer) { drag.has_moved = true }
    if drag.has_moved { follow(grab, pointer.spot) }
  }
}

fn follow(grab: Grab, spot: Spot) {
  @selected = grab.index
  (start, now, shift) = (grab.pose, copy @current.pose, grab.shift(spot))
  match grab.hold {
    :body => @layout.put(grab.index, start.x + shift.0, start.y + shift.1, now.degrees)
    :knob => @layout.put(grab.index, now.x, now.y, start.degrees + grab.swing(spot))
  }
}

pub fn release(pointer: Int) {
  if @drag?.pointer.id != pointer { return }
  ended = @drag.take() else return
  if @layout != ended.before { keep(ended.before) }
  if ended.has_moved { return }
  if ended.steps_on {
    @selected = gesture.next_in_pile(@layout.placed, @selected, ended.grab.from)
  }

  @last_click = ended.pointer
}

pub fn interrupt(pointer: Int) {
  if @drag?.pointer.id == pointer { cancel_drag() }
}

// Puts back whatever is being dragged.
pub fn cancel_drag() {
  forget_click()
  if @drag.take() is some(ended) { @layout = ended.before }
}

// Moves the selected nut by some steps, and turns it by some degrees.
pub fn nudge(right: i8, down: i8, degrees: i8) {
  forget_click()
  before = copy @layout
  @layout.nudge(@selected, right, down, degrees)

  // During a drag, this is a part of the drag's own step.
  if not @is_dragging and @layout != before { keep(before, nudged: copy @selected) }
}

// Lays the nuts out as a step that can be undone.
pub fn arrange(poses: [Pose]) {
  cancel_drag()
  before = copy @layout
  @layout.arrange(poses)
  @framing = camera.wide
  keep(before)
}

pub fn start_over() { arrange(@job.first_layout().poses()) }

pub fn retrace(way: Way) {
  cancel_drag()
  if @history.retrace(way, edit @layout) { draft.save(@job, @layout) }
}

// Saves whatever has changed since `before`, as a move that can be undone.
fn keep(before: Layout, nudged: Size? = none) {
  @history.record(before, @layout, nudged: nudged)
  draft.save(@job, @layout)
}

// Takes up a layout that another tab has saved for this job. Undo would erase it, so that's
// cleared.
pub fn catch_up() {
  if draft.is_behind(@job) { take_up_saved() }
}
