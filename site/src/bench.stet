// The job on the bench, how its nuts are laid out, and the drag that's changing that.
import ./camera
import ./draft
import ./drag { Drag }
import ./gesture { Grab, Pointer }
import ./history { History, Way }
import ./pile
import ./rules/challenge { Challenge }
import ./rules/jobs { Job, Mode }
import ./rules/layout { Layout }
import ./rules/opening { Opening }
import ./rules/outline { Pose }
import ./saved

pub var job = saved.book.job()
pub var layout = draft.as_saved(@job)
pub var selected: Size = 1
pub var framing = camera.wide
var drag: Drag? = none
var history = History()

// The Gloves switch. It's only read from storage as the page opens, so it follows no other tab.
pub var mode = saved.last_mode

pub live challenge = Challenge(@job, @mode)
pub live opening = Opening(@layout.placed)
pub live current = @layout.placed[@selected]
pub live is_dragging = @drag is not none
pub live is_close_up = @framing != camera.wide
pub live can_undo = @history.can_undo()
pub live can_redo = @history.can_redo()

// What a cut requires, and what the views' indexes rely on.
tested claim @layout.placed.map(it => it.nut) == @job.nuts() and @layout.leeway == @job.leeway
tested claim @selected < @layout.placed.size

pub fn open(job: Job) {
  if job == @job { return }
  @job = job
  @selected = 1
  take_up_saved()
  draft.save(@job, @layout)
}

pub fn set_mode(mode: Mode) {
  @mode = mode
  pile.end_run()
  saved.keep_mode(mode)
}

// Puts the player's latest saved layout on the bench, with nothing to undo or redo.
pub fn take_up_saved() {
  @drag = none
  pile.end_run()
  @layout = draft.take_up(@job)
  @framing = camera.wide
  @history = History()
}

pub fn try_link(poses: [Pose]) {
  draft.leave_for_link()
  arrange(poses)
  @history = History()
}

// This is one step from the player's latest saved layout, whatever was done to the link's.
pub fn keep_link() {
  cancel_drag()
  @history = History()
  keep(draft.take_up(@job))
}

pub fn select(index: Size) {
  if @is_dragging { return }
  @selected = index
  pile.end_run()
}

pub fn toggle_close_up() {
  if @is_dragging { return }
  @framing = if @is_close_up { camera.wide } else { camera.close_on(@layout.placed) }
  pile.end_run()
}

// `grab` is none on bare metal. A second finger is ignored while the first is down.
pub fn press(pointer: Pointer, grab: Grab?) {
  if @drag is some(held) and held.landing.id != pointer.id { return }
  taken = grab else return pile.end_run()
  @drag = Drag { landing: pointer, grab: taken, before: @layout }
  @selected = pile.press(@layout.placed, @selected, pointer, taken)
}

pub fn drag_to(pointer: Pointer) {
  if edit @drag is some(held) and held.landing.id == pointer.id {
    if not pointer.is_still_at(held.landing) { held.has_moved = true }
    if not held.has_moved { return }
    @selected = held.grab.index
    held.follow(pointer.spot, edit @layout)
  }
}

pub fn release(pointer: Int) {
  if @drag?.landing.id != pointer { return }
  ended = @drag.take() else return
  if @layout != ended.before { keep(ended.before) }
  if not ended.has_moved {
    @selected = pile.click(@layout.placed, @selected, ended.landing)
  }
}

pub fn interrupt(pointer: Int) {
  if @drag?.landing.id == pointer { cancel_drag() }
}

// Puts back whatever is being dragged.
pub fn cancel_drag() {
  pile.end_run()
  if @drag.take() is some(ended) { @layout = ended.before }
}

// Moves the selected nut by some steps, and turns it by some degrees.
pub fn nudge(right: i8, down: i8, degrees: i8) {
  pile.end_run()
  before = copy @layout
  @layout.nudge(@selected, right, down, degrees)

  // During a drag, this is a part of the drag's own step.
  if not @is_dragging and @layout != before { keep(before, nudged: copy @selected) }
}

// Lays the nuts out as a step that can be undone.
pub fn arrange(poses: [Pose]) {
  cancel_drag()
  before = copy @layout
  @layout.arrange(poses)
  @framing = camera.wide
  keep(before)
}

pub fn start_over() { arrange(@job.first_layout().poses()) }

pub fn retrace(way: Way) {
  cancel_drag()
  if @history.retrace(way, edit @layout) { draft.save(@job, @layout) }
}

// Saves whatever has changed since `before`, as a move that can be undone.
fn keep(before: Layout, nudged: Size? = none) {
  @history.record(before, @layout, nudged: nudged)
  draft.save(@job, @layout)
}

// Takes up a layout that another tab has saved for this job. Undo would erase it, so that's
// cleared.
pub fn catch_up() {
  if draft.is_behind(@job) { take_up_saved() }
}
