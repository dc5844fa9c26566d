// What's on the bench. It's changed by `act`, and by a pointer that presses the blank.
import ./camera
import ./draft
import ./drag { Drag }
import ./gesture { Grab, Pointer }
import ./history { History, Way }
import ./pile
import ./rules/challenge { Challenge }
import ./rules/jobs { Job, Mode }
import ./rules/layout { Layout }
import ./rules/opening { Opening }
import ./rules/outline { Pose }
import ./saved

pub var job = saved.book.job()
pub var layout = draft.as_saved(@job)
pub var selected: Size = 1
pub var framing = camera.wide
var drag: Drag? = none
var history = History()

// The Gloves switch. It's only read from storage as the page opens, so it follows no other tab.
pub var mode = saved.last_mode

pub live challenge = Challenge(@job, @mode)
pub live opening = Opening(@layout.placed)
pub live current = @layout.placed[@selected]
pub live is_dragging = @drag is not none
pub live is_close_up = @framing != camera.wide
pub live can_undo = @history.can_undo()
pub live can_redo = @history.can_redo()

// What a cut requires, and what the views' indexes rely on.
tested claim @layout.placed.map(it => it.nut) == @job.nuts() and @layout.leeway == @job.leeway
tested claim @selected < @layout.placed.size

pub type Action =
  | open(Job)
  | switch_to(Mode)
  | select(nut: Size)
  | zoom
  | nudge(right: i8, down: i8, degrees: i8)  // The selected nut, by steps and degrees.
  | arrange(poses: List<Pose>)
  | spread_out
  | retrace(Way)
  | try_link(poses: List<Pose>)
  | keep_link
  | take_up_saved
  | let_go  // Only ends a drag or a run of clicks.

type DuringDrag = is_ignored | goes_ahead | cancels_it

table during_drag(action: Action) -> DuringDrag {
  :select(_) or :zoom              => :is_ignored
  :nudge(_, _, _) or :switch_to(_) => :goes_ahead
  else                             => :cancels_it
}

// Every action ends a run of clicks, even one that changes nothing.
pub fn act(action: Action) {
  pile.end_run()
  match during_drag(action) {
    :is_ignored => if @is_dragging { return }
    :goes_ahead => {}
    :cancels_it => cancel_drag()
  }

  match action {
    :open(job) => open(job)
    :switch_to(mode) => switch_to(mode)
    :select(nut) => @selected = nut
    :zoom => @framing = if @is_close_up { camera.wide } else { camera.close_on(@layout.placed) }
    :nudge(right, down, degrees) => nudge(right, down, degrees)
    :arrange(poses) => arrange(poses)
    :spread_out => arrange(@job.first_layout().poses())
    :retrace(way) => if @history.retrace(way, edit @layout) { draft.save(@job, @layout) }
    :try_link(poses) => try_link(poses)
    :keep_link => keep_link()
    :take_up_saved => take_up_saved()
    :let_go => {}
  }
}

fn open(job: Job) {
  @job = job
  @selected = 1
  take_up_saved()
  draft.save(@job, @layout)
}

fn switch_to(mode: Mode) {
  @mode = mode
  saved.keep_mode(mode)
}

fn nudge(right: i8, down: i8, degrees: i8) {
  before = copy @layout
  @layout.nudge(@selected, right, down, degrees)

  // During a drag, this is a part of the drag's own step.
  if not @is_dragging and @layout != before { keep(before, nudged: copy @selected) }
}

fn arrange(poses: [Pose]) {
  before = copy @layout
  @layout.arrange(poses)
  @framing = camera.wide
  keep(before)
}

fn try_link(poses: [Pose]) {
  draft.leave_for_link()
  arrange(poses)
  @history = History()
}

// This is one step from the player's latest saved layout, whatever was done to the link's.
fn keep_link() {
  @history = History()
  keep(draft.take_up(@job))
}

// Puts the player's latest saved layout on the bench. Undo is cleared, since it could erase what
// another tab has saved.
fn take_up_saved() {
  @layout = draft.take_up(@job)
  @framing = camera.wide
  @history = History()
}

// Saves whatever has changed since `before`, as a move that can be undone.
fn keep(before: Layout, nudged: Size? = none) {
  @history.record(before, @layout, nudged: nudged)
  draft.save(@job, @layout)
}

// `grab` is none on bare metal. A second finger is ignored while the first is down.
pub fn press(pointer: Pointer, grab: Grab?) {
  if @drag is some(held) and held.landing.id != pointer.id { return }
  taken = grab else return pile.end_run()
  @drag = Drag { landing: pointer, grab: taken, before: @layout }
  @selected = pile.press(@layout.placed, @selected, pointer, taken)
}

pub fn drag_to(pointer: Pointer) {
  if edit @drag is some(held) and held.landing.id == pointer.id {
    if not pointer.is_still_at(held.landing) { held.has_moved = true }
    if not held.has_moved { return }
    @selected = held.grab.index
    held.follow(pointer.spot, edit @layout)
  }
}

pub fn release(pointer: Int) {
  if @drag?.landing.id != pointer { return }
  ended = @drag.take() else return
  if @layout != ended.before { keep(ended.before) }
  if not ended.has_moved {
    @selected = pile.click(@layout.placed, @selected, ended.landing)
  }
}

pub fn interrupt(pointer: Int) {
  if @drag?.landing.id == pointer { cancel_drag() }
}

// Puts back whatever is being dragged.
fn cancel_drag() {
  if @drag.take() is some(ended) { @layout = ended.before }
}
