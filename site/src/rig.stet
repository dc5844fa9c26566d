// The wrench that was last cut, and how far its test has been shown.
import ./bench
import ./draft
import ./rules/challenge { Challenge }
import ./rules/jobs { Job, Mode }
import ./rules/wrench { Stars, Wrench }
import ./saved
import ./show { Scene }

pub var last_cut: Wrench? = none

// This is none while the player is at the bench.
pub var scene: Scene? = none

// The nuts that the last cut's show has.
pub var shown = List<Size>()

pub var is_new_best = false
var stars_before_cut: Stars = 0

pub live is_open = @scene is not none
pub live is_playing = @is_open and @scene != :over
pub live can_cut = not @is_open and not bench.is_dragging and bench.opening.flaw() is none

// The link and the gauge come from the bench, and have to describe the wrench that's on show.
tested claim if @is_open {
  @last_cut is some(tested) and tested.job == bench.job and tested.placed == bench.layout.placed
}

// Verdicts are never shown under another job or the other mode's switch, nor compared with a cut
// that's made there.
tested claim if @last_cut is some(tested) { tested.job == bench.job and tested.mode == bench.mode }

// The show may be left at any moment, so the logbook has to have the wrench already, or a better
// one.
tested claim if @is_playing and @last_cut is some(tested) and tested.stars() > 0 {
  saved.book.best(tested.challenge()) is some(best) and best.area <= tested.opening.area()
}

pub fn cut() {
  if not @can_cut { return }
  made =
    wrench.cut(bench.job, bench.mode, bench.layout) else panic("an opening with no flaw can be cut")
  @stars_before_cut = saved.book.stars(bench.challenge)
  @is_new_best = saved.enter(made)
  @shown = show.lineup(made, @last_cut)
  @last_cut = made
  bench.act(:let_go)
  @scene = :cutting(0.0)
  if Window.matches_media("(prefers-reduced-motion: reduce)") { finish() }
}

// A job's new stars are held back during the show, or they'd give its ending away.
pub fn stars_to_show(job: Job) -> Stars {
  if @is_playing and job == bench.job {
    @stars_before_cut
  } else {
    saved.book.stars(Challenge(job, bench.mode))
  }
}

// The bench has to match the wrench that's on show, so it only catches up once that's put away.
task follow_other_tabs {
  run while not @is_open
  restart on saved.book

  if draft.is_behind(bench.job) { bench.act(:take_up_saved) }
}

task play {
  run while @is_playing

  var seconds = 0.0, last_frame = await Window.next_frame()
  loop {
    now = await Window.next_frame()

    // A hidden tab gets no frames, so a long gap counts as a short one.
    seconds += min(now - last_frame, 100.0) / 1000.0
    last_frame = now
    advance(show.scene_at(seconds, @shown))
  }
}

fn advance(next: Scene) {
  if next == :over { return finish() }
  if next is :trying(index, _) { bench.act(:select(index)) }
  @scene = next
}

// Ends the show, and turns to the first nut that wasn't gripped.
pub fn finish() {
  if not @is_playing { return }
  tested = @last_cut else return
  @scene = :over
  if tested.trials.find_where(trial => trial.verdict != :gripped) is some(i) {
    bench.act(:select(i))
  }
}

pub fn back_to_bench() {
  @scene = none
  Window.focus("board")
}

pub fn open_job(job: Job) {
  if job == bench.job { return }
  @last_cut = none
  @scene = none
  bench.act(:open(job))
}

pub fn switch_to(mode: Mode) {
  if mode == bench.mode { return }
  @last_cut = none
  @scene = none
  bench.act(:switch_to(mode))
}
