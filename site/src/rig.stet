// The wrench that was last cut, and whether it's in the test rig or the player is back at the
// bench.
import ./bench
import ./rules/jobs { Job }
import ./rules/wrench { Wrench }

pub var last_cut: Wrench? = none
pub var is_open = false

pub live can_cut = not @is_open and not bench.is_dragging and bench.opening.flaw() is none

pub fn cut() {
  if not @can_cut { return }
  @last_cut = wrench.cut(bench.job, bench.layout)
  @is_open = true
  show_first_failure()
}

fn show_first_failure() {
  trials = @last_cut?.trials else return
  if trials.find_where(trial => trial.verdict != :gripped) is some(index) { bench.select(index) }
}

pub fn back_to_bench() {
  @is_open = false
  Window.focus("board")
}

pub fn open_job(job: Job) {
  if job == bench.job { return }
  @last_cut = none
  @is_open = false
  bench.open(job)
}
