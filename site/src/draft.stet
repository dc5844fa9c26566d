// Whose layout is on the bench. The player's own is saved at every move, as its job's draft, and
// follows other tabs. A link's is kept apart, and does neither.
import ./rules/jobs { Job }
import ./rules/layout { Layout }
import ./saved

pub var is_from_link = false

// The open job's saved poses, as this tab last read or wrote them.
var known = as_saved(saved.book.job()).poses()

pub fn as_saved(job: Job) -> Layout {
  var left = job.first_layout()
  left.arrange(saved.book.draft(job))
  left
}

// Leaves any link, and returns the player's latest saved layout.
pub fn take_up(job: Job) -> Layout {
  @is_from_link = false
  @known = saved.book.draft(job)
  as_saved(job)
}

pub fn leave_for_link() { @is_from_link = true }

pub fn save(job: Job, layout: Layout) {
  if @is_from_link { return }
  @known = layout.poses()
  saved.keep_draft(job, layout.poses())
}

// Whether another tab has saved a layout that this one should take up.
pub fn is_behind(job: Job) -> Bool {
  latest = saved.book.draft(job)
  not @is_from_link and not latest.is_empty() and latest != @known
}
