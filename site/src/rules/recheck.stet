// The check that a logbook gets as the page opens, since what's saved may have been edited, or cut
// under an older test. It's the only thing that can make a best worse.
part of logbook

// Makes each best count for just what its layout earns now, by its own test. Returns the challenges
// whose bests were removed.
pub fn Logbook.recheck(edit self) -> List<Challenge> {
  claim every it: Challenge { as_earned(it, (old self).best(it)) returns _ }
  claim every it: Challenge { @best(it) == as_earned(it, (old self).best(it)) }
  claim every it: Challenge {
    result.has(it) == ((old self).best(it) is not none and @best(it) is none)
  }

  claim identical(self, Logbook { ..old self, bests: @bests })
  claim never panics
  claim terminates

  (before, all) = (copy self, Challenge.all())
  for i, challenge in all {
    invariant every it in all[..i] { as_earned(it, before.best(it)) returns _ }
    invariant every it in all[..i] { @best(it) == as_earned(it, before.best(it)) }

    if as_earned(challenge, before.best(challenge)) is some(best) {
      @bests[challenge.name()] = best
    } else {
      _ = @bests.swap_remove(challenge.name())
    }
  }

  all.filter(it => before.best(it) is not none and @best(it) is none)
}

// No star or area is left that its layout wouldn't earn if it were cut.
pub fn leaves_only_what_is_earned(take book: Logbook, challenge: Challenge) -> Bool {
  claim result

  _ = book.recheck()
  best = book.best(challenge) else return book.stars(challenge) == 0
  layout = challenge.job.laid_out(best.poses) else return false
  made = wrench.cut(challenge.job, challenge.mode, layout) else return false
  best.area == made.opening.area() and book.stars(challenge) == made.stars()
}

// A best whose layout earns a star is never lost, and has that layout's own area and stars,
// whatever area was saved with it.
pub fn keeps_an_honest_best(take book: Logbook, challenge: Challenge, layout: Layout) -> Bool {
  require challenge.job.is_its_layout(layout) and book.best(challenge)?.poses == layout.poses()
  claim result

  made = wrench.cut(challenge.job, challenge.mode, layout) else return true
  if made.stars() == 0 { return true }
  lost = book.recheck()
  book.best(challenge) == Best { area: made.opening.area(), poses: layout.poses() }
    and book.stars(challenge) == made.stars()
    and not lost.has(challenge)
}
