// One best, apart from any logbook, as a spare is.
import json { Json }
import ./challenge { Challenge }
import ./opening { Area }
import ./outline { Pose }
import ./wrench { Wrench, starred_area }

pub data Best { area: Area, poses: List<Pose> }
Best is Json

pub data Entry { challenge: Challenge, best: Best }

// What a wrench is entered as, both in the logbook and among the spares. One that grips in gloves
// is a plain wrench too.
pub fn entries_for(wrench: Wrench) -> List<Entry> {
  if wrench.stars() == 0 { return [] }
  best = Best { area: wrench.opening.area(), poses: wrench.placed.map(it => it.pose) }
  plain = Entry { challenge: Challenge(wrench.job, :plain), best }
  if wrench.mode == :plain { return [plain] }
  [plain, Entry { challenge: wrench.challenge(), best }]
}

pub fn Entry.rivals(self, other: Entry) -> Bool { @challenge == other.challenge }

// This is as `Logbook.recheck` would leave it.
pub fn Entry.rechecked(self) -> Entry? {
  Entry { ..self, best: try as_earned(@challenge, copy @best) }
}

// The best with the area that its layout has now, or none if that wouldn't earn a star.
pub fn as_earned(challenge: Challenge, best: Best?) -> Best? {
  poses = try best?.poses
  layout = try challenge.job.laid_out(poses)
  Best { area: try starred_area(challenge.job, challenge.mode, layout), poses }
}
