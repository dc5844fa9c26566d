// One best, apart from any logbook, as a spare is.
import json { Json }
import ./challenge { Challenge }
import ./opening { Area }
import ./outline { Pose }
import ./wrench { starred_area }

pub data Best { area: Area, poses: List<Pose> }
Best is Json

pub data Entry { challenge: Challenge, best: Best }

pub fn Entry.rivals(self, other: Entry) -> Bool { @challenge == other.challenge }

// This is as the opening check would leave it in a logbook.
pub fn Entry.rechecked(self) -> Entry? {
  Entry { ..self, best: try as_earned(@challenge, copy @best) }
}

// The best with the area that its layout has now, or none if that wouldn't earn a star.
pub fn as_earned(challenge: Challenge, best: Best?) -> Best? {
  poses = try best?.poses
  layout = try challenge.job.laid_out(poses)
  Best { area: try starred_area(challenge.job, challenge.mode, layout), poses }
}
