import random
import ./grip
import ./layout { step }
import ./outline { Placed, Pose }
import ./wrench

// The best layouts known, in tenths of a millimeter and degrees.
fn solution(job: Job) -> List<(Int, Int, Int)> {
  match job {
    :handrail => [(0, 0, 0), (-16, -22, 202)]
    :solar_array => [(0, 0, 0), (-8, 0, 210), (9, -20, 255)]
    :coolant_pump => [(0, 0, 0), (8, -6, 0), (7, -6, 0), (-2, 12, 144)]
    :airlock => [(8, 5, 211), (1, -5, 138), (-8, -6, 200)]
    :plumbing => [(0, 0, 0), (6, 2, 270), (-15, 11, 172), (2, 20, 271)]
    :antenna => [(0, 0, 0), (0, 26, 180), (7, 10, 16), (-5, 5, 247), (-17, 16, 333)]
    :gyroscope => [(6, 7, 337), (7, 0, 296), (7, -4, 246), (-2, -5, 51), (-5, -5, 36)]
    :everything => [
      (0, 0, 0), (3, -4, 228), (-5, 9, 233), (-2, -2, 5), (-13, 7, 141), (-11, 5, 157),
      (15, 4, 261),
    ]
  }
}

pub fn best_poses(job: Job) -> List<Pose> {
  solution(job).map(((x, y, degrees)) => Pose { x: x * 100, y: y * 100, degrees })
}

// Players who want three stars end up near the best layout, where the nuts barely clear each other.
pub fn tight_layout(job: Job, seed: u64) -> List<Placed> {
  var rng = random.new(seed), made = job.first_layout()
  for i, best in best_poses(job) {
    (x, y) = (best.x + (rng.below(7) - 3) * step, best.y + (rng.below(7) - 3) * step)
    made.put(i, x, y, best.degrees + rng.below(11) - 5)
  }

  made.placed
}

fn stars(job: Job, layout: Layout) -> Int { wrench.cut(job, layout)?.stars() else 0 }

test "every job can be done for three stars" {
  for job in Job.all {
    var solved = job.first_layout()
    solved.arrange(best_poses(job))
    expect solved.poses() == best_poses(job) and stars(job, solved) == 3
  }
}

test "in the best layout of every job, every nut bites both ways" {
  for job in Job.all {
    var solved = job.first_layout()
    solved.arrange(best_poses(job))
    for nut in solved.placed {
      bites = grip.bites(solved.placed, nut, job.play)
      expect bites.clockwise is not none and bites.counterclockwise is not none
    }
  }
}

test "no job is done well by leaving the nuts alone, or at all by stacking them in the middle" {
  set_time_limit(120s)
  for job in Job.all {
    expect stars(job, job.first_layout()) <= 1
    expect stars(job, Layout(job.nuts(), job.leeway)) == 0
  }
}

test "a job's nuts have different names, since that's how the page tells them apart" {
  for job in Job.all {
    expect Set.of(job.nuts().map(nut => nut.name)).size == job.nuts().size
  }
}
