import random
import ./grip
import ./layout { step }
import ./outline { Placed, Pose }
import ./wrench

// The best layouts known, in tenths of a millimeter and degrees.
fn solution(job: Job) -> List<(Int, Int, Int)> {
  match job {
    :handrail => [(0, 0, 0), (-16, -22, 202)]
    :solar_array => [(0, 0, 0), (-8, 0, 210), (9, -20, 255)]
    :coolant_pump => [(0, 0, 0), (8, -6, 0), (7, -6, 0), (-2, 12, 144)]
    :airlock => [(8, 5, 211), (1, -5, 138), (-8, -6, 200)]
    :plumbing => [(0, 0, 0), (6, 2, 270), (-15, 11, 172), (2, 20, 271)]
    :antenna => [(0, 0, 0), (0, 26, 180), (7, 10, 16), (-5, 5, 247), (-17, 16, 333)]
    :gyroscope => [(6, 7, 337), (7, 0, 296), (7, -4, 246), (-2, -5, 51), (-5, -5, 36)]
    :everything => [
      (0, 0, 0), (3, -4, 228), (-5, 9, 233), (-2, -2, 5), (-13, 7, 141), (-11, 5, 157),
      (15, 4, 261),
    ]
  }
}

fn gloved_solution(job: Job) -> List<(Int, Int, Int)> {
  match job {
    :handrail => [(0, 0, 342), (25, -25, 0)]
    :solar_array => [(0, 0, 29), (-5, -8, 119), (-8, -40, 240)]
    :coolant_pump => [(0, 0, 235), (5, -7, 325), (4, -6, 322), (29, -24, 189)]
    :airlock => [(4, -9, 346), (5, 3, 344), (-6, 8, 10)]
    :plumbing => [(0, 0, 37), (5, 12, 277), (-16, -12, 217), (13, 32, 70)]
    :antenna => [(0, 0, 134), (26, -7, 74), (9, -8, 269), (5, 1, 37), (13, -47, 327)]
    :gyroscope => [(-7, 7, 117), (0, 8, 196), (4, 6, 326), (4, -5, 60), (4, -9, 177)]
    :everything => [
      (0, 0, 176), (13, -4, 216), (-3, 7, 209), (-5, 8, 274), (5, 9, 179), (12, -18, 297),
      (-4, 61, 350),
    ]
  }
}

pub fn best_poses(job: Job, mode: Mode = :plain) -> List<Pose> {
  places = if mode == :plain { solution(job) } else { gloved_solution(job) }
  places.map(((x, y, degrees)) => Pose { x: x * 100, y: y * 100, degrees })
}

// Players who want three stars end up near the best layout, where the nuts barely clear each other.
pub fn tight_layout(job: Job, seed: u64, mode: Mode = :plain) -> List<Placed> {
  var rng = random.new(seed), made = job.first_layout()
  for i, best in best_poses(job, mode: mode) {
    (x, y) = (best.x + (rng.below(7) - 3) * step, best.y + (rng.below(7) - 3) * step)
    made.put(i, x, y, best.degrees + rng.below(11) - 5)
  }

  made.placed
}

fn stars(job: Job, layout: Layout) -> Int { wrench.cut(job, :plain, layout)?.stars() else 0 }

test "every job can be done for three stars" {
  for job in Job.all {
    var solved = job.first_layout()
    solved.arrange(best_poses(job))
    expect solved.poses() == best_poses(job) and stars(job, solved) == 3
  }
}

test "every job can be done in gloves for three stars" {
  for (job, area, plain_stars) in [
    (Job.handrail, 2633, 2), (:solar_array, 2404, 2), (:coolant_pump, 2722, 3), (:airlock, 2577, 3),
    (:plumbing, 3246, 1), (:antenna, 2561, 3), (:gyroscope, 3349, 3), (:everything, 3535, 3),
  ] {
    solved = job.laid_out(best_poses(job, mode: :gloved)) else panic("each nut has room")
    made = wrench.cut(job, :gloved, solved) else panic("it's one hole")
    expect made.stars() == 3 and made.opening.area() == area and stars(job, solved) == plain_stars
  }
}

test "in the best layout of every job, every nut bites both ways" {
  for job in Job.all {
    var solved = job.first_layout()
    solved.arrange(best_poses(job))
    for nut in solved.placed {
      bites = grip.bites(solved.placed, nut, job.play)
      expect bites.clockwise is not none and bites.counterclockwise is not none
    }
  }
}

test "no job is done well by leaving the nuts alone, or at all by stacking them in the middle" {
  set_time_limit(120s)
  for job in Job.all {
    expect stars(job, job.first_layout()) <= 1
    expect stars(job, Layout(job.nuts(), job.leeway)) == 0
  }
}

test "a job's nuts have different names, since that's how the page tells them apart" {
  for job in Job.all {
    expect Set.of(job.nuts().map(nut => nut.name)).size == job.nuts().size
  }
}
