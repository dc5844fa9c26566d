// The show that follows a cut: which nuts it has, and its timing. It only acts out verdicts that
// are already settled.
import ./rules/compass { full_turn }
import ./rules/gloves { Slip }
import ./rules/grip { Play, Stops, Trial }
import ./rules/loops { Loop }
import ./rules/plane { Spot, nearest_int }
import ./rules/wrench { Wrench }

const cutting_seconds = 1.3
const clearing_seconds = 0.7
const seconds_per_nut = 1.8

// A nut's verdict is given this far through its turn in the show.
pub const verdict_at = 0.72

// The nuts to show, by their places in the job's list. `last` is the cut before this one.
pub fn lineup(wrench: Wrench, last: Wrench?) -> List<Size> {
  require last is none or (last?.job == wrench.job and last?.mode == wrench.mode)
  spec count = wrench.placed.size
  spec is_replay = every nut in 0..count { is_old_news(wrench, last, nut) }
  claim every nut in 0..count {
    result.has(nut) == (is_replay or not is_old_news(wrench, last, nut))
  }

  // They're the job's own nuts, in the list's order, and none comes twice.
  claim every nut in result { nut < count }
  claim every later in 0..result.size {
    every earlier in 0..later { result[earlier] < result[later] }
  }

  // The player never misses a nut that fails, that they moved, or that hadn't been gripped.
  claim every nut in 0..count {
    if not result.has(nut) {
      wrench.trials[nut].verdict == :gripped
        and last is some(before)
        and before.trials[nut].verdict == :gripped
        and before.placed[nut].pose == wrench.placed[nut].pose
    }
  }

  claim never panics

  all = List.filled_by(wrench.placed.size, nut => Size(nut))
  news = all.filter(nut => not passes_again(wrench, last, nut))
  if news.is_empty() { all } else { news }
}

spec fn is_old_news(wrench: Wrench, last: Wrench?, nut: Int) -> Bool {
  last is some(before)
    and before.placed[nut].pose == wrench.placed[nut].pose
    and every cut in [before, wrench] { cut.trials[nut].verdict == :gripped }
}

// Staying put isn't enough, since moving another nut can erase the wall that held this one.
fn passes_again(wrench: Wrench, last: Wrench?, nut: Size) -> Bool {
  before = last else return false
  before.placed[nut].pose == wrench.placed[nut].pose
    and before.trials[nut].verdict == :gripped
    and wrench.trials[nut].verdict == :gripped
}

// Each scene's number is its progress, from 0 to 1. `index` is the nut's place in the whole list.
pub type Scene = cutting(F64) | clearing(F64) | trying(index: Size, progress: F64) | over

pub fn scene_at(seconds: F64, shown: [Size]) -> Scene {
  if seconds < cutting_seconds { return :cutting(seconds / cutting_seconds) }
  since_cut = seconds - cutting_seconds
  if since_cut < clearing_seconds { return :clearing(since_cut / clearing_seconds) }

  nuts_tried = (since_cut - clearing_seconds) / seconds_per_nut
  done = nuts_tried.floor().to_int_clamped(0, shown.size)
  if done == shown.size { :over } else { :trying(shown[done], nuts_tried - F64(done)) }
}

// A nut that isn't shown has its verdict as soon as the hole is clear.
pub fn Scene.has_verdict(self, nut: Size, shown: [Size]) -> Bool {
  match self {
    :cutting(_) | :clearing(_) => false
    :trying(index, progress) =>
      not shown.has(nut) or nut < index or (nut == index and progress >= verdict_at)
    :over => true
  }
}

// `turn` is the nut's twist in the opening, in tenths of a degree. Once it has jammed, it drags the
// wrench round with it by `strain` degrees. If it slips, the wrench moves off it by `slide`.
pub data Motion { arrival: F64 = 1.0, turn: Int = 0, strain: F64 = 0.0, slide: Spot = Spot {} }

pub fn motion(trial: Trial, play: Play, progress: F64) -> Motion {
  arrival = eased(progress, 0.0, 0.14)
  stops = trial.stops else return Motion {
    arrival,
    turn: nearest_int(F64(2 * full_turn) * eased(progress, 0.14, 1.0)),
  }

  if trial.verdict is :slips(slip) {
    Motion { ..slipping(slip, stops, play, progress), arrival }
  } else {
    Motion { arrival, turn: back_and_forth(stops, progress), strain: tugs(progress) }
  }
}

// Once the show is over, a nut that slipped stays where that took it.
pub fn at_rest(trial: Trial, play: Play) -> Motion {
  if trial.verdict is :slips(_) { motion(trial, play, 1.0) } else { Motion {} }
}

// The nut jams and tugs the way that it slips. Then the wrench slides off, and it turns on.
fn slipping(slip: Slip, stops: Stops, play: Play, progress: F64) -> Motion {
  jam = if slip.way == :clockwise { stops.clockwise } else { stops.counterclockwise }
  travel =
    F64(jam.turn) * eased(progress, 0.14, 0.26) + F64(play - jam.turn) * eased(progress, 0.5, 0.7)
  Motion {
    turn: slip.way.sign() * nearest_int(travel),
    strain: F64(slip.way.sign()) * tugs(min(progress, 0.42)),
    slide: slip.shift.in_millimeters() * -eased(progress, 0.42, 0.6),
  }
}

fn back_and_forth(stops: Stops, progress: F64) -> Int {
  (ahead, behind) = (F64(stops.clockwise.turn), F64(stops.counterclockwise.turn))
  nearest_int(
    ahead * eased(progress, 0.14, 0.26)
      - (ahead + behind) * eased(progress, 0.42, 0.56)
      + behind * eased(progress, 0.72, 0.86)
  )
}

fn tugs(progress: F64) -> F64 {
  clockwise = eased(progress, 0.26, 0.33) - eased(progress, 0.33, 0.42)
  counterclockwise = eased(progress, 0.56, 0.63) - eased(progress, 0.63, 0.72)
  3.0 * (clockwise - counterclockwise)
}

// Goes smoothly from 0 to 1 as `progress` goes from `start` to `end`.
fn eased(progress: F64, start: F64, end: F64) -> F64 {
  t = ((progress - start) / (end - start)).clamp(0.0, 1.0)
  t * t * (3.0 - 2.0 * t)
}

// The part of the border that the torch has cut so far. The torch is at its end.
pub fn torch_trail(border: Loop, progress: F64) -> List<Spot> {
  spots = border.spots
  sides = List.filled_by(spots.size, i => spots[(i + 1) % spots.size] - spots[i])
  var left = progress * sides.sum(side => side.length()), trail: List<Spot> = [spots[0]]
  for i, side in sides {
    trail.push(spots[i] + side * min(left / side.length(), 1.0))
    left -= side.length()
    if left <= 0.0 { break }
  }

  trail
}
