// How the page words its figures and findings.
import ./rules/challenge { Challenge }
import ./rules/gloves { Slip }
import ./rules/grip { Trial, Verdict }
import ./rules/jobs { Job, Mode }
import ./rules/logbook { Logbook }
import ./rules/opening { Area, Flaw }
import ./rules/outline { Nut, Pose }
import ./rules/wrench { Wrench }

pub fn area(tenths: Area) -> Text { "{decimal(tenths)} mm²" }

pub fn angle(tenths: Int) -> Text { "{decimal(tenths)}°" }

pub fn pose(it: Pose) -> Text {
  "{decimal(it.x / 100)}, {decimal(it.y / 100)} mm · {it.degrees}°"
}

// A whole number is written without its point.
pub fn round_figure(tenths: Int) -> Text {
  if tenths % 10 == 0 { "{tenths / 10}" } else { decimal(tenths) }
}

fn decimal(tenths: Int) -> Text { (F64(tenths) / 10.0).to_fixed(1) }

// A gloved star has its own shape as well as its own color.
pub table star_sign(mode: Mode) -> Str {
  :plain  => "★"
  :gloved => "✦"
}

// A star that isn't earned is hollow, since the player may have replaced the page's colors.
pub table hollow_star_sign(mode: Mode) -> Str {
  :plain  => "☆"
  :gloved => "✧"
}

table star(mode: Mode) -> Str {
  :plain  => "star"
  :gloved => "gloved star"
}

pub fn stars(count: Int, mode: Mode) -> Text { count.with_noun(star(mode), "{star(mode)}s") }

pub fn best(size: Area, mode: Mode) -> Text {
  "Your {if mode == :gloved { "gloved best" } else { "best" }} is {area(size)}."
}

pub fn flaw(found: Flaw) -> Text {
  match found {
    :separate_holes(count) => "That's {count} separate holes. Overlap the outlines to make one."
    :islands(1) => "The ringed island of metal would float away. Close it up, or open a way to it."
    :islands(count) => "The {count} ringed islands of metal would float away. Close them up."
    :gap => "The border of this opening doesn't join up, so it can't be cut. Nudge a nut."
  }
}

pub table verdict(it: Verdict) -> Str {
  :gripped  => "Gripped"
  :loose    => "Too loose"
  :spins    => "Spins free"
  :slips(_) => "Slips"
}

pub fn finding(nut: Nut, trial: Trial, job: Job) -> Text {
  if trial.verdict is :slips(slip) {
    return "{nut.name}: slips {how(slip)}, and the wobble is {round_figure(job.wobble)} mm."
  }

  stops = trial.stops else return "{nut.name}: a full turn without meeting metal."
  "{nut.name}: meets metal after {angle(stops.clockwise.turn)} clockwise"
    + " and {angle(stops.counterclockwise.turn)} counterclockwise, with {round_figure(job.play)}° allowed."
}

pub fn forecast(nut: Nut, foretold: Verdict) -> Text {
  :slips(slip) = foretold else return "{nut.name} wouldn't slip."
  "{nut.name} would slip {how(slip)}."
}

fn how(slip: Slip) -> Text {
  "{slip.way.name} with {slip.shift.in_millimeters().length().to_fixed(2)} mm"
}

pub fn headline(wrench: Wrench) -> Text {
  gripped = wrench.trials.count(trial => trial.verdict == :gripped)
  if wrench.stars() > 0 {
    "Cleared to go outside"
  } else {
    "It grips {gripped} of {wrench.trials.size}"
  }
}

pub fn advice(wrench: Wrench) -> Text {
  (size, marks) = (wrench.opening.area(), jobs.marks(wrench.job, wrench.mode))
  match wrench.stars() {
    0 if wrench.mode == :gloved =>
      "One wall won't hold a nut in gloves. Wedge it, or let its corners stick well out."
    0 =>
      "If a nut spins or is too loose, tuck it against a wall, or let one of its corners stick out."
    1 => "It grips every nut. Trim {area(size - marks.good)} for a second {star(wrench.mode)}."
    2 => "It grips every nut. Trim {area(size - marks.par)} for a third {star(wrench.mode)}."
    else => "It grips every nut, with hardly any room to spare."
  }
}

// This is none until every job has been done.
pub fn farewell(book: Logbook, mode: Mode) -> Text? {
  earned = Job.all.map(job => Int(book.stars(Challenge(job, mode))))
  if earned.has(0) { return none }
  "The whole station is repaired, with {earned.sum()} of {stars(3 * earned.size, mode)}."
}

// The gloved ones come first, since a list that ended with "in gloves" would seem to say that of
// them all.
pub fn lost_bests(lost: [Challenge]) -> Text? {
  loss(
    "best",
    lost.sorted_by(it => it.mode == :plain).map(title),
    of_one: "no longer passes the test, so it was removed",
    of_several: "no longer pass the test, so they were removed",
  )
}

fn title(challenge: Challenge) -> Text {
  "{challenge.job.title}{if challenge.mode == :gloved { " in gloves" } else { "" }}"
}

pub fn lost_layouts(lost: [Job]) -> Text? {
  loss(
    "saved layout",
    lost.map(job => Text(job.title)),
    of_one: "couldn't be read, so it was reset",
    of_several: "couldn't be read, so they were reset",
  )
}

// Says what became of something of each job's. This is none if there are no jobs.
fn loss(thing: Str, take titles: List<Text>, of_one: Str, of_several: Str) -> Text? {
  last = try titles.pop()
  if titles.is_empty() { return "Your {thing} for {last} {of_one}." }
  "Your {thing}s for {titles.join(", ")} and {last} {of_several}."
}
