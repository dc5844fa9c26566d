import ./layouts { three_star_handrail }
import ./links
import ./rules/gloves { Shift }
import ./rules/grip { Jam, Way }

fn cut_from(link: Str) -> Wrench {
  shared = links.read(link) else panic("it's a link")
  layout = shared.job.laid_out(shared.poses) else panic("each nut has room")
  wrench.cut(shared.job, shared.mode, layout) else panic("it's one hole")
}

fn handrail_lineup(last: Str, now: Str) -> List<Size> {
  lineup(cut_from("handrail_{now}"), cut_from("handrail_{last}"))
}

test "with no last cut, every nut is shown" {
  expect lineup(cut_from(three_star_handrail), none) == [0, 1]
}

test "a gripped nut is passed over unless its center or its angle has changed" {
  for square in ["1.30.0", "0.31.0", "0.30.1", "0.30.90"] {
    expect handrail_lineup("0.0.0_0.30.0", "0.0.0_{square}") == [1]
  }

  expect handrail_lineup("0.0.0_0.30.0", "1.0.0_0.30.0") == [0]
}

test "a nut that wasn't gripped is shown, though it hasn't moved and whatever it does now" {
  expect handrail_lineup("0.0.0_0.0.0", "0.0.0_0.0.0") == [1]
  expect handrail_lineup("0.10.0_0.30.0", "0.0.0_0.30.0") == [0, 1]
  expect handrail_lineup("0.0.0_0.43.0_gloves", "0.0.0_0.43.0_gloves") == [1]
}

// The square is then too loose, spins free, and slips.
test "a nut that hasn't moved is shown if another's move has cost it its grip" {
  expect handrail_lineup("0.0.0_0.30.0", "0.10.0_0.30.0") == [0, 1]
  expect handrail_lineup("0.0.0_0.30.0", "0.30.0_0.30.0") == [0, 1]
  expect handrail_lineup("0.0.0_0.44.0_gloves", "0.1.0_0.44.0_gloves") == [0, 1]
}

test "if every nut would be passed over, they're all shown" {
  expect handrail_lineup("0.0.0_0.30.0", "0.0.0_0.30.0") == [0, 1]
}

test "every nut has one scene, in order, and its verdict never goes away" {
  var tried = List<Int>(), verdicts = 0
  for frame in 0..600 {
    scene = scene_at(F64(frame) / 60.0, [0, 1, 2])
    if scene is :trying(index, _) and tried.last() != index { tried.push(index) }
    given = [0, 1, 2].count(nut => scene.has_verdict(nut, [0, 1, 2]))
    expect verdicts <= given <= tried.size
    verdicts = given
  }

  expect tried == [0, 1, 2] and verdicts == 3
}

test "any lineup plays once each with no gaps, and the rest have their verdicts from the start" {
  picks = each(1..128)
  all = List.filled_by(7, nut => Size(nut))
  shown = all.filter(nut => (picks >> nut) % 2 == 1)

  // In tenths of a second, the hole takes 20. Each nut takes 18, and has its verdict after 13.
  for tenth in 0..160 {
    scene = scene_at((F64(tenth) + 0.5) / 10.0, shown)
    on_stage = if scene is :trying(index, _) { some(index) } else { none }
    expect on_stage == if tenth < 20 { none } else { shown.get((tenth - 20) / 18) }
    expect (scene == :over) == (tenth >= 20 + 18 * shown.size)
    for nut in all {
      due = if shown.find(nut) is some(place) { 33 + 18 * place } else { 20 }
      expect scene.has_verdict(nut, shown) == (tenth >= due)
    }
  }
}

test "a nut is shown going just as far as its jams, and it moves the wrench only there" {
  stops = Stops {
    clockwise: Jam { turn: 50, spot: Spot {} },
    counterclockwise: Jam { turn: 130, spot: Spot {} },
  }

  motions = List.filled_by(101, i => motion(Trial { stops, verdict: :loose }, 120, F64(i) / 100.0))
  turns = motions.map(it => it.turn)
  expect turns.max() == 50 and turns.min() == -130 and turns.last() == 0
  expect Set.of(motions.filter(it => it.strain > 0.0).map(it => it.turn)) == Set.of([50])
  expect Set.of(motions.filter(it => it.strain < 0.0).map(it => it.turn)) == Set.of([-130])
}

test "a nut that spins goes round twice, and never moves the wrench" {
  spinner = Trial { stops: none, verdict: :spins }
  expect motion(spinner, 120, 1.0) == Motion { turn: 7200 }
    and motion(spinner, 120, 0.33).strain == 0.0
}

test "a nut that slips only gets past its jam once the wrench slides, and is done by its verdict" {
  stops = Stops {
    clockwise: Jam { turn: 50, spot: Spot {} },
    counterclockwise: Jam { turn: 70, spot: Spot {} },
  }

  (way, jam, end) = each((Way.clockwise, 50, 120), (Way.counterclockwise, -70, -120))
  trial = Trial { stops, verdict: :slips(Slip { way, shift: Shift { across: 3, down: -9 } }) }
  for i in 0..=100 {
    now = motion(trial, 120, F64(i) / 100.0)
    expect now.turn * end >= 0 and (now.turn.abs() <= jam.abs() or now.slide.y > 0.0)
    expect now.strain == 0.0 or (now.turn == jam and now.strain * F64(end) > 0.0)
  }

  for last in [motion(trial, 120, verdict_at), at_rest(trial, 120)] {
    expect last.turn == end and last.slide == Spot { x: -0.3, y: 0.9 }
  }
}

test "the torch moves along the border at an even speed" {
  border = Loop { spots: [Spot {}, Spot { x: 3.0 }, Spot { x: 3.0, y: 1.0 }, Spot { y: 1.0 }] }
  expect torch_trail(border, 0.4375) == [Spot {}, Spot { x: 3.0 }, Spot { x: 3.0, y: 0.5 }]
  expect torch_trail(border, 1.0).last() == Spot {}
}
