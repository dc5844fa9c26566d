import random
import test_tabs { BrowserTab, css, open_tab }
import ./layouts { three_star_everything }
import ./links { Shared }
import ./player {
  area, blank, caption, center, cut_and_test, job_tab, open_in_gloves, open_link_to, pick,
  put_square_in_hex, selected, stars, start_drag, verdicts,
}
import ./rules/jobs { Job, best_poses }
import ./rules/outline { Pose }
import ./rules/wrench

with test_tabs

fn tested(down: F64, browser: Str = "first") -> BrowserTab {
  tab = open_tab("/", browser: browser)
  put_square_in_hex(tab, down)
  cut_and_test(tab)
  tab
}

fn outcome(tab: BrowserTab) -> List<Text> { tab.texts(css(".outcome h3, .advice")) }

test "separate holes can't be cut, by button or by key" {
  tab = open_tab("/")
  tab.press("c")
  expect tab.is_disabled("Cut and test") and verdicts(tab).is_empty()
}

test "a square in the middle of the hex spins, and earns nothing" {
  tab = tested(0.0)
  expect verdicts(tab) == ["Gripped", "Spins free"] and outcome(tab)[0] == "It grips 1 of 2"
  expect caption(tab) == "Square: a full turn without meeting metal."
  expect tab.attribute(css(".swept"), "r") == "7" and not tab.is_visible("Next job")
  expect tab.count(css(".outcome .stars")) == 0
}

// The square's corners are 7 from its center and the flat is 5.66, and 45° − acos(5.66 / 7) is
// 8.96°.
test "a square that's near a wall is gripped, and the next job is offered" {
  tab = tested(3.0)
  expect verdicts(tab) == ["Gripped", "Gripped"]
  expect outcome(tab)
    == ["Cleared to go outside", "It grips every nut, with hardly any room to spare."]
  expect tab.is_visible(css(".outcome [aria-label='3 stars']"))
  expect caption(tab)
    == "Square: meets metal after 9.0° clockwise and 9.0° counterclockwise, with 12° allowed."
  tab.click("Next job")
  expect tab.texts(css("h2")) == ["Solar array"] and verdicts(tab).is_empty()
}

test "the same square, turned by 4°, is too loose one way, and the picture shows which" {
  tab = open_tab("/")
  put_square_in_hex(tab, 3.0)
  for key in ["e", "e", "e", "e", "n"] { tab.press(key) }
  cut_and_test(tab)
  expect verdicts(tab) == ["Gripped", "Too loose"] and selected(tab) == "Square"
  expect caption(tab)
    == "Square: meets metal after 5.0° clockwise and 13.0° counterclockwise, with 12° allowed."

  // The dial's radius is 9, and the late corner lands 7 sin 36°, or 4.1, left of the square's
  // center.
  expect tab.attribute(css(".allowed"), "d") == "M-1.871 -8.803A9 9 0 0 1 1.871 -8.803"
  expect tab.attribute(css(".late .travel"), "d") == "M0 -9A9 9 0 0 0 -2.025 -8.769"
  expect tab.attribute(css(".late .contact"), "cx") == "-15.1"
}

// The square sticks out by 2.29 mm. Its strip is 22.67 mm², and the hex has 259.81.
test "a roomier wrench is told how much to trim, and its hole is the two outlines" {
  tab = tested(6.0)
  expect outcome(tab)[1] == "It grips every nut. Trim 7.5 mm² for a second star."
  hole = "M-1 0L-6 8.66L-6.05 8.66L-6.05 10.95L-15.95 10.95L-15.95 8.66L-16 8.66L-21 0L-16 -8.66L-6 -8.66Z"
  expect (tab.attribute(css(".metal"), "d") else "").ends_with(hole)
  expect outcome(tested(5.0, browser: "second"))[1]
    == "It grips every nut. Trim 12.6 mm² for a third star."
}

test "choosing another nut shows its test" {
  tab = tested(0.0)
  pick(tab, "Hex")
  expect caption(tab)
    == "Hex: meets metal after 0.1° clockwise and 0.1° counterclockwise, with 12° allowed."
}

test "nothing moves while the wrench is in the rig, and the bench is as it was left" {
  tab = tested(0.0)
  for key in ["left", "e", "ctrl+z", "c", "escape"] { tab.press(key) }
  expect center(tab, 1) == "-11 0" and tab.is_focused(blank)
  expect verdicts(tab) == ["Last cut: Gripped", "Last cut: Spins free"]
}

test "a nut that's still being dragged can't be cut" {
  tab = open_tab("/")
  start_drag(tab, (14.0, 0.0), (-5.0, 0.0))
  tab.press("c")
  expect verdicts(tab).is_empty()
  tab.pointer_up()
  expect tab.is_enabled("Cut and test")
}

test "changing jobs leaves the rig, and forgets its verdicts" {
  tab = tested(0.0)
  tab.click(job_tab(8))
  expect tab.count(blank) == 1 and verdicts(tab).is_empty()
}

test "a nut that jams at exactly the allowed play is gripped, and is drawn that way" {
  tab = open_link_to("handrail_0.0.0_0.30.3")
  cut_and_test(tab)
  expect caption(tab).contains("12.0° counterclockwise") and verdicts(tab)[1] == "Gripped"
  expect tab.count(css(".stop")) == 2 and tab.count(css(".late")) == 0

  // Its first corner, which was placed at (4.684, 5.202), stops at 54° one way, and 36° the other.
  expect tab.count(css(".jammed[d^='M4.115 8.663L']")) == 1
  expect tab.count(css(".jammed[d^='M5.663 7.114L']")) == 1
}

test "as many stars are lit as were earned" { expect tested(5.0).count(css(".award .earned")) == 2 }

// Only a short piece of the worn nut's flat is a wall. Turning one way takes the flat off that
// piece, by less than a micrometer at first, and doesn't bring it back until 9.8°.
test "a nut that turns away from a wall isn't gripped by it" {
  tab = open_link_to("antenna_9.-10.243_11.23.191_-3.14.124_6.12.150_-10.23.167")
  cut_and_test(tab)
  expect verdicts(tab)[4] == "Too loose" and outcome(tab)[0] == "It grips 4 of 5"
  expect caption(tab)
    == "Worn nut: meets metal after 0.1° clockwise and 9.8° counterclockwise, with 5° allowed."
}

// A corner sticks out by a few micrometers, and a step of the twist takes it about 12.
test "a nut can't pass through metal between two steps of its twist" {
  for (link, name, finding) in [
    ("gyroscope_3.7.340_4.0.299_5.-6.250_-2.-3.53_-8.-4.24", "Pentagon", "0.1° clockwise and 0.1°"),
    ("handrail_2.6.7_-21.-11.116", "Square", "0.1° clockwise and 0.1°"),

    // Here it's a corner of the metal that the nut clips on its way.
    ("coolant_pump_2.-1.358_10.-5.3_6.-7.2_-1.14.320", "Octagon", "4.1° clockwise and 0.8°"),
  ] {
    tab = open_link_to(link)
    cut_and_test(tab)
    pick(tab, name)
    expect caption(tab).starts_with("{name}: meets metal after {finding} counterclockwise")
    expect tab.texts(css(".ruling")) == ["Gripped"]
  }
}

test "a slip's finding has its way and the length of its shortest shift" {
  for (layout, verdict, finding) in [
    ("0.30.0", "Slips", "slips clockwise with 0.30 mm, and the wobble is 1 mm."),
    ("0.43.0", "Slips", "slips clockwise with 1.00 mm, and the wobble is 1 mm."),
    ("-11.40.19", "Slips", "slips counterclockwise with 0.95 mm, and the wobble is 1 mm."),
    ("-10.19.55", "Slips", "slips clockwise with 0.00 mm, and the wobble is 1 mm."),
    (
      "0.20.0",
      "Too loose",
      "meets metal after 27.1° clockwise and 27.1° counterclockwise, with 12° allowed.",
    ),
    ("0.0.0", "Spins free", "a full turn without meeting metal."),
  ] {
    tab = open_in_gloves("handrail_0.0.0_{layout}")
    cut_and_test(tab)
    expect verdicts(tab) == ["Gripped", verdict] and caption(tab) == "Square: {finding}"
  }
}

test "the best plain wrench for everything grips five of seven in gloves" {
  tab = open_in_gloves(three_star_everything)
  cut_and_test(tab)
  expect outcome(tab)[0] == "It grips 5 of 7"
  expect caption(tab).starts_with("Ratchet: slips counterclockwise with 0.10 mm,")
  tab.press("n")
  expect caption(tab).starts_with("Worn nut: slips clockwise with 0.10 mm,")
}

test "two marks at the very same spot can both be seen" {
  tab = open_link_to("handrail_0.0.0_-34.17.59")
  (width, height) = each((1280, 800), (360, 740))
  tab.resize(width, height)
  cut_and_test(tab)
  expect caption(tab).contains("0.1° clockwise and 0.1° counterclockwise")
  expect tab.count(css(".contact[cx='-7.64'][cy='4.25']")) == 2
  expect tab.count(css(".clockwise .arrowhead")) == 1 and tab.count(css(".arrowhead")) == 1
  expect tab.texts(css(".legend .ring")) == ["clockwise"]

  [under, over] = tab.bounding_boxes(css(".contact")) else panic("there are two marks")
  expect over.width >= 6.0
  expect under.x + 3.0 <= over.x and over.x + over.width + 3.0 <= under.x + under.width
}

fn number(tab: BrowserTab, selector: Str, name: Str) -> F64 {
  tab.attribute(css(selector), name)?.to_float() else panic("{selector} has no {name}")
}

// A circle can't hide one that's wider, wherever the two are.
test "in any test, each way's mark is at its jam, says if it was late, and is left in sight" {
  set_time_limit(480s)
  var rng = random.new(1), lateness = Set<Bool>()
  tab = open_tab("/")
  for job in Job.all {
    var layout = job.first_layout()
    layout.arrange(best_poses(job)
      .map(it => Pose { ..it, degrees: (it.degrees + rng.below(5)) % 360 }))
    made = wrench.cut(job, :plain, layout) else panic("it's one hole")
    tab.visit("/?wrench={links.write(Shared { job, poses: layout.poses() })}")
    cut_and_test(tab)
    for i, trial in made.trials {
      stops = trial.stops else continue
      pick(tab, job.nuts()[i].name)
      (under, over) = (".stop:not(:last-child) .contact", ".stop:last-child .contact")
      expect number(tab, under, "r") >= number(tab, over, "r") + 0.5

      for (way, jam) in [
        ("clockwise", stops.clockwise),
        ("counterclockwise", stops.counterclockwise),
      ] {
        expect number(tab, ".{way} .contact", "cx") == jam.spot.x.round_to(2)
        expect number(tab, ".{way} .contact", "cy") == jam.spot.y.round_to(2)
        expect (tab.count(css(".{way}.late")) == 1) == (jam.turn > job.play)
        _ = lateness.add(jam.turn > job.play)
      }

      expect tab.attribute(css(".clockwise .contact"), "r") == tab.attribute(css(under), "r")
    }
  }

  expect lateness.size == 2
}

test "the verdict's stamp covers neither the engraved name nor the finding, zoomed in or out" {
  set_time_limit(120s)
  tab = open_in_gloves(
    each("handrail_0.-110.0_0.-110.0", "coolant_pump_0.0.0_8.-6.0_7.-6.0_-2.12.144")
  )
  cut_and_test(tab)
  for _ in 0..2 {
    for (width, height) in [(1280, 800), (820, 480), (375, 667), (320, 568)] {
      tab.resize(width, height)
      [stamp, name, finding, window] = [".ruling", ".engraving", ".caption", ".window"].map(
        it => tab.bounding_box(css(it))
      ) else panic("there are four")
      expect not stamp.overlaps(name) and not stamp.overlaps(finding)
      expect stamp.y >= window.y and stamp.y + stamp.height <= window.y + window.height
    }

    tab.press("z")
  }
}

test "the last job can be finished, and the browser scores it as the rules do" {
  tab = open_link_to(three_star_everything)
  cut_and_test(tab)
  expect verdicts(tab) == ["Gripped"; 7] and area(tab) == "349.4 mm²"
  expect tab.is_visible("Cleared to go outside") and not tab.is_visible("Next job")
}

// README.md has this as its example.
test "a newcomer's square spins in the middle, and earns three stars 3 mm down" {
  tab = open_link_to("handrail_0.0.0_0.0.0")
  cut_and_test(tab)
  expect verdicts(tab) == ["Gripped", "Spins free"]
  tab.click("Back to the bench")
  for _ in 0..3 { tab.press("shift+down") }
  cut_and_test(tab)
  expect verdicts(tab) == ["Gripped", "Gripped"] and area(tab) == "259.8 mm²"
  expect stars(tab, 1) == "3 stars"
  expect caption(tab)
    == "Square: meets metal after 9.0° clockwise and 9.0° counterclockwise, with 12° allowed."
}
