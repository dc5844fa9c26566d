// What the bench says of a slip.
import sim { always }
import test_tabs { BrowserTab, css, open_tab }
import ./layouts { three_star_handrail }
import ./links { Shared }
import ./player {
  blank, caption, center, cut_and_test, open_in_gloves, open_link_to, pick, ruling, start_drag,
}
import ./rules/jobs { Job, Mode, tight_layout }

with test_tabs

fn forecast(tab: BrowserTab) -> Text { tab.texts(css(".forecast")).join("") }

// The slipped outline's path and its shift.
fn drawn(tab: BrowserTab) -> (Text, Text)? {
  if tab.count(css("#board .slipped")) == 0 { return none }
  outline = css("#board .slipped")
  (try tab.attribute(outline, "d"), try tab.attribute(outline, "transform"))
}

test "a nut that would slip is drawn at the end of its play, moved by its shift" {
  for (square, way, length, shift) in [
    ("0.30.0", "clockwise", "0.30", "0 -0.3"),
    ("-11.40.19", "counterclockwise", "0.95", "0.3 -0.9"),
    ("-10.19.55", "clockwise", "0.00", "0 0"),
  ] {
    tab = open_in_gloves("handrail_0.0.0_{square}")
    expect tab.count(css(".bite-mark circle")) == 2
    expect forecast(tab) == "Square would slip {way} with {length} mm."
    expect drawn(tab) == (tab.attribute(css(".ghosts .{way}"), "d") else "", "translate({shift})")
  }
}

test "the bench says nothing of a slip without gloves, or without both dots" {
  for link in ["0.30.0", "0.30.4_gloves", "0.30.356_gloves", "0.0.0_gloves"] {
    tab = open_link_to("handrail_0.0.0_{link}")
    expect forecast(tab) == "" and drawn(tab) is none
  }
}

test "the forecast follows a nudge, Undo, the selected nut and the switch" {
  tab = open_in_gloves("handrail_0.0.0_0.43.0")
  slips = "Square would slip clockwise with 1.00 mm."
  for (key, expected) in [
    ("down", "Square wouldn't slip."),
    ("ctrl+z", slips),
    ("n", "Hex wouldn't slip."),
    ("n", slips),
  ] {
    tab.press(key)
    expect forecast(tab) == expected and (drawn(tab) is not none) == (expected == slips)
  }

  tab.click("Gloves")
  expect forecast(tab) == "" and drawn(tab) is none
}

test "it follows a drag, and is never shown for an earlier layout" {
  tab = open_in_gloves(three_star_handrail)
  always(
    () => forecast(tab) == match center(tab, 1) {
      "0 3" => "Square would slip clockwise with 0.30 mm."
      "0 4.4" => "Square wouldn't slip."
      else => ""
    },
    () => {
      start_drag(tab, (0.0, 3.0), (0.0, 4.4))
      expect center(tab, 1) == "0 4.4"
      tab.point_at(blank, 0.0, 0.0)
      tab.press("escape")
    },
  )

  expect drawn(tab)?.1 == "translate(0 -0.3)"
}

test "the legend only promises a grip for both dots without gloves" {
  tab = open_tab("/")
  expect tab.has_text(css(".legend"), "With both, it's gripped.")
  tab.click("Gloves")
  expect tab.has_text(css(".legend"), "With both, it's gripped unless it would slip.")
}

test "in every job, the test finds what the bench said, and leaves the nut where it was drawn" {
  set_time_limit(480s)
  var rulings = Set<Text>()
  for (job, near) in Job.all.flat_map(job => Mode.all.map(mode => (job, mode))) {
    poses = tight_layout(job, 1, mode: near).map(it => it.pose)
    tab = open_link_to(links.write(Shared { job, poses, mode: :gloved }))
    var said = List<(Text, (Text, Text)?)>()
    for nut in job.nuts() {
      pick(tab, nut.name)
      said.push((forecast(tab), drawn(tab)))
    }

    cut_and_test(tab)
    for i, (text, outline) in said {
      pick(tab, job.nuts()[i].name)
      verdict = ruling(tab)
      _ = rulings.add(verdict)
      expect (verdict == "Gripped") == text.ends_with("wouldn't slip.")
      expect (verdict == "Slips") == (outline is not none)
      (path, shift) = outline else continue
      (finding, _) = caption(tab).cut(',')
      expect text == "{finding.replace(": slips", " would slip")}."
      expect tab.attribute(css(".solid"), "d") == path
      expect numbers_in(tab.attribute(css(".sliding"), "transform") else "")
        == numbers_in(shift).map(it => -it)
    }

    tab.close()
  }

  expect ["Gripped", "Slips", "Too loose"].all(it => rulings.has(it))
}

fn numbers_in(translation: Str) -> List<F64> {
  inner = translation.strip_prefix("translate(")?.strip_suffix(")") else panic("not a translation")
  inner.split(' ').list().map(it => it.to_float() else panic("not a number"))
}
