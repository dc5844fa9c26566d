// Clicking one spot again and again goes through the nuts that cover it.
import random
import test_tabs { BrowserTab, css, open_tab }
import ./player { center, click_at, drag, open_on_phone, selected, touch }
import ./gesture
import ./links { Shared }
import ./paths
import ./rules/helpers { distance_to_border, encloses, polygon }
import ./rules/jobs { Job, best_poses }
import ./rules/plane { Spot }

with test_tabs

const everything =
  "/?wrench=everything_0.0.0_3.-4.228_-5.9.233_-2.-2.5_-13.7.141_-11.5.157_15.4.261"

// A finger lands somewhere else each time, within a pixel or two.
fn click_or_tap(tab: BrowserTab, spot: (F64, F64), is_touch: Bool, count: Int) -> List<Text> {
  var names = List<Text>()
  for i in 0..count {
    if is_touch {
      touch(tab, [(spot.0 + [0.0, 0.15, -0.15][i % 3], spot.1 + [0.0, 0.15][i % 2])])
    } else {
      click_at(tab, spot)
    }

    names.push(selected(tab))
  }

  expect tab.is_disabled("Undo")
  names
}

test "clicks or taps in the middle of a tight layout select each nut in turn" {
  is_touch = each(false, true)
  tab = if is_touch { open_on_phone(everything) } else { open_tab(everything) }
  expect click_or_tap(tab, (0.0, 0.0), is_touch, 8)
    == ["Worn nut", "Ratchet", "Hex", "Wing nut", "Star", "Cross", "Triangle", "Worn nut"]
  tab.visit("/?wrench=plumbing_0.0.0_6.2.270_-15.11.172_2.20.271")
  expect click_or_tap(tab, (0.0, 0.0), is_touch, 5)
    == ["Hex", "Octagon", "D-nut", "Worn nut", "Hex"]
}

test "a drag takes a nut by its bolt, whether the list or a click selected another" {
  tab = open_tab("/?wrench=handrail_0.0.0_0.30.0")
  if each(true, false) { tab.click("Hex") } else { click_at(tab, (0.0, 3.0)) }
  expect selected(tab) == "Hex"
  drag(tab, (0.0, 3.0), (0.0, 5.0))
  expect center(tab, 1) == "0 5" and center(tab, 0) == "0 0" and selected(tab) == "Square"
}

test "wherever the spot is, clicks or taps go round all the nuts that cover it, from small to large" {
  set_time_limit(240s)
  (job, is_touch) = (each(Job.handrail, :coolant_pump, :gyroscope, :everything), each(false, true))
  address = "/?wrench={links.write(Shared { job, poses: best_poses(job) })}"
  tab = if is_touch { open_on_phone(address) } else { open_tab(address) }
  var layout = job.first_layout(), rng = random.new(1)
  layout.arrange(best_poses(job))
  for i, own in layout.placed {
    anywhere = Spot { x: rng.float() * 16.0 - 8.0, y: rng.float() * 16.0 - 8.0 }
    for spot in [paths.center(own.pose), gesture.knob(own), anywhere] {
      // At an edge, the taps wouldn't all be over the same nuts.
      if layout.placed.any(it => distance_to_border(polygon(it), spot) < 0.25) { continue }
      covering =
        layout.placed.filter(it => encloses(polygon(it), spot)).sorted_by(it => it.nut.reach())
      if covering.is_empty() { continue }

      tab.click(css(".nuts .nut-{i} button"))
      var names = click_or_tap(tab, (spot.x, spot.y), is_touch, covering.size + 1)

      // A first click on the knob leaves its nut selected, though that doesn't cover the spot.
      if not covering.any(it => it.nut.name == names[0]) {
        expect names.remove(0) == own.nut.name and names[0] == covering[0].nut.name
      }

      first = covering.find_where(it => it.nut.name == names[0]) else panic("it covers the spot")
      for turn, name in names {
        expect name == covering[(first + turn) % covering.size].nut.name
      }
    }
  }
}

// With the hex selected, a first click in the middle takes the ratchet, whose bolt is there too.
test "after anything else, or at another spot, a click is a first click again" {
  set_time_limit(240s)
  tab = open_tab(everything)
  for steps in [
    ["Hex"][..],
    ["Zoom in", "Zoom out"],
    ["Gloves", "Gloves"],
    ["Nudge up", "Undo"],
    ["Cut and test", "Skip to the verdicts", "Back to the bench"],
    ["bare metal"],
    [],
  ] {
    tab.click(css(".nuts .name", text: "Triangle"))
    expect click_or_tap(tab, (0.0, 0.0), false, 3) == ["Worn nut", "Ratchet", "Hex"]
    for step in steps {
      if step == "bare metal" { click_at(tab, (0.0, 19.0)) } else { tab.click(step) }
    }

    click_at(tab, (0.0, if steps.is_empty() { -0.3 } else { 0.0 }))
    expect selected(tab) == "Ratchet"
  }
}
