import random
import test_tabs { BrowserTab, open_tab }
import ./layouts { three_star_everything, three_star_handrail, three_star_plumbing }
import ./links { Shared }
import ./paths
import ./player {
  blank, center, click_at, drag, job_tab, link_to, open_link_to, open_on_phone, pick, selected,
  touch,
}
import ./rules/helpers { distance_to_border, encloses, polygon }
import ./rules/jobs { Job, best_poses }

with test_tabs

// A finger lands somewhere else each time, within a pixel or two.
fn click_or_tap(tab: BrowserTab, spot: (F64, F64), is_touch: Bool, count: Int) -> List<Text> {
  var names = List<Text>()
  for i in 0..count {
    if is_touch {
      touch(tab, [(spot.0 + [0.0, 0.15, -0.15][i % 3], spot.1 + [0.0, 0.15][i % 2])])
    } else {
      click_at(tab, spot)
    }

    names.push(selected(tab))
  }

  expect tab.is_disabled("Undo")
  names
}

test "clicks or taps in the middle of a tight layout select each nut in turn" {
  is_touch = each(false, true)
  tab = if is_touch {
    open_on_phone(link_to(three_star_everything))
  } else {
    open_link_to(three_star_everything)
  }

  expect click_or_tap(tab, (0.0, 0.0), is_touch, 8)
    == ["Worn nut", "Ratchet", "Hex", "Wing nut", "Star", "Cross", "Triangle", "Worn nut"]
  tab.visit(link_to(three_star_plumbing))
  expect click_or_tap(tab, (0.0, 0.0), is_touch, 5)
    == ["Hex", "Octagon", "D-nut", "Worn nut", "Hex"]
}

test "a drag takes a nut by its bolt, whether the list or a click selected another" {
  tab = open_link_to(three_star_handrail)
  if each(true, false) { pick(tab, "Hex") } else { click_at(tab, (0.0, 3.0)) }
  expect selected(tab) == "Hex"
  drag(tab, (0.0, 3.0), (0.0, 5.0))
  expect center(tab, 1) == "0 5" and center(tab, 0) == "0 0" and selected(tab) == "Square"
}

test "wherever the spot is, clicks or taps go round all the nuts that cover it, from small to large" {
  set_time_limit(240s)
  (job, is_touch) = (each(Job.handrail, :coolant_pump, :gyroscope, :everything), each(false, true))
  address = link_to(links.write(Shared { job, poses: best_poses(job) }))
  tab = if is_touch { open_on_phone(address) } else { open_tab(address) }
  var layout = job.first_layout(), rng = random.new(1)
  layout.arrange(best_poses(job))
  for own in layout.placed {
    anywhere = Spot { x: rng.float() * 16.0 - 8.0, y: rng.float() * 16.0 - 8.0 }
    for spot in [paths.center(own.pose), gesture.knob(own), anywhere] {
      // At an edge, the taps wouldn't all be over the same nuts.
      if layout.placed.any(it => distance_to_border(polygon(it), spot) < 0.25) { continue }
      covering =
        layout.placed.filter(it => encloses(polygon(it), spot)).sorted_by(it => it.nut.reach())
      if covering.is_empty() { continue }

      pick(tab, own.nut.name)
      var names = click_or_tap(tab, (spot.x, spot.y), is_touch, covering.size + 1)

      // A first click on the knob leaves its nut selected, though that doesn't cover the spot.
      if not covering.any(it => it.nut.name == names[0]) {
        expect names.remove(0) == own.nut.name and names[0] == covering[0].nut.name
      }

      first = covering.find_where(it => it.nut.name == names[0]) else panic("it covers the spot")
      for turn, name in names {
        expect name == covering[(first + turn) % covering.size].nut.name
      }
    }
  }
}

// With the hex selected, a first click in the middle takes the ratchet, whose bolt is there too.
test "after anything else, or at another spot, a click is a first click again" {
  set_time_limit(240s)
  tab = open_link_to(three_star_everything)
  for steps in [
    ["Hex"][..],
    ["Zoom in", "Zoom out"],
    ["Gloves", "Gloves"],
    ["Nudge up", "Undo"],
    ["Cut and test", "Skip to the verdicts", "Back to the bench"],
    ["bare metal"],
    [],
  ] {
    pick(tab, "Triangle")
    expect click_or_tap(tab, (0.0, 0.0), false, 3) == ["Worn nut", "Ratchet", "Hex"]
    for step in steps {
      match step {
        "Hex" => pick(tab, step)
        "bare metal" => click_at(tab, (0.0, 19.0))
        else => tab.click(step)
      }
    }

    click_at(tab, (0.0, if steps.is_empty() { -0.3 } else { 0.0 }))
    expect selected(tab) == "Ratchet"
  }
}

test "a run of clicks outlasts a right click or the job's own tab, but not keys that change nothing" {
  set_time_limit(120s)
  tab = open_link_to(three_star_everything)
  for (steps, expected) in [
    (["right click"][..], "Wing nut"),
    (["own tab"], "Wing nut"),
    (["escape"], "Ratchet"),
    (["ctrl+z"], "Ratchet"),
    (["e", "q"], "Ratchet"),
  ] {
    pick(tab, "Triangle")
    expect click_or_tap(tab, (0.0, 0.0), false, 3) == ["Worn nut", "Ratchet", "Hex"]
    for step in steps {
      match step {
        "right click" => tab.right_click(blank)
        "own tab" => tab.click(job_tab(8))
        else => tab.press(step)
      }
    }

    click_at(tab, (0.0, 0.0))
    expect selected(tab) == expected
  }
}

// A wide window shows more of the handle than a Point can reach.
test "far along the handle, there's no other nut to go on to" {
  expect next_nut(Job.handrail.first_layout().placed, 1, Spot { y: -60.0 }) == 1
}
