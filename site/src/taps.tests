// A finger is never quite still, so a tap has some room to slide.
import random
import test_tabs { BrowserTab }
import ./layouts { three_star_handrail }
import ./player {
  blank, center, cut_and_test, degrees, drag, link_to, open_link_to, open_on_phone, pick, selected,
  stars, touch,
}

with test_tabs

// The square is selected, at (0, 3).
fn kept(tab: BrowserTab) -> BrowserTab {
  tab.click("Keep this layout")
  tab.reload()
  tab
}

test "a tap that slides a little selects the next nut, and spoils nothing" {
  tab = kept(open_on_phone(link_to(three_star_handrail)))
  touch(tab, [(3.0, 5.0), (3.0, 5.0 - each(0.4, 1.2))])
  expect selected(tab) == "Hex" and center(tab, 1) == "0 3" and tab.is_disabled("Undo")
  cut_and_test(tab)
  expect stars(tab, 1) == "3 stars"
}

test "a finger that has gone further drags until it lifts, measured from where it landed" {
  tab = kept(open_on_phone(link_to(three_star_handrail)))
  (end, expected) = each((2.0, "0 0"), (4.6, "0 2.6"))
  touch(tab, [(3.0, 5.0), (3.0, 2.0), (3.0, end)])
  expect center(tab, 1) == expected and selected(tab) == "Square"
}

test "a mouse can still make a very short drag" {
  tab = kept(open_link_to(three_star_handrail))
  drag(tab, (3.0, 5.0), (3.0, 4.6))
  expect center(tab, 1) == "0 2.6"
}

// A spot that's this many millimeters from another, in any direction.
fn away_from(spot: (F64, F64), length: F64, edit rng: random.Rng) -> (F64, F64) {
  angle = (rng.float() * 360.0).to_radians()
  (spot.0 + length * angle.cos(), spot.1 + length * angle.sin())
}

// How many millimeters a pixel is.
fn pixel(tab: BrowserTab) -> F64 {
  box = tab.bounding_box(blank)
  shown = (tab.attribute(blank, "viewBox") else "").split(' ').list()[2].to_float()
  (shown else panic("it's a number")) / min(box.width, box.height)
}

test "on any screen and at any zoom, a finger taps within 8 pixels, and drags beyond them" {
  set_time_limit(240s)
  tab = open_on_phone(link_to(three_star_handrail))
  (width, height) = each((320, 568), (390, 664), (1280, 800))
  tab.resize(width, height)
  if each(false, true) { tab.click("Zoom in") }
  var rng = random.new(u64(width))
  size = pixel(tab)

  // Each spot has the two centers and the angle that a drag of 0.4 mm to the right leaves.
  for (spot, dragged) in [
    ((3.0, 5.0), ("0 0", "0.4 3", 0)),   // The square's body
    ((0.0, 3.0), ("0 0", "0.4 3", 0)),   // Its bolt
    ((0.0, -6.0), ("0 0", "0 3", 3)),    // Its knob
    ((0.0, 12.0), ("0 0", "0 3", 357)),  // Its ring
    ((0.0, 0.0), ("0.4 0", "0 3", 0)),   // The hex's bolt
  ] {
    pick(tab, "Square")
    touch(tab, [spot])
    by_a_still_tap = selected(tab)

    pick(tab, "Square")
    touch(tab, [spot] + [rng.float() * 7.9, 7.9].map(it => away_from(spot, it * size, edit rng)))
    expect selected(tab) == by_a_still_tap and tab.is_disabled("Undo")

    pick(tab, "Square")
    touch(tab, [spot, away_from(spot, 8.1 * size, edit rng), (spot.0 + 0.4, spot.1)])
    expect (center(tab, 0), center(tab, 1), degrees(tab) else -1) == dragged
    tab.click("Undo")
  }
}
