// In the first job, the hex starts at (-11, 0). The square starts at (14, 0), turned by 47°.
import test_tabs { BrowserTab, css, open_blank_tab, open_tab }
import ./layouts { three_star_handrail }
import ./links { Shared }
import ./player {
  area, blank, caption, center, click_at, cut_and_test, degrees, drag, job_tab, open_link_to, pick,
  ruling, selected, start_drag,
}
import ./rules/jobs { Job, best_poses }
import ./rules/plane { Spot }

with test_tabs

test "dragging the square into the hex leaves one hole, which is the hex" {
  tab = open_tab("/")
  drag(tab, (15.0, 1.0), (-10.0, 2.0))
  expect center(tab, 1) == "-11 1" and center(tab, 0) == "-11 0"
  expect area(tab) == "259.8 mm²"
    and tab.texts(css(".advice")) == ["That's one hole, ready to cut."]
  expect tab.attribute(css(".marked"), "d") == "M-1 0L-6 8.66L-16 8.66L-21 0L-16 -8.66L-6 -8.66Z"
  expect tab.attribute(css(".nut-1 .walls"), "d") == ""
}

test "the knob turns a nut about its center" {
  tab = open_tab("/")
  pick(tab, "Hex")
  drag(tab, (-11.0, -12.0), (4.0, 0.0))
  expect degrees(tab) == 90 and center(tab, 0) == "-11 0"
  expect tab.attribute(css(".nut-0 .shape"), "d")
    == "M-11 10L-19.66 5L-19.66 -5L-11 -10L-2.34 -5L-2.34 5Z"
}

test "the dashed outlines are the selected nut twisted each way by the play" {
  tab = open_tab("/")
  pick(tab, "Hex")

  // 10 cos 12° is 9.781, and 10 sin 12° is 2.079.
  expect tab.count(css(".ghosts .clockwise[d^='M-1.219 2.079L']")) == 1
  expect tab.count(css(".ghosts .counterclockwise[d^='M-1.219 -2.079L']")) == 1
}

test "a nut can't be dragged off the blank, or its center out of a shaft" {
  tab = open_tab("/")
  drag(tab, (14.0, 0.0), (0.0, 26.0))
  expect center(tab, 1) == "0 14"
  tab.click(job_tab(4))
  pick(tab, "Star")
  drag(tab, (-1.0, 0.0), (0.0, -20.0))
  expect center(tab, 0) == "0 -1"
}

test "a small nut is taken from inside the selected one by its bolt, or by clicking again" {
  tab = open_tab("/")
  drag(tab, (14.0, 0.0), (-9.0, 0.0))
  click_at(tab, (-19.0, 0.0))
  expect selected(tab) == "Hex"
  click_at(tab, (-7.0, 2.0))
  expect selected(tab) == "Square"
  click_at(tab, (-7.0, 2.0))
  expect selected(tab) == "Hex"
  drag(tab, (-9.0, 0.0), (-9.0, 5.0))
  expect center(tab, 1) == "-9 5" and center(tab, 0) == "-11 0"
}

test "a drag on bare metal moves nothing" {
  tab = open_tab("/")
  drag(tab, (0.0, 18.0), (0.0, 0.0))
  expect area(tab) == "357.8 mm²" and center(tab, 1) == "14 0" and degrees(tab) == 47
}

test "a second finger is ignored, and a touch that's interrupted puts the nut back" {
  tab = open_blank_tab()
  tab.add_touch_screen()
  tab.visit("/")
  tab.finger_down(blank, 14.0, 0.0)
  tab.finger_move(blank, 5.0, 5.0)
  tab.finger_down(blank, -11.0, 0.0, finger: 2)
  tab.finger_move(blank, -5.0, -5.0, finger: 2)
  tab.finger_up(finger: 2)
  tab.finger_move(blank, 6.0, 6.0)
  expect center(tab, 1) == "6 6" and center(tab, 0) == "-11 0"
  tab.cancel_touch()
  expect center(tab, 1) == "14 0"
}

test "a stray touch doesn't disturb a drag, wherever it lands and however it ends" {
  tab = open_blank_tab()
  tab.add_touch_screen()
  tab.visit("/")
  start_drag(tab, (14.0, 0.0), (5.0, 5.0))
  (x, y) = each((0.0, 18.0), (-11.0, 0.0), (5.0, 5.0))
  tab.finger_down(blank, x, y)
  if each(true, false) { tab.finger_up() } else { tab.cancel_touch() }
  tab.point_at(blank, 6.0, 6.0)
  tab.pointer_up()
  expect center(tab, 1) == "6 6" and center(tab, 0) == "-11 0"
}

test "an island of metal is ringed" {
  tab = open_tab("/")
  expect tab.count(css(".island")) == 0
  tab.click(job_tab(8))
  expect tab.count(css(".island")) == 1
  expect tab.has_text(css(".advice"), "The ringed island of metal would float away.")
}

test "zooming in frames the nuts, and a drag still follows the pointer" {
  tab = open_tab("/")
  drag(tab, (14.0, 0.0), (-9.0, 0.0))
  tab.click("Zoom in")
  expect tab.attribute(blank, "viewBox") == "-24.5 -13.5 27 27"
  drag(tab, (-9.0, 0.0), (-10.3, 2.7))
  expect center(tab, 1) == "-10.3 2.7"
  tab.press("z")
  expect tab.attribute(blank, "viewBox") == "-27 -27 54 54"
}

test "spreading the nuts out or changing jobs zooms out, so that no nut is lost" {
  tab = open_tab("/")
  for target in [css("[aria-label='Spread the nuts out']"), job_tab(2)] {
    tab.click("Zoom in")
    tab.click(target)
    expect tab.attribute(blank, "viewBox") == "-27 -27 54 54"
  }
}

// The square is 3 below the hex's center, where it has 9° of play each way when it's upright.
test "a dot shows for each way that the selected nut would bite" {
  tab = open_link_to(three_star_handrail)
  expect dots(tab) == (1, 1)
  for _ in 0..4 { tab.press("e") }
  expect dots(tab) == (1, 0)
  for _ in 0..8 { tab.press("q") }
  expect dots(tab) == (0, 1)
  for _ in 0..3 { tab.press("shift+up") }
  expect dots(tab) == (0, 0)
}

fn dots(tab: BrowserTab) -> (Int, Int) {
  (tab.count(css(".clockwise circle")), tab.count(css(".counterclockwise circle")))
}

fn circle_at(tab: BrowserTab, selector: Str) -> Spot? {
  circle = css(selector)
  if tab.count(circle) == 0 { return none }
  Spot {
    x: try (try tab.attribute(circle, "cx")).to_float(),
    y: try (try tab.attribute(circle, "cy")).to_float(),
  }
}

// The white dot and the red one.
fn dot_spots(tab: BrowserTab) -> (Spot?, Spot?) {
  (circle_at(tab, ".clockwise circle"), circle_at(tab, ".counterclockwise circle"))
}

fn is_by(dot: Spot?, place: (F64, F64), within: F64) -> Bool {
  dot is some(spot) and (spot - Spot { x: place.0, y: place.1 }).length() < within
}

fn open_nut(link: Str, name: Str) -> BrowserTab {
  tab = open_link_to(link)
  pick(tab, name)
  tab
}

// Cuts the wrench, and expects that the selected nut's dots were where its test marks a jam that
// came in time, and nowhere else. Returns the test's ruling and its caption.
fn test_the_dots(tab: BrowserTab) -> (Text, Text) {
  (name, shown) = (selected(tab), dot_spots(tab))
  cut_and_test(tab)
  pick(tab, name)
  clockwise = circle_at(tab, ".stop:not(.late):not(:last-child) .contact")
  counterclockwise = circle_at(tab, ".stop:not(.late):last-child .contact")
  expect shown == (clockwise, counterclockwise)
  (ruling(tab), caption(tab))
}

// By the time it has used up its play, the corner has gone through the metal and out again.
test "both dots are by a corner that sticks out" {
  tab = open_nut("handrail_0.0.0_29.4.28", "Square")
  (white, red) = dot_spots(tab)
  expect is_by(white, (9.6, -1.6), 1.0) and is_by(red, (9.6, -1.6), 1.0)
  (verdict, finding) = test_the_dots(tab)
  expect verdict == "Gripped" and finding.contains("0.1° clockwise and 0.1° counterclockwise")
}

test "a nut that bites shows both dots and both dashed outlines, and no filled sliver" {
  tab = open_nut(each("handrail_0.0.0_29.4.28", "handrail_0.0.0_22.-2.2"), "Square")
  expect dots(tab) == (1, 1)
  for way in ["clockwise", "counterclockwise"] {
    expect tab.count(css(".ghosts path.{way}")) == 1 and tab.count(css("#board path.{way}")) == 1
  }
}

test "in every job, only the dashed outlines draw a nut anywhere but where it's placed" {
  set_time_limit(120s)
  tab = open_tab("/")
  for job in Job.all {
    tab.visit("/?wrench={links.write(Shared { job, poses: best_poses(job) })}")
    var layout = job.first_layout()
    layout.arrange(best_poses(job))
    for placed in layout.placed {
      pick(tab, placed.nut.name)
      for turn in [job.play, -job.play] {
        twisted = "[d='{paths.outline(placed, turn: turn)}']"
        expect tab.count(css("#board {twisted}")) == 1 and tab.count(css(".ghosts {twisted}")) == 1
      }

      // Nothing else has a way's color, but the dots.
      expect tab.count(css("#board .clockwise, #board .counterclockwise"))
        == 2 + tab.count(css(".bite-mark"))
    }
  }
}

test "a wrench that earns three stars shows both dots" {
  tab = open_nut("handrail_0.0.0_13.12.72", "Square")
  expect dots(tab) == (1, 1)
  (verdict, finding) = test_the_dots(tab)
  expect verdict == "Gripped" and finding.contains("0.1° clockwise and 0.1° counterclockwise")
  expect area(tab) == "259.8 mm²" and tab.is_visible(css(".outcome [aria-label='3 stars']"))
}

test "a nut that's gripped among several others shows both dots" {
  tab = open_nut("gyroscope_4.8.338_7.0.299_9.-4.243_0.-3.49_-3.-3.38", "Pentagon")
  expect dots(tab) == (1, 1)
  expect test_the_dots(tab).0 == "Gripped"
}

test "where the dots are at one spot, the red one is on top and leaves a rim of white" {
  tab = open_nut("gyroscope_4.8.338_7.0.299_9.-4.243_0.-3.49_-3.-3.38", "Pentagon")
  white = tab.bounding_box(css(".clockwise circle"))
  red = tab.bounding_box(css(".clockwise + .counterclockwise circle"))
  expect red.width >= 8.0
  expect white.x + 3.0 <= red.x and red.x + red.width + 3.0 <= white.x + white.width
  expect white.y + 3.0 <= red.y and red.y + red.height + 3.0 <= white.y + white.height
}

test "a nut that only grazes metal, and only clockwise, shows the white dot" {
  tab = open_nut("airlock_7.7.211_3.-5.140_-6.-5.197", "Triangle")
  expect dots(tab) == (1, 0)
  (verdict, finding) = test_the_dots(tab)
  expect verdict == "Too loose" and finding.contains("0.3° clockwise and 76.1° counterclockwise")
}

test "a dot is where the nut first meets metal, and not where its play would end" {
  tab = open_nut("handrail_0.0.0_0.30.4", "Square")
  expect dots(tab) == (1, 0)
  (verdict, finding) = test_the_dots(tab)
  expect verdict == "Too loose" and finding.contains("5.0° clockwise and 13.0° counterclockwise")
}

test "a jam at exactly the play has its dot" {
  for (angle, expected) in [
    (3, "6.0° clockwise and 12.0° counterclockwise"),
    (357, "12.0° clockwise and 6.0° counterclockwise"),
  ] {
    tab = open_nut("handrail_0.0.0_0.30.{angle}", "Square")
    expect dots(tab) == (1, 1)
    (verdict, finding) = test_the_dots(tab)
    expect verdict == "Gripped" and finding.contains(expected)
  }
}

test "a nut that spins free has no dot" {
  tab = open_nut("handrail_0.0.0_0.0.0", "Square")
  expect dots(tab) == (0, 0)
  expect test_the_dots(tab).0 == "Spins free"
}

test "the dots show in a layout that can't be cut yet" {
  tab = open_nut("handrail_-110.0.0_140.0.47", "Square")
  expect dots(tab) == (1, 1) and tab.is_disabled("Cut and test")
}

// The hex's lower flat is 8.66 down, and the square's corners are 7 from its center. From 3 down
// they reach the flat √(7² − 5.66²), or 4.1, to each side, and from 3.5 down, 4.7.
test "the dots follow a drag while it's going on, and a nudge" {
  tab = open_nut("handrail_0.0.0_0.0.0", "Square")
  start_drag(tab, (0.0, 0.0), (0.0, 3.0))
  expect dots_are_by(tab, (4.1, 8.66), (-4.1, 8.66))
  tab.point_at(blank, 0.0, 1.0)
  expect dots(tab) == (0, 0)
  tab.point_at(blank, 0.0, 3.5)
  expect dots_are_by(tab, (4.7, 8.66), (-4.7, 8.66))
  tab.pointer_up()

  // This pokes the lower left corner through the hex's slanted side, where it bites both ways.
  for _ in 0..2 { tab.press("left") }
  expect dots_are_by(tab, (-5.15, 8.45), (-5.15, 8.45))
}

fn dots_are_by(tab: BrowserTab, white: (F64, F64), red: (F64, F64)) -> Bool {
  shown = dot_spots(tab)
  is_by(shown.0, white, 0.1) and is_by(shown.1, red, 0.1)
}

test "a nut's own walls are the parts of it that stick out" {
  tab = open_link_to("handrail_0.0.0_0.60.0")
  expect tab.attribute(css(".nut-1 .walls"), "d")
    == "M4.95 10.95L-4.95 10.95M-4.95 10.95L-4.95 8.66M4.95 8.66L4.95 10.95"
}

test "the ring turns a nut too, wherever it isn't over another" {
  tab = open_tab("/")
  drag(tab, (14.0, 9.0), (5.0, 0.0))
  expect degrees(tab) == 137 and center(tab, 1) == "14 0"
}

// The octagon closes off a corner of the cross. That leaves a triangle of metal, whose corners are
// at (3.4, -3.4), (5.52, -3.4) and (3.4, -5.52).
test "an island's ring is centered on it, and it can't be cut" {
  tab = open_link_to("coolant_pump_0.0.0_0.50.0_0.50.90_74.-74.0")
  expect (tab.attribute(css(".island"), "cx") else "").starts_with("4.10")
  expect (tab.attribute(css(".island"), "cy") else "").starts_with("-4.10")
  expect tab.is_disabled("Cut and test")
}

test "two islands are both ringed, and the advice counts them" {
  tab = open_link_to("coolant_pump_-70.10.180_60.60.135_70.-50.180_60.20.45")
  expect area(tab) == "533.8 mm²" and tab.count(css(".island")) == 2
  expect tab.is_disabled("Cut and test")
  expect tab.texts(css(".advice"))
    == ["The 2 ringed islands of metal would float away. Close them up."]
}
