// What the page tests share: things that a player does, and things that they read.
import test_tabs { BrowserTab, css, open_blank_tab, open_tab, wait }
import ./layouts { three_star_handrail }

pub const blank = css("#board")

pub fn job_tab(number: Int) -> Text { css("[role=tab]:nth-of-type({number})") }

pub fn link_to(layout: Str) -> Text { "/?wrench={layout}" }
pub fn open_link_to(layout: Str) -> BrowserTab { open_tab(link_to(layout)) }
pub fn open_in_gloves(layout: Str) -> BrowserTab { open_link_to("{layout}_gloves") }

// Opens the page in a browser that has this text as its logbook.
pub fn opened_with(stored: Str, address: Str = "/") -> BrowserTab {
  tab = open_blank_tab()
  tab.store(:local, "one-wrench", stored)
  tab.visit(address)
  tab
}

// Picks a nut from the list.
pub fn pick(tab: BrowserTab, name: Str) { tab.click(css(".nuts button", showing: name)) }

pub fn start_drag(tab: BrowserTab, from: (F64, F64), to: (F64, F64)) {
  tab.point_at(blank, from.0, from.1)
  tab.pointer_down()
  tab.point_at(blank, to.0, to.1)
}

pub fn drag(tab: BrowserTab, from: (F64, F64), to: (F64, F64)) {
  start_drag(tab, from, to)
  tab.pointer_up()
}

pub fn click_at(tab: BrowserTab, spot: (F64, F64)) { drag(tab, spot, spot) }

// A millimeter is about 5 pixels on this screen.
pub fn open_on_phone(address: Str) -> BrowserTab {
  tab = open_blank_tab()
  tab.add_touch_screen()
  tab.resize(390, 664)
  tab.visit(address)
  tab
}

// A finger lands on the first spot, slides through the rest, and lifts.
pub fn touch(tab: BrowserTab, spots: [(F64, F64)]) {
  tab.finger_down(blank, spots[0].0, spots[0].1)
  for (x, y) in spots[1..] { tab.finger_move(blank, x, y) }
  tab.finger_up()
}

// Where a nut's center is drawn, as in "14 0".
pub fn center(tab: BrowserTab, nut: Int) -> Text {
  bolt = css(".nut-{nut} .bolt")
  "{tab.attribute(bolt, "cx") else "?"} {tab.attribute(bolt, "cy") else "?"}"
}

// The angle that the selected nut's knob is drawn at.
pub fn degrees(tab: BrowserTab) -> Int? {
  transform = try tab.attribute(css(".knob"), "transform")
  (_, rotation) = transform.cut_text("rotate(")
  (try (try rotation).strip_suffix(")")).to_int()
}

pub fn selected(tab: BrowserTab) -> Text { tab.texts(css("[aria-pressed=true] .name")).join(", ") }
pub fn area(tab: BrowserTab) -> Text { tab.texts(css(".area")).join(", ") }

pub fn stars(tab: BrowserTab, job: Int) -> Text? {
  tab.attribute(css("[role=tab]:nth-of-type({job}) .stars"), "aria-label")
}

// In the first job, this turns the square upright and puts its center this many millimeters below
// the hex's. The square's sides are 9.9 long, and the hex's lower flat is 8.66 down.
pub fn put_square_in_hex(tab: BrowserTab, down: F64) {
  tenths = (down * 10.0).round().to_int_clamped()
  for (key, times) in [
    ("shift+left", 25),
    ("shift+down", tenths / 10),
    ("down", tenths % 10),
    ("shift+q", 4),
    ("q", 7),
  ] {
    for _ in 0..times { tab.press(key) }
  }
}

pub fn cut_and_test(tab: BrowserTab) {
  tab.click("Cut and test")
  tab.click("Skip to the verdicts")
}

// The line under the cut wrench, and the verdict that's stamped on it.
pub fn caption(tab: BrowserTab) -> Text { tab.texts(css(".caption")).join("") }
pub fn ruling(tab: BrowserTab) -> Text { tab.texts(css(".ruling")).join("") }

pub fn verdicts(tab: BrowserTab) -> List<Text> { tab.texts(css(".verdict")) }

pub fn notices(tab: BrowserTab) -> List<Text> {
  tab.texts(css(".toasts [data-kind]")).map(it => it.replace(" ×", ""))
}

// The player's own square is at (13.9, 0), and the link's is at (0, 3).
pub fn trying_a_link() -> BrowserTab {
  tab = open_tab("/")
  tab.press("left")
  tab.visit(link_to(three_star_handrail))
  tab
}

pub fn offers_a_choice(tab: BrowserTab) -> Bool {
  parts = ["This layout is from a link, and isn't saved.", "Keep this layout", "Back to my layout"]
  shown = parts.count(it => tab.is_visible(it))
  expect shown == 0 or shown == parts.size
  shown > 0
}

// The first job's stars with the switch off and on. It's left as it was.
pub fn both_stars(tab: BrowserTab) -> List<Text> {
  var found = List<Text>()
  for _ in 0..2 {
    found.insert(if tab.is_checked("Gloves") { found.size } else { 0 }, stars(tab, 1) else "")
    tab.click("Gloves")
  }

  found
}

// Cuts, skips the show at once, and goes back to the bench.
pub fn cut_unwatched(tab: BrowserTab) {
  cut_and_test(tab)
  tab.click("Back to the bench")
}

// Cuts, and returns the captions of the nuts that are shown. The show has to last for `length`, to
// a tenth of a second, and give no award away until then.
pub fn watch_the_show(tab: BrowserTab, length: Duration) -> List<Text> {
  stars_before = tabs_stars(tab)
  tab.click("Cut and test")
  var captions = List<Text>()
  for _ in 1..length.ms() / 100 {
    wait(100ms)
    expect tab.is_visible("Skip to the verdicts") and tabs_stars(tab) == stars_before
    expect tab.count(css(".award, .best")) == 0 and not tab.is_visible("Your best yet")
    now = caption(tab)
    if now != "Cutting…" and captions.last() != now { captions.push(now) }
  }

  wait(200ms)
  expect tab.is_visible("Back to the bench")
  captions
}

fn tabs_stars(tab: BrowserTab) -> Int { tab.count(css("[role=tab] .earned")) }
