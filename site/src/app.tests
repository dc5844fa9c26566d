import test_tabs { css, open_tab, role }
import ./layouts { three_star_handrail }
import ./player { cut_and_test, job_tab, link_to, open_link_to }

with test_tabs

test "the first job opens with its two nuts apart, and says what to do about it" {
  tab = open_tab("/")
  expect tab.texts(css(".nuts .name")) == ["Hex", "Square"]
  expect tab.texts(css(".play")) == ["Play ±12°"]

  // The hex is 259.8 mm², and the square is 98.
  expect tab.texts(css(".area")) == ["357.8 mm²"]
  expect tab.texts(css(".marks span")) == ["★★★ 260", "★★ 275"]
  expect tab.is_visible("That's 2 separate holes. Overlap the outlines to make one.")
  expect tab.attribute(css(".nut-0 .shape"), "d")
    == "M-1 0L-6 8.66L-16 8.66L-21 0L-16 -8.66L-6 -8.66Z"
}

test "each tab opens its job, and a shaft is drawn only where there is one" {
  tab = open_tab("/")
  expect tab.count(css(".shaft")) == 0
  tab.click(job_tab(4))
  expect tab.texts(css("h2")) == ["Airlock"] and tab.texts(css(".play")) == ["Play ±8°"]
  expect tab.texts(css(".nuts .name")) == ["Star", "Square", "Triangle"]
  expect tab.attribute(css(".shaft"), "r") == "1"
}

test "the help opens and closes, and keys pressed in it don't move a nut" {
  tab = open_tab("/")
  tab.click("How to play")
  expect tab.has_text(role(:dialog), "Overlap the outlines.")
  expect tab.has_text(role(:dialog), "a shift within the job's wobble")
  expect tab.has_text(role(:dialog), "the show passes over any gripped nut that you haven't moved")
  tab.press("left")
  tab.click("Got it")
  expect tab.count(role(:dialog)) == 0 and tab.is_disabled("Undo")
}

test "the page fits a phone, with the main button on the first screen" {
  tab = open_tab("/")
  tab.resize(360, 740)
  expect not tab.overflows_horizontally(css("html"))
  button = tab.bounding_box("Cut and test")
  expect button.y + button.height <= 740.0
}

test "the main button stays in sight in a short window, under the longest list" {
  tab = open_tab("/")
  tab.resize(1200, 560)
  tab.click(job_tab(8))
  button = tab.bounding_box("Cut and test")
  expect button.y + button.height <= 560.0
}

test "clicking about at random breaks nothing" {
  set_time_limit(120s)
  tab = open_link_to("solar_array_0.0.0_-8.0.210_9.-20.255")
  tab.run_random_steps(150)
}

// The third star's mark is 30% along the bar, and the second's is 65%. 272.6 is 84% of the way from
// one to the other.
test "the needle sits between the marks in proportion, and stays on the bar" {
  tab = open_tab("/")
  expect (tab.attribute(css(".gauge .needle"), "style") else "").contains("100%")
  tab.visit("/?wrench=handrail_0.0.0_0.50.0")
  expect (tab.attribute(css(".gauge .needle"), "style") else "").contains("59.4%")
}

test "the list draws each nut upright, and to one scale" {
  tab = open_tab("/")
  expect tab.attribute(css(".nuts .nut-1 path"), "d")
    == "M4.95 4.95L-4.95 4.95L-4.95 -4.95L4.95 -4.95Z"
}

test "earned stars are solid and the rest hollow, on the tabs and after a cut" {
  (link, earned, unplayed) = each(("70.0", "★☆☆", "☆☆☆"), ("44.0_gloves", "✦✦✧", "✧✧✧"))
  tab = open_link_to("handrail_0.0.0_0.{link}")
  cut_and_test(tab)
  expect tab.texts(css(".award .stars")) == [earned]
  rows = tab.texts(css("[role=tab] .stars"))
  expect rows[0] == earned and rows[1..] == [unplayed; 7]
}

test "on a small phone, the main button, the switch and a link's buttons show without scrolling" {
  set_time_limit(120s)
  tab = open_link_to("handrail_0.0.0_0.44.0_gloves")
  cut_and_test(tab)
  tab.resize(375, 667)

  // The first job now has a best. The last link has an island, which gets the longest advice.
  for address in [
    link_to(three_star_handrail),
    "/",
    "/?wrench=handrail_0.0.0_-11.40.19_gloves",
    "/",
    "/?wrench=coolant_pump_0.0.0_0.50.0_0.50.90_74.-74.0_gloves",
    "/",
  ] {
    tab.visit(address)
    expect not tab.overflows_horizontally(css("html")) and tab.bounding_box(css("h1")).y >= 0.0
    var controls: List<Text> = ["Gloves", "Cut and test"]
    if address != "/" { controls += ["Keep this layout", "Back to my layout"] }
    for box in controls.map(it => tab.bounding_box(it)) {
      expect box.y >= 0.0 and box.y + box.height <= 667.0 and box.x + box.width <= 375.0
    }
  }
}
