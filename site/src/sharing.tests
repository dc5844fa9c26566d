import test_tabs { css, open_tab }
import ./layouts { three_star_everything, three_star_handrail }
import ./player { area, center, cut_and_test, link_to, open_link_to, put_square_in_hex, verdicts }
import ./reader { is_union, polygons_in }

with test_tabs

test "a friend who opens a copied link gets the same layout, and can keep it and change it" {
  tab = open_tab("/")
  put_square_in_hex(tab, 3.0)
  cut_and_test(tab)
  tab.click("Copy a link")
  link = "/?wrench=handrail_-110.0.0_-110.30.0"
  expect (tab.copied() else "").ends_with(link)

  friend = open_tab(link, browser: "friend")
  expect center(friend, 1) == "-11 3" and friend.address() == "/"
  friend.click("Keep this layout")
  friend.press("up")
  friend.reload()
  expect center(friend, 1) == "-11 2.9"
}

test "a link sets the switch as its wrench was cut, and switching leaves its layout a link's" {
  tab = open_link_to("handrail_0.0.342_25.-25.0")
  tab.click("Gloves")
  cut_and_test(tab)
  tab.click("Copy a link")
  link = "/?wrench=handrail_0.0.342_25.-25.0_gloves"
  expect (tab.copied() else "").ends_with(link)

  friend = open_tab(link, browser: "friend")
  expect friend.is_checked("Gloves") and friend.is_visible("Keep this layout")
  friend.press("right")
  friend.click("Gloves")
  expect center(friend, 1) == "2.6 -2.5" and friend.is_visible("Keep this layout")
  friend.click("Undo")
  expect center(friend, 1) == "2.5 -2.5"
  friend.click("Gloves")
  friend.visit(link_to(three_star_handrail))
  expect not friend.is_checked("Gloves")
}

test "the switch stays as a link set it, after its layout is put away or a broken link is opened" {
  tab = open_link_to("airlock_0.0.0_6.8.0_0.0.0_gloves")
  tab.click("Back to my layout")
  expect tab.is_checked("Gloves")
  tab.visit(each("/", "/?wrench=airlock_0.0"))
  expect tab.is_checked("Gloves")
}

test "Undo brings back the layout that a kept link replaced" {
  tab = open_tab("/")
  tab.press("left")
  tab.visit(link_to(three_star_handrail))
  tab.click("Keep this layout")
  tab.click("Undo")
  expect center(tab, 1) == "13.9 0"
}

test "looking at a link in another tab doesn't cost a player their own layout" {
  tab = open_tab("/")
  tab.press("left")
  open_link_to(three_star_handrail).close()
  tab.reload()
  expect center(tab, 1) == "13.9 0"
}

test "a broken link says so, and changes nothing" {
  tab = open_link_to("airlock_0.0")
  expect tab.is_visible("That link doesn't describe a wrench.") and area(tab) == "357.8 mm²"
}

test "the last job can be finished, and the browser scores it as the rules do" {
  tab = open_link_to(three_star_everything)
  cut_and_test(tab)
  expect verdicts(tab) == ["Gripped"; 7] and area(tab) == "349.4 mm²"
  expect tab.is_visible("Cleared to go outside") and not tab.is_visible("Next job")
}

test "the saved drawing is life size, and has the hole" {
  tab = open_link_to(three_star_handrail)
  cut_and_test(tab)
  tab.click("Save the drawing")
  file = tab.downloads()[0]
  expect file.name == "wrench-handrail.svg"
  expect file.text().contains(`width="180mm" height="54mm" viewBox="-27 -27 180 54"`)
  expect file.text().contains("M10 0L5 8.66L-5 8.66L-10 0L-5 -8.66L5 -8.66Z")
}

test "the bench, the cut wrench and the saved drawing all have the union of the drawn outlines" {
  tab = open_link_to(three_star_everything)
  shapes = List.filled_by(7, i => tab.attribute(css(".nut-{i} .shape"), "d") else "")
  hole = tab.attribute(css(".marked"), "d") else ""
  expect is_union(polygons_in(hole), shapes.flat_map(it => polygons_in(it)))

  cut_and_test(tab)
  expect tab.attribute(css(".cut-edge"), "d") == hole
  expect tab.attribute(css(".metal"), "d") == paths.blank + hole

  tab.click("Save the drawing")
  expect tab.downloads()[0].text().lines()[1..]
    == ["<path d=\"{paths.blank}{hole}\" fill=\"#8795ab\" fill-rule=\"evenodd\"/>", "</svg>"]
}

test "on a small phone, the main button, the switch and a link's buttons show without scrolling" {
  set_time_limit(120s)
  tab = open_link_to("handrail_0.0.0_0.44.0_gloves")
  cut_and_test(tab)
  tab.resize(375, 667)

  // The first job now has a best. The last link has an island, which gets the longest advice.
  for address in [
    link_to(three_star_handrail),
    "/",
    "/?wrench=handrail_0.0.0_-11.40.19_gloves",
    "/",
    "/?wrench=coolant_pump_0.0.0_0.50.0_0.50.90_74.-74.0_gloves",
    "/",
  ] {
    tab.visit(address)
    expect not tab.overflows_horizontally(css("html")) and tab.bounding_box(css("h1")).y >= 0.0
    var controls: List<Text> = ["Gloves", "Cut and test"]
    if address != "/" { controls += ["Keep this layout", "Back to my layout"] }
    for box in controls.map(it => tab.bounding_box(it)) {
      expect box.y >= 0.0 and box.y + box.height <= 667.0 and box.x + box.width <= 375.0
    }
  }
}
