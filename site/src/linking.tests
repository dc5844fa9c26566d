// Sending a wrench as a link, and opening one. Its layout is kept apart from the player's own.
import test_tabs { css, open_tab }
import ./layouts { three_star_handrail }
import ./player {
  area, blank, center, cut_and_test, drag, link_to, offers_a_choice, open_link_to,
  put_square_in_hex, stars, trying_a_link,
}

with test_tabs

test "a friend who opens a copied link gets the same layout, and can keep it and change it" {
  tab = open_tab("/")
  put_square_in_hex(tab, 3.0)
  cut_and_test(tab)
  tab.click("Copy a link")
  link = "/?wrench=handrail_-110.0.0_-110.30.0"
  expect (tab.copied() else "").ends_with(link)

  friend = open_tab(link, browser: "friend")
  expect center(friend, 1) == "-11 3" and friend.address() == "/"
  friend.click("Keep this layout")
  friend.press("up")
  friend.reload()
  expect center(friend, 1) == "-11 2.9"
}

test "a broken link says so, and changes nothing" {
  tab = open_link_to("airlock_0.0")
  expect tab.is_visible("That link doesn't describe a wrench.") and area(tab) == "357.8 mm²"
}

test "a link's layout can be moved and cut for its stars, and the player's own is still there" {
  tab = trying_a_link()
  tab.press("right")
  cut_and_test(tab)
  expect area(tab) == "259.8 mm²" and stars(tab, 1) == "3 stars"
  tab.reload()
  expect center(tab, 1) == "13.9 0" and stars(tab, 1) == "3 stars"
  expect not tab.screen().contains("link")
  tab.click("Lay it out again")
  expect center(tab, 1) == "0.1 3"
}

test "Undo stops at the link as it opened, and going back leaves nothing to undo or redo" {
  tab = trying_a_link()
  tab.press("right")
  tab.click("Undo")
  expect center(tab, 1) == "0 3" and tab.is_disabled("Undo")
  tab.click("Spread the nuts out")
  expect center(tab, 1) == "14 0" and offers_a_choice(tab)
  tab.click("Back to my layout")
  expect center(tab, 1) == "13.9 0" and not offers_a_choice(tab)
  expect tab.is_disabled("Undo") and tab.is_disabled("Redo")
}

test "keeping a link's layout saves it, as one move that can be undone" {
  tab = trying_a_link()
  tab.press("right")
  tab.click("Keep this layout")
  expect not offers_a_choice(tab)
  (is_undone, expected) = each((false, "0.1 3"), (true, "13.9 0"))
  if is_undone { tab.click("Undo") }
  expect center(tab, 1) == expected and tab.is_disabled("Undo") == is_undone
  tab.reload()
  expect center(tab, 1) == expected
}

test "Undo brings back the layout that a kept link replaced" {
  tab = open_tab("/")
  tab.press("left")
  tab.visit(link_to(three_star_handrail))
  tab.click("Keep this layout")
  tab.click("Undo")
  expect center(tab, 1) == "13.9 0"
}

test "a player who has no layout for a link's job goes back to its starting one" {
  tab = open_link_to("airlock_0.0.0_6.8.0_0.0.0")
  tab.press("left")
  if each(true, false) { tab.click("Back to my layout") } else { tab.reload() }
  expect tab.texts(css("h2")) == ["Airlock"] and center(tab, 0) == "-1 0"
}

test "dragging a nut in a link's layout doesn't save it either" {
  tab = trying_a_link()
  drag(tab, (0.0, 3.0), (2.0, 4.0))
  expect center(tab, 1) == "2 4" and offers_a_choice(tab)
  tab.reload()
  expect center(tab, 1) == "13.9 0"
}

test "either button hands the focus to the blank" {
  tab = trying_a_link()
  tab.click(each("Keep this layout", "Back to my layout"))
  expect tab.is_focused(blank)
}

test "both buttons and the main one are on a phone's first screen, side by side" {
  tab = open_link_to(three_star_handrail)
  width = each(320, 360, 412)
  tab.resize(width, 740)
  expect not tab.overflows_horizontally(css("html"))
  buttons = ["Keep this layout", "Back to my layout", "Cut and test"]
  boxes = buttons.map(it => tab.bounding_box(it))
  for i, box in boxes {
    expect box.x >= 0.0 and box.x + box.width <= F64(width) and box.y + box.height <= 740.0
    expect not tab.overflows_horizontally(buttons[i]) and not boxes[..i].any(it => it.overlaps(box))
  }
}

test "a link sets the switch as its wrench was cut, and switching leaves its layout a link's" {
  tab = open_link_to("handrail_0.0.342_25.-25.0")
  tab.click("Gloves")
  cut_and_test(tab)
  tab.click("Copy a link")
  link = "/?wrench=handrail_0.0.342_25.-25.0_gloves"
  expect (tab.copied() else "").ends_with(link)

  friend = open_tab(link, browser: "friend")
  expect friend.is_checked("Gloves") and friend.is_visible("Keep this layout")
  friend.press("right")
  friend.click("Gloves")
  expect center(friend, 1) == "2.6 -2.5" and friend.is_visible("Keep this layout")
  friend.click("Undo")
  expect center(friend, 1) == "2.5 -2.5"
  friend.click("Gloves")
  friend.visit(link_to(three_star_handrail))
  expect not friend.is_checked("Gloves")
}

test "the switch stays as a link set it, after its layout is put away or a broken link is opened" {
  tab = open_link_to("airlock_0.0.0_6.8.0_0.0.0_gloves")
  tab.click("Back to my layout")
  expect tab.is_checked("Gloves")
  tab.visit(each("/", "/?wrench=airlock_0.0"))
  expect tab.is_checked("Gloves")
}
