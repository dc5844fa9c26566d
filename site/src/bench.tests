// A link's layout is kept apart from the player's own.
import test_tabs { BrowserTab, css, open_tab }
import ./player { area, center, cut_and_test, stars }

with test_tabs

const link = "/?wrench=handrail_0.0.0_0.30.0"

// The player's own square is at (13.9, 0), and the link's is at (0, 3).
fn trying_a_link() -> BrowserTab {
  tab = open_tab("/")
  tab.press("left")
  tab.visit(link)
  tab
}

fn offers_a_choice(tab: BrowserTab) -> Bool {
  parts = ["This layout is from a link, and isn't saved.", "Keep this layout", "Back to my layout"]
  shown = parts.count(it => tab.is_visible(it))
  expect shown == 0 or shown == parts.size
  shown > 0
}

test "a link's layout can be moved and cut for its stars, and the player's own is still there" {
  tab = trying_a_link()
  tab.press("right")
  cut_and_test(tab)
  expect area(tab) == "259.8 mm²" and stars(tab, 1) == "3 stars"
  tab.reload()
  expect center(tab, 1) == "13.9 0" and stars(tab, 1) == "3 stars"
  expect not tab.screen().contains("link")
  tab.click("Lay it out again")
  expect center(tab, 1) == "0.1 3"
}

test "Undo stops at the link as it opened, and going back leaves nothing to undo or redo" {
  tab = trying_a_link()
  tab.press("right")
  tab.click("Undo")
  expect center(tab, 1) == "0 3" and tab.is_disabled("Undo")
  tab.click("Spread the nuts out")
  expect center(tab, 1) == "14 0" and offers_a_choice(tab)
  tab.click("Back to my layout")
  expect center(tab, 1) == "13.9 0" and not offers_a_choice(tab)
  expect tab.is_disabled("Undo") and tab.is_disabled("Redo")
}

test "keeping a link's layout saves it, as one move that can be undone" {
  tab = trying_a_link()
  tab.press("right")
  tab.click("Keep this layout")
  expect not offers_a_choice(tab)
  (is_undone, expected) = each((false, "0.1 3"), (true, "13.9 0"))
  if is_undone { tab.click("Undo") }
  expect center(tab, 1) == expected and tab.is_disabled("Undo") == is_undone
  tab.reload()
  expect center(tab, 1) == expected
}

test "another tab neither follows a link's layout nor disturbs it" {
  first = trying_a_link()
  second = open_tab("/")
  second.press("left")
  expect center(second, 1) == "13.8 0" and center(first, 1) == "0 3"
  first.press("right")
  expect center(second, 1) == "13.8 0"
  first.click("Back to my layout")
  expect center(first, 1) == "13.8 0"
}
