// A finger is never quite still, so a tap has some room to slide.
import test_tabs { BrowserTab, open_tab }
import ./player { center, cut_and_test, drag, open_on_phone, selected, stars, touch }

with test_tabs

const link = "/?wrench=handrail_0.0.0_0.30.0"

// The square is selected, at (0, 3).
fn kept(tab: BrowserTab) -> BrowserTab {
  tab.click("Keep this layout")
  tab.reload()
  tab
}

test "a tap that slides a little selects the next nut, and spoils nothing" {
  tab = kept(open_on_phone(link))
  touch(tab, [(3.0, 5.0), (3.0, 5.0 - each(0.4, 1.2))])
  expect selected(tab) == "Hex" and center(tab, 1) == "0 3" and tab.is_disabled("Undo")
  cut_and_test(tab)
  expect stars(tab, 1) == "3 stars"
}

test "a finger that has gone further drags until it lifts, measured from where it landed" {
  tab = kept(open_on_phone(link))
  (end, expected) = each((2.0, "0 0"), (4.6, "0 2.6"))
  touch(tab, [(3.0, 5.0), (3.0, 2.0), (3.0, end)])
  expect center(tab, 1) == expected and selected(tab) == "Square"
}

test "a mouse can still make a very short drag" {
  tab = kept(open_tab(link))
  drag(tab, (3.0, 5.0), (3.0, 4.6))
  expect center(tab, 1) == "0 2.6"
}
