// Clicking one spot again and again goes through the nuts that cover it.
import test_tabs { BrowserTab, css, open_tab }
import ./player { center, click_at, drag, open_on_phone, selected, touch }

with test_tabs

const everything =
  "/?wrench=everything_0.0.0_3.-4.228_-5.9.233_-2.-2.5_-13.7.141_-11.5.157_15.4.261"

// A finger lands somewhere else each time, within a pixel or two.
fn click_or_tap(tab: BrowserTab, spot: (F64, F64), is_touch: Bool, count: Int) -> List<Text> {
  var names = List<Text>()
  for i in 0..count {
    if is_touch {
      touch(tab, [(spot.0 + [0.0, 0.15, -0.15][i % 3], spot.1 + [0.0, 0.15][i % 2])])
    } else {
      click_at(tab, spot)
    }

    names.push(selected(tab))
  }

  expect tab.is_disabled("Undo")
  names
}

test "clicks or taps in the middle of a tight layout select each nut in turn" {
  is_touch = each(false, true)
  tab = if is_touch { open_on_phone(everything) } else { open_tab(everything) }
  expect click_or_tap(tab, (0.0, 0.0), is_touch, 8)
    == ["Worn nut", "Ratchet", "Hex", "Wing nut", "Star", "Cross", "Triangle", "Worn nut"]
  tab.visit("/?wrench=plumbing_0.0.0_6.2.270_-15.11.172_2.20.271")
  expect click_or_tap(tab, (0.0, 0.0), is_touch, 5)
    == ["Hex", "Octagon", "D-nut", "Worn nut", "Hex"]
}

test "a drag takes a nut by its bolt, whether the list or a click selected another" {
  tab = open_tab("/?wrench=handrail_0.0.0_0.30.0")
  if each(true, false) { tab.click("Hex") } else { click_at(tab, (0.0, 3.0)) }
  expect selected(tab) == "Hex"
  drag(tab, (0.0, 3.0), (0.0, 5.0))
  expect center(tab, 1) == "0 5" and center(tab, 0) == "0 0" and selected(tab) == "Square"
}
