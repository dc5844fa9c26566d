import test_tabs { css, open_tab }
import ./player { blank, center, degrees, drag, job_tab, selected }

with test_tabs

test "each button moves the selected nut its own way, and the readout follows" {
  tab = open_tab("/")
  for (button, pose) in [
    ("Nudge left", "13.9, 0.0 mm · 47°"),
    ("Nudge up", "13.9, -0.1 mm · 47°"),
    ("Turn clockwise", "13.9, -0.1 mm · 48°"),
    ("Nudge down", "13.9, 0.0 mm · 48°"),
    ("Nudge right", "14.0, 0.0 mm · 48°"),
    ("Turn counterclockwise", "14.0, 0.0 mm · 47°"),
  ] {
    tab.click(button)
    expect tab.texts(css(".pose")) == [pose]
  }
}

test "the keys nudge, turn and select, and go ten times as far with Shift" {
  tab = open_tab("/")
  for key in ["shift+left", "left", "shift+up", "down", "shift+e", "q"] { tab.press(key) }
  expect center(tab, 1) == "12.9 -0.9" and degrees(tab) == 56
  for key in ["n", "right", "q"] { tab.press(key) }
  expect selected(tab) == "Hex" and center(tab, 0) == "-10.9 0" and degrees(tab) == 359
}

test "an arrow on the tabs changes the job and moves no nut" {
  tab = open_tab("/")
  tab.press_in(job_tab(1), "right")
  expect tab.texts(css("h2")) == ["Solar array"] and tab.is_disabled("Undo")
}

test "the wheel turns the selected nut while the pointer is inside its ring" {
  tab = open_tab("/")
  tab.scroll_by(blank, 0.0, 100.0)
  expect degrees(tab) == 47
  drag(tab, (14.0, 0.0), (0.0, 0.0))
  tab.scroll_by(blank, 0.0, 100.0)
  expect degrees(tab) == 48
}

test "a nudge along the edge of the blank or a shaft goes the way that was asked" {
  tab = open_tab("/")
  tab.press("down")
  expect center(tab, 1) == "13.9 0.1"
  tab.visit("/?wrench=airlock_0.0.0_6.8.0_0.0.0")
  tab.press("right")
  expect center(tab, 1) == "0.7 0.7"
}
