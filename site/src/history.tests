// Undo and Redo.
import test_tabs { open_tab }
import ./player { blank, center, click_at, degrees, drag, job_tab, selected, start_drag }

with test_tabs

test "a run of nudges is undone as one, and a new move ends what could be redone" {
  tab = open_tab("/")
  for key in ["left", "left", "e", "n", "right"] { tab.press(key) }
  tab.click("Undo")
  expect center(tab, 0) == "-11 0" and center(tab, 1) == "13.8 0"
  tab.press("ctrl+z")
  expect center(tab, 1) == "14 0" and tab.is_disabled("Undo")
  tab.click("Redo")
  expect center(tab, 1) == "13.8 0"
  tab.press("up")
  expect tab.is_disabled("Redo")
}

test "a nudge against the edge of the blank leaves nothing to undo" {
  tab = open_tab("/")
  tab.press("right")
  expect center(tab, 1) == "14 0" and tab.is_disabled("Undo")
}

test "spreading the nuts out can be undone, but not from another job" {
  tab = open_tab("/")
  tab.press("shift+left")
  tab.click("Spread the nuts out")
  expect center(tab, 1) == "14 0"
  tab.click("Undo")
  expect center(tab, 1) == "13 0"
  tab.click(job_tab(2))
  expect tab.is_disabled("Undo") and tab.is_disabled("Redo")
}

test "a drag is one step, and Escape abandons it" {
  tab = open_tab("/")
  drag(tab, (14.0, 0.0), (5.0, 5.0))
  start_drag(tab, (5.0, 5.0), (0.0, -8.0))
  tab.press("e")
  tab.press("escape")
  tab.point_at(blank, 1.0, -9.0)
  tab.pointer_up()
  expect center(tab, 1) == "5 5" and degrees(tab) == 47
  tab.click("Undo")
  expect center(tab, 1) == "14 0" and tab.is_disabled("Undo")
}

test "selecting, clicking, zooming and switching don't end a run of nudges" {
  tab = open_tab("/")
  for key in ["left", "n", "n", "left"] { tab.press(key) }
  click_at(tab, (13.0, 2.0))
  tab.press("z")
  tab.click("Gloves")
  tab.press("left")
  expect center(tab, 1) == "13.7 0"
  tab.click("Undo")
  expect center(tab, 1) == "14 0" and tab.is_disabled("Undo")
}

test "a drag, Undo and Redo each end a run of nudges" {
  tab = open_tab("/")
  tab.press("left")
  drag(tab, (13.9, 0.0), (10.0, 0.0))
  for key in ["left", "left", "ctrl+z", "ctrl+shift+z", "left"] { tab.press(key) }
  expect center(tab, 1) == "9.7 0"
  for across in ["9.8", "10", "13.9", "14"] {
    tab.click("Undo")
    expect center(tab, 1) == "{across} 0"
  }
}

test "during a drag, N and Z do nothing, and Undo abandons it" {
  tab = open_tab("/")
  start_drag(tab, (14.0, 0.0), (5.0, 5.0))
  for key in ["n", "z"] { tab.press(key) }
  expect selected(tab) == "Square" and tab.attribute(blank, "viewBox") == "-27 -27 54 54"
  expect center(tab, 1) == "5 5"
  tab.press("ctrl+z")
  expect center(tab, 1) == "14 0"
  tab.point_at(blank, 2.0, 2.0)
  tab.pointer_up()
  expect center(tab, 1) == "14 0" and tab.is_disabled("Undo")
}
