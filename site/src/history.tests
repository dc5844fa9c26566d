// Undo and Redo.
import test_tabs { open_tab }
import ./player { blank, center, degrees, drag, job_tab, start_drag }

with test_tabs

test "a run of nudges is undone as one, and a new move ends what could be redone" {
  tab = open_tab("/")
  for key in ["left", "left", "e", "n", "right"] { tab.press(key) }
  tab.click("Undo")
  expect center(tab, 0) == "-11 0" and center(tab, 1) == "13.8 0"
  tab.press("ctrl+z")
  expect center(tab, 1) == "14 0" and tab.is_disabled("Undo")
  tab.click("Redo")
  expect center(tab, 1) == "13.8 0"
  tab.press("up")
  expect tab.is_disabled("Redo")
}

test "a nudge against the edge of the blank leaves nothing to undo" {
  tab = open_tab("/")
  tab.press("right")
  expect center(tab, 1) == "14 0" and tab.is_disabled("Undo")
}

test "spreading the nuts out can be undone, but not from another job" {
  tab = open_tab("/")
  tab.press("shift+left")
  tab.click("Spread the nuts out")
  expect center(tab, 1) == "14 0"
  tab.click("Undo")
  expect center(tab, 1) == "13 0"
  tab.click(job_tab(2))
  expect tab.is_disabled("Undo") and tab.is_disabled("Redo")
}

test "a drag is one step, and Escape abandons it" {
  tab = open_tab("/")
  drag(tab, (14.0, 0.0), (5.0, 5.0))
  start_drag(tab, (5.0, 5.0), (0.0, -8.0))
  tab.press("e")
  tab.press("escape")
  tab.point_at(blank, 1.0, -9.0)
  tab.pointer_up()
  expect center(tab, 1) == "5 5" and degrees(tab) == 47
  tab.click("Undo")
  expect center(tab, 1) == "14 0" and tab.is_disabled("Undo")
}
