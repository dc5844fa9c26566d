import test_tabs { BrowserTab, css, open_tab, wait }
import ./layouts { three_star_handrail }
import ./player {
  blank, job_tab, open_in_gloves, open_link_to, pick, put_square_in_hex, ruling, selected, verdicts,
}

with test_tabs

fn cutting() -> BrowserTab {
  tab = open_tab("/")
  put_square_in_hex(tab, 0.0)
  tab.click("Cut and test")
  tab
}

test "the show cuts the hole, and then gives the verdicts one at a time" {
  tab = cutting()
  wait(1s)
  expect tab.count(css(".kerf")) == 1 and verdicts(tab).is_empty()
  wait(1500ms)
  expect tab.is_visible("Test 1 of 2: Hex") and verdicts(tab).is_empty()
  wait(2s)
  expect tab.is_visible("Test 2 of 2: Square") and verdicts(tab) == ["Gripped"]
  expect not tab.is_visible("It grips 1 of 2")
  wait(1500ms)
  expect verdicts(tab) == ["Gripped", "Spins free"] and tab.is_visible("It grips 1 of 2")
  expect tab.texts(css(".ruling")) == ["Spins free"] and tab.is_focused("Back to the bench")
}

test "Escape skips the show, and the next cut starts it from the beginning" {
  tab = cutting()
  wait(3s)
  tab.press("escape")
  wait(1s)
  expect verdicts(tab) == ["Gripped", "Spins free"] and selected(tab) == "Square"
  tab.press("escape")
  tab.press("c")
  wait(500ms)
  expect tab.is_visible("Cutting…") and verdicts(tab).is_empty()
}

test "changing jobs in the middle of the show ends it" {
  tab = cutting()
  wait(3s)
  tab.click(job_tab(2))
  wait(10s)
  expect tab.count(blank) == 1 and verdicts(tab).is_empty()
}

test "someone who asks for less motion gets the verdicts at once" {
  tab = open_tab("/")
  tab.set_reduced_motion(true)
  put_square_in_hex(tab, 0.0)
  tab.click("Cut and test")
  expect verdicts(tab) == ["Gripped", "Spins free"]
}

// With 3 mm between the centers, the square jams at 9° each way. Its first corner is then at 54° or
// 36°. It was placed at (4.95, 4.95), and 4.95√2 cos 54° is 4.115.
test "the nut is drawn twisting to each jam in turn, and then back where it was placed" {
  tab = open_link_to(three_star_handrail)
  tab.click("Cut and test")
  for (pause, corner, needle) in [
    (4420ms, "M4.115 8.663L", "rotate(9)"),
    (540ms, "M5.663 7.115L", "rotate(-9)"),
    (1s, "M4.95 7.95L", "rotate(0)"),
  ] {
    wait(pause)
    expect (tab.attribute(css(".solid"), "d") else "").starts_with(corner)
    expect tab.attribute(css(".rig .needle"), "transform") == needle
  }
}

test "a nut that has jammed drags the wrench round its own center" {
  tab = open_link_to(three_star_handrail)
  tab.click("Cut and test")
  wait(4420ms)
  expect tab.count(css(".tool[transform^='rotate(2.'][transform$=' 0 3)']")) == 1
}

// After 12°, the square's first corner is at 57°, and 7 cos 57° is 3.813.
test "the wrench slides off a nut that slips, which turns to the end of its play and stays there" {
  tab = open_in_gloves(three_star_handrail)
  tab.click("Cut and test")
  for (pause, slide, corner, verdict) in [
    (1s, "0 0", "", ""),
    (3420ms, "0 0", "M4.115 8.663L", ""),
    (900ms, "0 0.3", "M3.813 8.871L", "Slips"),
    (1s, "0 0.3", "M3.813 8.871L", "Slips"),
  ] {
    wait(pause)
    expect tab.attribute(css(".sliding"), "transform") == "translate({slide})"
    expect corner.is_empty() or tab.count(css(".solid[d^='{corner}']")) == 1
    expect ruling(tab) == verdict
  }

  // The marks go with the wrench, and the arcs stay round the nut.
  expect tab.count(css(".stop[transform='translate(0 0.3)'] .travel[transform='translate(0 2.7)']"))
    == 2
  pick(tab, "Hex")
  expect tab.attribute(css(".sliding"), "transform") == "translate(0 0)"
}
