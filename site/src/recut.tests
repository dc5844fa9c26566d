// Cutting again, when the show passes over the nuts that have already passed.
import test_tabs { BrowserTab, css, wait }
import ./layouts { three_star_everything, three_star_handrail }
import ./player {
  area, caption, cut_and_test, cut_unwatched, job_tab, open_in_gloves, open_link_to, pick, selected,
  stars, verdicts, watch_the_show,
}

with test_tabs

const both: List<Text> = ["Test 1 of 2: Hex", "Test 2 of 2: Square"]
const just_the_square: List<Text> = ["Test 2 of 2: Square"]

fn move(tab: BrowserTab, name: Str, key: Str) {
  pick(tab, name)
  tab.press(key)
}

test "after one small move in the last job, only that nut is shown" {
  set_time_limit(120s)
  tab = open_link_to(three_star_everything)
  expect watch_the_show(tab, 14600ms) == [
    "Test 1 of 7: Cross", "Test 2 of 7: Triangle", "Test 3 of 7: Star", "Test 4 of 7: Wing nut",
    "Test 5 of 7: Hex", "Test 6 of 7: Ratchet", "Test 7 of 7: Worn nut",
  ]

  tab.click("Back to the bench")
  move(tab, "Worn nut", "right")
  tab.click("Cut and test")
  wait(1s)
  expect verdicts(tab).is_empty()
  wait(1500ms)
  expect caption(tab) == "Test 7 of 7: Worn nut" and tab.count(css(".rig .nut-6 .solid")) == 1
  expect verdicts(tab) == List<Text>.filled(6, "Gripped")
    and tab.count(css(".nut-6 .verdict, .ruling")) == 0
  wait(1200ms)
  expect tab.is_visible("Skip to the verdicts")
  wait(200ms)
  expect area(tab) == "349.5 mm²" and tab.is_visible(css(".award [aria-label='3 stars']"))
}

test "a skipped cut counts, the nuts come in the list's order, and the stars wait for the end" {
  set_time_limit(120s)
  tab = open_link_to("everything_0.0.0_3.-4.228_-5.9.233_-2.-2.5_-13.7.141_-11.5.157_14.4.261")
  cut_and_test(tab)
  expect verdicts(tab) == List<Text>.filled(6, "Gripped") + ["Too loose"]
  tab.click("Back to the bench")
  move(tab, "Worn nut", "right")
  move(tab, "Star", "left")
  expect stars(tab, 8) == "0 stars"
  expect watch_the_show(tab, 5600ms) == ["Test 3 of 7: Star", "Test 7 of 7: Worn nut"]
  expect stars(tab, 8) == "3 stars" and area(tab) == "349.5 mm²" and tab.is_visible("Your best yet")
}

test "a nut that failed is shown again, though nothing has moved" {
  tab = open_link_to("handrail_0.0.0_0.0.0")
  expect watch_the_show(tab, 5600ms) == both and verdicts(tab) == ["Gripped", "Spins free"]
  tab.click("Back to the bench")
  expect watch_the_show(tab, 3800ms) == just_the_square
    and verdicts(tab) == ["Gripped", "Spins free"]
  expect tab.texts(css(".advice")) == [
    "If a nut spins or is too loose, tuck it against a wall, or let one of its corners stick out.",
  ]
}

test "a move that's taken back doesn't count, and a nut that was passed over can be picked" {
  tab = open_link_to(three_star_handrail)
  cut_unwatched(tab)
  tab.press("right")
  tab.click("Undo")
  expect watch_the_show(tab, 5600ms) == both
  tab.click("Back to the bench")
  move(tab, "Square", "down")
  move(tab, "Hex", "right")
  tab.press("left")
  expect watch_the_show(tab, 3800ms) == just_the_square
  pick(tab, "Hex")
  expect tab.count(css(".rig .nut-0 .contact")) == 2 and tab.count(css(".late")) == 0
  expect caption(tab)
    == "Hex: meets metal after 0.1° clockwise and 0.1° counterclockwise, with 12° allowed."
}

test "it's the same in gloves, and switching them off brings back the whole show" {
  tab = open_in_gloves("handrail_0.0.0_0.43.0")
  cut_unwatched(tab)
  expect verdicts(tab) == ["Last cut: Gripped", "Last cut: Slips"]
  tab.press("down")
  expect watch_the_show(tab, 3800ms) == just_the_square
  expect stars(tab, 1) == "2 gloved stars" and area(tab) == "266.6 mm²"
  tab.click("Gloves")
  expect watch_the_show(tab, 5600ms) == both
}

test "another job or a reload brings back the whole show" {
  tab = open_link_to("handrail_0.0.0_0.0.0")
  tab.click("Keep this layout")
  cut_and_test(tab)
  tab.click(job_tab(2))
  tab.click(job_tab(1))
  expect watch_the_show(tab, 5600ms) == both
  tab.reload()
  expect watch_the_show(tab, 5600ms) == both
}

test "a nut that loses its grip to another's move is shown failing, and there's no star" {
  (link, key, verdict) =
    each(("0.30.0", "shift+down", "Too loose"), ("0.44.0_gloves", "down", "Slips"))
  tab = open_link_to("handrail_0.0.0_{link}")
  cut_unwatched(tab)
  expect verdicts(tab) == ["Last cut: Gripped", "Last cut: Gripped"]
  move(tab, "Hex", key)
  expect watch_the_show(tab, 5600ms) == both and verdicts(tab) == ["Gripped", verdict]
  expect tab.is_visible("It grips 1 of 2") and tab.count(css(".award")) == 0
}

// The square was 3 mm below the hex's center, and is now 3.1.
test "a nut that's passed over has its verdict early, and its finding is the new cut's" {
  tab = open_link_to(three_star_handrail)
  cut_unwatched(tab)
  move(tab, "Hex", "up")
  tab.click("Cut and test")
  wait(1900ms)
  expect verdicts(tab).is_empty()
  wait(200ms)
  expect caption(tab) == "Test 1 of 2: Hex" and verdicts(tab) == ["Gripped"]
  expect tab.texts(css(".nut-1 .verdict")) == ["Gripped"]
  wait(1800ms)
  pick(tab, "Square")

  // The flat is 5.56 from the square's center, and 45° − acos(5.56 / 7) is 7.59°.
  expect caption(tab).starts_with("Square: meets metal after 7.6° clockwise and 7.6° ")
}

test "a short show can be skipped, and less motion leaves it out" {
  tab = open_link_to("handrail_0.0.0_0.0.0")
  cut_unwatched(tab)
  pick(tab, "Hex")
  wants_less_motion = each(false, true)
  tab.set_reduced_motion(wants_less_motion)
  if wants_less_motion { tab.click("Cut and test") } else { cut_and_test(tab) }
  expect verdicts(tab) == ["Gripped", "Spins free"] and selected(tab) == "Square"
}
