// The Gloves switch, and what follows it.
import test_tabs { css, open_blank_tab, open_tab, wait }
import ./layouts { three_star_handrail }
import ./links { Shared }
import ./player {
  area, both_stars, center, cut_and_test, job_tab, notices, open_in_gloves, opened_with, stars,
  verdicts,
}
import ./rules/jobs { Job, best_poses }

with test_tabs

test "a nut that slips earns no star of either kind, and a plain cut earns no gloved one" {
  tab = open_in_gloves(three_star_handrail)
  cut_and_test(tab)
  expect verdicts(tab) == ["Gripped", "Slips"] and area(tab) == "259.8 mm²"
  expect tab.texts(css(".outcome h3, .advice")) == [
    "It grips 1 of 2",
    "One wall won't hold a nut in gloves. Wedge it, or let its corners stick well out.",
  ]

  expect both_stars(tab) == ["0 stars", "0 gloved stars"]
  tab.click("Gloves")
  cut_and_test(tab)
  expect both_stars(tab) == ["3 stars", "0 gloved stars"]
}

test "a wrench that grips in gloves earns both kinds of star, each by its own marks" {
  tab = open_in_gloves("handrail_0.0.0_0.43.0")
  cut_and_test(tab)
  tab.click("Back to the bench")
  tab.press("down")
  cut_and_test(tab)
  expect verdicts(tab) == ["Gripped", "Gripped"] and area(tab) == "266.6 mm²"
  expect tab.texts(css(".advice")) == ["It grips every nut. Trim 0.6 mm² for a third gloved star."]
  expect tab.texts(css(".award .gloved .earned")) == ["✦", "✦"]
  expect both_stars(tab) == ["2 stars", "2 gloved stars"]
}

test "the first job's briefing doesn't promise that one wall will do, with gloves or without" {
  tab = open_tab("/")
  if each(false, true) { tab.click("Gloves") }
  expect tab.has_text(css(".briefing"), "it will only spin, so move it outward until it's held.")
}

test "each job's card has its wobble and its gloved marks, only while the switch is on" {
  tab = open_tab("/")
  expect not tab.is_checked("Gloves") and tab.count(css(".wobble")) == 0
  tab.click("Gloves")
  for i, (wobble, good, par) in [
    ("1", 280, 266), ("1", 255, 243), ("1", 290, 275), ("0.5", 270, 260), ("0.5", 345, 331),
    ("1", 275, 260), ("0.1", 355, 339), ("1", 375, 360),
  ] {
    tab.click(job_tab(i + 1))
    expect tab.texts(css(".wobble")) == ["Wobble {wobble} mm"]
    expect tab.texts(css(".marks span")) == ["✦✦✦ {par}", "✦✦ {good}"]
  }
}

// 272.6 is 47% of the way from 266 to 280.
test "the needle goes by the gloved marks" {
  tab = open_in_gloves("handrail_0.0.0_0.50.0")
  expect (tab.attribute(css(".gauge .needle"), "style") else "").contains("46.5%")
}

test "a logbook from before gloves keeps its best, and gains a gloved one beside it" {
  old_book = `{"last_job":"handrail","drafts":{},"bests":{"handrail":{"area":2598,"poses":[{"x":0,"y":0,"degrees":0},{"x":0,"y":3000,"degrees":0}]}}}`
  tab = opened_with(old_book)
  expect not tab.is_checked("Gloves") and stars(tab, 1) == "3 stars"
  expect notices(tab).is_empty()
  tab.click("Gloves")
  expect stars(tab, 1) == "0 gloved stars" and tab.count(css(".best")) == 0

  tab.visit("/?wrench=handrail_0.0.342_25.-25.0")
  tab.click("Gloves")
  cut_and_test(tab)
  expect tab.is_visible("Your best yet")
  tab.reload()
  expect tab.is_checked("Gloves") and tab.has_text(css(".best"), "Your gloved best is 263.3 mm².")
  tab.click("Lay it out again")
  expect center(tab, 1) == "2.5 -2.5"
  tab.click("Gloves")
  expect tab.has_text(css(".best"), "Your best is 259.8 mm².")
  tab.click("Lay it out again")
  expect center(tab, 1) == "0 3"
}

test "the farewell counts the stars of the kind that was cut for" {
  set_time_limit(120s)
  tab = open_tab("/")
  for job in Job.all {
    tab.visit(
      "/?wrench={links.write(Shared { job, poses: best_poses(job, mode: :gloved), mode: :gloved })}"
    )
    cut_and_test(tab)
    expect tab.is_visible(css(".award [aria-label='3 gloved stars']"))
    expect tab.count(css(".farewell")) == if job == :everything { 1 } else { 0 }
  }

  expect tab.texts(css(".farewell"))
    == ["The whole station is repaired, with 24 of 24 gloved stars."]
  tab.click("Gloves")
  cut_and_test(tab)
  expect tab.texts(css(".farewell")) == ["The whole station is repaired, with 20 of 24 stars."]
}

test "switching at any point of a test returns to the bench, with no verdicts and no star lost" {
  tab = open_in_gloves("handrail_0.0.0_0.44.0")
  tab.click("Cut and test")
  pause = each(0s, 4s, 10s)
  wait(pause)
  expect stars(tab, 1) == if pause < 10s { "0 gloved stars" } else { "2 gloved stars" }
  tab.click("Gloves")
  wait(10s)
  expect center(tab, 1) == "0 4.4" and verdicts(tab).is_empty()
  expect both_stars(tab) == ["2 stars", "2 gloved stars"]
}

test "switching at the bench clears the last cut's verdicts" {
  tab = open_in_gloves(three_star_handrail)
  cut_and_test(tab)
  tab.click("Back to the bench")
  expect verdicts(tab) == ["Last cut: Gripped", "Last cut: Slips"]
  tab.click("Gloves")
  expect verdicts(tab).is_empty()
}

test "switching moves no nut and leaves Undo and Redo alone, and the keys still work after it" {
  tab = open_tab("/")
  for key in ["left", "n", "right", "ctrl+z"] { tab.press(key) }
  tab.click("Gloves")
  expect center(tab, 0) == "-11 0" and center(tab, 1) == "13.9 0" and tab.is_enabled("Redo")
  for key in ["ctrl+z", "right"] { tab.press(key) }
  expect center(tab, 0) == "-10.9 0" and center(tab, 1) == "14 0"
}

test "the switch works in a full browser, and starts off if what's stored is damaged" {
  tab = open_blank_tab()
  tab.store(:local, "one-wrench-gloves", "nonsense")
  tab.visit("/")
  expect not tab.is_checked("Gloves")
  tab.set_storage_full(true)
  tab.click("Gloves")
  expect tab.is_checked("Gloves") and stars(tab, 1) == "0 gloved stars"
}
