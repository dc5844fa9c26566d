// The spare copy of each best. other_tabs.tests has the races that it's there for.
import test_tabs { css, open_blank_tab, open_tab }
import ./layouts { three_star_handrail }
import ./player { center, cut_and_test, notices, open_link_to, stars }

with test_tabs

test "only the smallest spare of each mode is left in storage" {
  tab = open_tab("/")
  for link in ["60.0_gloves", "44.0_gloves", "30.0", "50.0_gloves"] {
    tab.visit("/?wrench=handrail_0.0.0_0.{link}")
    cut_and_test(tab)
  }

  expect tab.stored_keys(:local).filter(it => it.starts_with("one-wrench-best"))
    == ["one-wrench-best/handrail/gloved/2666", "one-wrench-best/handrail/plain/2598"]
}

test "a spare counts for just what its layout earns, even if it comes while the page is open" {
  tab = open_tab("/")
  for (key, text) in [
    ("handrail/plain/1", `{"area": 1, "poses": [{}, {}]}`),
    ("handrail/plain/2", `{"area": 2, "poses": [{}, {"y": 5000}]}`),
    ("handrail/plain/3", "nonsense"),
    ("handrail/gloved/2598", `{"area": 2598, "poses": [{}, {"y": 3000}]}`),
  ] {
    tab.store(:local, "one-wrench-best/{key}", text)
  }

  if each(false, true) { tab.reload() }
  expect tab.has_text(css(".best"), "Your best is 272.6 mm².")
  tab.click("Gloves")
  expect stars(tab, 1) == "0 gloved stars"
}

test "a spare puts its best back in a logbook that was deleted, without a word" {
  tab = open_link_to(three_star_handrail)
  cut_and_test(tab)
  tab.store(:local, "one-wrench", none)
  tab.reload()
  expect stars(tab, 1) == "3 stars" and notices(tab).is_empty()
  expect tab.has_text(css(".best"), "Your best is 259.8 mm².")
  expect (tab.stored(:local, "one-wrench") else "").contains(`"handrail":{"area":2598,`)
}

test "a spare takes the place of a larger best, but not of one that ties" {
  (best, expected) = each(
    (`{"area":2726,"poses":[{},{"y":5000}]}`, "0 3.7"),
    (`{"area":2598,"poses":[{},{"y":3000}]}`, "0 3"),
  )
  tab = open_blank_tab()
  tab.store(:local, "one-wrench", `{"bests":{"handrail":` + best + "}}")
  spare = `{"area":2598,"poses":[{},{"y":3700}]}`
  tab.store(:local, "one-wrench-best/handrail/plain/2598", spare)
  tab.visit("/")
  tab.click("Lay it out again")
  expect center(tab, 1) == expected and notices(tab).is_empty()
}
