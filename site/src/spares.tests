// The spare copy of each best. other_tabs.tests has the races that it's there for.
import test_tabs { css, open_tab }
import ./player { cut_and_test, stars }

with test_tabs

test "only the smallest spare of each mode is left in storage" {
  tab = open_tab("/")
  for link in ["60.0_gloves", "44.0_gloves", "30.0", "50.0_gloves"] {
    tab.visit("/?wrench=handrail_0.0.0_0.{link}")
    cut_and_test(tab)
  }

  expect tab.stored_keys(:local).filter(it => it.starts_with("one-wrench-best"))
    == ["one-wrench-best/handrail/gloved/2666", "one-wrench-best/handrail/plain/2598"]
}

test "a spare counts for just what its layout earns, even if it comes while the page is open" {
  tab = open_tab("/")
  for (key, text) in [
    ("handrail/plain/1", `{"area": 1, "poses": [{}, {}]}`),
    ("handrail/plain/2", `{"area": 2, "poses": [{}, {"y": 5000}]}`),
    ("handrail/plain/3", "nonsense"),
    ("handrail/gloved/2598", `{"area": 2598, "poses": [{}, {"y": 3000}]}`),
  ] {
    tab.store(:local, "one-wrench-best/{key}", text)
  }

  if each(false, true) { tab.reload() }
  expect tab.has_text(css(".best"), "Your best is 272.6 mm².")
  tab.click("Gloves")
  expect stars(tab, 1) == "0 gloved stars"
}
