// A browser has no lock on its storage, so a tab may save before it hears what another has saved.
import random
import test_tabs { BrowserTab, css, open_tab }
import ./layouts { three_star_handrail, three_star_plumbing }
import ./player { blank, cut_and_test, job_tab, link_to, notices, open_link_to, opened_with, stars }
import ./rules/jobs { Mode }
import ./words

with test_tabs

// Tabs that each have their own copy of the storage, as a browser's processes do. `agreed` is what
// they all had when they last heard from each other.
data Browser { tabs: List<BrowserTab>, agreed: Map<Text, Text> = Map() }

fn contents(tab: BrowserTab) -> Map<Text, Text> {
  Map.of(tab.stored_keys(:local), key => (Text(key), tab.stored(:local, key) else ""))
}

fn overwrite(tab: BrowserTab, wanted: Map<Text, Text>) {
  now = contents(tab)
  for key in Set.of(now.keys() + wanted.keys()) {
    if now.get(key) != wanted.get(key) { tab.store(:local, key, wanted.get(key)) }
  }
}

// Has each tab hear what the others have saved, until none saves any more. Where two have changed
// one key, the later in the list wins.
fn Browser.settle(edit self) {
  for _ in 0..4 {
    changed = @tabs.map(it => contents(it)).filter(it => it != @agreed)
    if changed.is_empty() { return }
    before = copy @agreed
    for own in changed {
      @agreed.retain((key, _) => own.has(key) or not before.has(key))
      for key, text in own {
        if before.get(key) != text { @agreed[key] = text }
      }
    }

    for tab in @tabs { overwrite(tab, @agreed) }
  }

  panic("the tabs go on saving")
}

test "a best stays though a link was opening in another tab, which may have been cutting too" {
  (first, second) = (
    open_tab(link_to(three_star_handrail), browser: "first"),
    open_tab(link_to(three_star_plumbing), browser: "second"),
  )
  cut_and_test(first)
  do_both_cut = each(false, true)
  if do_both_cut { cut_and_test(second) }
  var browser = Browser { tabs: each([first, second], [second, first]) }
  browser.settle()
  for tab in browser.tabs {
    for _ in 0..2 {
      expect stars(tab, 1) == "3 stars"
      expect stars(tab, 5) == if do_both_cut { "3 stars" } else { "0 stars" }
      tab.reload()
    }

    tab.click(job_tab(1))
    expect tab.has_text(css(".best"), "Your best is 259.8 mm².")
  }
}

// The square's place in a link, and the area. Each of these grips, in gloves too.
const wrenches = [(60, 2825), (50, 2726), (49, 2716), (44, 2666)]

type Act = cut | open_link | move | reload

test "whatever tabs do at the same time, each mode's best is the smallest that any has cut" {
  set_time_limit(240s)
  var rng = random.new(each(u64(1), 2, 3, 4, 5, 6))
  var browser = Browser { tabs: ["a", "b", "c"].map(name => open_tab("/", browser: name)) }
  var smallest = Map<Mode, Int>()
  for _ in 0..4 {
    for tab in browser.tabs {
      match [Act.cut, :cut, :cut, :open_link, :move, :reload][rng.below(6)] {
        :cut => {
          ((down, area), is_gloved) = (wrenches[rng.below(wrenches.size)], rng.below(2) == 0)
          tab.visit("/?wrench=handrail_0.0.0_0.{down}.0{if is_gloved { "_gloves" } else { "" }}")
          cut_and_test(tab)
          for mode in Mode.all.filter(it => is_gloved or it == :plain) {
            smallest[mode] = min(area, smallest.get(mode) else area)
          }

          // A page that's left at once never learns that its save was overwritten.
          if rng.below(2) == 0 { tab.reload() } else { tab.click("Back to the bench") }
        }
        :open_link => tab.visit(link_to(three_star_plumbing))
        :move => tab.press_in(blank, "e")
        :reload => tab.reload()
      }
    }

    rng.shuffle(edit browser.tabs)
    browser.settle()
    for tab in browser.tabs {
      tab.click(job_tab(1))
      for _ in Mode.all {
        mode = if tab.is_checked("Gloves") { Mode.gloved } else { Mode.plain }
        expected = smallest.get(mode).map(it => "{words.best(it, mode)} Lay it out again")
        expect tab.texts(css(".best")).first() == expected
        tab.click("Gloves")
      }

      expect notices(tab).is_empty()
    }

    browser.settle()
  }
}

// It would be the smallest there is, but its square spins.
const false_best = `{"bests": {"handrail": {"area": 1, "poses": [{}, {}]}}}`

test "a best that the opening check removed stays removed, though another tab saves it again" {
  tab = opened_with(false_best)
  expect notices(tab).size == 1
  tab.store(:local, "one-wrench", false_best)
  expect stars(tab, 1) == "0 stars" and notices(tab).size == 1
  tab.reload()
  expect stars(tab, 1) == "0 stars" and notices(tab).is_empty()
}

test "a false best from another tab doesn't cost an honest one, cut before it or after" {
  tab = open_link_to(three_star_handrail)
  is_before = each(true, false)
  if is_before { cut_and_test(tab) }
  tab.store(:local, "one-wrench", false_best)
  if not is_before { cut_and_test(tab) }
  for _ in 0..2 {
    tab.reload()
    expect tab.has_text(css(".best"), "Your best is 259.8 mm².")
  }
}

test "only the smallest spare of each mode is left in storage" {
  tab = open_tab("/")
  for link in ["60.0_gloves", "44.0_gloves", "30.0", "50.0_gloves"] {
    tab.visit("/?wrench=handrail_0.0.0_0.{link}")
    cut_and_test(tab)
  }

  expect tab.stored_keys(:local).filter(it => it.starts_with("one-wrench-best"))
    == ["one-wrench-best/handrail/gloved/2666", "one-wrench-best/handrail/plain/2598"]
}

test "a spare counts for just what its layout earns, even if it comes while the page is open" {
  tab = open_tab("/")
  for (key, text) in [
    ("handrail/plain/1", `{"area": 1, "poses": [{}, {}]}`),
    ("handrail/plain/2", `{"area": 2, "poses": [{}, {"y": 5000}]}`),
    ("handrail/plain/3", "nonsense"),
    ("handrail/gloved/2598", `{"area": 2598, "poses": [{}, {"y": 3000}]}`),
  ] {
    tab.store(:local, "one-wrench-best/{key}", text)
  }

  if each(false, true) { tab.reload() }
  expect tab.has_text(css(".best"), "Your best is 272.6 mm².")
  tab.click("Gloves")
  expect stars(tab, 1) == "0 gloved stars"
}

test "a tab that was asleep hears of a spare when it wakes" {
  tab = open_tab("/")
  tab.hide()
  spare = `{"area": 2598, "poses": [{}, {"y": 3000}]}`
  tab.store(:local, "one-wrench-best/handrail/plain/2598", spare, is_heard: false)
  tab.show()
  expect stars(tab, 1) == "3 stars"
}
