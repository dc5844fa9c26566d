// A browser has no lock on its storage, so a tab may save before it hears what another has saved.
import test_tabs { BrowserTab, css, open_tab }
import ./player { cut_and_test, job_tab, stars }

with test_tabs

// Tabs that each have their own copy of the storage, as a browser's processes do. `agreed` is what
// they all had when they last heard from each other.
data Browser { tabs: List<BrowserTab>, agreed: Map<Text, Text> = Map() }

fn contents(tab: BrowserTab) -> Map<Text, Text> {
  Map.of(tab.stored_keys(:local), key => (Text(key), tab.stored(:local, key) else ""))
}

fn overwrite(tab: BrowserTab, wanted: Map<Text, Text>) {
  now = contents(tab)
  for key in Set.of(now.keys() + wanted.keys()) {
    if now.get(key) != wanted.get(key) { tab.store(:local, key, wanted.get(key)) }
  }
}

// Has each tab hear what the others have saved, until none saves any more. Where two have changed
// one key, the later in the list wins.
fn Browser.settle(edit self) {
  for _ in 0..4 {
    changed = @tabs.map(it => contents(it)).filter(it => it != @agreed)
    if changed.is_empty() { return }
    before = copy @agreed
    for own in changed {
      @agreed.retain((key, _) => own.has(key) or not before.has(key))
      for key, text in own {
        if before.get(key) != text { @agreed[key] = text }
      }
    }

    for tab in @tabs { overwrite(tab, @agreed) }
  }

  panic("the tabs go on saving")
}

const handrail = "/?wrench=handrail_0.0.0_0.30.0"
const plumbing = "/?wrench=plumbing_0.0.0_6.2.270_-15.11.172_2.20.271"

test "a best stays though a link was opening in another tab, which may have been cutting too" {
  (first, second) = (open_tab(handrail, browser: "first"), open_tab(plumbing, browser: "second"))
  cut_and_test(first)
  do_both_cut = each(false, true)
  if do_both_cut { cut_and_test(second) }
  var browser = Browser { tabs: each([first, second], [second, first]) }
  browser.settle()
  for tab in browser.tabs {
    for _ in 0..2 {
      expect stars(tab, 1) == "3 stars"
      expect stars(tab, 5) == if do_both_cut { "3 stars" } else { "0 stars" }
      tab.reload()
    }

    tab.click(job_tab(1))
    expect tab.has_text(css(".best"), "Your best is 259.8 mm².")
  }
}
