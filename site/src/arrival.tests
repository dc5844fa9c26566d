// When the page opens, each saved best counts for just what its layout earns if it's cut now.
import json
import test_tabs { BrowserTab, css, open_blank_tab }
import ./links
import ./player { cut_and_test, job_tab, stars }

with test_tabs

fn opened_with(stored: Str, address: Str = "/") -> BrowserTab {
  tab = open_blank_tab()
  tab.store(:local, "one-wrench", stored)
  tab.visit(address)
  tab
}

// A logbook's text, from each best's layout as a link gives it, and its area.
fn with_bests(bests: [(Str, Int)]) -> Text {
  entries = bests.map(((link, area)) => {
    shared = links.read(link) else panic("not a link: {link}")
    "\"{shared.job.name}\": {json.fill(`{"area": ?, "poses": ?}`, area, shared.poses)}"
  })

  "\{\"bests\": \{{entries.join(", ")}}}"
}

fn notices(tab: BrowserTab) -> List<Text> {
  tab.texts(css(".toasts [data-kind]")).map(it => it.replace(" ×", ""))
}

const loose_antenna = "antenna_9.-10.243_11.23.191_-3.14.124_6.12.150_-10.23.167"

test "a best that no longer grips is removed, with a notice that doesn't come back" {
  tab = opened_with(with_bests([("handrail_0.0.0_0.30.0", 2598), (loose_antenna, 2869)]))
  expect stars(tab, 1) == "3 stars" and stars(tab, 6) == "0 stars"
  expect notices(tab) == ["Your best for Antenna no longer passes the test, so it was removed."]
  expect tab.has_text(css(".best"), "Your best is 259.8 mm².")
  tab.reload()
  expect notices(tab).is_empty() and stars(tab, 1) == "3 stars" and stars(tab, 6) == "0 stars"
  tab.click(job_tab(6))
  expect tab.count(css(".best")) == 0
}

test "a best whose area is wrong is measured again without a word, and can then be beaten" {
  tab = opened_with(with_bests([("handrail_0.0.0_0.50.0", 0)]))
  expect tab.has_text(css(".best"), "Your best is 272.6 mm².")
  expect stars(tab, 1) == "2 stars" and notices(tab).is_empty()
  tab.visit("/?wrench=handrail_0.0.0_0.30.0")
  cut_and_test(tab)
  expect tab.is_visible("Your best yet") and stars(tab, 1) == "3 stars"
}

test "a best that has a place for the hex alone is removed" {
  tab = opened_with(`{"bests": {"handrail": {"area": 0, "poses": [{}]}}}`)
  expect stars(tab, 1) == "0 stars" and tab.count(css(".best")) == 0
  expect notices(tab) == ["Your best for Handrail no longer passes the test, so it was removed."]
}
