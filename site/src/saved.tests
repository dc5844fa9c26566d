import test_tabs { BrowserTab, css, open_tab, wait }
import ./layouts { three_star_handrail }
import ./player {
  area, center, cut_and_test, drag, job_tab, link_to, open_link_to, put_square_in_hex, stars,
}

with test_tabs

fn recut(tab: BrowserTab, keys: [Str]) {
  tab.click("Back to the bench")
  for key in keys { tab.press(key) }
  cut_and_test(tab)
}

test "the job and each job's layout are as they were left after a reload" {
  tab = open_tab("/")
  drag(tab, (14.0, 0.0), (3.0, 4.0))
  tab.click(job_tab(4))
  tab.reload()
  expect tab.texts(css("h2")) == ["Airlock"]
  tab.click(job_tab(1))
  expect center(tab, 1) == "3 4"
}

test "nudges, undo and redo are all saved" {
  for (keys, expected) in [
    (["left", "left", "left"], "13.7 0"),
    (["left", "left", "ctrl+z"], "14 0"),
    (["left", "ctrl+z", "ctrl+shift+z"], "13.9 0"),
  ] {
    tab = open_tab("/", browser: expected)
    for key in keys { tab.press(key) }
    tab.reload()
    expect center(tab, 1) == expected
  }
}

test "only a smaller wrench that grips everything replaces the best" {
  tab = open_tab("/")
  put_square_in_hex(tab, 5.0)
  cut_and_test(tab)
  expect stars(tab, 1) == "2 stars"
    and stars(tab, 2) == "0 stars"
    and tab.is_visible("Your best yet")
  recut(tab, ["shift+down"])
  expect stars(tab, 1) == "2 stars" and not tab.is_visible("Your best yet")
  recut(tab, ["shift+up"; 6])
  expect stars(tab, 1) == "2 stars" and area(tab) == "259.8 mm²"

  tab.reload()
  expect tab.has_text(css(".best"), "Your best is 272.6 mm².")
  tab.click("Lay it out again")
  expect center(tab, 1) == "-11 5"
  for _ in 0..2 { tab.press("shift+up") }
  cut_and_test(tab)
  expect stars(tab, 1) == "3 stars"
}

test "the stars aren't given away before the show ends" {
  tab = open_tab("/")
  put_square_in_hex(tab, 3.0)
  tab.click("Cut and test")
  wait(5s)
  expect stars(tab, 1) == "0 stars"
  wait(1s)
  expect stars(tab, 1) == "3 stars"
}

test "a wrench keeps its stars, whenever and however its show is left" {
  tab = open_link_to(three_star_handrail)
  tab.click("Cut and test")

  // By the last of these, both nuts have been ruled gripped.
  wait(each(0s, 3s, 5400ms))
  if each(true, false) { tab.click(job_tab(2)) } else { tab.reload() }
  expect stars(tab, 1) == "3 stars"
}

test "a full browser loses no move while the page is open" {
  tab = open_tab("/")
  tab.press("left")
  tab.set_storage_full(true)
  for key in ["shift+left", "shift+up", "shift+up"] { tab.press(key) }
  tab.hide()
  tab.show()
  expect center(tab, 1) == "12.9 -2" and tab.is_enabled("Undo")
  expect tab.is_visible("Your changes couldn't be saved on this device.")
}

test "a damaged logbook, or one with nuts off the blank, still opens" {
  for (text, expected) in [
    ("nonsense", "14 0"),
    (`{"last_job":"gone","drafts":{"handrail":[{},{"y":21000},{}]}}`, "0 14"),
  ] {
    tab = open_tab("/", browser: expected)
    tab.store(:local, "one-wrench", text)
    tab.reload()
    expect center(tab, 1) == expected
  }
}

test "the station is repaired once the last job that was left is done" {
  others = Job.all[1..].map(job => "\"{job.name}\": \{\"area\": 9000, \"poses\": []}").join(",")
  tab = open_link_to(three_star_handrail)
  cut_and_test(tab)
  expect tab.count(css(".farewell")) == 0
  tab.store(:local, "one-wrench", "\{\"bests\": \{{others}}}")
  recut(tab, [])
  expect tab.texts(css(".farewell")) == ["The whole station is repaired, with 10 of 24 stars."]
}

type Look = link | reload | other_job | this_job | cut | escape | next_nut | zoom | redo

// With nothing undone, Redo moves no nut either.
test "a saved layout lasts through anything that isn't a move" (looks: [Look]) {
  set_time_limit(120s)
  tab = open_tab("/")
  tab.press("left")
  for look in looks[..min(looks.size, 8)] {
    match look {
      :link => tab.visit(link_to(three_star_handrail))
      :reload => tab.reload()
      :other_job => tab.click(job_tab(2))
      :this_job => tab.click(job_tab(1))
      :cut => tab.press("c")
      :escape => tab.press("escape")
      :next_nut => tab.press("n")
      :zoom => tab.press("z")
      :redo => tab.press("ctrl+shift+z")
    }
  }

  tab.reload()
  tab.click(job_tab(1))
  expect center(tab, 0) == "-11 0" and center(tab, 1) == "13.9 0"
}
