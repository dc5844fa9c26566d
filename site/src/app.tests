import test_tabs { css, open_tab, role }
import ./player { job_tab }

with test_tabs

test "the first job opens with its two nuts apart, and says what to do about it" {
  tab = open_tab("/")
  expect tab.texts(css(".nuts .name")) == ["Hex", "Square"]
  expect tab.texts(css(".play")) == ["Play ±12°"]

  // The hex is 259.8 mm², and the square is 98.
  expect tab.texts(css(".area")) == ["357.8 mm²"]
  expect tab.texts(css(".marks span")) == ["★★★ 260", "★★ 275"]
  expect tab.is_visible("That's 2 separate holes. Overlap the outlines to make one.")
  expect tab.attribute(css(".nut-0 .shape"), "d")
    == "M-1 0L-6 8.66L-16 8.66L-21 0L-16 -8.66L-6 -8.66Z"
}

test "each tab opens its job, and a shaft is drawn only where there is one" {
  tab = open_tab("/")
  expect tab.count(css(".shaft")) == 0
  tab.click(job_tab(4))
  expect tab.texts(css("h2")) == ["Airlock"] and tab.texts(css(".play")) == ["Play ±8°"]
  expect tab.texts(css(".nuts .name")) == ["Star", "Square", "Triangle"]
  expect tab.attribute(css(".shaft"), "r") == "1"
}
