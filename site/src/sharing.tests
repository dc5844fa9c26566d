// The saved drawing. linking.tests has the links.
import test_tabs { css }
import ./layouts { three_star_everything, three_star_handrail }
import ./player { cut_and_test, open_link_to }
import ./reader { is_union, polygons_in }

with test_tabs

test "the saved drawing is life size, and has the hole" {
  tab = open_link_to(three_star_handrail)
  cut_and_test(tab)
  tab.click("Save the drawing")
  file = tab.downloads()[0]
  expect file.name == "wrench-handrail.svg"
  expect file.text().contains(`width="180mm" height="54mm" viewBox="-27 -27 180 54"`)
  expect file.text().contains("M10 0L5 8.66L-5 8.66L-10 0L-5 -8.66L5 -8.66Z")
}

test "the bench, the cut wrench and the saved drawing all have the union of the drawn outlines" {
  tab = open_link_to(three_star_everything)
  shapes = List.filled_by(7, i => tab.attribute(css(".nut-{i} .shape"), "d") else "")
  hole = tab.attribute(css(".marked"), "d") else ""
  expect is_union(polygons_in(hole), shapes.flat_map(it => polygons_in(it)))

  cut_and_test(tab)
  expect tab.attribute(css(".cut-edge"), "d") == hole
  expect tab.attribute(css(".metal"), "d") == paths.blank + hole

  tab.click("Save the drawing")
  expect tab.downloads()[0].text().lines()[1..]
    == ["<path d=\"{paths.blank}{hole}\" fill=\"#8795ab\" fill-rule=\"evenodd\"/>", "</svg>"]
}
