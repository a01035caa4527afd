import test_tabs { css, open_tab }

with test_tabs

test "the strip has a row for each survey, and comes round again as it's panned" {
  tab = open_tab("/")
  expect tab.count(css(".ribbon")) == 10
  start = tab.bounding_box(css(".marker", text: "L1")).x
  tab.press_in("The unrolled shore", "left")
  expect tab.bounding_box(css(".marker", text: "L1")).x > start + 50.0
  for _ in 0..9 { tab.press("left") }
  expect tab.bounding_box(css(".marker", text: "L1")).x.is_near(start, 0.5)
}
