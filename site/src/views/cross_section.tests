import test_tabs { BrowserTab, css }
import ../page_helpers { open_with, small_islet, x_of }
import ../rules/helpers { add_survey, day, islet_of, profile_of }

with test_tabs

fn finding(tab: BrowserTab) -> Text { tab.texts(css(".finding"))[0] }

test "a section shades the ground that both surveys measured, and no more" {
  var islet = small_islet()
  islet.record(day("2024-02-01"), "B", profile_of([(0, 2000), (10, 2000), (20, 2000), (30, 2000)]))
  islet.record(day("2025-08-01"), "B", profile_of([(0, 1000), (5, 1000), (20, 1000), (25, 1000)]))
  tab = open_with(islet)
  tab.click("Open line B")
  expect finding(tab)
    == "The section lost 10.0 m² over the ground that both surveys measured: 0 to 5 m and 20 to 25 m from the marker."

  // The plot has 30 m across from x = 64 to 736, and -0.5 to 2 m up from y = 300 to 12.
  expect tab.texts(css("dialog .across")) == ["0 m", "5 m", "10 m", "15 m", "20 m", "25 m", "30 m"]
  expect tab.attribute(css("dialog path.loss"), "d")
    == "M64,12 64,127.2 176,127.2 176,12ZM512,12 512,127.2 624,127.2 624,12Z"
  expect tab.attribute(css("dialog path.gain"), "d") == ""
  expect tab.attribute(css("dialog path.left-out"), "d")
    == "M176,12 512,12 512,300 176,300ZM624,12 736,12 736,300 624,300Z"
  expect tab.attribute(css("dialog .after .surface"), "d")
    == "M64,127.2 176,127.2M512,127.2 624,127.2"
}

test "the sections go round the islet, and say when a line was missed" {
  tab = open_with(small_islet())
  tab.click("To 15 Nov 2024")
  tab.click("Open line A")
  tab.click("Previous line")
  expect tab.is_visible("Line F") and finding(tab).starts_with("The section gained 1.0 m²")
  for _ in 0..3 { tab.press("right") }
  expect tab.is_visible("Line C")
  expect finding(tab)
    == "These two surveys share no measured ground on this line, so it isn’t compared."
  tab.press("escape")
  expect tab.count(css("dialog")) == 0
}

test "a click on a row opens the nearest line, but a drag doesn't" {
  tab = open_with(small_islet())
  tab.point_at(css(".rows"), x_of(tab, 300), 40.0)
  tab.pointer_down()
  tab.point_at(css(".rows"), x_of(tab, 320), 40.0)
  tab.pointer_up()
  expect tab.count(css("dialog")) == 0

  // The strip has moved by 20 m, so this is 10 m before the seam.
  tab.point_at(css(".rows"), x_of(tab, 10), 40.0)
  tab.pointer_down()
  tab.pointer_up()
  expect tab.is_visible("Line A")
}

test "a section closes when the islet's only survey is removed" {
  var islet = islet_of([100, 100, 100])
  add_survey(edit islet, "2024-02-01", [0, 0, 0])
  tab = open_with(islet)
  tab.click("Open line A")
  tab.click("Edit 1 Feb 2024")
  tab.click("Remove the survey")
  expect tab.is_visible("No surveys yet") and tab.texts(css("dialog")) == []

  // It doesn't spring open again when there's something to show.
  tab.click("Undo")
  expect tab.is_visible("One survey so far") and tab.texts(css("dialog")) == []
}
