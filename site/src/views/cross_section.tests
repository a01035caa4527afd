import test_tabs { BrowserTab, css }
import ../page_helpers { open_with, small_islet, x_of }
import ../rules/helpers {
  add_survey, day, islet_of, profile_of, reset_islet, sloping_islet, tied, untied_islet,
  usual_islet, with_b_reset,
}

with test_tabs

fn finding(tab: BrowserTab) -> Text { tab.texts(css(".finding"))[0] }

test "a section shades the ground that both surveys measured, and no more" {
  var islet = small_islet()
  islet.record(day("2024-02-01"), "B", profile_of([(0, 2000), (10, 2000), (20, 2000), (30, 2000)]))
  islet.record(day("2025-08-01"), "B", profile_of([(0, 1000), (5, 1000), (20, 1000), (25, 1000)]))
  tab = open_with(islet)
  tab.click("Open line B")
  expect finding(tab)
    == "The section lost 10.0 m² over the ground that both surveys measured: 0 to 5 m and 20 to 25 m from the marker."

  // The plot has 30 m across from x = 64 to 736, and -0.5 to 2 m up from y = 300 to 12.
  expect tab.texts(css("dialog .across")) == ["0 m", "5 m", "10 m", "15 m", "20 m", "25 m", "30 m"]
  expect tab.attribute(css("dialog path.loss"), "d")
    == "M64,12 64,127.2 176,127.2 176,12ZM512,12 512,127.2 624,127.2 624,12Z"
  expect tab.attribute(css("dialog path.gain"), "d") == ""
  expect tab.attribute(css("dialog path.left-out"), "d")
    == "M176,12 512,12 512,300 176,300ZM624,12 736,12 736,300 624,300Z"
  expect tab.attribute(css("dialog .after .surface"), "d")
    == "M64,127.2 176,127.2M512,127.2 624,127.2"
}

test "the sections go round the islet, and say when a line was missed" {
  tab = open_with(small_islet())
  tab.click("To 15 Nov 2024")
  tab.click("Open line A")
  tab.click("Previous line")
  expect tab.is_visible("Line F") and finding(tab).starts_with("The section gained 1.0 m²")
  for _ in 0..3 { tab.press("right") }
  expect tab.is_visible("Line C")
  expect finding(tab)
    == "These two surveys share no measured ground on this line, so it isn’t compared."
  tab.press("escape")
  expect tab.count(css("dialog")) == 0
}

test "a click on a row opens the nearest line, but a drag doesn't" {
  tab = open_with(small_islet())
  tab.point_at(css(".rows"), x_of(tab, 300), 40.0)
  tab.pointer_down()
  tab.point_at(css(".rows"), x_of(tab, 320), 40.0)
  tab.pointer_up()
  expect tab.count(css("dialog")) == 0

  // The strip has moved by 20 m, so this is 10 m before the seam.
  tab.point_at(css(".rows"), x_of(tab, 10), 40.0)
  tab.pointer_down()
  tab.pointer_up()
  expect tab.is_visible("Line A")
}

test "a section closes when the islet's only survey is removed" {
  var islet = islet_of([100, 100, 100])
  add_survey(edit islet, "2024-02-01", [0, 0, 0])
  tab = open_with(islet)
  tab.click("Open line A")
  tab.click("Edit 1 Feb 2024")
  tab.click("Remove the survey")
  expect tab.is_visible("No surveys yet") and tab.texts(css("dialog")) == []

  // It doesn't spring open again when there's something to show.
  tab.click("Undo")
  expect tab.is_visible("One survey so far") and tab.texts(css("dialog")) == []
}

test "a section is measured from the marker in use on the second date" {
  tab = open_with(reset_islet())
  tab.click("Open line B")
  expect finding(tab)
    == "The section lost 3.0 m² over the ground that both surveys measured: 10 to 40 m from the marker."
  expect tab.texts(css(".marker-note"))
    == ["Distances are from the marker that was set on 1 Jan 2021."]

  // The plot has 50 m across from x = 64 to 736, and 1 to 3.5 m up from y = 300 to 12.
  expect (tab.attribute(css("dialog .before .surface"), "d") else "").starts_with("M198.4,69.6 ")
  expect (tab.attribute(css("dialog .after .surface"), "d") else "").starts_with("M64,23.5 ")
}

test "a section lists all its line's resets, and keeps its heights on the datum" {
  islet = sloping_islet([[3000, 3000, 3000], [3000, 3500, 3000], [3000, 3050, 3000]])
  tab = open_with(with_b_reset(islet, [tied("2021-01-01", 1000, 0), tied("2022-01-01", -500, 200)]))
  tab.click("Open line B")
  expect finding(tab)
    .ends_with("0.0 m² over the ground that both surveys measured: 5 to 40 m from the marker.")
  listed: List<Text> = [
    "1 Jan 2021: 10 m inland, 0 m higher",
    "1 Jan 2022: −5 m inland, 0.2 m higher",
  ]
  expect tab.texts(css(".resets span")) == listed

  // The plot has -10 to 50 m across, and 1 to 3.5 m up. 2022 begins at 0 m, 3.25 m up.
  expect (tab.attribute(css("dialog .after .surface"), "d") else "").starts_with("M176,40.8 ")

  tab.click("Close")
  tab.click("To 12 Feb 2021")
  tab.click("Open line B")
  expect finding(tab).ends_with("10 to 40 m from the marker.")
    and tab.texts(css(".resets span")) == listed
  tab.click("Next line")
  expect tab.count(css(".marker-note, .resets")) == 0
}

test "a section leaves out the surveys that aren't tied to its marker, and says so" {
  tab = open_with(untied_islet())
  tab.click("To 12 Feb 2021")
  tab.click("Open line B")
  expect finding(tab)
    == "An untied reset lies between these two surveys, so this line isn’t compared."
  expect tab.texts(css(".marker-note")) == [
    "Distances are from the marker that was set on 1 Jan 2021. Surveys that aren’t tied to it are left out: 12 Feb 2020.",
  ]
  expect tab.texts(css(".resets span")) == ["1 Jan 2021: untied"]
  expect tab.count(css("dialog .before")) == 1 and tab.count(css("dialog .before circle")) == 0
  expect tab.count(css("dialog path.other[d='']")) == 1 and tab.count(css("dialog path.other")) == 3
  expect tab.attribute(css("dialog path.gain"), "d") == ""
}

test "ground inland of the marker has a hyphen, but for its edges, which have a minus sign" {
  var islet = usual_islet()
  for (date, start) in [("2020-02-12", 3000), ("2021-02-12", 2800)] {
    islet.record(day(date), "B", profile_of(List.filled_by(5, i => (10 * i - 30, start - 500 * i))))
  }

  tab = open_with(islet)
  tab.click("Open line B")
  expect finding(tab)
    == "The section lost 8.0 m² over the ground that both surveys measured: -30 to 10 m from the marker."
  expect tab.texts(css("dialog .across"))[0] == "-30 m"
  expect tab.texts(css("dialog li.edge"))
    == ["Edge on 12 Feb 2020, at −10 m", "Edge on 12 Feb 2021, at −14 m"]
  tab.click("Edit 12 Feb 2021")
  expect tab.value("Distance and height, in meters").starts_with("-30 2.8\n")
}

test "a height below the datum has a hyphen on the axis, and a reset has one only in its form" {
  tab = open_with(with_b_reset(usual_islet(), [tied("2021-01-01", -250, -1500)]))
  tab.click("Open line B")
  expect tab.texts(css("dialog .up"))[0] == "-1 m"
  expect tab.texts(css(".resets span")) == ["1 Jan 2021: −2.5 m inland, −1.5 m higher"]
  tab.click("Change B’s reset of 1 Jan 2021")
  expect tab.value("Inland, m") == "-2.5" and tab.value("Higher, m") == "-1.5"
}
