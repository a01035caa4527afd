import test_tabs { BrowserTab, css }
import ../page_helpers { are_apart, open_untraced, open_with, select, small_islet }

with test_tabs

// The heights on the chart that a season's line passes through.
fn heights(tab: BrowserTab, season: Str) -> List<Text> {
  path = tab.attribute(css(".years .season[data-season={season}]"), "d") else ""
  path.split(' ').list().map(point => Text(point.cut(',').1 else ""))
}

test "a retreat falls in both seasons, and a partial survey isn't joined to the rest" {
  tab = open_with(small_islet())
  expect tab.texts(css(".years .figure")) == ["0", "−150", "−70", "−300", "−450"]
  expect tab.count(css(".years circle.partial")) == 1

  // The axis runs from 0 at y = 22 to -500 at y = 250.
  expect heights(tab, "westerly") == ["22", "158.8"] and heights(tab, "trades") == ["90.4", "227.2"]
  expect tab.texts(css(".years .year")) == ["2024", "2025"]
}

test "a swing is level in each season, and a survey that missed it all has no dot" {
  tab = open_with(small_islet())
  select(tab, 100, 200)
  expect tab.texts(css(".years .figure")) == ["0", "−200", "0", "−200"]
  tab.click("From 1 Aug 2024")
  expect tab.texts(css(".years .figure")) == ["+200", "0", "+200", "0"]
}

test "a figure under the lowest dot doesn't cover a year" {
  set_time_limit(120s)
  tab = open_untraced(1280)
  expect tab.texts(css(".years .figure")) == ["0", "−800", "−800"]
    and tab.texts(css(".years .year")) == ["2020", "2021", "2022"]
  for width in [1280, 600, 390] {
    tab.resize(width, 800)
    expect are_apart(tab, css(".years .figure.chosen, .years .year"))
  }
}
