import test_tabs { BrowserTab, css }
import ../page_helpers { fates, net, numbered_islet, open_untraced, open_with, select, small_islet }
import ../rules/helpers { add_level, add_survey, islet_of }

with test_tabs

fn rows_in(tab: BrowserTab, columns: Int) -> List<Text> {
  tab.texts(css(".ledger td")).chunks(columns).list().map(cells => cells.join(" | "))
}

test "the ledger cuts a stretch at its markers, and over the seam" {
  tab = open_with(small_islet())
  select(tab, 700, 925)
  expect rows_in(tab, 6) == [
    "F + 100 m to A | +100 | +100 | 0 | 0 | 100",
    "A to B | −200 | −200 | 0 | 0 | 100",
    "B to B + 25 m | −50 | 0 | −50 | 0 | 25",
  ]
  expect tab.texts(css(".ledger-sum b")) == net(tab)
}

test "a piece that wasn't compared has no figures" {
  tab = open_with(small_islet())
  tab.click("To 15 Nov 2024")
  expect rows_in(tab, 7) == [
    "C to D | no data | no data | no data | no data | no data | 200",
    "D to E | −70 | −50 | 0 | −20 | 0 | 100",
  ]
}

test "a gain that no loss explains has arrived, in the ledger and in the totals" {
  var islet = small_islet()
  add_survey(edit islet, "2026-02-01", [0, -10, 0, 30, 0, 0])
  tab = open_with(islet)
  select(tab, 100, 500)
  expect rows_in(tab, 6) == [
    "B to C | −50 | −50 | 0 | 0 | 100",
    "C to D | +300 | +100 | 0 | +200 | 200",
    "D to E | +150 | 0 | 0 | +150 | 100",
  ]
  expect fates(tab) == ["−50", "0", "+100", "+350"]
}

test "the ledger gives long names in full" {
  words = each(
    "Fogafale",
    "Fogafale lagoon side by the old church steps",
    "Fogafale_lagoon_side_by_the_steps",
  )
  tab = open_with(numbered_islet(words))
  tab.resize(1280, 800)
  tab.scroll_by(css(".pieces"), 0.0, 4000.0)
  for (from, to) in [(13, 14), (20, 1)] {
    cell = css(".ledger td", text: "{words} {from} to {words} {to}")
    expect tab.is_visible(cell) and not tab.overflows_horizontally(cell)
  }
}

test "the ledger shows Untraced and Length without scrolling" {
  set_time_limit(120s)
  tab = open_untraced(1280)
  expect tab.texts(css(".ledger th"))
    == ["Shore", "Net", "Shifted", "Left", "Untraced", "Arrived", "Length, m"]
  for width in [1280, 1201, 1101, 768] {
    tab.resize(width, 800)
    (panel, last) =
      (tab.bounding_box(css(".ledger")), tab.bounding_box(css(".ledger th:last-child")))
    expect last.x + last.width <= panel.x + panel.width
    expect not tab.overflows_horizontally(css(".pieces"))
    for column in 1..=7 {
      expect not tab.overflows_horizontally(css(".ledger th:nth-child({column})"))
    }
  }
}

test "a six-figure volume fits its column beside Untraced" {
  var islet = islet_of([5000, 5000, 5000])
  add_level(edit islet, "2020-02-12", millimeters: 8888, read_at: [0, 10])
  add_survey(edit islet, "2021-02-12", [0, 0, none])
  tab = open_with(islet)
  tab.resize(1280, 800)
  expect rows_in(tab, 7) == ["A to B | −444,400 | 0 | 0 | −444,400 | 0 | 5,000"]
  for column in 1..=7 {
    expect not tab.overflows_horizontally(css(".ledger td:nth-child({column})"))
  }
}
