import test_tabs { BrowserTab, css, open_tab }
import ./page_helpers { open_with, scale_of, small_islet }

with test_tabs

test "the strip has a row for each survey, and comes round again as it's panned" {
  tab = open_tab("/")
  expect tab.count(css(".ribbon")) == 10
  start = tab.bounding_box(css(".marker", text: "L1")).x
  tab.press_in("The unrolled shore", "left")
  expect tab.bounding_box(css(".marker", text: "L1")).x > start + 50.0
  for _ in 0..9 { tab.press("left") }
  expect tab.bounding_box(css(".marker", text: "L1")).x.is_near(start, 0.5)
}

fn chosen_dates(tab: BrowserTab) -> List<Text> { tab.texts(css(".chosen .date")) }

test "the first date always stays before the second" {
  tab = open_with(small_islet())
  expect chosen_dates(tab) == ["1 Feb 2024", "1 Aug 2025"]
  tab.click("To 15 Nov 2024")
  tab.click("From 1 Aug 2024")
  expect chosen_dates(tab) == ["1 Aug 2024", "15 Nov 2024"]
  tab.click("From 15 Nov 2024")
  expect chosen_dates(tab) == ["15 Nov 2024", "1 Aug 2025"]
  tab.click("To 1 Aug 2024")
  expect chosen_dates(tab) == ["1 Feb 2024", "1 Aug 2024"]
}

fn row_path(row: Int, kind: Str) -> Text {
  css(".ribbon:nth-of-type({row}) [data-lap='0'] .{kind}")
}

test "a row draws its survey's gains and losses, and leaves a gap round a missed line" {
  tab = open_with(small_islet())
  scale = scale_of(tab)

  // B's loss of 40 cm is the largest, and fills its half of the row. F gained half of that.
  (loss, gain) = (tab.bounding_box(row_path(5, "loss")), tab.bounding_box(row_path(5, "gain")))
  expect loss.width.is_near(500.0 * scale, 0.2) and loss.height.is_near(15.0, 0.1)
  expect gain.width.is_near(300.0 * scale, 0.2) and gain.height.is_near(7.5, 0.1)
  gap = tab.bounding_box(row_path(3, "gap"))
  expect (gap.x - loss.x).is_near(100.0 * scale, 0.2) and gap.width.is_near(300.0 * scale, 0.2)

  tab.click("From 1 Aug 2024")
  expect tab.attribute(row_path(5, "gain"), "d") == ""
  expect tab.bounding_box(row_path(5, "loss")).width.is_near(300.0 * scale, 0.2)
}
