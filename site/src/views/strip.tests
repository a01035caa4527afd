import test_tabs { BrowserTab, css, open_tab, wait }
import ../page_helpers {
  are_apart, numbered_islet, open_with, scale_of, select_whole_shore, small_islet, whole_shore,
  x_of,
}
import ../rules/helpers { add_survey, islet_of, sloping_islet, tied, untied, with_b_reset }

with test_tabs

test "the strip has a row for each survey, and comes round again as it's panned" {
  tab = open_tab("/")
  expect tab.count(css(".ribbon")) == 10
  start = tab.bounding_box(css(".marker", text: "L1")).x
  tab.press_in("The unrolled shore", "left")
  expect tab.bounding_box(css(".marker", text: "L1")).x > start + 50.0
  for _ in 0..9 { tab.press("left") }
  expect tab.bounding_box(css(".marker", text: "L1")).x.is_near(start, 0.5)
}

fn chosen_dates(tab: BrowserTab) -> List<Text> { tab.texts(css(".chosen .date")) }

test "the first date always stays before the second" {
  tab = open_with(small_islet())
  expect chosen_dates(tab) == ["1 Feb 2024", "1 Aug 2025"]
  tab.click("To 15 Nov 2024")
  tab.click("From 1 Aug 2024")
  expect chosen_dates(tab) == ["1 Aug 2024", "15 Nov 2024"]
  tab.click("From 15 Nov 2024")
  expect chosen_dates(tab) == ["15 Nov 2024", "1 Aug 2025"]
  tab.click("To 1 Aug 2024")
  expect chosen_dates(tab) == ["1 Feb 2024", "1 Aug 2024"]
}

fn row_path(row: Int, kind: Str) -> Text {
  css(".survey-row:nth-of-type({row}) [data-lap='0'] .{kind}")
}

test "a row draws its survey's gains and losses, and hatches the shore round a missed line" {
  tab = open_with(small_islet())
  scale = scale_of(tab)

  // B's loss of 40 cm is the largest, and fills its half of the row. F gained half of that.
  (loss, gain) = (tab.bounding_box(row_path(5, "loss")), tab.bounding_box(row_path(5, "gain")))
  expect loss.width.is_near(500.0 * scale, 0.2) and loss.height.is_near(13.0, 0.1)
  expect gain.width.is_near(300.0 * scale, 0.2) and gain.height.is_near(6.5, 0.1)
  hatched = tab.bounding_box(row_path(3, "uncompared"))
  expect (hatched.x - loss.x).is_near(100.0 * scale, 0.2)
    and hatched.width.is_near(300.0 * scale, 0.2)

  tab.click("From 1 Aug 2024")
  expect tab.attribute(row_path(5, "gain"), "d") == ""
  expect tab.bounding_box(row_path(5, "loss")).width.is_near(300.0 * scale, 0.2)
}

fn in_budget(selector: Str) -> Text { css(".budget [data-lap='0'] {selector}") }

test "the bars show each sector's volume, and the arrows run from losses to gains" {
  tab = open_with(small_islet())
  scale = scale_of(tab)
  expect tab.texts(in_budget("text")) == ["−200", "−200", "−300", "−150", "+100", "+200"]

  // 2 m³ to the meter is the full 48 pixels.
  heights = tab.bounding_boxes(in_budget("[data-fate=left]")).map(box => box.height.round())
  expect heights == [48.0, 36.0, 12.0]

  // The first arrow goes back over the seam, from the middle of A–B to the middle of F–A.
  seam = tab.bounding_boxes(in_budget("[data-fate=shifted_out]"))[0].x
  tips = tab.bounding_boxes(in_budget(".head"))
    .map(box => ((box.x + box.width / 2.0 - seam) / scale).round())
  expect tips == [-100.0, 550.0]
}

test "a loss near shore that wasn't compared isn't drawn as having left" {
  tab = open_with(small_islet())
  tab.click("To 15 Nov 2024")
  expect tab.count(in_budget("[data-fate=untraced]")) == 1
  expect tab.count(in_budget("[data-fate=left]")) == 0
}

test "the reach on the slider is the one that's used, to the meter" {
  // A loss ends at B, and a gain begins at C, this far on.
  (between, reach, arrows) = each((1, "0", 0), (50, "50", 1), (51, "50", 0))
  var islet = islet_of([100, between, 100, 100, 500, 100])
  add_survey(edit islet, "2024-02-01", [0, 0, 0, 0, 0, 0])
  add_survey(edit islet, "2025-02-01", [-20, 0, 0, 20, 0, 0])
  tab = open_with(islet)
  tab.type(css(".reach input"), reach)
  expect tab.count(in_budget(".head")) == arrows
}

test "a longer reach pairs more of the losses" {
  var islet = small_islet()
  add_survey(edit islet, "2026-02-01", [0, -40, 0, 0, 20, 0])
  tab = open_with(islet)
  tab.type(css(".reach input"), "0")
  expect tab.count(in_budget(".head")) == 0 and tab.count(in_budget("[data-fate=arrived]")) == 2
  tab.type(css(".reach input"), "200")
  expect tab.count(in_budget(".head")) == 2 and tab.count(in_budget("[data-fate=arrived]")) == 0
}

test "against its own season, a row keeps the retreat and loses the swing" {
  tab = open_with(small_islet())
  expect tab.count(css(".baseline")) == 1
  tab.click("its season’s first")
  expect tab.count(css(".baseline")) == 3
  expect tab.attribute(row_path(5, "gain"), "d") == ""
  loss = tab.bounding_box(row_path(5, "loss"))
  expect loss.width.is_near(300.0 * scale_of(tab), 0.2) and loss.height.is_near(6.5, 0.1)
}

test "no arrow is drawn for a change that could be survey error" {
  var islet = small_islet()
  add_survey(edit islet, "2026-02-01", [0, -40, 0, 0, 4, 0])
  tab = open_with(islet)
  expect tab.count(in_budget("[data-fate=shifted_in]")) == 2 and tab.count(in_budget(".head")) == 0
}

test "each reset is marked on its line, at the first row that it applies to" {
  // C was missed on 15 Nov 2024, in the third row, and nothing was surveyed after 2025.
  var islet = small_islet()
  expect islet.set_reset("B", tied("2024-08-01", 0, 0))
    and islet.set_reset("B", untied("2026-01-01"))
  expect islet.set_reset("C", untied("2024-09-01"))
    and islet.set_reset("C", tied("2025-01-01", 0, 0))
  tab = open_with(islet)
  expect [1, 2, 3, 4, 5].map(row => tab.count(css(".survey-row:nth-of-type({row}) .reset-mark")))
    == [0, 1, 0, 2, 0]
  expect tab.attribute(css(".reset-mark.untied"), "aria-label")
    == "C was reset on 1 Sep 2024: untied"

  left = tab.bounding_box(css("#shore")).x
  middles = tab.bounding_boxes(css(".marks")).map(box => box.x + box.width / 2.0 - left)
  expect middles[0].is_near(x_of(tab, 100), 0.5) and middles[1].is_near(x_of(tab, 200), 0.5)
}

test "long names keep their numbers, stay apart, and are given in full where there's room" {
  tab = open_with(numbered_islet("Fogafale"))
  tab.resize(1280, 800)
  expect tab.texts(css(".marker:not(.crowded)")) == List.filled_by(20, i => "…{i + 1}")
  expect are_apart(tab, css(".marker"))
  for number in 1..=20 {
    tab.click("Open line Fogafale {number}")
    expect tab.is_visible("Line Fogafale {number}")
    tab.press("escape")
  }

  tab.click("Zoom in")
  expect tab.texts(css(".marker")).all(it => it.starts_with("Fogafale "))
    and are_apart(tab, css(".marker"))
}

test "whatever the names and the window, no name that's shown covers another" {
  var islet = numbered_islet(each("WM", "Te Ava i de Lape"))
  for i, name in ["WWWWWW", "OQOQOQ", "Ōōōōōō", "mmmmmm wharf", "Fogafale 1"] {
    islet.lines[i * 3].name = name
  }

  tab = open_with(islet)
  for width in [390, 900, 1280, 1700] {
    tab.resize(width, 800)
    shown = css(".marker:not(.crowded)")
    expect tab.count(shown) >= 2 and are_apart(tab, shown)
  }
}

test "the rows have a scale, which their key gives, and on which a slight change looks slight" {
  // Over 40 m, a millimeter is 4 m³ a sector, 3 cm is survey error, and 50 cm is 20 m².
  (rise, scale, pixels) = each((1, 6, 0.1), (30, 6, 2.6), (500, 20, 13.0))
  tab = open_with(sloping_islet([[3000, 3000, 3000], List.filled(3, 3000 + rise)]))
  expect tab.texts(css(".legend .scale"))
    == ["Half a row is {scale} m² of cross section, or {(scale * 100).with_commas()} m³ in 100 m"]
  expect tab.bounding_box(css(".legend .scale span")).height == 13.0
  expect tab.bounding_box(row_path(2, "gain")).height.is_near(pixels, 0.05)
}

// B starts at 3.4 m in 2021, when it's read from 10 m further inland.
fn open_on_phone() -> BrowserTab {
  islet = sloping_islet([[3000, 3000, 3000], [3000, 3400, 3000]])
  tab = open_with(with_b_reset(islet, [tied("2021-01-01", 1000, 0)]), has_touch: true)
  tab.resize(390, 844)
  tab
}

fn middle_of(tab: BrowserTab, target: Str) -> (F64, F64) {
  box = tab.bounding_box(target)
  (box.x + box.width / 2.0, box.y + box.height / 2.0)
}

// Scrolls and pans until B's part of the 2021 row is at this point of the window, and taps there.
fn tap_b_at(tab: BrowserTab, x: F64, y: F64) {
  row = css(".survey-row:nth-of-type(2)")
  tab.scroll_by(row, middle_of(tab, "Open line B").0 - x, 0.0)
  tab.scroll_by(row, 0.0, middle_of(tab, row).1 - y)
  box = tab.bounding_box(row)
  tab.finger_down(row, x - box.x, y - box.y)
  expect middle_of(tab, row).1.is_near(y, 1.0) and middle_of(tab, "Open line B").0.is_near(x, 1.0)
  tab.finger_up()
}

test "a tap that opens a cross section doesn't press the button that opens under it" {
  set_time_limit(120s)
  (button, dialogs_after, resets_after) =
    each(("Remove B’s reset of 1 Jan 2021", 1, 0), ("Edit 12 Feb 2021", 2, 1), ("Close", 0, 0))
  tab = open_on_phone()
  stored = tab.stored(:local, "islet")
  expect whole_shore(tab) == "−300 m³, give or take 330, Steady"
  tab.click("Open line B")
  (x, y) = middle_of(tab, button)
  tab.press("escape")

  tap_b_at(tab, x, y)
  expect tab.texts(css("dialog h2")) == ["Line B"]
  expect tab.texts(css(".resets span")) == ["1 Jan 2021: 10 m inland, 0 m higher"]
  expect tab.texts(css("dialog .move")) == ["The edge moved 2.0 m inland."]
  expect whole_shore(tab) == "−300 m³, give or take 330, Steady"
  expect tab.stored(:local, "islet") == stored

  wait(1s)
  tab.tap(button)
  expect tab.count(css("dialog")) == dialogs_after and tab.count(css(".resets li")) == resets_after
}

test "nor does the second half of a double tap" {
  tab = open_on_phone()
  tab.click("Open line B")
  (x, y) = middle_of(tab, "Remove B’s reset of 1 Jan 2021")
  tab.press("escape")

  tap_b_at(tab, x, y)
  tab.tap("Remove B’s reset of 1 Jan 2021")
  expect tab.count(css(".resets li")) == 1
}

// Presses a lane at a point of the window, with a slight wobble, and gives all that's then shown.
fn shown_after_press(tab: BrowserTab, lane: Str, x: F64, y: F64, is_finger: Bool) -> Text {
  tab.scroll_by(lane, 0.0, middle_of(tab, lane).1 - y)
  box = tab.bounding_box(lane)
  (across, down) = (x - box.x, box.height / 2.0)
  if is_finger {
    tab.finger_down(lane, across, down)
    tab.finger_move(lane, across + 2.0, down)
    tab.finger_up()
  } else {
    tab.point_at(lane, across, down)
    tab.pointer_down()
    tab.point_at(lane, across + 2.0, down)
    tab.pointer_up()
  }

  shown = tab.screen()
  if tab.count(css("dialog")) > 0 { tab.press("escape") } else { select_whole_shore(tab) }
  shown
}

test "wherever the strip is in the window, a tap does just what a click does, and saves nothing" {
  set_time_limit(300s)

  // A row opens a dialog, whose buttons are all over the window. The rest only move the page.
  (lane, spacing) =
    each((".survey-row:nth-of-type(2)", 40), (".budget", 300), (".band", 300), (".rail", 150))
  tab = open_on_phone()
  stored = tab.stored(:local, "islet")
  select_whole_shore(tab)
  for y in 60..800 by spacing {
    for x in [290.0, 345.0] {
      tab.scroll_by(css(".rows"), -55.0, 0.0)
      clicked = shown_after_press(tab, css(lane), x, F64(y), false)
      expect shown_after_press(tab, css(lane), x, F64(y), true) == clicked
      expect tab.stored(:local, "islet") == stored
    }
  }
}
