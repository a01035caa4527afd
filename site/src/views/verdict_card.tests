import test_tabs { BrowserTab, css }
import ../page_helpers { fates, net, open_with, scale_of, select, small_islet, whole_shore, x_of }
import ../rules/helpers {
  Extent, add_level, add_slopes, add_survey, day, islet_of, profile_of, read_out_to, sloping_islet,
}
import ../rules/islet { Islet }

with test_tabs

fn verdict_in(tab: BrowserTab) -> Text { tab.texts(css(".verdict h2"))[0] }
fn checks_in(tab: BrowserTab) -> List<Text> { tab.texts(css(".verdict li")) }

test "the page opens on the worst lasting retreat, and shows what that rests on" {
  tab = open_with(small_islet())
  expect tab.is_visible("C to E") and verdict_in(tab) == "Lasting retreat"
  expect checks_in(tab) == ["Feb 2024 to Feb 2025 −300 m³ ±90", "Aug 2024 to Aug 2025 −300 m³ ±90"]

  // The cursors stay where they are when the dates change.
  tab.click("To 15 Nov 2024")
  expect tab.is_visible("C to E") and verdict_in(tab) == "Too little measured"
}

test "a loss of the same size can be a seasonal swing" {
  tab = open_with(small_islet())
  select(tab, 100, 200)
  expect tab.is_visible("−200 m³") and verdict_in(tab) == "Seasonal swing"
  expect checks_in(tab) == ["Feb 2024 to Feb 2025 0 m³ ±30", "Aug 2024 to Aug 2025 0 m³ ±30"]
}

test "nothing is called lasting within the first year" {
  var islet = small_islet()
  islet.surveys.truncate(2)
  tab = open_with(islet)
  expect verdict_in(tab) == "Too early to say" and checks_in(tab) == []
  expect tab.texts(css(".band [data-lap='0'] text")) == ["Too early to say"]
  expect tab.count(css(".map [data-verdict=too_early]")) == 1
  expect tab.count(css("[data-verdict=lasting]")) == 0
}

test "the band joins sectors over the seam, and a click on it totals the run" {
  tab = open_with(small_islet())
  expect tab.texts(css(".band [data-lap='0'] text")) == ["Lasting retreat", "Seasonal swing"]
  tab.point_at(css(".band"), x_of(tab, 50), 10.0)
  tab.pointer_down()
  tab.pointer_up()
  expect tab.is_visible("E to C") and tab.is_visible("−100 m³")

  tab.point_at(css(".budget"), x_of(tab, 700), 60.0)
  tab.pointer_down()
  tab.pointer_up()
  expect tab.is_visible("F to A") and tab.is_visible("+200 m³")
}

test "a stretch that's level as a whole doesn't hide a retreat inside it" {
  var islet = islet_of([100, 100, 200, 100, 100, 200])
  add_survey(edit islet, "2024-02-01", [0, 0, 0, 0, 0, 0])
  add_survey(edit islet, "2025-02-01", [-30, 0, 0, 30, 0, 0])
  tab = open_with(islet)
  tab.click("Whole shore")
  expect verdict_in(tab) == "Steady"
  expect tab.is_visible("But 300 m of this stretch is in lasting retreat.")

  // The retreat runs from F over the seam to B, and only what's between the cursors counts.
  select(tab, 750, 1250)
  expect tab.is_visible("But 150 m of this stretch is in lasting retreat.")
  select(tab, 100, 500)
  expect tab.count(css(".caution")) == 0
}

test "a retreat that has filled in since shows the survey that says so" {
  var islet = small_islet()
  add_survey(edit islet, "2026-02-01", [0, 0, 0, -2, 0, 0])
  tab = open_with(islet)
  tab.click("To 1 Feb 2025")
  select(tab, 200, 500)
  expect verdict_in(tab) == "Retreat, since recovered"
  expect checks_in(tab) == ["Feb 2024 to Feb 2025 −300 m³ ±90", "Feb 2024 to Feb 2026 −30 m³ ±90"]
}

test "of two retreats, the page opens on the one that lost more" {
  var islet = islet_of([100, 100, 100, 100, 100, 100, 100, 100])
  add_survey(edit islet, "2024-02-01", [0, 0, 0, 0, 0, 0, 0, 0])
  add_survey(edit islet, "2025-02-01", [0, -20, 0, 0, 0, -30, 0, 0])
  expect open_with(islet).is_visible("E to G")
}

test "the band and the tint lie over the shore that they describe" {
  tab = open_with(small_islet())
  left = tab.bounding_box(css("#shore")).x + x_of(tab, 200)
  band = tab.bounding_box(css(".band [data-lap='1'] [data-verdict=lasting] rect"))
  for box in [band, tab.bounding_boxes(css(".selection"))[1]] {
    expect box.x.is_near(left, 0.5) and box.width.is_near(300.0 * scale_of(tab), 0.5)
  }
}

test "a stretch that holds both ends of a swing is a swing, though its total is nothing" {
  tab = open_with(small_islet())
  select(tab, 700, 850)
  expect net(tab) == ["0 m³"] and verdict_in(tab) == "Seasonal swing"
  tab.click("From 1 Aug 2024")
  expect verdict_in(tab) == "Steady"
}

test "a level stretch isn't called a swing if it holds a retreat as well" {
  var islet = islet_of([100, 100, 100, 100, 100, 100, 100, 100])
  add_survey(edit islet, "2024-02-01", [0, 0, 0, 0, 0, 0, 0, 0])
  add_survey(edit islet, "2024-08-01", [-10, 0, 10, 0, -20, 0, 20, 0])
  add_survey(edit islet, "2025-02-01", [-10, 0, 10, 0, 0, 0, 0, 0])
  tab = open_with(islet)
  tab.click("To 1 Aug 2024")
  tab.click("Whole shore")
  expect tab.count(css(".map [data-verdict=seasonal]")) == 1 and verdict_in(tab) == "Steady"
}

// A level beach, 40 m wide, at these millimeters on the 12th of these months. On the whole of this
// shore, each centimeter is 120 m³ and the margin is 360.
fn beach_of(visits: [(Str, Int)]) -> Islet {
  var islet = islet_of([100, 100, 100])
  for (month, height) in visits { add_level(edit islet, "{month}-12", millimeters: height) }
  islet
}

fn half_yearly(heights: [Int]) -> Islet {
  months = ["2024-02", "2024-08", "2025-02", "2025-08", "2026-02"]
  beach_of(List.filled_by(heights.size, i => (months[i], heights[i])))
}

fn open_to(islet: Islet, month: Str) -> BrowserTab {
  tab = open_with(islet)
  tab.click("To 12 {month}")
  tab
}

// The card, the band and the map all have to give this verdict, on the whole shore.
fn expect_everywhere(tab: BrowserTab, volume: Str, label: Str, name: Str) {
  expect tab.is_visible("The whole shore") and net(tab) == [volume]
  expect verdict_in(tab) == label
  expect tab.texts(css(".band [data-lap='0'] text")) == [label]
  expect tab.count(css(".map .run")) == 1
    and tab.attribute(css(".map .run"), "data-verdict") == name
}

fn expect_no_return(tab: BrowserTab, volume: Str) {
  expect_everywhere(tab, volume, "Too early to say", "too_early")
  expect tab.has_text(css(".verdict p"), "sand changed")
  expect tab.has_text(css(".verdict p"), "no survey clearly shows it changing back")
  expect not tab.has_text(css(".verdict p"), "can’t yet be compared")
}

fn expect_swing(tab: BrowserTab, volume: Str) {
  expect_everywhere(tab, volume, "Seasonal swing", "seasonal")
}

test "a beach that only falls isn't a swing, though each year is within its margin" {
  tab = open_with(half_yearly([2000, 1988, 1976, 1964]))
  expect_no_return(tab, "−432 m³")
  expect checks_in(tab)
    == ["Feb 2024 to Feb 2025 −288 m³ ±360", "Aug 2024 to Aug 2025 −288 m³ ±360"]
}

test "a beach that only falls is in lasting retreat once its years show it" {
  tab = open_with(half_yearly([2000, 1988, 1976, 1964, 1952]))
  expect_everywhere(tab, "−576 m³", "Lasting retreat", "lasting")
}

test "a beach that only rises isn't a swing" {
  expect_no_return(open_with(half_yearly([2000, 2012, 2024, 2036])), "+432 m³")
}

fn tens_up_to(meters: Int) -> List<Int> { List.filled_by(meters / 10 + 1, i => 10 * i) }

test "a beach that fell and stayed down isn't a swing, though a wider year hides the loss" {
  var islet = half_yearly([2000, 1900, 1900])
  add_level(edit islet, "2024-02-12", millimeters: 2000, read_at: tens_up_to(160))
  stayed_down = profile_of(List.filled_by(17, i => (10 * i, if i <= 4 { 1900 } else { 2000 })))
  for line in ["A", "B", "C"] { islet.record(day("2025-02-12"), line, stayed_down) }
  tab = open_to(islet, "Aug 2024")
  expect_no_return(tab, "−1,200 m³")
  expect tab.is_visible("give or take 360")
  expect checks_in(tab) == ["Feb 2024 to Feb 2025 −1,350 m³ ±1,440"]
}

test "it's a swing only if more than the margin comes back" {
  expect_no_return(open_to(half_yearly([2000, 1950, 1980]), "Aug 2024"), "−600 m³")
  expect_swing(open_to(half_yearly([2000, 1950, 1981]), "Aug 2024"), "−600 m³")
}

test "a swing's return may lie between the chosen dates" {
  expect_swing(open_with(half_yearly([2000, 1900, 2000, 1900])), "−1,200 m³")
}

test "a swing's return may come before the chosen dates" {
  tab = open_with(beach_of([("2023-08", 1900), ("2024-02", 2000), ("2024-08", 1900)]))
  tab.click("From 12 Feb 2024")
  expect_swing(tab, "−1,200 m³")
}

fn yearly_to_2025(last: Int) -> BrowserTab {
  open_to(beach_of([("2024-02", 2000), ("2025-02", 1968), ("2026-02", last)]), "Feb 2025")
}

test "a retreat hasn't recovered if next to nothing came back" {
  tab = yearly_to_2025(1972)
  expect_no_return(tab, "−384 m³")
  expect tab.is_visible("The loss from Feb 2024 to Feb 2025 isn’t yet shown to be made good.")
  expect checks_in(tab)
    == ["Feb 2024 to Feb 2025 −384 m³ ±360", "Feb 2024 to Feb 2026 −336 m³ ±360"]
}

test "a retreat has recovered once more than the margin has come back" {
  tab = yearly_to_2025(2000)
  expect_everywhere(tab, "−384 m³", "Retreat, since recovered", "recovered")
  expect checks_in(tab) == ["Feb 2024 to Feb 2025 −384 m³ ±360", "Feb 2024 to Feb 2026 0 m³ ±360"]
}

// The beach falls 50 cm in its first half year and 5 cm more in its second year, and 4 come back.
const far_down: List<(Str, Int)> = [
  ("2020-02", 2000), ("2020-08", 1500), ("2021-02", 1500), ("2021-08", 1450), ("2022-02", 1450),
  ("2022-08", 1490),
]

const far_down_checks: List<Text> = [
  "Feb 2020 to Feb 2022 −6,600 m³ ±360",
  "Aug 2020 to Aug 2021 −600 m³ ±360",
]

test "a beach that's 51 cm down hasn't recovered because 4 cm came back" {
  tab = open_to(beach_of(far_down), "Aug 2021")
  expect_everywhere(tab, "−6,600 m³", "Too early to say", "too_early")
  expect tab.texts(css(".verdict p")) == [
    "The loss outlasted the seasons, and only one of the comparisons finds the sand back.",
    "The loss from Feb 2020 to Feb 2022 isn’t yet shown to be made good.",
  ]
  expect checks_in(tab) == far_down_checks + ["Aug 2020 to Aug 2022 −120 m³ ±360"]
}

test "a retreat is lasting while either season still shows it" {
  tab = open_to(beach_of(far_down + [("2023-02", 1450), ("2023-08", 1490)]), "Aug 2021")
  expect_everywhere(tab, "−6,600 m³", "Lasting retreat", "lasting")
  expect checks_in(tab)
    == far_down_checks
      + ["Feb 2020 to Feb 2023 −6,600 m³ ±360", "Aug 2020 to Aug 2023 −120 m³ ±360"]
}

test "a retreat has recovered once both seasons are made good" {
  tab = open_to(beach_of(far_down + [("2023-02", 2000)]), "Aug 2021")
  expect_everywhere(tab, "−6,600 m³", "Retreat, since recovered", "recovered")
  expect not tab.has_text(css(".verdict"), "isn’t yet shown to be made good")
  expect checks_in(tab)
    == far_down_checks + ["Feb 2020 to Feb 2023 0 m³ ±360", "Aug 2020 to Aug 2022 −120 m³ ±360"]
}

// Sand goes from A to C by August, and from E to G. By the next February, this many centimeters of
// the 8 have gone back, at the first two lines and at the other two.
fn with_parts_back(first: Int, second: Int) -> BrowserTab {
  var islet = islet_of([100, 100, 100, 100, 100, 100, 100, 100])
  add_survey(edit islet, "2024-02-12", [0, 0, 0, 0, 0, 0, 0, 0])
  add_survey(edit islet, "2024-08-12", [-8, 0, 8, 0, -8, 0, 8, 0])
  add_survey(edit islet, "2025-02-12", [first - 8, 0, 8 - first, 0, second - 8, 0, 8 - second, 0])
  open_to(islet, "Aug 2024")
}

test "a level stretch is a swing only if its parts have returns, and isn't steady for want of them" {
  expect_swing(with_parts_back(8, 8), "0 m³")
  expect_no_return(with_parts_back(4, 4), "0 m³")

  tab = with_parts_back(4, 8)
  expect tab.texts(css(".band [data-lap='0'] text")) == ["Seasonal swing", "Too early to say"]
  expect net(tab) == ["0 m³"] and verdict_in(tab) == "Too early to say"
  expect checks_in(tab) == ["Feb 2024 to Feb 2025 0 m³ ±240"]

  // Only the parts between the cursors count.
  select(tab, 400, 600)
  expect tab.is_visible("E to G")
  expect net(tab) == ["0 m³"] and verdict_in(tab) == "Seasonal swing"
}

test "a level stretch is still steady if it holds a retreat that may have recovered" {
  var islet = islet_of([100, 100, 100, 100, 100, 100, 100, 100])
  add_survey(edit islet, "2024-02-12", [0, 0, 0, 0, 0, 0, 0, 0])
  add_survey(edit islet, "2025-02-12", [0, -8, 0, 0, 0, 0, 0, 0])
  add_survey(edit islet, "2026-02-12", [0, -4, 0, 0, 0, 0, 0, 0])
  tab = open_to(islet, "Feb 2025")
  expect tab.texts(css(".band [data-lap='0'] text")) == ["Too early to say", "Steady"]
  expect tab.is_visible("The whole shore") and verdict_in(tab) == "Steady"
}

test "the card doesn't deny that the record has two surveys from one time of year" {
  tab = open_to(
    beach_of([("2023-02", 2000), ("2024-06", 2000), ("2024-09", 1900), ("2025-02", 2000)]),
    "Sep 2024",
  )
  tab.click("From 12 Jun 2024")
  expect verdict_in(tab) == "Too early to say" and checks_in(tab) == []
  expect tab.has_text(css(".verdict p"), "can’t yet be compared with their own time of year")
}

fn stopped_at(meters: [Int], height: Int = 2000, first_out_to: Int = 40) -> BrowserTab {
  var islet = islet_of([100, 100, 100])
  add_level(edit islet, "2020-02-12", millimeters: 2000, read_at: tens_up_to(first_out_to))
  add_level(edit islet, "2021-02-12", millimeters: height, read_at: meters)
  open_with(islet)
}

fn short_lines_in(tab: BrowserTab) -> List<Text> { tab.texts(css(".totals .short b")) }

test "a survey that the tide stopped short isn't enough to call the shore steady" {
  (meters, margin) = each(([0, 1].list(), 9), ([0, 10, 19].list(), 171))
  tab = stopped_at(meters)
  expect_everywhere(tab, "0 m³", "Too little measured", "unmeasured")
  expect tab.is_visible("give or take {margin}") and short_lines_in(tab) == ["A, B, C"]
}

test "a line isn't short if 20 m of it is shared, or half" {
  (last, first_out_to) = each((20, 40), (20, 100), (15, 30))
  tab = stopped_at([0, 10, last], first_out_to: first_out_to)
  expect_everywhere(tab, "0 m³", "Steady", "steady")
  expect short_lines_in(tab) == []
}

test "a retreat on short lines is still lasting, but its sand is untraced" {
  tab = stopped_at([0, 1], height: 1800)
  expect_everywhere(tab, "−60 m³", "Lasting retreat", "lasting")
  expect tab.is_visible("give or take 9")
  expect tab.texts(css(".fates [data-fate=untraced] dd:not(.bar)")) == ["−60"]
}

// Six lines, of which B stands at these millimeters in each February from 2020.
fn with_b_at(heights: [Int]) -> Islet {
  var islet = islet_of(List.filled(6, 100))
  for i, height in heights {
    date = "{2020 + i}-02-12"
    add_level(edit islet, date, millimeters: 2000, lines: ["A", "B", "C", "D", "E", "F"])
    add_level(edit islet, date, millimeters: height, lines: ["B"])
  }

  islet
}

test "sand hasn't left the shore while a short line is in its reach" {
  var islet = with_b_at([2000, 1800])
  add_level(edit islet, "2021-02-12", millimeters: 2000, read_at: [0, 1], lines: ["D"])
  tab = open_with(islet)
  tab.click("Whole shore")
  expect net(tab) == ["−800 m³"] and tab.is_visible("give or take 603")
  expect verdict_in(tab) == "Lasting retreat"
  expect fates(tab) == ["0", "0", "−800", "0", "0"]
  expect short_lines_in(tab) == ["D"]
  expect tab.texts(css(".band [data-lap='0'] text"))
    == ["Lasting retreat", "Too little measured", "Steady"]

  // Each run is 200 m long, and only the middle one has the short line.
  for (verdict, name) in [("lasting", "A to C"), ("unmeasured", "C to E"), ("steady", "E to A")] {
    run = tab.bounding_box(css(".band [data-lap='1'] [data-verdict={verdict}] rect"))
    band = tab.bounding_box(css(".band"))
    tab.point_at(css(".band"), (run.x + 20.0 - band.x) % band.width, 10.0)
    tab.pointer_down()
    tab.pointer_up()
    expect tab.is_visible(name) and short_lines_in(tab).size == if name == "C to E" { 1 } else { 0 }
  }
}

test "a steady stretch says how much of it may still be down" {
  tab = open_to(with_b_at([2000, 1936, 1944]), "Feb 2021")
  expect tab.is_visible("The whole shore") and verdict_in(tab) == "Steady"
  expect net(tab) == ["−256 m³"] and tab.is_visible("give or take 720")
  expect tab.texts(css(".band [data-lap='0'] text")) == ["Too early to say", "Steady"]
  expect tab.texts(css(".caution")) == ["But 200 m of this stretch may still be down."]
}

test "whatever the cursors take in, a steady card accounts for each part that isn't known to be well" {
  set_time_limit(120s)
  var islet = islet_of(List.filled(8, 100))
  for date in ["2024-02-12", "2024-08-12"] {
    add_survey(edit islet, date, [0, 0, 0, 0, 0, 0, 0, 0])
  }

  add_survey(edit islet, "2025-08-12", [0, -8, 0, 0, 0, 0, -8, 0])
  add_survey(edit islet, "2026-02-12", [0, -8, 0, 0, -8, 0, -8, 0])
  add_survey(edit islet, "2026-08-12", [0, -4, 0, 0, 0, 0, -8, 0])
  tab = open_to(islet, "Aug 2025")
  sectors = ["too_early", "too_early", "steady", "mixed", "mixed", "lasting", "lasting", "steady"]
  expect ["too_early", "mixed", "lasting"].all(
    it => tab.count(css(".map [data-verdict={it}]")) == 1
  )

  var steady = 0, others = 0
  for from in [650, 700, 850, 1000] {
    for to in [800, 950, 1100, 1250, 1400].filter(it => it > from) {
      select(tab, from, to)
      halves = List.filled_by((to - from) / 50, half => sectors[(from + half * 50) / 100 % 8])
      retreating = 50 * halves.count(it => it == "lasting")
      in_doubt = 50 * halves.count(it => it is "too_early" | "mixed")
      is_steady = verdict_in(tab) == "Steady"
      if is_steady { steady += 1 } else { others += 1 }

      var expected = List<Text>()
      if retreating > 0 and verdict_in(tab) != "Lasting retreat" {
        expected.push("But {retreating} m of this stretch is in lasting retreat.")
      }

      if in_doubt > 0 and is_steady {
        opening = if expected.is_empty() { "But" } else { "Another" }
        expected.push("{opening} {in_doubt} m of this stretch may still be down.")
      }

      expect tab.texts(css(".caution")) == expected
    }
  }

  expect steady > 5 and others > 0
}

test "a narrow run says “Too little” where a line is short, and “No data” only where it was missed" {
  var extents = List.filled(20, (Extent.forty, Extent.forty))
  (extents[3], extents[9]) = ((:forty, :one), (:forty, :missed))
  tab = open_with(read_out_to(extents, 0))
  tab.resize(1280, 800)
  expect tab.texts(css(".band [data-lap='0'] [data-verdict=unmeasured] text"))
    == ["Too little", "No data"]
}

test "the seasons disagree when one is level and the other lost" {
  var islet = sloping_islet([[3000, 3000, 3000], [3000, 3000, 3000]])
  add_slopes(edit islet, "2020-08-12", [3000, 3000, 3000])
  add_slopes(edit islet, "2021-08-12", [2800, 2800, 2800])
  tab = open_with(islet)
  expect whole_shore(tab) == "−2,400 m³, give or take 360, Seasons disagree"
  expect tab.texts(css(".verdict p"))
    == ["The same-season comparisons point different ways. Try two dates in the same season."]
  expect checks_in(tab) == ["Feb 2020 to Feb 2021 0 m³ ±360", "Aug 2020 to Aug 2021 −2,400 m³ ±360"]
}

test "a recovery doesn't look at a later survey from another time of year" {
  var islet = sloping_islet([[3000, 3000, 3000], [2800, 2800, 2800], [3000, 3000, 3000]])
  add_slopes(edit islet, "2023-04-12", [2000, 2000, 2000])
  tab = open_to(islet, "Feb 2021")
  expect whole_shore(tab) == "−2,400 m³, give or take 360, Retreat, since recovered"
  expect checks_in(tab) == ["Feb 2020 to Feb 2021 −2,400 m³ ±360", "Feb 2020 to Feb 2022 0 m³ ±360"]
  expect not tab.has_text(css(".verdict"), "Apr")
}
