// A small islet whose figures can be worked out by hand, for the page's tests.
import json
import test_tabs { BrowserTab, TestFile, css, open_blank_tab }
import ./rules/helpers { add_survey, islet_of, untraced_islet }
import ./rules/islet { Islet }

// The markers A to F are at 0, 100, 200, 400, 500 and 600 m, on a shore of 800 m. Sand swings from
// B to F with the seasons, and D wears away. From the first survey to the last, the sectors gain
// -200, -200, -300, -150, 100 and 200 m³.
pub fn small_islet() -> Islet {
  var islet = islet_of([100, 100, 200, 100, 100, 200])
  add_survey(edit islet, "2024-02-01", [0, 0, 0, 0, 0, 0])
  add_survey(edit islet, "2024-08-01", [0, -40, 0, -10, 0, 20])
  add_survey(edit islet, "2024-11-15", [0, -20, none, -14, 0, 10])
  add_survey(edit islet, "2025-02-01", [0, 0, 0, -20, 0, 0])
  add_survey(edit islet, "2025-08-01", [0, -40, 0, -30, 0, 20])
  islet
}

// Twenty lines, 50 m apart, whose names are these words and a number.
pub fn numbered_islet(words: Str) -> Islet {
  var islet = islet_of(List.filled(20, 50))
  for i in 0..20 { islet.lines[i].name = "{words} {i + 1}" }
  for date in ["2020-02-12", "2021-02-12"] {
    add_survey(edit islet, date, List.filled(20, some(0)))
  }

  islet
}

// Whether none of these elements covers another.
pub fn are_apart(tab: BrowserTab, target: Str) -> Bool {
  boxes = tab.bounding_boxes(target)
  for i, one in boxes {
    if boxes[..i].any(it => {
      it.x < one.x + one.width
        and one.x < it.x + it.width
        and it.y < one.y + one.height
        and one.y < it.y + it.height
    }) {
      return false
    }
  }

  true
}

pub fn open_with(islet: Islet, has_touch: Bool = false) -> BrowserTab {
  tab = open_blank_tab()
  if has_touch { tab.add_touch_screen() }
  tab.visit("/")
  tab.store(:local, "islet", json.encode(islet))
  tab.reload()
  tab
}

pub fn stored_islet(tab: BrowserTab) -> Islet {
  json.decode<Islet>(tab.stored(:local, "islet") else "") catch _ { panic("it can be read") }
}

pub fn is_unsaved(tab: BrowserTab) -> Bool {
  tab.has_text(css("main"), "Your latest changes aren’t saved")
}

// Chooses an item of the Islet menu.
pub fn choose(tab: BrowserTab, item: Str) {
  tab.click("Islet")
  tab.click(item)
}

pub fn download_from(tab: BrowserTab) -> TestFile {
  choose(tab, "Download as CSV")
  tab.downloads().last() else panic("nothing was downloaded")
}

// Drops a file on the page.
pub fn drop(tab: BrowserTab, name: Str, contents: [u8]) {
  tab.add_file(name, "text/csv", contents)
  tab.drop_files(css("main"), [name])
}

// Adds A's readings for 12 February of this year, from a file.
pub fn add_year(tab: BrowserTab, year: Int) {
  rows = "line,date,distance_m,height_m\nA,{year}-02-12,0,3\nA,{year}-02-12,10,2.5\n"
  drop(tab, "More.csv", rows)
}

// Pixels to the meter, on the small islet before any zooming.
pub fn scale_of(tab: BrowserTab) -> F64 { tab.bounding_box(css("#shore")).width / 800.0 }

// Where a position is drawn, before any panning. The strip begins at 77% of a lap.
pub fn x_of(tab: BrowserTab, position: Int) -> F64 {
  F64((position - 616).floor_mod(800)) * scale_of(tab)
}

pub fn select_whole_shore(tab: BrowserTab) {
  if tab.is_enabled("Whole shore") { tab.click("Whole shore") }
}

// Sweeps out a stretch on the rail. The cursors are first put at the seam, out of the way.
pub fn select(tab: BrowserTab, from: Int, to: Int) {
  select_whole_shore(tab)
  tab.point_at(css(".rail"), x_of(tab, from), 10.0)
  tab.pointer_down()
  tab.point_at(css(".rail"), x_of(tab, from) + F64(to - from) * scale_of(tab), 10.0)
  tab.pointer_up()
}

// Selects the whole shore, and gives its volume, margin and verdict.
pub fn whole_shore(tab: BrowserTab) -> Text {
  select_whole_shore(tab)
  tab.texts(css(".net, .margin, .verdict h2")).join(", ")
}

// The stretch's net volume. The list is empty if there's no total.
pub fn net(tab: BrowserTab) -> List<Text> { tab.texts(css(".net")) }

pub fn fates(tab: BrowserTab) -> List<Text> { tab.texts(css(".fates dd:not(.bar)")) }

// The years of the strip's rows, where each survey is on 12 February.
pub fn years_shown(tab: BrowserTab) -> List<Text> {
  tab.texts(css(".survey-labels .date")).map(it => it.replace("12 Feb ", ""))
}

// Enters a tide mark in the cross section that's open.
pub fn set_tide_mark(tab: BrowserTab, text: Str) {
  tab.type("Tide mark, m", text)
  tab.press_in("Tide mark, m", "enter")
}

// Takes hold of something and moves it along the shore, without letting go.
pub fn drag_by(tab: BrowserTab, target: Str, meters: F64) {
  tab.point_at(target, 10.0, 10.0)
  tab.pointer_down()
  tab.point_at(target, 10.0 + meters * scale_of(tab), 10.0)
}

// The stretch from C to E of the islet with an untraced loss, from 2020 to 2021.
pub fn open_untraced(window_width: Int) -> BrowserTab {
  tab = open_with(untraced_islet())
  tab.resize(window_width, 800)
  tab.click("To 12 Feb 2021")
  select_whole_shore(tab)
  for _ in 0..2 {
    tab.press_in("Start of the stretch", "right")
    tab.press_in("End of the stretch", "left")
  }

  expect tab.texts(css(".totals h2")) == ["C to E"]
  tab
}
