// A small islet whose figures can be worked out by hand, for the page's tests.
import json
import test_tabs { BrowserTab, css, open_blank_tab }
import ./rules/helpers { add_survey, islet_of }
import ./rules/islet { Islet }

// The markers A to F are at 0, 100, 200, 400, 500 and 600 m, on a shore of 800 m. Sand swings from
// B to F with the seasons, and D wears away. From the first survey to the last, the sectors gain
// -200, -200, -300, -150, 100 and 200 m³.
pub fn small_islet() -> Islet {
  var islet = islet_of([100, 100, 200, 100, 100, 200])
  add_survey(edit islet, "2024-02-01", [0, 0, 0, 0, 0, 0])
  add_survey(edit islet, "2024-08-01", [0, -40, 0, -10, 0, 20])
  add_survey(edit islet, "2024-11-15", [0, -20, none, -14, 0, 10])
  add_survey(edit islet, "2025-02-01", [0, 0, 0, -20, 0, 0])
  add_survey(edit islet, "2025-08-01", [0, -40, 0, -30, 0, 20])
  islet
}

pub fn open_with(islet: Islet) -> BrowserTab {
  tab = open_blank_tab()
  tab.visit("/")
  tab.store(:local, "islet", json.encode(islet))
  tab.reload()
  tab
}

// Pixels to the meter, on the small islet before any zooming.
pub fn scale_of(tab: BrowserTab) -> F64 { tab.bounding_box(css("#shore")).width / 800.0 }
