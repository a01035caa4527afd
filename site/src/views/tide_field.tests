import test_tabs { BrowserTab, css, open_tab, role }
import ../page_helpers { download_from, open_with, set_tide_mark }
import ../rules/helpers { sloping_islet }

with test_tabs

const field = "Tide mark, m"

fn open_section() -> BrowserTab {
  tab = open_with(sloping_islet([[3000, 3000, 3000], [2900, 2800, 3100]]))
  tab.click("Open line B")
  tab
}

fn shown(tab: BrowserTab) -> Text { tab.texts(css("li.tide"))[0] }

// Gives Undo something to undo.
fn retype_readings(tab: BrowserTab) {
  tab.click("Edit 12 Feb 2021")
  tab.type("Distance and height, in meters", "0 3\n10 1")
  tab.click("Save")
}

test "the tide mark starts at 2 m, and is drawn level even where no beach reaches it" {
  tab = open_section()
  expect tab.value(field) == "2" and shown(tab) == "Tide mark, 2 m"

  // The plot has 0.5 to 3 m up from y = 300 to 12, and then 0 to 10 m.
  expect tab.attribute(css("path.tide"), "d") == "M64,127.2 736,127.2"
  set_tide_mark(tab, "10")
  expect tab.attribute(css("path.tide"), "d") == "M64,12 736,12"
}

test "one mark serves every line, is kept to the millimeter, and outlasts a reload" {
  tab = open_section()
  tab.type(field, "2.7504")
  tab.click("Next line")
  expect tab.is_visible("Line C") and tab.value(field) == "2.75"
  tab.reload()
  tab.click("Open line A")
  expect tab.value(field) == "2.75" and shown(tab) == "Tide mark, 2.75 m"
}

test "a bad entry is refused with the reason, and the last good one stands" {
  tab = open_section()
  set_tide_mark(tab, "1.4")
  for (entry, reason) in [
    ("20.001", "“20.001” isn’t a height"),
    ("-20.001", "“-20.001” isn’t a height"),
    ("high", "“high” isn’t a height"),
    ("1,5", "“1,5” isn’t a height"),
    ("NaN", "“NaN” isn’t a height"),
    ("", "Give a height"),
  ] {
    set_tide_mark(tab, entry)
    expect tab.texts(css("dialog [role=alert]"))
      == ["{reason} from −20 to 20 m. The tide mark stays at 1.4 m."]
    expect tab.value(field) == "1.4" and shown(tab) == "Tide mark, 1.4 m"
  }

  set_tide_mark(tab, "−20")
  expect shown(tab) == "Tide mark, −20 m" and tab.count(css("dialog [role=alert]")) == 0
}

test "the arrow keys stay in the field, and Escape cancels an entry" {
  tab = open_section()
  tab.type(field, "1.5")
  for key in ["left", "right", "right"] { tab.press_in(field, key) }
  expect tab.is_visible("Line B")
  tab.press("escape")
  tab.click("Open line B")
  expect shown(tab) == "Tide mark, 2 m"
}

test "the mark isn't in the record or the download_from, and isn't an Undo step" {
  tab = open_section()
  retype_readings(tab)
  tab.click("Close")
  (file, record) = (download_from(tab).body, tab.stored(:local, "islet"))

  tab.click("Open line B")
  set_tide_mark(tab, "1.4")
  tab.click("Close")
  expect download_from(tab).body == file and tab.stored(:local, "islet") == record

  tab.click("Undo")
  expect tab.is_disabled("Undo") and tab.stored(:local, "islet") != record
  tab.click("Open line B")
  expect shown(tab) == "Tide mark, 1.4 m"
}

test "another tab's mark shows here, and leaves this tab's Undo alone" {
  set_time_limit(120s)
  (first, second) = (open_section(), open_tab("/"))
  retype_readings(first)
  second.click("Open line A")
  set_tide_mark(second, "1.25")
  expect shown(first) == "Tide mark, 1.25 m"
  first.click("Close")
  expect first.is_enabled("Undo")
}

test "a mark that the browser won't store is used, and the page says that it isn't saved" {
  tab = open_section()
  tab.set_storage_full(true)
  set_tide_mark(tab, "1.4")
  expect shown(tab) == "Tide mark, 1.4 m" and tab.has_text(css("main"), "The tide mark isn’t saved")
  tab.reload()
  expect tab.browser_messages() == ["Leave site?"]
}

test "a stored mark that's out of range isn't used" {
  tab = open_section()
  tab.store(:local, "tide_mark", "20001")
  tab.reload()
  tab.click("Open line B")
  expect shown(tab) == "Tide mark, 2 m"
}
