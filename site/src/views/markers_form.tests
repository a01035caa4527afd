import test_tabs { BrowserTab, css, open_tab }
import ../page_helpers { open_with, small_islet }

with test_tabs

const markers = "Markers, clockwise"

fn choose(tab: BrowserTab, item: Str) {
  tab.click("Islet")
  tab.click(item)
}

test "someone sets out their own islet, and enters its first survey" {
  tab = open_tab("/")
  expect tab.is_visible("Made-up data")
  choose(tab, "Start a new islet")
  tab.type("Islet’s name", "Fualefeke")
  tab.type(markers, "North, 120\nEast, 95")
  tab.click("Save")
  expect tab.is_visible("An islet needs from 3 to 100 lines.")
  tab.type(markers, "North, 120\nEast, 95\nWest, 100")
  tab.click("Save")
  expect tab.is_visible("Fualefeke: 315 m round, 3 lines, 0 surveys")
  expect tab.is_visible("No surveys yet") and not tab.is_visible("Made-up data")

  tab.click("Enter readings")
  tab.type("Distance and height, in meters", "0 2\n8 1")
  tab.click("Save")
  expect tab.is_visible("One survey so far")
  tab.click("Open line North")
  expect tab.texts(css(".finding")) == ["There’s no other survey to compare this one with yet."]
}

test "a corrected spacing changes the volumes, and a line that's dropped is warned of" {
  tab = open_with(small_islet())
  choose(tab, "Edit the markers")
  tab.type(markers, tab.value(markers).replace("C, 200", "C, 300"))
  tab.click("Save")
  expect tab.texts(css(".net")) == ["−600 m³"]

  choose(tab, "Edit the markers")
  tab.type(markers, tab.value(markers).replace("D,", "Dee,"))
  expect tab.is_visible("Saving removes all the readings of D.")
  tab.click("Cancel")
  tab.click("Discard")
  expect tab.texts(css(".net")) == ["−600 m³"]
}

test "someone's own islet isn't replaced without asking, and Undo brings it back" {
  tab = open_with(small_islet())
  choose(tab, "Show the sample islet")
  tab.click("Keep it")
  expect tab.is_visible("Test islet: 800 m round, 6 lines, 5 surveys")
  choose(tab, "Show the sample islet")
  tab.click("Replace")
  expect tab.is_visible("Sample islet: 1,450 m round, 20 lines, 10 surveys")
  tab.click("Undo")
  expect tab.is_visible("Test islet: 800 m round, 6 lines, 5 surveys")
}
