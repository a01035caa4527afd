import test_tabs { BrowserTab, css, open_tab }
import ../page_helpers { choose, net, open_with, small_islet, stored_islet, whole_shore }
import ../rules/helpers { add_survey, islet_of, reset_islet, untied_islet, usual_islet }
import ../rules/marker_edit { RowEdit, effects_seen, lettered_islet, rows_after }

with test_tabs

const markers = "Markers, clockwise"

test "someone sets out their own islet, and enters its first survey" {
  tab = open_tab("/")
  expect tab.is_visible("Made-up data")
  choose(tab, "Start a new islet")
  tab.type("Islet’s name", "Fualefeke")
  tab.type(markers, "North, 120\nEast, 95")
  tab.click("Save")
  expect tab.is_visible("An islet needs from 3 to 100 lines.")
  tab.type(markers, "North, 120\nEast, 95\nWest, 100")
  tab.click("Save")
  expect tab.is_visible("Fualefeke: 315 m round, 3 lines, 0 surveys")
  expect tab.is_visible("No surveys yet") and not tab.is_visible("Made-up data")

  tab.click("Enter readings")
  tab.type("Distance and height, in meters", "0 2\n8 1")
  tab.click("Save")
  expect tab.is_visible("One survey so far")
  tab.click("Open line North")
  expect tab.texts(css(".finding")) == ["There’s no other survey to compare this one with yet."]
}

test "a corrected spacing changes the volumes, and a line that's dropped is warned of" {
  tab = open_with(small_islet())
  choose(tab, "Edit the markers")
  tab.type(markers, tab.value(markers).replace("C, 200", "C, 300"))
  tab.click("Save")
  expect net(tab) == ["−600 m³"]

  choose(tab, "Edit the markers")
  tab.type(markers, tab.value(markers).replace("D, 100\n", ""))
  expect tab.is_visible("Saving removes all the readings of D.")
  tab.click("Cancel")
  tab.click("Discard")
  expect net(tab) == ["−600 m³"]
}

test "someone's own islet isn't replaced without asking, and Undo brings it back" {
  tab = open_with(small_islet())
  choose(tab, "Show the sample islet")
  tab.click("Keep it")
  expect tab.is_visible("Test islet: 800 m round, 6 lines, 5 surveys")
  choose(tab, "Show the sample islet")
  tab.click("Replace")
  expect tab.is_visible("Sample islet: 1,450 m round, 20 lines, 10 surveys")
  tab.click("Undo")
  expect tab.is_visible("Test islet: 800 m round, 6 lines, 5 surveys")
}

// Opens the markers of an islet whose lines are T1 to T4, and on which each line has changed.
fn edit_four_lines() -> BrowserTab {
  var islet = islet_of([100, 100, 100, 100])
  for i in 0..4 { islet.lines[i].name = "T{i + 1}" }
  add_survey(edit islet, "2020-02-12", [200, 200, 200, 200])
  add_survey(edit islet, "2021-02-12", [210, 194, 160, 180])
  tab = open_with(islet)
  choose(tab, "Edit the markers")
  tab
}

test "mending a line's name keeps its readings, and Undo brings the old name back" {
  tab = edit_four_lines()
  before = tab.texts(css("main"))[0]
  tab.type(markers, tab.value(markers).replace("T3, 100", "Tee 3, 100"))
  expect tab.texts(css("form .warning")) == []
  expect tab.texts(css("form .renamed")) == ["Saving renames T3 to Tee 3."]
  tab.click("Save")
  expect tab.is_visible("Open line Tee 3") and not tab.is_visible("Open line T3")
  expect tab.texts(css("main"))[0].replace("Tee 3", "T3") == before
  tab.click("Undo")
  expect tab.texts(css("main")) == [before]
}

test "renumbering the lines warns that their readings would move" {
  tab = edit_four_lines()
  tab.type(markers, "T1, 50\nT2, 50\nT3, 100\nT4, 100\nT5, 100")
  expect tab.texts(css("form .warning"))
    == ["Saving moves the readings of T2, T3, T4 along the shore."]
  expect tab.texts(css("form .renamed")) == []
}

test "the form says just what saving does to each line's readings" {
  set_time_limit(120s)
  before = lettered_islet()
  tab = open_with(before)
  for row in 0..4 {
    for change in RowEdit.all[1..] {
      var edits = [RowEdit.keep; 4]
      edits[row] = change
      rows = rows_after(edits).join("\n")
      _ = field_book.read_lines(rows) catch _ { continue }

      choose(tab, "Edit the markers")
      tab.type(markers, rows)
      said = tab.texts(css("form .renamed, form .warning"))
      tab.click("Save")
      seen = effects_seen(before, stored_islet(tab))
      tab.click("Undo")

      var expected = List<Text>()
      if change == :rename or not seen.renamed.is_empty() {
        expected.push(
          "Saving renames {before.lines[row].name} to {rows_after(edits)[row].cut(',').0}."
        )
      }

      if not seen.dropped.is_empty() {
        expected.push("Saving removes all the readings of {seen.dropped.join(", ")}.")
      }

      if not seen.moved.is_empty() {
        expected.push("Saving moves the readings of {seen.moved.join(", ")} along the shore.")
      }

      expect said == expected
    }
  }
}

test "a renamed line keeps its resets" {
  tab = open_with(reset_islet())
  choose(tab, "Edit the markers")
  tab.type(markers, tab.value(markers).replace("B,", "Bee,"))
  expect tab.texts(css("form .warning")) == []
  tab.click("Save")
  expect tab.is_visible("Open line Bee")
  expect whole_shore(tab) == "−1,100 m³, give or take 330, Lasting retreat"
}

test "removing a line warns that its resets go too" {
  tab = open_with(untied_islet())
  choose(tab, "Edit the markers")
  tab.type(markers, tab.value(markers).replace("B, 100\n", ""))
  expect tab.texts(css("form .warning"))[..2]
    == ["Saving removes all the readings of B.", "Saving removes all the resets of B."]
  tab.click("Save")
  expect stored_islet(tab).resets.size == 0
}

test "adding a line takes the sectors beside it out of comparisons with earlier surveys" {
  tab = open_with(usual_islet())
  choose(tab, "Edit the markers")
  tab.type(markers, "A, 50\nA2, 50\nB, 50\nB2, 50\nC, 100")
  expect tab.texts(css("form .warning, form .renamed")) == []
  tab.click("Save")
  expect whole_shore(tab) == "0 m³, give or take 120, Too little measured"
  expect tab.is_visible("This leaves out 200 m that couldn’t be compared.")
  expect tab.texts(css(".totals .edges")) == [
    "At the 2 m tide mark, A2 and B2 have no figure. Of the 3 lines with a figure, the edge at B went farthest back: 4.0 m inland.",
  ]
}

test "a new islet's form keeps its typing if the old islet is kept, and asks before it closes" {
  tab = open_with(usual_islet())
  choose(tab, "Start a new islet")
  typing = ["Ours", "N, 10\nE, 20\nW, 30"]
  tab.type("Islet’s name", typing[0])
  tab.type(markers, typing[1])
  tab.click("Save")
  tab.click("Keep it")
  expect tab.value("Islet’s name") == typing[0] and tab.value(markers) == typing[1]
  expect stored_islet(tab) == usual_islet()
  tab.click("Cancel")
  expect tab.is_visible("Discard these markers?")
}
