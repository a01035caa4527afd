import csv
import json
import test_tabs { BrowserTab, becomes_true, css, open_tab, wait }
import ../page_helpers { download_from, drop, net, open_with, small_islet, whole_shore }
import ../rules/helpers {
  day, islet_of, profile_of, reset_islet, retreating_islet, untied_islet, usual_islet,
}
import ../rules/profile { Profile, Reading, TypedDistance, TypedHeight }

with test_tabs

const header = "line,date,distance_m,height_m\n"

test "a downloaded islet opens in another browser with the same totals" {
  tab = open_with(small_islet())
  file = download_from(tab)

  other = open_tab("/", browser: "other")
  drop(other, file.name, file.body)
  expect other.is_visible("Test islet: 800 m round, 6 lines, 5 surveys")
  expect net(other) == ["−450 m³"]
}

test "the download of a large islet opens again" {
  set_time_limit(120s)

  // A file repeats the line's name on every row, and the browser's record doesn't.
  var islet = islet_of(List.filled(20, 50))
  profile = profile_of(List.filled_by(100, i => (i, 2000 - 11 * i)))
  for line in 0..20 {
    name = "Fogafale lagoon side by the old church steps {line}"
    islet.lines[line].name = name
    for year in 2005..2027 { islet.record(day("{year}-02-01"), name, profile) }
  }

  tab = open_with(islet)
  file = download_from(tab)
  expect file.body.size > 3_000_000

  other = open_tab("/", browser: "other")
  drop(other, file.name, file.body)
  expect becomes_true(
    60s,
    () => other.is_visible("Test islet: 1,000 m round, 20 lines, 22 surveys"),
  )
  expect other.stored(:local, "islet") == tab.stored(:local, "islet")
}

// The most characters that a browser stores for a site.
const browser_room = 5 * 1024 * 1024

test "an islet that fills the browser's storage makes a file that's small enough to open" (
  distance: TypedDistance,
  height: TypedHeight,
  letter: Char,
) {
  reading = Reading { distance, height }
  var islet = islet_of([10, 10, 10])
  name = each("{letter}".repeat(60), "𝄞".repeat(60), "\"".repeat(60), ";=".repeat(30))
  islet.lines[0].name = name
  without = sheet.write(islet).size
  islet.record(day("2024-02-01"), name, Profile { readings: [reading] })

  (in_file, in_storage) = (sheet.write(islet).size - without, json.encode(reading).size + 1)
  expect browser_room / in_storage * in_file <= largest_file
  expect browser_room / in_storage <= sheet.most_readings
}

test "a file of readings joins the islet, and asks before it replaces any" {
  tab = open_with(small_islet())
  drop(tab, "new.csv", header + "A,2024-05-01,0,1\nA,2024-05-01,5,1\n")
  expect tab.is_visible("Test islet: 800 m round, 6 lines, 6 surveys")

  fixes = header + "D,2025-08-01,0,-0.4\nD,2025-08-01,10,-0.4\n"
  drop(tab, "fixes.csv", fixes)
  expect tab.is_visible("Replace the readings of 1 line?")
  tab.click("Keep them")
  expect net(tab) == ["−450 m³"]
  drop(tab, "fixes.csv", fixes)
  tab.click("Replace")
  expect net(tab) == ["−600 m³"]
}

test "a file with a mistake changes nothing" {
  tab = open_with(small_islet())
  drop(tab, "bad.csv", header + "A,2026-02-01,0,1\nZ,2026-02-01,5,1\n")
  expect tab.is_visible("bad.csv wasn’t opened. There’s no line named Z.")
  drop(tab, "photo.csv", [0xff, 0xd8])
  expect tab.is_visible("photo.csv wasn’t opened. It isn’t UTF-8 text.")
  expect tab.is_visible("Test islet: 800 m round, 6 lines, 5 surveys") and tab.is_disabled("Undo")
}

test "a file with dates that haven't come is asked about, by the latest of them" {
  tab = open_with(small_islet())
  rows =
    ["2040-02-12", "2062-02-12", "2026-02-12", "2050-02-12"].map(it => "A,{it},0,1\nA,{it},5,1\n")
  drop(tab, "later.csv", header + rows.join(""))
  expect tab.is_visible("Is 12 Feb 2062 the right date?")
  tab.click("No, go back")
  expect tab.is_visible("Test islet: 800 m round, 6 lines, 5 surveys") and tab.is_disabled("Undo")
  drop(tab, "later.csv", header + rows.join(""))
  tab.click("Yes, use it")
  expect tab.is_visible("Test islet: 800 m round, 6 lines, 9 surveys")
}

const reset_header = "line,date,inland_m,higher_m\n"

test "a file of resets joins the islet, and asks only before it replaces a different one" {
  tab = open_with(retreating_islet())
  drop(tab, "reset.csv", reset_header + "B,2021-01-01,10,0\n")
  expect tab.is_visible("Added 1 reset.")
    and tab.is_visible("Test islet: 300 m round, 3 lines, 2 surveys")
  expect whole_shore(tab) == "−1,100 m³, give or take 330, Lasting retreat"

  stored = tab.stored(:local, "islet")
  drop(tab, "reset.csv", reset_header + "B,2021-01-01,10,0\n")
  expect tab.is_visible("This file’s resets are already recorded.")
  drop(tab, "other.csv", reset_header + "B,2021-01-01,12,0\n")
  expect tab.is_visible("Replace 1 reset?")
  tab.click("Keep them")
  expect tab.stored(:local, "islet") == stored

  drop(tab, "other.csv", reset_header + "B,2021-01-01,12,0\n")
  tab.click("Replace")
  expect net(tab) == ["−1,360 m³"]
  tab.click("Undo")
  tab.click("Undo")
  expect whole_shore(tab) == "+800 m³, give or take 360, Year-on-year gain"
    and tab.is_disabled("Undo")
}

test "one question covers the readings and the resets that a file would replace" {
  tab = open_with(untied_islet())
  rows = "line,date,distance_m,height_m,inland_m,higher_m\nB,2021-01-01,,,40,0\nA,2021-02-12,0,3,,\nA,2021-02-12,10,2.5,,\n"
  drop(tab, "both.csv", rows)
  expect tab.is_visible("Replace the readings of 1 line and 1 reset?")
  tab.click("Replace")
  expect tab.is_visible("Added readings to 1 survey, and 1 reset.")
}

test "a file with a bad reset changes nothing" {
  tab = open_with(retreating_islet())
  stored = tab.stored(:local, "islet")
  rows = [
    "B,2021-01-01,10,unknown", "B,2021-01-01,10,", "B,2021-01-01,100.01,0", "Z,2021-01-01,10,0",
  ]
  for i, row in rows {
    drop(tab, "bad{i}.csv", reset_header + "A,2021-01-01,1,0\n" + row)
    expect tab.has_text(css(".toasts"), "bad{i}.csv wasn’t opened.")
    expect tab.stored(:local, "islet") == stored and tab.is_disabled("Undo")
    tab.click("Dismiss")
  }
}

test "a download has the resets and the readings as typed, and opens to the same figures" {
  (islet, rows) = each(
    (reset_islet(), ["B,,,2021-01-01,,,10,0", "B,,,2021-02-12,0,3.4,,"]),
    (untied_islet(), ["B,,,2021-01-01,,,unknown,unknown", "B,,,2021-02-12,0,5,,"]),
  )
  tab = open_with(islet)
  file = download_from(tab)
  text = file.body.utf8_lossy()
  expect text.lines()[0].ends_with("height_m,inland_m,higher_m")
    and rows.all(row => text.lines().has(row))

  other = open_tab("/", browser: "other")
  drop(other, file.name, file.body)
  expect whole_shore(other) == whole_shore(tab)
  expect other.stored(:local, "islet") == tab.stored(:local, "islet")
}

// Lines A to D are 100, 200, 300 and 400 m from the next, which each of their readings repeats.
// They're surveyed each 12 February from 2019, and B drops 50 cm in 2021. These are missed.
fn readings_with_spacings(missed: [(Int, Str)]) -> Text {
  var rows = ""
  for year in 2019..=2021 {
    for i, line in ["A", "B", "C", "D"] {
      if missed.any(it => it.0 == year and it.1 == line) { continue }
      start = if year == 2021 and line == "B" { 2.5 } else { 3.0 }
      for step in 0..5 {
        rows += "{line},{100 * (i + 1)},{year}-02-12,{10 * step},{start - 0.5 * F64(step)}\n"
      }
    }
  }

  rows
}

const spacing_header = "line,to_next_m,date,distance_m,height_m\n"
const marker_rows = "A,100,,,\nB,200,,,\nC,300,,,\nD,400,,,\n"

test "a first survey that missed a line doesn't put the markers out of order" {
  (above, below) = each(("", ""), (marker_rows, ""), ("", marker_rows))
  tab = open_tab("/")
  drop(tab, "Mine.csv", spacing_header + above + readings_with_spacings([(2019, "B")]) + below)
  tab.click("From 12 Feb 2020")
  expect whole_shore(tab).starts_with("−3,000 m³, give or take 1,200,")
  expect tab.texts(css(".marker")) == ["A", "B", "C", "D"]
}

test "a file that doesn't give the markers' order is refused, until it has a row for each" {
  tab = open_with(small_islet())
  stored = tab.stored(:local, "islet")
  readings = readings_with_spacings([(2019, "B"), (2020, "C"), (2021, "D")])
  drop(tab, "Mine.csv", spacing_header + readings)
  expect tab.is_visible(
    "Mine.csv wasn’t opened. No survey has every line, so the markers’ order isn’t known. Add a row for each marker, in clockwise order, with its line and to_next_m and no date."
  )
  expect tab.stored(:local, "islet") == stored and tab.is_disabled("Undo")

  drop(tab, "Mine.csv", spacing_header + marker_rows + readings)
  tab.click("Replace")
  tab.click("From 12 Feb 2020")
  expect whole_shore(tab).starts_with("−1,000 m³, give or take 120,")
  expect tab.is_visible("This leaves out 900 m that couldn’t be compared.")
}

const columns_read =
  "The page reads line, to_next_m, bearing, date, distance_m, height_m, inland_m and higher_m."

fn usual_file() -> Text { sheet.write(usual_islet()) }

fn with_column(text: Str, heading: Str, cell: Str) -> Text {
  rows = text.lines()
  "{rows[0]},{heading}\n" + rows[1..].map(it => "{it},{cell}\n").join("")
}

test "a file whose readings are under other names says so, until that's dismissed" {
  tab = open_tab("/")
  drop(tab, "Mine.csv", usual_file().replace("date,distance_m,height_m", "day,distance,height"))
  expect tab.is_visible("Mine: 300 m round, 3 lines, 0 surveys")
  message =
    "Mine.csv was opened. 3 columns were ignored: “day”, “distance” and “height”. {columns_read}"
  wait(10m)
  expect tab.is_visible(message)
  tab.click("Dismiss")
  expect not tab.is_visible(message)
}

test "a file that's refused for its rows names the columns that were ignored" {
  (text, said) = each(
    (
      "line,date,distance,height\nA,2022-02-12,0,3\n",
      "Row 2: “” isn’t a distance from −100 to 500 m. 2 columns were ignored: “distance” and “height”.",
    ),
    (
      "line,date,inland,higher\nB,2021-01-01,10,0\n",
      "Row 2: “” isn’t a distance from −100 to 500 m. 2 columns were ignored: “inland” and “higher”.",
    ),
  )
  tab = open_with(retreating_islet())
  drop(tab, "Mine.csv", text)
  expect tab.is_visible("Mine.csv wasn’t opened. {said} {columns_read}") and tab.is_disabled("Undo")
}

test "a column of notes is named if it has any, and the file opens either way" {
  (text, is_named) = each(
    (with_column(usual_file(), "note", "windy"), true),
    (with_column(usual_file(), "note", ""), false),
    (usual_file(), false),
  )
  tab = open_tab("/")
  drop(tab, "Mine.csv", text)
  expect whole_shore(tab).starts_with("−800 m³, give or take 360,")
  expect tab.is_visible("Mine.csv was opened. One column was ignored: “note”. {columns_read}")
    == is_named
  expect tab.has_text(css("body"), "column") == is_named
}

test "a file that's declined isn't said to have been opened" {
  tab = open_with(retreating_islet())
  drop(tab, "Mine.csv", with_column(usual_file(), "note", "windy"))
  tab.click("Keep it")
  expect not tab.has_text(css("body"), "column")
}

// Opens a file, agrees to any question, and gives the messages that stay.
fn lasting_messages(tab: BrowserTab, text: Str) -> Text {
  drop(tab, "Mine.csv", text)
  if tab.is_visible("Replace") { tab.click("Replace") }

  // A passing message stays too, for as long as it's pointed at.
  tab.hover(css("h1"))
  wait(1m)
  said = tab.texts(css(".toasts")).join("")
  if not said.is_empty() { tab.click("Dismiss") }
  said
}

test "whichever column is misnamed, the page names it and no other" {
  set_time_limit(120s)
  var islet = reset_islet()
  islet.lines[0].bearing = 90
  tab = open_with(islet)
  rows = csv.rows(sheet.write(islet), ',')

  // With no column called line, the file's first row is refused, and none of the rest is read.
  for column in 1..rows[0].size {
    var misnamed = copy rows
    misnamed[0][column] = "My {rows[0][column]}"
    said = lasting_messages(tab, misnamed.map(it => it.join(",")).join("\n"))
    expect said.contains("One column was ignored: “{misnamed[0][column]}”. {columns_read}")
  }
}

test "whatever becomes of a file, a column is named just if some row has anything in it" {
  set_time_limit(120s)
  (heading, cell, name) = each((" Note", "x", "“Note”"), ("", "0", "column 9"), ("Note", " ", ""))
  files = [
    ("A,10,,,,,,\nB,10,,,,,,\nC,10,,,,,,", true),
    ("A,,,2022-02-12,0,3,,", true),
    ("A,,,2022-01-01,,,1,0", true),
    ("A,,,2022-01-01,,,1,0", true),
    ("A,,,12/2/22,0,3,,", false),
    ("Z,,,2022-02-12,0,3,,", false),
    ("A,,,2022-02-12,0,3,,\nA,,,2022-02-12,0,2,,", false),
    ("A,10,,2020-02-12,0,3,,\nB,10,,2021-02-12,0,3,,\nC,10,,2022-02-12,0,3,,", false),
    ("A,,,,,,,", false),
    ("A,10", false),
  ]

  tab = open_with(retreating_islet())
  for (rows, is_good) in files {
    // The column is empty but for a last row, which comes after any mistake.
    text = with_column("{usual_file().lines()[0]}\n{rows}", heading, "") + ",,,,,,,,{cell}\n"
    said = lasting_messages(tab, text)
    expect said.contains("wasn’t opened") != is_good
    expect said.contains(columns_read) == (name != "")
    expect name == "" or said.contains("One column was ignored: {name}. ")
  }
}

test "on a phone, the message can be dismissed however many columns it names" {
  headings = List.filled_by(120, i => "heading_{i}") + ["w".repeat(90)]
  tab = open_tab("/")
  tab.resize(390, 844)
  drop(tab, "Mine.csv", with_column(usual_file(), headings.join(","), headings.join(",")))
  wait(1s)
  (message, button) = (tab.bounding_box(css(".toast")), tab.bounding_box("Dismiss"))
  expect message.y >= 0.0 and message.overlaps(button)
  expect not tab.overflows_horizontally(css(".toast"))
}

test "a file may be separated by tabs, and have no name" {
  tab = open_tab("/")
  drop(tab, ".csv", with_column(usual_file(), "Note", "windy").replace(",", "\t"))
  expect tab.is_visible("Unnamed islet: 300 m round, 3 lines, 2 surveys")
  expect whole_shore(tab).starts_with("−800 m³, give or take 360,")
  expect tab.is_visible(".csv was opened. One column was ignored: “Note”. {columns_read}")
}

test "a file is refused if it gives a line two spacings, or two columns one name" {
  (text, said) = each(
    (
      "line,to_next_m,note\nA,100,\nB,100,\nC,100,\nA,120,windy\n",
      "Two lines are named A. One column was ignored: “note”. {columns_read}",
    ),
    (
      "line,to_next_m,note,note\nA,100,,\nB,100,,\nC,100,,\n",
      "It isn’t a CSV file: two columns have the same name, on line 1.",
    ),
  )
  tab = open_with(usual_islet())
  drop(tab, "Mine.csv", text)
  expect tab.is_visible("Mine.csv wasn’t opened. {said}") and tab.is_disabled("Undo")
}
