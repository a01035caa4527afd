import test_tabs { BrowserTab, css, open_tab, role, wait }
import ../page_helpers { choose, net, open_with, small_islet, stored_islet, whole_shore }
import ../rules/helpers { retreating_islet, tied, untied_islet, usual_islet, with_b_reset }

with test_tabs

const field = "Distance and height, in meters"

fn begin(tab: BrowserTab, date: Str, line: Str) {
  tab.click("Enter readings")
  tab.type("Date", date)
  tab.type("Line", line)
}

test "a new survey is entered line by line, totaled, and kept after a reload" {
  tab = open_with(small_islet())
  begin(tab, "2026-02-01", "C")
  tab.type(field, "0 -0.1\n10 -0.1")
  tab.click("Save and next line")
  expect tab.value("Line") == "D" and tab.value(field) == ""
  tab.type(field, "10, -0.5\n0, -0.5")
  tab.click("Save")
  tab.reload()
  expect tab.is_visible("Test islet: 800 m round, 6 lines, 6 surveys")
  expect tab.is_visible("C to D") and net(tab) == ["−600 m³"]
}

test "a correction made from the cross section changes the totals, and can be undone" {
  tab = open_with(small_islet())
  tab.click("Open line D")
  tab.click("Edit 1 Aug 2025")
  expect tab.value(field) == "0 -0.3\n10 -0.3"
  tab.type(field, "0 -0.4\n10 -0.4")
  tab.click("Save")
  tab.click("Close")
  expect net(tab) == ["−600 m³"]
  tab.click("Undo")
  expect net(tab) == ["−450 m³"] and tab.is_disabled("Undo")
  tab.click("Redo")
  expect net(tab) == ["−600 m³"]
}

test "a form with a mistake says what it is, and saves nothing" {
  tab = open_with(small_islet())
  begin(tab, "2026-02-01", "C")
  tab.type(field, "0 2\n5 190")
  tab.click("Save and next line")
  expect tab.texts(css("form .alert")) == ["Row 2: “190” isn’t a height from −20 to 20 m."]
  tab.type(field, "0 2\n15 1")
  tab.click("Save")
  expect tab.is_visible("Give at least two readings that are no more than 10 m apart.")
  tab.type("Date", "")
  tab.click("Save")
  expect tab.is_visible("Give the survey’s date.") and tab.value("Line") == "C"
  expect tab.is_visible("Test islet: 800 m round, 6 lines, 5 surveys")
}

test "typing outlasts a change of line, and isn't thrown away without asking" {
  tab = open_with(small_islet())
  begin(tab, "2025-08-01", "B")
  expect tab.value(field) == "0 -0.4\n10 -0.4"
  tab.type(field, "0 1\n5 1")
  tab.type("Line", "C")
  expect tab.is_visible("Saving replaces the 2 readings that C has for this date.")
  tab.press("escape")
  tab.click("Keep typing")
  expect tab.value(field) == "0 1\n5 1"
  tab.click("Cancel")
  expect tab.is_visible("Discard these readings?")
  tab.click("Discard")
  expect tab.count(role(:dialog)) == 0 and tab.is_disabled("Undo")
}

test "removing a chosen survey falls back to the latest" {
  tab = open_with(small_islet())
  tab.click("To 1 Aug 2025")
  begin(tab, "2025-08-01", "D")
  tab.click("Remove these readings")
  expect tab.value(field) == "" and net(tab) == []
  tab.click("Remove the survey")
  expect tab.texts(css(".chosen .date")) == ["1 Feb 2024", "1 Feb 2025"] and net(tab) == ["−300 m³"]
}

test "two tabs add to the same record, and neither can undo the other's work" {
  (first, second) = (open_with(small_islet()), open_tab("/"))
  begin(first, "2026-02-01", "A")
  begin(second, "2026-08-01", "A")
  for tab in [first, second] { tab.type(field, "0 1\n5 1") }
  for tab in [first, second] { tab.click("Save") }
  expect first.is_visible("Test islet: 800 m round, 6 lines, 7 surveys")
  expect first.is_disabled("Undo") and second.is_enabled("Undo")
}

test "a form that was left open warns before it replaces another tab's correction" {
  (first, second) = (open_with(small_islet()), open_tab("/"))
  for tab in [first, second] { begin(tab, "2025-08-01", "B") }
  expect first.texts(css("form .warning")) == []
  second.type(field, "0 1\n5 1\n9 1")
  second.click("Save")
  expect first.texts(css("form .warning"))
    == ["Saving replaces the 3 readings that B has for this date."]
}

test "the page doesn't say that readings were saved when the browser refused them" {
  tab = open_with(small_islet())
  begin(tab, "2026-02-01", "A")
  tab.type(field, "0 1\n5 1")
  tab.click("Save and next line")
  expect tab.is_visible("Saved A for 1 Feb 2026.")
  tab.set_storage_full(true)
  tab.type(field, "0 1\n5 1")
  tab.click("Save")
  expect not tab.is_visible("Saved B for 1 Feb 2026.")
}

test "the browser asks before a reload loses readings that it refused to save" {
  tab = open_with(small_islet())
  tab.set_storage_full(true)
  begin(tab, "2026-02-01", "A")
  tab.type(field, "0 1\n5 1")
  tab.click("Save")
  tab.click("Dismiss")
  expect tab.is_visible("Test islet: 800 m round, 6 lines, 6 surveys")
  tab.reload()
  expect tab.browser_messages() == ["Leave site?"]
}

test "the preview draws what's typed over the survey before it" {
  tab = open_with(small_islet())
  begin(tab, "2025-02-01", "B")
  tab.type(field, "0 0.8\n10 0.3\n12")
  expect tab.is_visible("The dashed line is from 15 Nov 2024.")

  // The plot runs from -0.2 m at y = 300 to 0.8 m at y = 12.
  expect tab.attribute(css(".preview .dashed .surface"), "d") == "M64,300 736,300"
  expect tab.attribute(css(".preview g:not(.dashed) .surface"), "d") == "M64,12 736,156"
}

test "the browser asks before a reload while there's typing, and not once it's saved" {
  tab = open_with(small_islet())
  begin(tab, "2026-02-01", "A")
  tab.type(field, "0 1\n5 1")
  tab.click("Save and next line")
  tab.reload()
  expect tab.browser_messages() == []

  begin(tab, "2026-02-01", "B")
  tab.type(field, "0 1\n5 1")
  tab.reload()
  expect tab.browser_messages() == ["Leave site?"]
}

test "readings for a date that hasn't come are asked about, and declining keeps the typing" {
  tab = open_with(small_islet())
  stored = tab.stored(:local, "islet")
  begin(tab, "2062-02-12", "A")
  tab.type(field, "0 1\n5 1")
  for button in ["Save", "Save and next line"] {
    tab.click(button)
    expect tab.is_visible("Is 12 Feb 2062 the right date?")
    tab.click("No, go back")
    expect tab.stored(:local, "islet") == stored and tab.is_disabled("Undo")
    expect ["Date", "Line", field].map(it => tab.value(it)) == ["2062-02-12", "A", "0 1\n5 1"]
  }

  tab.click("Save")
  tab.click("Yes, use it")
  expect tab.is_visible("Saved A for 12 Feb 2062.")
  expect tab.is_visible("Test islet: 800 m round, 6 lines, 6 surveys")
}

test "readings aren't saved to a line that another tab renamed while their date was asked about" {
  (first, second) = (open_with(small_islet()), open_tab("/"))
  begin(first, "2062-02-12", "A")
  first.type(field, "0 1\n5 1")
  first.click("Save")
  choose(second, "Edit the markers")
  second.type("Markers, clockwise", second.value("Markers, clockwise").replace("A,", "Apex,"))
  second.click("Save")
  first.click("Yes, use it")
  expect first.is_visible("Choose a line.") and first.value(field) == "0 1\n5 1"
  expect first.is_visible("Test islet: 800 m round, 6 lines, 5 surveys")
}

test "the form keeps readings as typed, and previews them from their own marker" {
  tab = open_with(with_b_reset(retreating_islet(), [tied("2021-01-01", 1000, -400)]))
  begin(tab, "2021-02-12", "B")
  expect tab.value(field).starts_with("0 3.4\n")
  expect tab.texts(css(".marker-note")) == [
    "B’s marker was set on 1 Jan 2021. Type the readings as they were taken from it. The page makes them 0.4 m lower, as the preview shows.",
  ]

  // Someone who put these heights on the datum too would have them corrected twice.
  expect not tab.has_text(css(".preview"), "above the datum")

  // Both begin at the top of the plot, which has 50 m across from x = 64 to 736.
  expect (tab.attribute(css(".preview .dashed .surface"), "d") else "").starts_with("M198.4,12 ")
  expect (tab.attribute(css(".preview g:not(.dashed) .surface"), "d") else "").starts_with(
    "M64,12 "
  )

  tab.type("Date", "2020-12-31")
  expect tab.count(css(".marker-note")) == 0 and tab.has_text(css(".preview"), "above the datum")
}

test "the preview shows only a survey that's tied to the form's marker" {
  tab = open_with(untied_islet())
  begin(tab, "2021-02-12", "B")
  expect tab.is_visible("The dashed line is from 12 Feb 2022.")
  tab.type("Date", "2020-02-12")
  expect tab.count(css(".preview .dashed circle")) == 0
    and not tab.has_text(css(".preview"), "dashed line")
}

test "a reset outlasts its survey, and the limits on readings apply as they're typed" {
  tab = open_with(with_b_reset(retreating_islet(), [
    tied("2021-01-01", 1000, 0), tied("2022-01-01", 10_000, 5000),
  ]))
  begin(tab, "2021-02-12", "A")
  tab.click("Remove the survey")
  begin(tab, "2021-02-12", "A")
  for line in retreating_islet().lines {
    tab.type(field, field_book.write_profile(retreating_islet().surveys[1].profile(line.name)))
    tab.click("Save and next line")
  }

  tab.click("Cancel")
  wait(3s)
  expect whole_shore(tab) == "−1,100 m³, give or take 330, Lasting retreat"

  begin(tab, "2022-02-12", "B")
  tab.type(field, "−100 20\n−95 20")
  tab.click("Save")
  tab.reload()
  begin(tab, "2022-02-12", "B")
  expect tab.value(field) == "-100 20\n-95 20"
}

test "a year before 1900 is refused, and the message stays while the date is mended" {
  tab = open_with(usual_islet())
  begin(tab, "1899-12-31", "A")
  tab.type(field, "0 3\n10 2")
  tab.click("Save")
  expect tab.texts(css("form .alert")) == ["Check the year of the survey."]
  expect tab.value(field) == "0 3\n10 2" and stored_islet(tab) == usual_islet()
  tab.type("Date", "1900-01-01")
  expect tab.texts(css("form .alert")) == ["Check the year of the survey."]
  tab.click("Save")
  expect stored_islet(tab).surveys.map(it => "{it.date}")
    == ["1900-01-01", "2020-02-12", "2021-02-12"]
}
