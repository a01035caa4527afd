import test_tabs { BrowserTab, css, open_tab }
import ../page_helpers { choose, fates, open_with, stored_islet, whole_shore }
import ../rules/helpers {
  day, reset_islet, retreating_islet, tied, untied, untied_islet, with_b_reset,
}

with test_tabs

const untied_box = "Untied: the old marker went before we could measure from it"

fn begin(tab: BrowserTab, date: Str, inland: Str = "10", higher: Str = "0") {
  choose(tab, "Marker resets")
  tab.type("Line", "B")
  fill(tab, date, inland, higher)
}

fn fill(tab: BrowserTab, date: Str, inland: Str, higher: Str) {
  tab.type("Date", date)
  tab.type("Inland, m", inland)
  tab.type("Higher, m", higher)
}

fn in_form(label: Str) -> Text { css("form [aria-label='{label}']") }

test "a reset turns a false gain into the retreat that it was, and is one Undo" {
  tab = open_with(retreating_islet())
  expect whole_shore(tab) == "+800 m³, give or take 360, Year-on-year gain"
  begin(tab, "2021-01-01")
  expect tab.texts(css(".applies")) == ["This reset applies to 1 survey of line B."]
  tab.click("Save")
  expect whole_shore(tab) == "−1,100 m³, give or take 330, Lasting retreat"
  expect fates(tab) == ["0", "−1,100", "0", "0"]
  expect stored_islet(tab) == reset_islet()
  tab.click("Undo")
  expect whole_shore(tab) == "+800 m³, give or take 360, Year-on-year gain"
    and tab.is_disabled("Undo")
}

test "the form counts only the line's own surveys, from the reset's date on" {
  var islet = untied_islet()
  islet.erase(day("2021-02-12"), "B")
  tab = open_with(islet)
  begin(tab, "2020-02-12")
  for (date, count) in [
    ("2020-02-12", "2 surveys"), ("2020-02-13", "1 survey"), ("2022-02-13", "0 surveys"),
  ] {
    tab.type("Date", date)
    expect tab.texts(css(".applies")) == ["This reset applies to {count} of line B."]
  }
}

test "a reset is added, changed and removed from its line's cross section, a step at a time" {
  tab = open_with(retreating_islet())
  tab.click("Open line B")
  tab.click("Add a reset")
  tab.type("Date", "2020-06-01")
  tab.click(untied_box)
  tab.click("Save")
  first = stored_islet(tab)
  expect first == with_b_reset(retreating_islet(), [untied("2020-06-01")])

  tab.click("Change B’s reset of 1 Jun 2020")
  tab.click(untied_box)
  fill(tab, "2021-01-01", "10", "0")
  tab.click("Save")
  expect stored_islet(tab) == reset_islet()
    and tab.texts(css(".resets span")) == ["1 Jan 2021: 10 m inland, 0 m higher"]

  tab.click("Remove B’s reset of 1 Jan 2021")
  expect stored_islet(tab) == retreating_islet()
  tab.click("Close")
  for earlier in [reset_islet(), first, retreating_islet()] {
    tab.click("Undo")
    expect stored_islet(tab) == earlier
  }
}

test "a bad entry is refused with the reason, and nothing is saved" {
  tab = open_with(reset_islet())
  begin(tab, "2021-01-01")
  entries = [
    ("2021-01-01", "12", "0", "B already has a reset on that date."),
    ("", "1", "0", "Give the reset’s date."),
    ("1021-01-01", "1", "0", "Check the year of the reset."),
    (
      "2022-01-01",
      "1",
      "",
      "Give both numbers, even if one is 0, or else mark the reset as untied.",
    ),
    ("2062-01-01", "100.01", "0", "“100.01” isn’t a distance inland from −100 to 100 m."),
    ("2022-01-01", "1", "0,5", "“0,5” isn’t a change in height from −5 to 5 m."),
  ]
  for (date, inland, higher, reason) in entries {
    fill(tab, date, inland, higher)
    tab.click("Save")
    expect tab.texts(css("form .alert")) == [reason] and stored_islet(tab) == reset_islet()
  }
}

test "a line's 21st reset is refused, and its 20th can still be changed" {
  tab = open_with(
    with_b_reset(retreating_islet(), List.filled_by(20, i => untied("{2000 + i}-01-01")))
  )
  begin(tab, "2062-01-01")
  tab.click("Save")
  expect tab.texts(css("form .alert")) == ["B can’t have more than 20 resets."]
  tab.click("Change B’s reset of 1 Jan 2000")
  tab.click("Discard")
  tab.type("Date", "2021-01-01")
  tab.click("Save")
  resets = stored_islet(tab).resets_of("B")
  expect resets.size == 20
    and resets[0] == untied("2001-01-01")
    and resets[19] == untied("2021-01-01")
}

test "a reset for a date that hasn't come is asked about, and declining keeps the typing" {
  tab = open_with(retreating_islet())
  begin(tab, "2062-01-01")
  tab.click("Save")
  expect tab.is_visible("Is 1 Jan 2062 the right date?")
  tab.click("No, go back")
  expect stored_islet(tab) == retreating_islet() and tab.value("Inland, m") == "10"
  tab.click("Save")
  tab.click("Yes, use it")
  expect stored_islet(tab).resets_of("B") == [tied("2062-01-01", 1000, 0)]
}

test "nothing throws the form's typing away without asking" {
  tab = open_with(reset_islet())
  tab.click("Open line B")
  tab.click("Change B’s reset of 1 Jan 2021")
  tab.click("Cancel")
  tab.click("Change B’s reset of 1 Jan 2021")
  tab.type("Inland, m", "12")
  ways = [
    "escape",
    "Cancel",
    in_form("Change B’s reset of 1 Jan 2021"),
    in_form("Remove B’s reset of 1 Jan 2021"),
  ]
  for way in ways {
    if way == "escape" { tab.press(way) } else { tab.click(way) }
    expect tab.is_visible("Discard this reset?")
    tab.click("Keep typing")
    expect tab.value("Inland, m") == "12" and stored_islet(tab) == reset_islet()
  }

  tab.reload()
  expect tab.browser_messages() == ["Leave site?"]
}

test "a form warns before it replaces another tab's change to its reset" {
  (first, second) = (open_with(reset_islet()), open_tab("/"))
  for tab in [first, second] {
    tab.click("Open line B")
    tab.click("Change B’s reset of 1 Jan 2021")
  }

  expect first.texts(css("form .warning")) == []
  second.type("Inland, m", "12")
  second.click("Save")
  expect first.texts(css("form .warning"))
    == ["Saving replaces the changes that another tab has just made."]
}

test "a reset isn't saved over one that another tab added while its date was asked about" {
  (first, second) = (open_with(retreating_islet()), open_tab("/"))
  begin(first, "2062-01-01", inland: "1")
  begin(second, "2062-01-01", inland: "2")
  for tab in [first, second] { tab.click("Save") }
  for tab in [second, first] { tab.click("Yes, use it") }
  expect first.is_visible("B already has a reset on that date.")
  expect stored_islet(first).resets_of("B") == [tied("2062-01-01", 200, 0)]
}
