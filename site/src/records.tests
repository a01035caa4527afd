import json
import test_tabs { BrowserTab, becomes_true, css, open_blank_tab, open_tab, wait }
import time { Date }
import ./page_helpers {
  add_year, choose, download_from, drop, is_unsaved, open_with, small_islet, stored_islet,
  years_shown,
}
import ./rules/helpers { islet_of, sloping_islet, untied, usual_islet }
import ./words

with test_tabs

type Edit = readings | markers | added_file | opened_file | sample_islet

fn make(tab: BrowserTab, change: Edit) {
  match change {
    :readings => {
      tab.click("Enter readings")
      tab.type("Distance and height, in meters", "0 1\n5 1")
      tab.click("Save")
    }
    :markers => {
      choose(tab, "Edit the markers")
      tab.type("Islet’s name", "A longer name")
      tab.click("Save")
    }
    :added_file =>
      drop(tab, "More.csv", "line,date,distance_m,height_m\nA,2024-05-01,0,1\nA,2024-05-01,5,1\n")
    :opened_file => {
      drop(tab, "More.csv", "line,to_next_m\nA,10\nB,10\nC,10\n")
      tab.click("Replace")
    }
    :sample_islet => {
      choose(tab, "Show the sample islet")
      tab.click("Replace")
    }
  }
}

test "a change outlasts a reload, or else the page says so and the browser asks first" {
  set_time_limit(120s)
  (change, is_full) = (each(Edit.all), each(false, true))
  tab = open_with(small_islet())
  tab.set_storage_full(is_full)
  make(tab, change)
  if is_full { tab.click("Dismiss") }
  shown = tab.texts(css(".about"))
  is_warned = is_unsaved(tab)

  tab.reload()
  is_lost = tab.texts(css(".about")) != shown
  expect is_lost == is_full and is_warned == is_lost
  expect tab.browser_messages() == if is_lost { ["Leave site?"] } else { [] }
}

test "the warning goes once a later save has kept the changes" {
  tab = open_with(small_islet())
  tab.set_storage_full(true)
  make(tab, :readings)
  tab.click("Dismiss")
  tab.set_storage_full(false)
  make(tab, :markers)
  expect not is_unsaved(tab)
  tab.reload()
  expect tab.browser_messages() == []
  expect tab.is_visible("A longer name: 800 m round, 6 lines, 6 surveys")
}

// Opens the form that has this field, on what's already recorded.
fn open_form(tab: BrowserTab, field: Str) {
  if field == "Distance and height, in meters" {
    tab.click("Open line B")
    tab.click("Edit 1 Aug 2025")
  } else {
    choose(tab, "Edit the markers")
  }
}

test "a form warns just when saving it would undo what another tab has saved" {
  set_time_limit(120s)
  edits = [
    ("Distance and height, in meters", "-0.4", "-0.5"),
    ("Islet’s name", "Test", "Our"),
    ("Markers, clockwise", "C, 200", "C, 300"),
  ]
  ((own_field, _, _), (field, was, now)) = (each(edits[..2]), each(edits))
  (first, second) = (open_with(small_islet()), open_tab("/"))
  open_form(first, own_field)
  open_form(second, field)
  second.type(field, second.value(field).replace(was, now))
  second.click("Save")

  (theirs, is_warned) = (second.stored(:local, "islet"), first.count(css("form .warning")) > 0)
  first.click("Save")
  expect is_warned == (first.stored(:local, "islet") != theirs)
}

type WayIn = typed | added_file | opened_file | reset_file

fn bring_in(tab: BrowserTab, way: WayIn, date: Date) {
  rows = "line,to_next_m,date,distance_m,height_m\nA,,{date},0,1\nA,,{date},5,1\n"
  match way {
    :typed => {
      tab.click("Enter readings")
      tab.type("Date", "{date}")
      tab.type("Distance and height, in meters", "0 1\n5 1")
      tab.click("Save")
    }
    :added_file => drop(tab, "More.csv", rows)
    :opened_file => drop(tab, "More.csv", rows + "A,10,,,\nB,10,,,\nC,10,,,\n")
    :reset_file => drop(tab, "More.csv", "line,date,inland_m,higher_m\nA,{date},1,0\n")
  }
}

test "however dates come in, they're asked about just if they're after the person's today" {
  set_time_limit(120s)
  way = each(WayIn.all)
  (zone, ahead) = each(("Pacific/Funafuti", 12h), ("Pacific/Honolulu", -10h))
  tab = open_blank_tab()
  tab.set_time_zone(zone)
  tab.visit("/")
  tab.store(:local, "islet", json.encode(islet_of([10, 10, 10])))

  // The page stays open past midnight, to an hour when the date isn't that of Greenwich.
  opened_on = time.date(Clock.now() + ahead)
  while [opened_on, time.date(Clock.now())].has(time.date(Clock.now() + ahead)) { wait(1h) }
  today = time.date(Clock.now() + ahead)

  for days in [-1, 0, 1, 400] {
    date = Date.from_day_number(today.day_number() + days)
    bring_in(tab, way, date)
    expect tab.is_visible("Is {words.date(date)} the right date?") == (days > 0)
    if days > 0 {
      expect tab.is_disabled("Undo")
      tab.click("Yes, use it")
    }

    if way == :opened_file { tab.click("Replace") }
    expect (tab.stored(:local, "islet") else "").contains("{date}")
    tab.click("Undo")
  }
}

fn open_sloping() -> BrowserTab {
  open_with(sloping_islet([[3000, 3000, 3000], [3000, 3000, 3000]]))
}

// Sixty surveys, of 1,000 readings on each line.
fn oversized_file() -> Text {
  var text = "line,date,distance_m,height_m\n"
  for year in 1950..2010 {
    for line in ["A", "B", "C"] {
      for step in 0..1000 {
        text += "{line},{year}-02-12,{100 + step / 10}.{step % 10},-1.234\n"
      }
    }
  }

  text
}

test "Undo of a change that the browser refused keeps what another tab has saved since" {
  set_time_limit(120s)
  (first, second) = (open_sloping(), open_tab("/"))
  is_full = each(true, false)
  if is_full {
    first.set_storage_full(true)
    add_year(first, 2019)
    first.set_storage_full(false)
  } else {
    drop(first, "More.csv", oversized_file())
  }

  expect becomes_true(60s, () => is_unsaved(first))
  add_year(second, 2022)
  if first.is_enabled("Undo") { first.click("Undo") }
  for tab in [first, second] {
    tab.reload()
    expect years_shown(tab) == ["2020", "2021", "2022"]
  }
}

test "in one tab alone, Undo takes a refused change back out, and asks nothing" {
  tab = open_sloping()
  tab.set_storage_full(true)
  add_year(tab, 2019)
  expect years_shown(tab) == ["2019", "2020", "2021"] and is_unsaved(tab)
  tab.set_storage_full(each(true, false))
  tab.click("Undo")
  expect years_shown(tab) == ["2020", "2021"] and tab.count(css("dialog")) == 0
  tab.click("Redo")
  expect years_shown(tab) == ["2019", "2020", "2021"]
}

test "refused changes are undone one by one, and the tab then shows the other tab's work" {
  (first, second) = (open_sloping(), open_tab("/"))
  add_year(first, 2017)
  first.set_storage_full(true)
  for year in [2018, 2019] { add_year(first, year) }
  first.set_storage_full(false)
  add_year(second, 2022)

  first.click("Undo")
  expect years_shown(first) == ["2017", "2018", "2020", "2021"] and is_unsaved(first)
  first.click("Undo")
  expect years_shown(first) == ["2017", "2020", "2021", "2022"] and not is_unsaved(first)
  expect first.is_disabled("Undo") and first.is_disabled("Redo")
  expect years_shown(second) == years_shown(first)
}

test "a refused change that's taken out by hand can't be undone over another tab's work" {
  (first, second) = (open_sloping(), open_tab("/"))
  first.set_storage_full(true)
  add_year(first, 2019)
  first.set_storage_full(false)
  add_year(second, 2022)

  first.click("Open line A")
  first.click("Edit 12 Feb 2019")
  first.click("Remove the survey")
  first.click("Close")
  expect first.is_disabled("Undo")
  for tab in [first, second] { expect years_shown(tab) == ["2020", "2021", "2022"] }
}

test "Undo back to the sample keeps the first islet that another tab saved" {
  (first, second) = (open_tab("/"), open_tab("/"))
  first.set_storage_full(true)
  drop(first, "More.csv", "line,to_next_m\nA,10\nB,10\nC,10\n")
  first.set_storage_full(false)
  drop(second, "More.csv", "line,to_next_m\nA,20\nB,20\nC,20\n")
  first.click("Undo")
  expect first.is_visible("Made-up data")
  first.reload()
  expect first.is_visible("More: 60 m round, 3 lines, 0 surveys")
}

test "Undo or Redo in a tab that missed another's save only brings it up to date" {
  button = each("Undo", "Redo")
  tab = open_sloping()
  add_year(tab, 2019)
  if button == "Redo" { tab.click("Undo") }
  theirs = json.encode(sloping_islet(List.filled(3, [3000, 3000, 3000])))
  tab.store(:local, "islet", theirs, is_heard: false)
  tab.click(button)
  expect tab.stored(:local, "islet") == theirs and years_shown(tab) == ["2020", "2021", "2022"]
  expect tab.is_disabled("Undo") and tab.is_disabled("Redo")
}

test "Undo goes back just 30 steps" {
  set_time_limit(120s)
  tab = open_with(usual_islet())
  for year in 1980..=2010 { add_year(tab, year) }
  expect years_shown(tab).size == 33
  for _ in 0..30 { tab.click("Undo") }
  expect tab.is_disabled("Undo") and years_shown(tab) == ["1980", "2020", "2021"]
}

test "a tab that holds a refused change stores no more once another has saved, but can download" {
  set_time_limit(120s)
  (first, second) = (open_with(usual_islet()), open_tab("/"))
  first.set_storage_full(true)
  add_year(first, 2019)
  first.set_storage_full(false)
  add_year(second, 2022)
  choose(first, "Edit the markers")
  first.type("Islet’s name", "Ours")
  first.click("Save")
  expect years_shown(first) == ["2019", "2020", "2021"] and is_unsaved(first)

  file = download_from(first)
  expect file.name == "Ours.csv" and file.body.contains("2019-") and not file.body.contains("2022-")
  first.reload()
  expect first.browser_messages() == ["Leave site?"]
  expect first.is_visible("Test islet: 300 m round, 3 lines, 3 surveys")
  expect years_shown(first) == ["2020", "2021", "2022"]
}

// A frozen tab misses a save, so `unheard_save` is one that neither tab is told of.
type TabStep = save | refused_save | undo | redo | unheard_save

test "however two tabs save, undo and redo, neither changes what the other has saved" (
  steps: [(Bool, TabStep); 12],
) {
  set_time_limit(120s)
  first = open_blank_tab()
  first.store(:local, "islet", json.encode(islet_of([10, 10, 10])))
  first.visit("/")
  second = open_tab("/")

  // The first tab saves resets of A, and the second of B. Those of C are unheard.
  for i, (is_first, step) in steps {
    (tab, own, other) = if is_first { (first, "A", "B") } else { (second, "B", "A") }
    var expected = stored_islet(tab)
    match step {
      :save | :refused_save => {
        tab.set_storage_full(step == :refused_save)
        rows = "line,date,inland_m,higher_m\n{own},{2000 + i}-01-01,1,0\n"
        tab.add_file("Reset.csv", "text/csv", rows.bytes)
        tab.type("Open CSV", "Reset.csv")
        tab.set_storage_full(false)
      }
      :undo => if tab.is_enabled("Undo") { tab.click("Undo") }
      :redo => if tab.is_enabled("Redo") { tab.click("Redo") }
      :unheard_save => {
        expect expected.set_reset("C", untied("{2000 + i}-01-01"))
        tab.store(:local, "islet", json.encode(expected), is_heard: false)
      }
    }

    found = stored_islet(tab)
    expect [other, "C"].all(line => found.resets_of(line) == expected.resets_of(line))
  }
}
