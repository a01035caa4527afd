import test_tabs { BrowserTab, becomes_true, css, open_blank_tab, open_tab }
import ./page_helpers { choose, drop, net, open_with, small_islet }

with test_tabs

test "the guide's example is a file that the page can open" {
  tab = open_tab("/")
  tab.click("How it works")
  example = tab.texts(css("pre"))[0].words().list().join("\n")
  tab.click("Close")
  drop(tab, "Example.csv", example)
  expect tab.is_visible("Example: 345 m round, 3 lines, 1 survey")
  tab.click("Open line North")
  expect tab.is_visible("1 Jun 2026: 10 m inland, 0.2 m higher")
}

const readme: Str = embed "../../README.md"

test "README.md's example gives the figures that it says" {
  example = (readme.cut_text("```csv\n").1 else "").cut_text("```").0
  tab = open_tab("/")
  tab.add_file("Example.csv", "text/csv", example.bytes)
  tab.type("Open CSV", "Example.csv")
  expect tab.texts(css(".totals h2")) == ["A to C"]
  tab.click("Whole shore")
  said = tab.texts(css(".net, .margin, .verdict h2"))
  expect said == ["−200 m³", "give or take 90", "Lasting retreat"]
  tab.click("Open line B")
  move = tab.texts(css("dialog .move"))
  expect move == ["The edge moved 2.0 m inland."]
  expect (said + move).all(it => readme.contains("**{it}**"))
}

test "the guide gives the page's rules" {
  tab = open_tab("/")
  tab.click("How it works")

  // These are in the guide's own order.
  rules = [
    "but under 20 m",
    "carried on from its own start",
    "A swing or a recovery needs a return",
    "may still be down",
    "drops below the tide mark",
    "with halves away from zero",
    "always name the lines that have no figure",
    "no figure unless both surveys have an edge",
    "taken off each distance",
    "the reset is untied",
    "A tap does just what a click does",
    "after today",
    "the first survey in the file that has every line",
    "names each ignored column",
    "keep what another tab has saved",
    "mend a name",
  ]
  expect rules.filter(it => not tab.has_text(css(".guide"), it)) == []
}

test "on a phone the page fits, and the strip starts zoomed in on the stretch" {
  tab = open_blank_tab()
  tab.resize(390, 800)
  tab.visit("/")
  expect not tab.overflows_horizontally(css("html"))
  expect tab.is_visible("Open line L9") and not tab.is_visible("Open line L1")
  tab.click("Zoom out")
  tab.click("Zoom out")
  expect tab.is_visible("Open line L1") and tab.is_disabled("Zoom out")
}

test "clicking and typing at random never breaks the page" {
  set_time_limit(120s)
  open_with(small_islet()).run_random_steps(120)
}

// Types in one of the forms' fields, on a new tab.
fn begin_typing(field: Str) -> BrowserTab {
  tab = open_with(small_islet())
  if field == "Distance and height, in meters" {
    tab.click("Enter readings")
    tab.type("Date", "2025-08-01")
  } else {
    choose(tab, "Edit the markers")
  }

  tab.type(field, "0 1")
  tab
}

test "no way out of a form throws its typing away without asking" {
  set_time_limit(120s)
  field = each("Distance and height, in meters", "Islet’s name", "Markers, clockwise")
  first = begin_typing(field)
  buttons = first.texts(css("form button")).filter(label => not label.starts_with("Save"))
  first.reload()
  expect first.browser_messages() == ["Leave site?"] and buttons.has("Cancel")

  for way in buttons + ["escape"] {
    tab = begin_typing(field)
    if way == "escape" { tab.press(way) } else { tab.click(way) }
    tab.click("Keep typing")
    expect tab.value(field) == "0 1" and tab.is_disabled("Undo")
    tab.close()
  }
}

test "a form's message goes at any change, but the readings form's only when its readings do" {
  tab = open_with(small_islet())
  for (form, field, entry) in [
    ("Start a new islet", "Islet’s name", "Ours"),
    ("Marker resets", "Line", "B"),
  ] {
    choose(tab, form)
    tab.click("Save")
    expect tab.count(css("form .alert")) == 1
    tab.type(field, entry)
    expect tab.count(css("form .alert")) == 0
    tab.click("Cancel")
    if form == "Start a new islet" { tab.click("Discard") }
  }

  tab.click("Enter readings")
  tab.type("Distance and height, in meters", "0")
  tab.click("Save")
  tab.type("Line", "B")
  expect tab.count(css("form .alert")) == 1
  tab.type("Distance and height, in meters", "0 1")
  expect tab.count(css("form .alert")) == 0
}

test "a damaged record is set aside, and the sample is shown" {
  tab = open_with(small_islet())
  tab.store(
    :local,
    "islet",
    (tab.stored(:local, "islet") else "").replace("2025-08-01", "2020-08-01"),
  )
  tab.reload()
  expect tab.is_visible("Made-up data")
  expect tab.is_visible(
    "The islet that was saved in this browser can’t be read, so this is the sample."
  )
}

// Ten years of quarterly surveys, on as many lines as an islet may have. Every line rises by a
// centimeter each quarter, over 28 m.
fn large_file() -> Text {
  var text = "line,to_next_m,date,distance_m,height_m\n"
  for line in 0..100 { text += "P{line},50,,,\n" }
  for quarter in 0..40 {
    date = "{2016 + quarter / 4}-{(2 + 3 * (quarter % 4)).zero_pad(2)}-10"
    for line in 0..100 {
      for step in 0..15 {
        text += "P{line},,{date},{2 * step},{F64(300 - 20 * step + quarter) / 100.0}\n"
      }
    }
  }

  text
}

test "a large record opens, and is totaled exactly" {
  set_time_limit(120s)
  tab = open_tab("/")
  drop(tab, "Large.csv", large_file())
  expect becomes_true(60s, () => tab.is_visible("Large: 5,000 m round, 100 lines, 40 surveys"))
  expect net(tab) == ["+54,600 m³"]
  tab.press_in("End of the stretch", "left")
  expect net(tab) == ["+54,054 m³"]

  // The beach falls 10 cm in each meter, so its 39 cm take the edge 3.9 m out.
  expect tab.texts(css(".edges")) == ["At the 2 m tide mark, no edge went inland."]
  tab.press_in("Open line P0", "enter")
  expect tab.texts(css("dialog .move")) == ["The edge moved 3.9 m seaward."]
}

test "a large record is totaled exactly with as many resets as it may have" {
  set_time_limit(120s)
  var resets = "line,date,inland_m,higher_m\n"
  for line in 0..100 {
    for half in 0..20 {
      resets += "P{line},{2016 + half / 2}-0{1 + 6 * (half % 2)}-01,0,-0.01\n"
    }
  }

  tab = open_tab("/")
  drop(tab, "Large.csv", large_file())
  drop(tab, "Resets.csv", resets)

  // 19 of each line's resets are after the first survey, and leave 20 of its 39 cm.
  expect becomes_true(60s, () => net(tab) == ["+28,000 m³"])
}
