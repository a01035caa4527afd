import test_tabs { BrowserTab, css, open_tab }
import ../page_helpers {
  fates, net, open_with, select, select_whole_shore, set_tide_mark, small_islet, whole_shore,
}
import ../rules/helpers {
  add_survey, islet_of, islet_with_b, reset_islet, retreating_islet, sloping_islet, tied,
  untied_islet, with_b_reset,
}

with test_tabs

test "a stretch over the seam is totaled, and split by what became of its sand" {
  tab = open_with(small_islet())

  // This is half of F–A, all of A–B and a quarter of B–C.
  select(tab, 700, 925)
  expect tab.is_visible("225 m of shore, 1 Feb 2024 to 1 Aug 2025")
  expect net(tab) == ["−150 m³"] and tab.is_visible("give or take 69")
  expect tab.texts(css(".fates dt"))
    == ["Lost to neighbors", "Left the shore", "Gained from neighbors", "Arrived from elsewhere"]
  expect fates(tab) == ["−200", "−50", "+100", "0"]
  bars = tab.bounding_boxes(css(".fates .bar"))
  expect [1, 2].map(i => (bars[0].width / bars[i].width).round()) == [4.0, 2.0]
  expect tab.is_visible("−150 here and −400 on the rest make −550 m³ round the islet.")

  tab.click("The rest")
  expect tab.is_visible("B + 25 m to F + 100 m") and net(tab) == ["−400 m³"]
  tab.click("Whole shore")
  expect net(tab) == ["−550 m³"] and fates(tab) == ["−300", "−550", "+300", "0"]
}

test "shore that one survey missed is left out, and isn't shown as no change" {
  tab = open_with(small_islet())
  tab.click("To 15 Nov 2024")
  select(tab, 200, 500)
  expect tab.is_visible("This leaves out 200 m that couldn’t be compared.")
  expect net(tab) == ["−70 m³"] and fates(tab) == ["−50", "0", "−20", "0", "0"]

  select(tab, 100, 400)
  expect net(tab) == []
  expect tab.is_visible("These two surveys share no measured ground here, so there’s no total.")
}

test "the rest of the shore isn't said to be unchanged when none of it was compared" {
  var islet = islet_of([100, 100, 100, 100])
  add_survey(edit islet, "2024-02-01", [0, 0, 0, 0])
  add_survey(edit islet, "2025-02-01", [-20, -20, none, none])
  tab = open_with(islet)
  expect tab.is_visible("A to B") and net(tab) == ["−200 m³"]
  expect tab.texts(css(".sum"))
    == ["The rest of the shore couldn’t be compared, so there’s no total round the islet."]
}

test "whichever lines were missed, the total round the islet says how much shore it leaves out" {
  set_time_limit(120s)

  // A and B are always read. The surveys miss each choice of the other three lines in turn.
  spacings = [100, 20, 40, 80, 160]
  var islet = islet_of(spacings)
  add_survey(edit islet, "2010-02-01", [0, 0, 0, 0, 0])
  for missed in 0..8 {
    others = [1, 2, 4].map(bit => if missed & bit == 0 { some(0) } else { none })
    add_survey(edit islet, "{2011 + missed}-02-01", [-20, -20, others[0], others[1], others[2]])
  }

  tab = open_with(islet)
  expect tab.is_visible("A to B")
  for survey in islet.surveys[1..] {
    tab.click("To 1 Feb {survey.date.year}")
    was_read = islet.lines.map(line => survey.profiles.has(line.name))
    left_out =
      [1, 2, 3, 4].sum(i => if was_read[i] and was_read[(i + 1) % 5] { 0 } else { spacings[i] })
    ending = match left_out {
      0 => "m³ round the islet."
      300 => "so there’s no total round the islet."
      else => "m³ round the islet, leaving out {left_out} m that couldn’t be compared."
    }

    expect tab.texts(css(".sum"))[0].ends_with(ending)
  }
}

fn named_as_reset(tab: BrowserTab) -> List<Text> { tab.texts(css(".totals .reset")) }

test "the totals name a line that was reset, if the stretch touches one of its sectors" {
  tab = open_with(reset_islet())
  expect named_as_reset(tab) == ["One line was reset between these dates: B"]
  for _ in 0..2 { tab.press_in("Start of the stretch", "right") }
  expect tab.is_visible("C to A") and named_as_reset(tab) == []
  tab.press_in("End of the stretch", "shift+right")
  expect tab.is_visible("C to A + 1 m") and named_as_reset(tab).size == 1
}

test "a reset on the second date is between the two, and one on the first isn't" {
  (date, count) = each(("2020-02-12", 0), ("2021-02-12", 1), ("2021-02-13", 0))
  tab = open_with(with_b_reset(retreating_islet(), [tied(date, 0, -300)]))
  select_whole_shore(tab)
  expect named_as_reset(tab).size == count
}

test "the totals say which resets are untied" {
  var islet = untied_islet()
  expect islet.set_reset("F", tied("2020-06-01", 0, 0))
  tab = open_with(islet)
  tab.click("To 12 Feb 2021")
  expect whole_shore(tab) == "−800 m³, give or take 480, Lasting retreat"
  expect tab.is_visible("This leaves out 200 m that couldn’t be compared.")
  expect named_as_reset(tab) == ["2 lines were reset between these dates: B (untied), F"]
  tab.click("From 12 Feb 2021")
  expect whole_shore(tab) == "−1,200 m³, give or take 720, Lasting retreat"
    and named_as_reset(tab) == []
}

fn edges(tab: BrowserTab) -> Text { tab.texts(css(".totals .edges"))[0] }

fn change_tide_mark(tab: BrowserTab, text: Str) {
  tab.click("Open line A")
  set_tide_mark(tab, text)
  tab.click("Close")
}

test "the totals name the edge that went farthest inland, of the sectors that the stretch touches" {
  tab = open_with(sloping_islet([[3000, 3000, 3000], [2900, 2800, 3100]]))
  select_whole_shore(tab)
  expect edges(tab) == "At the 2 m tide mark, the edge at B went farthest back: 4.0 m inland."
  for _ in 0..2 { tab.press_in("Start of the stretch", "right") }
  expect tab.is_visible("C to A")
  expect edges(tab) == "At the 2 m tide mark, the edge at A went farthest back: 2.0 m inland."
  tab.press_in("End of the stretch", "shift+right")
  expect edges(tab).ends_with("B went farthest back: 4.0 m inland.")
}

test "the totals follow the tide mark, and say when no edge went inland" {
  tab = open_with(islet_with_b([3000, 2500, 1500, 1250, 1000]))
  select_whole_shore(tab)
  change_tide_mark(tab, "1.4")
  expect edges(tab) == "At the 1.4 m tide mark, the edge at B went farthest back: 8.0 m inland."
  change_tide_mark(tab, "2.75")
  expect edges(tab) == "At the 2.75 m tide mark, no edge went inland."
}

test "the totals go by the moves as they read" {
  (starts, ending) = each(
    ([3000, 2998, 3000], "no edge went inland."),
    ([2900, 3000, 2899], "the edge at A went farthest back: 2.0 m inland."),
  )
  tab = open_with(sloping_islet([[3000, 3000, 3000], starts.list()]))
  select_whole_shore(tab)
  expect edges(tab) == "At the 2 m tide mark, {ending}"

  // A is first in the list, even where the stretch begins at C.
  for _ in 0..2 { tab.press_in("Start of the stretch", "right") }
  expect edges(tab) == "At the 2 m tide mark, {ending}"
}

test "the totals name the lines with no figure, and take no comfort from them" {
  tab = open_with(sloping_islet([[3000, 5000, 3000], [2900, 5000, 3000]]))
  select_whole_shore(tab)
  expect edges(tab)
    == "At the 2 m tide mark, B has no figure. Of the 2 lines with a figure, the edge at A went farthest back: 2.0 m inland."
  change_tide_mark(tab, "10")
  expect edges(tab) == "At the 10 m tide mark, A, B and C have no figure."
}

test "the totals name a line that was washed out, and speak only for those with a figure" {
  (starts, said) = each(
    ([3000, 1900, 3000], "B has no figure. Of the 2 lines with a figure, none went inland."),
    (
      [2900, 1900, 3000],
      "B has no figure. Of the 2 lines with a figure, the edge at A went farthest back: 2.0 m inland.",
    ),
    ([3000, 2800, 3000], "the edge at B went farthest back: 4.0 m inland."),
  )
  tab = open_with(sloping_islet([[3000, 3000, 3000], starts.list()]))
  total = whole_shore(tab)
  expect starts != [3000, 1900, 3000] or total.starts_with("−4,400 m³, give or take 360,")
  expect edges(tab) == "At the 2 m tide mark, {said}"
}

test "the totals name the first five lines with no figure, and count the rest" {
  tab = open_with(sloping_islet([List.filled(8, 3000), [3000] + List.filled(7, 1900)]))
  select_whole_shore(tab)
  expect edges(tab)
    == "At the 2 m tide mark, B, C, D, E, F and 2 more have no figure. The one line with a figure didn’t go inland."
  change_tide_mark(tab, "10")
  expect edges(tab) == "At the 10 m tide mark, A, B, C, D, E and 3 more have no figure."
}

test "whichever lines have no figure, the totals name them, and say nothing of their edges" {
  set_time_limit(120s)

  // D goes 2 m inland, unless it's among the lines that a survey finds washed out.
  names: List<Text> = ["A", "B", "C", "D", "E", "F", "G"]
  washouts = ["", "A", "C", "D", "AG", "BDF", "ABFG", "ABCEF", "BCDEFG", "ABCEFG", "ABCDEFG"]
  starts = washouts.map(washed => {
    names.map(it => if washed.contains(it) { 1900 } else if it == "D" { 2900 } else { 3000 })
  })

  tab = open_with(sloping_islet([List.filled(7, 3000)] + starts))
  select_whole_shore(tab)
  touched = each("ABCDEFG", "ABFG")
  if touched == "ABFG" {
    for _ in 0..5 { tab.press_in("Start of the stretch", "right") }
    tab.press_in("End of the stretch", "right")
    expect tab.is_visible("F to B")
  }

  for i, washed in washouts {
    tab.click("To 12 Feb {2021 + i}")
    said = edges(tab)
    lacking = names.filter(it => touched.contains(it) and washed.contains(it))
    figures = touched.size - lacking.size

    (before, after) = said.cut_text(" no figure.")
    named = before.replace(",", "").words().list().filter(it => names.has(it)).map(it => Text(it))
    expect (after is none) == lacking.is_empty()
    expect after is none or named == lacking[..min(lacking.size, 5)]
    expect said.contains(" and {lacking.size - 5} more ") == (lacking.size > 5)

    expect said.contains("inland") == (figures > 0)
    expect said.contains("2.0 m inland") == (touched.contains("D") and not washed.contains("D"))
    scope = if figures == 1 {
      "The one line with a figure"
    } else {
      "Of the {figures} lines with a figure"
    }

    expect said.contains(scope) == (figures > 0 and not lacking.is_empty())
  }
}

test "a line has its move in the totals even where no sector could be compared" {
  var islet = islet_with_b([2800, 2300, 1800, 1300, 800])
  for line in ["A", "C"] { islet.erase(islet.surveys[1].date, line) }
  tab = open_with(islet)
  expect net(tab) == []
  expect edges(tab)
    == "At the 2 m tide mark, A and C have no figure. The one line with a figure, B, went 4.0 m inland."
}

test "on the sample, the totals give a line the same move as its cross section" {
  tab = open_tab("/")
  for date in ["To 13 Aug 2026", "To 26 Feb 2024", "To 11 Aug 2022"] {
    tab.click(date)
    select_whole_shore(tab)
    [name, move] = tab.texts(css(".totals .edges b")) else panic("some edge went inland")
    tab.click("Open line {name}")
    expect tab.texts(css("dialog .move")) == ["The edge moved {move}."]
    tab.click("Close")
  }
}
