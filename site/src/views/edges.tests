import test_tabs { BrowserTab, css }
import ../page_helpers { open_with, set_tide_mark, whole_shore }
import ../rules/helpers {
  day, islet_with_b, profile_of, sloping_islet, tied, untied_islet, with_b_reset,
}
import ../rules/islet { Islet }

with test_tabs

fn said(tab: BrowserTab) -> Text { tab.texts(css("dialog .move"))[0] }
fn edges(tab: BrowserTab) -> List<Text> { tab.texts(css("dialog li.edge")) }

fn open_b(islet: Islet) -> BrowserTab {
  tab = open_with(islet)
  tab.click("Open line B")
  tab
}

// Where each edge is drawn.
fn marks(tab: BrowserTab) -> List<Text> {
  ["first", "second"].map(which => {
    ["cx", "cy"].map(it => tab.attribute(css("circle.{which}"), it) else "").join(",")
  })
}

test "a section marks both edges, and says how far the edge moved" {
  tab = open_b(sloping_islet([[3000, 3000, 3000], [2900, 2800, 3100]]))
  expect said(tab) == "The edge moved 4.0 m inland."
  expect edges(tab) == ["Edge on 12 Feb 2020, at 20 m", "Edge on 12 Feb 2021, at 16 m"]

  // The plot has 40 m across from x = 64 to 736, and the tide mark at y = 127.2.
  expect marks(tab) == ["400,127.2", "332.8,127.2"]
  tab.click("Previous line")
  expect said(tab) == "The edge moved 2.0 m inland."
  tab.click("Previous line")
  expect said(tab) == "The edge moved 2.0 m seaward."
}

test "a section gives the farthest drop's move, to a tenth of a meter" {
  set_time_limit(120s)
  (heights, move) = each(
    ([3000, 1500, 2500, 1500, 1000], "moved 5.0 m seaward"),
    ([3000, 2000, 2000, 2000, 1000], "moved 10.0 m seaward"),
    ([3000, 1500, 2000, 1500, 1000], "didn’t move"),
    ([3000, 2975, 1975, 1500, 1000], "moved 0.3 m inland"),
    ([3000, 2500, 2025, 1025, 1000], "moved 0.3 m seaward"),
    ([2998, 2498, 1998, 1498, 998], "didn’t move"),
  )
  expect said(open_b(islet_with_b(heights))) == "The edge {move}."
}

test "the move follows the tide mark, and the volume, margin and verdict don't" {
  tab = open_b(islet_with_b([3000, 2500, 1500, 1250, 1000]))
  expect said(tab) == "The edge moved 5.0 m inland."
  for (mark, move) in [
    ("2", "moved 5.0 m inland"), ("1.4", "moved 8.0 m inland"), ("2.75", "didn’t move"),
  ] {
    set_tide_mark(tab, mark)
    expect said(tab) == "The edge {move}."
    tab.click("Close")
    expect whole_shore(tab) == "−750 m³, give or take 360, Lasting retreat"
    tab.click("Open line B")
  }
}

test "after a reset, the edges are measured from the marker in use" {
  islet = sloping_islet([[3000, 3000, 3000], [3000, 3400, 3000]])
  expect said(open_b(islet)) == "The edge moved 8.0 m seaward."

  tab = open_b(with_b_reset(islet, [tied("2021-01-01", 1000, 0)]))
  expect said(tab) == "The edge moved 2.0 m inland."
  expect edges(tab) == ["Edge on 12 Feb 2020, at 30 m", "Edge on 12 Feb 2021, at 28 m"]

  // The plot has 50 m across from x = 64 to 736, and 1 to 3.5 m up from y = 300 to 12.
  expect marks(tab) == ["467.2,184.8", "440.3,184.8"]
}

fn why_not(tab: BrowserTab) -> Text {
  said(tab).strip_prefix("There’s no figure for the edge. ") else "there is a figure"
}

test "a section says why a survey has no edge, and marks the edge that there is" {
  set_time_limit(120s)
  tab = open_b(sloping_islet([[3000, 5000, 3000], [2900, 5000, 3000]]))
  expect why_not(tab)
    == "On 12 Feb 2020 the beach didn’t drop below the tide mark as far as it was measured."
  expect tab.count(css("dialog .edge")) == 0
  set_tide_mark(tab, "10")
  expect why_not(tab)
    == "On 12 Feb 2020 the beach was below the tide mark wherever it was measured."
  set_tide_mark(tab, "2")

  var islet = islet_with_b([])
  islet.erase(day("2021-02-12"), "B")
  islet.record(day("2021-02-12"), "C", profile_of([(0, 3000), (10, 2500), (21, 1000)]))
  other = open_b(islet)
  expect why_not(other) == "On 12 Feb 2021 this line wasn’t surveyed."
  expect edges(other) == ["Edge on 12 Feb 2020, at 20 m"] and other.count(css("circle.edge")) == 1
  other.click("Next line")
  expect why_not(other)
    == "On 12 Feb 2021 the beach dropped below the tide mark between readings more than 10 m apart."
}

test "a section says why two edges can't be compared" {
  set_time_limit(120s)
  expect why_not(open_b(islet_with_b([3000, 1000])))
    == "On 12 Feb 2020 it was outside the ground that both surveys measured."
  expect why_not(open_b(islet_with_b([3000, 1500, 2500, 2500, 2500])))
    == "On 12 Feb 2021 the beach was back up to the tide mark at the other edge, and stayed up as far as it was measured."

  tab = open_b(sloping_islet([[3000, 3000, 3000]]))
  expect why_not(tab) == "A move takes two surveys."
    and edges(tab) == ["Edge on 12 Feb 2020, at 20 m"]
}

test "a section has no edges across an untied reset or after one, and says why" {
  tab = open_b(untied_islet())
  set_tide_mark(tab, "3")
  expect why_not(tab) == "The two surveys’ markers aren’t tied." and edges(tab) == []
  tab.click("Close")
  tab.click("From 12 Feb 2021")
  tab.click("Open line B")
  set_tide_mark(tab, "4")
  expect why_not(tab)
    == "Heights after an untied reset aren’t tied to the datum, which the tide mark is on."
  expect edges(tab) == []
}
