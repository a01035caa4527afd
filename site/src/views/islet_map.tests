import test_tabs { css }
import ../page_helpers { are_apart, numbered_islet, open_with, small_islet }
import ../rules/verdict { Verdict }

with test_tabs

test "the map marks the stretch, and a click on it brings that shore to the middle of the strip" {
  tab = open_with(small_islet())
  map = tab.bounding_box(css(".map"))

  // On a plain ring, C is due east, D is due south, and the stretch from C to E is below them.
  stretch = tab.bounding_box(css(".map .stretch"))
  expect stretch.y.is_near(map.y + map.height / 2.0, 3.0) and stretch.x < map.x + map.width / 2.0

  // The retreat covers the same shore, which is less than half of the ring.
  retreat = tab.bounding_box(css(".map [data-verdict=lasting]"))
  swing = tab.bounding_box(css(".map [data-verdict=seasonal]"))
  expect retreat.y.is_near(stretch.y, 1.0) and swing.y < retreat.y - 40.0

  tab.point_at(css(".map"), 130.0, 175.0)
  tab.pointer_down()
  tab.pointer_up()
  (shore, marker) = (tab.bounding_box(css("#shore")), tab.bounding_box(css(".marker", text: "D")))
  expect (marker.x + marker.width / 2.0).is_near(shore.x + shore.width / 2.0, 8.0)
}

test "the map's names keep their numbers, and stay off each other" {
  var islet = numbered_islet("Fogafale")
  expect open_with(islet).texts(css(".map .name")) == ["…1", "…5", "…9", "…13", "…17"]

  // This bunches the markers on one side.
  islet.lines[19].to_next = 5000
  tab = open_with(islet)
  expect tab.count(css(".map .name")) >= 2 and are_apart(tab, css(".map .name"))
}

// A page test can't see an SVG's colors, so these read the style sheets.
const page_styles: Str = embed "../../style.css"
const map_styles: Str = embed "islet_map.css"

test "the map leaves no verdict unmarked but a steady one" {
  unmarked = map_styles.lines().filter(row => row.contains(".run") and row.contains("stroke: none"))
  expect Verdict.all.filter(it => unmarked.any(row => row.contains(it.name))) == [:steady]
}

// A short run has no room for its label, so on the band too its color may be all that shows.
test "each verdict has a color of its own, apart from the two that are left gray" {
  colors = Verdict.all.filter(it => it is not :steady | :unmeasured).map(verdict => {
    rule = page_styles.cut_text("[data-verdict=\"{verdict.name}\"] \{ --verdict: ").1
    rule.map(it => Text(it.cut('}').0.trim())) else "var(--untraced)"
  })

  expect not colors.has("var(--untraced)") and Set.of(colors).size == colors.size
}
