// A survey's row: the beach seen from above, with the sea at the top. Its edge stands out where a
// line gained sand, and is bitten back where one lost it.
import ../rules/comparison { Comparison }
import ./paths { Bands, Point }

pub const height = 28.0

const middle = height / 2.0
const tallest = middle - 1.0

// `gaps` is the shore that wasn't compared.
pub data Ribbon { bands: Bands = Bands {}, gaps: Text = "" }

// The largest change at any line, which all the rows are scaled by.
pub fn largest_change(comparisons: [Comparison]) -> Int {
  areas = comparisons.flat_map(it => it.sections.filter_map(section => section?.area.abs()))
  areas.max() else 0
}

pub fn Ribbon.new(comparison: Comparison, scale: F64, largest: Int) -> Ribbon {
  rise = tallest / F64(max(largest, 1))
  var ribbon = Ribbon {}
  for i, sector in comparison.sectors {
    (left, right) = (F64(sector.start) * scale, F64(sector.start + sector.width) * scale)
    if comparison.ends_of(i) is (some(near), some(far)) {
      ribbon.bands.add(
        (Point { x: left, y: middle }, Point { x: right, y: middle }),
        (
          Point { x: left, y: middle - F64(near.area) * rise },
          Point { x: right, y: middle - F64(far.area) * rise },
        ),
      )
    } else {
      ribbon.gaps += paths.box(left, 0.0, right, height)
    }
  }

  ribbon
}
