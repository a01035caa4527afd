// A survey's row: the beach seen from above, with the sea at the top. Its edge stands out where a
// line gained sand, and is bitten back where one lost it.
import ../rules/comparison { Comparison }
import ../rules/profile { area_units_per_square_meter }
import ./paths { Bands, Point }

pub const height = 28.0

const middle = height / 2.0
pub const tallest = middle - 1.0

pub data Ribbon { bands: Bands = Bands {}, uncompared: Text = "" }

// It takes at least five times the survey error to fill a row.
const least_rise_cm = 5 * comparison.survey_error_cm

// The whole square meters of change at a line that fill half of a row. That's enough for the
// largest change, and enough that mere survey error looks small.
pub fn full_scale(comparisons: [Comparison]) -> Int {
  needs = comparisons.flat_map(it => it.sections.filter_map(section => {
    change = try section
    max(
      change.area.abs().ceil_div(area_units_per_square_meter),
      (change.width * least_rise_cm).ceil_div(100 * 100),
    )
  }))

  needs.max() else 1
}

pub fn Ribbon.new(comparison: Comparison, scale: F64, square_meters: Int) -> Ribbon {
  rise = tallest / F64(square_meters * area_units_per_square_meter)
  var ribbon = Ribbon {}
  for i, sector in comparison.sectors {
    (left, right) = (F64(sector.start) * scale, F64(sector.start + sector.width) * scale)
    if comparison.ends_of(i) is (some(near), some(far)) {
      ribbon.bands.add(
        (Point { x: left, y: middle }, Point { x: right, y: middle }),
        (
          Point { x: left, y: middle - F64(near.area) * rise },
          Point { x: right, y: middle - F64(far.area) * rise },
        ),
      )
    } else {
      ribbon.uncompared += paths.box(left, 0.0, right, height)
    }
  }

  ribbon
}
