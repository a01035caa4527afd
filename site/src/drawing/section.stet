// A line's cross section, with the marker on the left and the sea on the right.
import ../rules/profile { Overlap, Profile, Reading, Slope }
import ./axis { Axis }
import ./paths { Bands, Point }

pub const width = 760.0
pub const height = 330.0

pub data Plot { across: Axis, up: Axis }

// The axes fit all of a line's profiles, so they stay still when the dates change. They also
// reach the height of any level line.
pub fn Plot.new(profiles: [Profile], level: Int? = none) -> Plot {
  readings = profiles.flat_map(it => it.readings)
  var heights = readings.map(it => Int(it.height))
  if level is some(it) { heights.push(it) }
  Plot {
    across: Axis(readings.map(it => Int(it.distance)), 1000, 64.0, width - 24.0),
    up: Axis(heights, 1000, height - 30.0, 12.0),
  }
}

pub fn Plot.point(self, reading: Reading) -> Point {
  Point { x: @across.pixel(reading.distance), y: @up.pixel(reading.height) }
}

fn Plot.ends(self, slope: Slope) -> (Point, Point) { (@point(slope.near), @point(slope.far)) }

// The line breaks wherever the ground wasn't measured.
pub fn Plot.surface(self, profile: Profile) -> Text {
  profile.slopes().map(slope => paths.line([@point(slope.near), @point(slope.far)])).join("")
}

pub fn Plot.ground(self, profile: Profile) -> Text {
  shapes = profile.slopes().map(slope => {
    (near, far) = @ends(slope)
    paths.polygon([
      near,
      far,
      Point { ..far, y: @up.from_pixel },
      Point { ..near, y: @up.from_pixel },
    ])
  })

  shapes.join("")
}

pub fn Plot.level(self, level: Int) -> Text {
  paths.line([@across.from_pixel, @across.to_pixel].map(x => Point { x, y: @up.pixel(level) }))
}

pub fn Plot.changes(self, shared: [Overlap]) -> Bands {
  var bands = Bands {}
  for piece in shared { bands.add(@ends(piece.before), @ends(piece.after)) }
  bands
}

// Everything across the plot that isn't shared ground.
pub fn Plot.left_out(self, shared: [Overlap]) -> Text {
  var path = "", from = @across.low
  spans = profile.spans_of(shared).map(span => (Int(span.from), Int(span.to)))
  for (start, end) in spans + [(@across.high, @across.high)] {
    if start > from {
      path += paths.box(@across.pixel(from), @up.to_pixel, @across.pixel(start), @up.from_pixel)
    }

    from = end
  }

  path
}
