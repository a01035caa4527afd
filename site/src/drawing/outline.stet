// Rolls the strip back up into a sketch of the islet, by walking the shore at right angles to the
// lines' bearings.
import ../rules/islet { Lines }
import ../rules/stretch { Stretch }
import ./paths { Point }

pub const width = 260.0
pub const height = 180.0

const border = 30.0
const steps = 180

// `bearing` is the direction of the sea, in degrees.
data Spot { point: Point, bearing: F64 }

// The spots are evenly spaced round the shore, and the last repeats the first.
pub type Outline { spots: List<Spot>, lap: F64, pub readonly has_compass: Bool }

fn turn_between(from: F64, to: F64) -> F64 { (to - from + 180.0).floor_mod(360.0) - 180.0 }

// The lines' bearings, if each has one and together they go once round clockwise.
fn bearings_of(lines: Lines) -> List<F64>? {
  var bearings = List<F64>(), turned = 0.0
  for line in lines { bearings.push(F64(try line.bearing)) }
  for i, bearing in bearings {
    turned += turn_between(bearing, bearings[lines.next_line(i)])
  }

  if turned.is_near(360.0, 1.0) { bearings } else { none }
}

fn bearing_at(lines: Lines, bearings: [F64], position: F64) -> F64 {
  line = lines.line_before(position.floor().to_int_clamped())
  along = (position - F64(lines.position(line))) / F64(lines[line].to_next)
  bearings[line] + along * turn_between(bearings[line], bearings[lines.next_line(line)])
}

// Without usable bearings, the islet is drawn as a circle.
pub fn Outline.new(lines: Lines) -> Outline {
  (lap, known) = (F64(lines.lap()), bearings_of(lines))
  var spots = List<Spot>(), point = Point { x: 0.0, y: 0.0 }
  for step in 0..=steps {
    turn = F64(step % steps) / F64(steps)
    bearing = if known is some(bearings) {
      bearing_at(lines, bearings, turn * lap)
    } else {
      turn * 360.0
    }

    spots.push(Spot { point, bearing })
    point = point.toward(bearing + 90.0, 1.0)
  }

  close_up(edit spots)
  fit(edit spots)
  Outline { spots, lap, has_compass: known is not none }
}

// A walk by compass never quite ends where it began, so the error is spread along it.
fn close_up(edit spots: [Spot]) {
  miss = copy spots[steps].point
  for step, edit spot in spots {
    spot.point.x -= miss.x * F64(step) / F64(steps)
    spot.point.y -= miss.y * F64(step) / F64(steps)
  }
}

fn fit(edit spots: [Spot]) {
  (xs, ys) = (spots.map(spot => spot.point.x), spots.map(spot => spot.point.y))
  (left, right, top, bottom) =
    (xs.min() else 0.0, xs.max() else 0.0, ys.min() else 0.0, ys.max() else 0.0)
  scale = min(
    (width - 2.0 * border) / max(right - left, 1.0),
    (height - 2.0 * border) / max(bottom - top, 1.0),
  )
  for edit spot in spots {
    spot.point.x = width / 2.0 + (spot.point.x - (left + right) / 2.0) * scale
    spot.point.y = height / 2.0 + (spot.point.y - (top + bottom) / 2.0) * scale
  }
}

// The point that's `offshore` pixels out from a position on the shore.
pub fn Outline.point(self, position: F64, offshore: F64) -> Point {
  exact = position.floor_mod(@lap) / @lap * F64(steps)
  step = exact.floor().to_int_clamped(0, steps - 1)
  (near, far, along) = (@spots[step], @spots[step + 1], exact - F64(step))
  bearing = near.bearing + along * turn_between(near.bearing, far.bearing)
  near.point.between(far.point, along).toward(bearing, offshore)
}

pub fn Outline.arc(self, stretch: Stretch, offshore: F64) -> Text {
  pieces = max((stretch.length * steps).ceil_div(stretch.lap), 1)
  paths.line(List.filled_by(pieces + 1, i => {
    @point(F64(stretch.start) + F64(stretch.length * i) / F64(pieces), offshore)
  }))
}

pub fn Outline.position_near(self, point: Point) -> F64 {
  step = @spots.find_min_by(spot => (spot.point.x - point.x).hypot(spot.point.y - point.y)) else 0
  F64(step) / F64(steps) * @lap
}
