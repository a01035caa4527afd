// Writes the `d` attribute of an SVG path.

pub data Point { x: F64, y: F64 }

pub fn Point.text(self) -> Text { "{@x.round_to(1)},{@y.round_to(1)}" }

pub fn Point.between(self, other: Point, along: F64) -> Point {
  Point { x: @x + along * (other.x - @x), y: @y + along * (other.y - @y) }
}

// Goes in a compass direction, with north at the top of the screen.
pub fn Point.toward(self, bearing: F64, distance: F64) -> Point {
  angle = bearing.to_radians()
  Point { x: @x + distance * angle.sin(), y: @y - distance * angle.cos() }
}

pub fn line(points: [Point]) -> Text {
  if points.is_empty() { "" } else { "M" + points.map(point => point.text()).join(" ") }
}

pub fn polygon(points: [Point]) -> Text {
  if points.is_empty() { "" } else { line(points) + "Z" }
}

pub fn box(left: F64, top: F64, right: F64, bottom: F64) -> Text {
  polygon([
    Point { x: left, y: top },
    Point { x: right, y: top },
    Point { x: right, y: bottom },
    Point { x: left, y: bottom },
  ])
}

// The areas between two straight edges that begin and end at the same x, split where they cross.
pub data Bands { above: Text = "", below: Text = "" }

// `above` gets the part where `edge` is higher on the screen than `base`.
pub fn Bands.add(edit self, base: (Point, Point), edge: (Point, Point)) {
  (near_rise, far_rise) = (base.0.y - edge.0.y, base.1.y - edge.1.y)
  if near_rise * far_rise < 0.0 {
    crossing = base.0.between(base.1, near_rise / (near_rise - far_rise))

    @add_area(near_rise, [base.0, edge.0, crossing])
    @add_area(far_rise, [crossing, edge.1, base.1])
  } else {
    @add_area(near_rise + far_rise, [base.0, edge.0, edge.1, base.1])
  }
}

fn Bands.add_area(edit self, rise: F64, corners: [Point]) {
  if rise > 0.0 { @above += polygon(corners) } else if rise < 0.0 { @below += polygon(corners) }
}
