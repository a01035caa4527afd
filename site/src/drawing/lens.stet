// Which part of the endless strip is in view, and how large it's drawn.
import extra/gestures { Motion }

pub const most_zoom = 12.0

// `left` is the position on the shore, in meters, at the left edge. At a `zoom` of 1, one lap just
// fills the `width` in pixels, so nothing is ever in view twice.
pub data Lens { lap: F64, width: F64, left: F64, zoom: F64 }

pub fn Lens.lap_width(self) -> F64 { @width * @zoom }

// Pixels to the meter.
pub fn Lens.scale(self) -> F64 { @lap_width() / @lap }

// Where a position is drawn, on the first lap to the right of the left edge.
pub fn Lens.x_of(self, position: Int) -> F64 { (F64(position) - @left).floor_mod(@lap) * @scale() }

pub fn Lens.position_at(self, x: F64) -> F64 { (@left + x / @scale()).floor_mod(@lap) }

pub fn Lens.shows(self, position: Int) -> Bool { @x_of(position) <= @width }

pub fn Lens.centered_on(self, position: F64) -> Lens {
  Lens { ..self, left: (position - @lap / @zoom / 2.0).floor_mod(@lap) }
}

// Pans and zooms so that the shore that was under a gesture stays under it.
pub fn Lens.following(self, motion: Motion) -> Lens {
  held = @position_at(motion.x - motion.dx)
  zoomed = Lens { ..self, zoom: (@zoom * motion.scale).clamp(1.0, most_zoom) }
  Lens { ..zoomed, left: (held - motion.x / zoomed.scale()).floor_mod(@lap) }
}

// Which markers can be named without covering the one before, or the first across the seam.
// `widths` are their labels', in pixels.
pub fn have_room(positions: [Int], widths: [F64], lap: Int, scale: F64) -> List<Bool> {
  var answers = List<Bool>(), taken_to = 0.0
  for i, position in positions {
    (x, half) = (F64(position) * scale, widths[i] / 2.0)
    has_room = i == 0 or (x - half >= taken_to and x + half <= F64(lap) * scale - widths[0] / 2.0)
    if has_room { taken_to = x + half }
    answers.push(has_room)
  }

  answers
}
