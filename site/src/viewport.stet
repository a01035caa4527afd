// How the strip is panned and zoomed.
import extra/gestures { Motion }
import ./drawing/lens { Lens, most_zoom }
import ./records
import ./rules/stretch { Stretch }

// The pixels that a sector needs for its marker's name and its figure.
const roomy_sector = 42.0

// The left edge is kept as a fraction of a lap, so that it still makes sense for another islet. It
// starts a little before the seam, to show that the shore goes on.
var turn = 0.77
var zoom = 1.0
var width = 1000.0

pub live lens = Lens {
  lap: F64(records.islet.lap()),
  width: @width,
  left: @turn * F64(records.islet.lap()),
  zoom: @zoom,
}

// The drawings read this and not the lens, so that panning doesn't redraw them.
pub live scale = @lens.scale()

fn look_through(next: Lens) { (@turn, @zoom) = (next.left / next.lap, next.zoom) }

pub fn follow(motion: Motion) { look_through(@lens.following(motion)) }

pub fn zoom_by(factor: F64) { follow(Motion { x: @width / 2.0, y: 0.0, scale: factor }) }

pub fn resize(pixels: F64) {
  if pixels >= 1.0 { @width = pixels }
}

pub fn center_on(position: F64) { look_through(@lens.centered_on(position)) }

pub fn bring_into_view(position: Int) {
  if not @lens.shows(position) { center_on(F64(position)) }
}

// On a narrow screen, or with many lines, this zooms in until the markers have room for their
// names, and turns to a stretch. Otherwise it shows the whole lap.
pub fn frame(stretch: Stretch) {
  needed = F64(records.islet.lines.size) * roomy_sector / @width
  @zoom = needed.clamp(1.0, most_zoom)
  if @zoom > 1.0 { center_on(F64(stretch.start) + F64(stretch.length) / 2.0) }
}
