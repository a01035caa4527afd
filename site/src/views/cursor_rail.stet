// The rail along the top of the strip, where the stretch is chosen.
import ../records
import ../rules/cursors { Cursor }
import ../rules/stretch { Stretch }
import ../study
import ../viewport
import ../words

// A cursor snaps to a marker that's within this many pixels.
const snap_pixels = 7.0

// `cursor` is none for a drag that sweeps out a new stretch. `from` is where on the shore it began.
data Drag { pointer: Int, cursor: Cursor?, from: Int, client_x: F64, before: Stretch }

var drag: Drag? = none

// A drag can be slight enough for the browser to take it for a tap. Its click is then canceled,
// since new totals may have pushed something else under the finger.
var has_dragged = false

fn snapped(position: F64) -> Int {
  pull = (snap_pixels / viewport.scale).to_int_clamped()
  cursors.snapped(records.islet, position.round().to_int_clamped(), pull)
}

// A second finger takes over from the first.
fn begin(event: PointerEvent, cursor: Cursor?, from: Int) {
  event.stop_propagation()
  if event.button != 0 { return }
  @drag = Drag { pointer: event.id, cursor, from, client_x: event.client_x, before: study.stretch }
}

fn follow(event: PointerEvent) {
  held = @drag else return
  if held.pointer != event.id { return }
  to = snapped(F64(held.from) + (event.client_x - held.client_x) / viewport.scale)
  study.select(match held.cursor {
    some(cursor) => cursor.moved(held.before, to - held.from)
    none if to == held.from => held.before
    none => cursors.swept(held.from, to, held.before.lap)
  })
}

fn finish(event: PointerEvent) {
  held = @drag else return
  if held.pointer != event.id { return }
  @has_dragged = study.stretch != held.before
  @drag = none
}

fn cancel() {
  if @drag is some(held) { study.select(held.before) }
  @drag = none
}

fn press_key(event: KeyEvent, cursor: Cursor) {
  direction = match event.key {
    "ArrowLeft" | "ArrowDown" => -1
    "ArrowRight" | "ArrowUp" => 1
    else => return
  }

  event.prevent_default()
  study.select(
    if event.shift {
      cursor.moved(study.stretch, direction)
    } else {
      cursor.stepped(study.stretch, records.islet, direction)
    }
  )
  viewport.bring_into_view(cursor.position(study.stretch))
}

pub view CursorRail() {
  <div
    class="rail"
    tabindex="-1"
    on.pointerdown={begin(event, none, snapped(viewport.lens.position_at(event.x)))}
    on.pointermove={follow(event)}
    on.pointerup={finish(event)}
    on.touchend={if @has_dragged { event.prevent_default() }}
    on.pointercancel={cancel()}
    on.keydown.escape={cancel()}
  >
    for cursor in Cursor.all { <Handle cursor={cursor}/> }
  </div>
}

view Handle(cursor: Cursor) {
  live position = cursor.position(study.stretch)
  live place = words.place(records.islet, @position)
  live x = viewport.lens.x_of(@position)

  // A handle hangs outside the stretch, unless that would put it off the edge of the strip.
  live hangs_left = if cursor == :start { @x > 40.0 } else { @x > viewport.lens.width - 40.0 }

  // The empty on.pointermove makes the handle keep the pointer when a drag strays off the rail. The
  // moves still bubble to the rail, which follows them.
  <div
    class="handle"
    class.hangs-left={@hangs_left}
    role="slider"
    tabindex="0"
    aria-label={cursor.label}
    aria-valuemin="0"
    aria-valuemax={study.stretch.lap - 1}
    aria-valuenow={@position}
    aria-valuetext={@place}
    style.left="{@x.round_to(1)}px"
    on.pointerdown={begin(event, cursor, @position)}
    on.pointermove={}
    on.focus={if @drag is none { viewport.bring_into_view(@position) }}
    on.keydown={press_key(event, cursor)}
  >
    "◂ {cursor.name} ▸"
  </div>
}

// Tints the stretch down the whole height of the strip. The part that runs off the right edge is
// drawn again a lap earlier.
pub view Selection() {
  for lap in -1..=0 {
    <div
      class="selection"
      style.left="{(viewport.lens.x_of(study.stretch.start) + F64(lap) * viewport.lens.lap_width()).round_to(1)}px"
      style.width="{(F64(study.stretch.length) * viewport.scale).round_to(1)}px"
    ></div>
  }
}
