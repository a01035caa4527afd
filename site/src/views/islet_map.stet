// The islet from above, which shows where on it the strip and the cursors are.
import ../drawing/names
import ../drawing/outline { Outline }
import ../drawing/paths { Point }
import ../records
import ../study
import ../viewport

live shape = Outline(records.islet.lines)

pub view IsletMap() {
  var is_turning = false

  fn turn_to(event: PointerEvent) {
    scale = outline.width / event.width
    viewport.center_on(@shape.position_near(Point { x: event.x * scale, y: event.y * scale }))
  }

  <svg
    class="map"
    viewBox="0 0 {outline.width} {outline.height}"
    role="img"
    aria-label="Sketch map of {records.islet.name}"
    on.pointerdown={
      @is_turning = event.button == 0
      if @is_turning { turn_to(event) }
    }
    on.pointermove={if @is_turning { turn_to(event) }}
    on.pointerup={@is_turning = false}
    on.pointercancel={@is_turning = false}
  >
    <Land/>
    for run in study.runs key run.stretch.start {
      <path class="run" data-verdict={run.verdict} d={@shape.arc(run.stretch, 0.0)}/>
    }
    <Lines/>
    <path class="stretch" d={@shape.arc(study.stretch, 11.0)}/>
    <Pointer/>
    <text class="compass" x="8" y="17">
      if @shape.has_compass { "N ↑" } else { "No bearings" }
    </text>
  </svg>
}

view Land() {
  <path class="reef" d="{@shape.arc(study.whole_shore, 0.0)}Z"/>
  <path class="land" d="{@shape.arc(study.whole_shore, 0.0)}Z"/>
}

// This is as in islet_map.css.
const font_size = 10.0

data Label { key text: Text, at: Point, width: F64 }

fn Label.covers(self, other: Label) -> Bool {
  (@at.x - other.at.x).abs() * 2.0 < @width + other.width
    and (@at.y - other.at.y).abs() < font_size * 1.2
}

// Only a few of the lines have room for their names, which are kept on the map and off each other.
live labels = {
  lines = records.islet.lines
  texts = names.shortened(lines.map(it => Text(it.name)))
  var placed = List<Label>()
  for i in 0..lines.size by lines.size.ceil_div(5) {
    (at, width) =
      (@shape.point(F64(records.islet.position(i)), 21.0), names.width(texts[i], font_size))
    x = max(min(at.x, outline.width - width / 2.0), width / 2.0)
    label = Label { text: texts[i], at: Point { ..at, x }, width }
    if width <= outline.width and not placed.any(it => it.covers(label)) { placed.push(label) }
  }

  placed
}

view Lines() {
  for i, position in records.islet.positions() key i {
    <path
      class="line"
      d={paths.line([@shape.point(F64(position), -3.0), @shape.point(F64(position), 7.0)])}
    />
  }
  for label in @labels {
    <text class="name" x={label.at.x} y={label.at.y + 3.0}>{label.text}</text>
  }
}

// Points at the shore that's in the middle of the strip.
view Pointer() {
  live middle = viewport.lens.position_at(viewport.lens.width / 2.0)
  live at = @shape.point(@middle, -9.0)

  <circle class="pointer" cx={@at.x} cy={@at.y} r="4"/>
}
