// The islet from above, which shows where on it the strip and the cursors are.
import ../drawing/outline { Outline }
import ../drawing/paths { Point }
import ../records
import ../study
import ../viewport

live shape = Outline(records.islet)

pub view IsletMap() {
  var is_turning = false

  fn turn_to(event: PointerEvent) {
    scale = outline.width / event.width
    viewport.center_on(@shape.position_near(Point { x: event.x * scale, y: event.y * scale }))
  }

  <svg
    class="map"
    viewBox="0 0 {outline.width} {outline.height}"
    role="img"
    aria-label="Sketch map of {records.islet.name}"
    on.pointerdown={
      @is_turning = event.button == 0
      if @is_turning { turn_to(event) }
    }
    on.pointermove={if @is_turning { turn_to(event) }}
    on.pointerup={@is_turning = false}
    on.pointercancel={@is_turning = false}
  >
    <Land/>
    for run in study.runs key run.stretch.start {
      <path class="run" data-verdict={run.verdict} d={@shape.arc(run.stretch, 0.0)}/>
    }
    <Lines/>
    <path class="stretch" d={@shape.arc(study.stretch, 11.0)}/>
    <Pointer/>
    <text class="compass" x="8" y="17">
      if @shape.has_compass { "N ↑" } else { "No bearings" }
    </text>
  </svg>
}

view Land() {
  <path class="reef" d="{@shape.arc(study.whole_shore, 0.0)}Z"/>
  <path class="land" d="{@shape.arc(study.whole_shore, 0.0)}Z"/>
}

fn shortened(name: Str) -> Text {
  if name.size <= 6 { name } else { "{name.first_bytes(5).trim()}…" }
}

// Only a few of the lines have room for their names.
view Lines() {
  live named_every = records.islet.lines.size.ceil_div(5)

  for i, position in records.islet.positions() key i {
    <path
      class="line"
      d={paths.line([@shape.point(F64(position), -3.0), @shape.point(F64(position), 7.0)])}
    />
    if i % @named_every == 0 {
      at = @shape.point(F64(position), 21.0)
      <text x={at.x} y={at.y + 3.0}>{shortened(records.islet.lines[i].name)}</text>
    }
  }
}

// Points at the shore that's in the middle of the strip.
view Pointer() {
  live middle = viewport.lens.position_at(viewport.lens.width / 2.0)
  live at = @shape.point(@middle, -9.0)

  <circle class="pointer" cx={@at.x} cy={@at.y} r="4"/>
}
