// The shore, unrolled.
import icons { Icon }
import page
import extra/gestures
import ../drawing/bars
import ../drawing/lens
import ../drawing/names
import ../records
import ../study
import ../viewport
import ./budget_lane { BudgetKey, BudgetLane, ReachSlider }
import ./cross_section
import ./cursor_rail { CursorRail, Selection }
import ./survey_rows { RowsChoice, RowsKey, SurveyLabels, SurveyRows }
import ./verdict_band { BandLabel, VerdictBand }

pub view Strip() {
  <section class="panel" aria-label="The strip">
    <Toolbar/>
    <div class="strip">
      <div class="gutter"><BudgetKey/><BandLabel/><SurveyLabels/></div>
      <div class="shore" id="shore" on.mount={await watch_width()}>
        <CursorRail/>
        <Markers/>
        <Surface on.tap={tap(value)}><BudgetLane/><VerdictBand/><SurveyRows/></Surface>
        <Selection/>
      </div>
    </div>
    <RowsKey/>
    <Hatch/>
  </section>
}

// A tap on a bar selects its sector, one on the band selects that run of sectors, and one on a
// survey's row opens the nearest line.
fn tap(event: PointerEvent) {
  position = viewport.lens.position_at(event.x).floor().to_int_clamped()
  if event.y < bars.height {
    study.select(records.islet.sector(records.islet.line_before(position)))
  } else if event.y < bars.height + verdict_band.height {
    if study.runs.first_where(run => run.stretch.has(position)) is some(run) {
      study.select(run.stretch)
    }
  } else {
    cross_section.open(records.islet.nearest_line(position))
  }
}

view Toolbar() {
  <div class="toolbar">
    <ReachSlider/>
    <RowsChoice/>
    <div class="zoom">
      <button
        class="ghost icon small"
        aria-label="Zoom out"
        disabled={viewport.lens.zoom <= 1.0}
        on.click={viewport.zoom_by(0.5)}
      >
        <Icon name={icons.zoom_out}/>
      </button>
      <button
        class="ghost icon small"
        aria-label="Zoom in"
        disabled={viewport.lens.zoom >= lens.most_zoom}
        on.click={viewport.zoom_by(2.0)}
      >
        <Icon name={icons.zoom_in}/>
      </button>
    </div>
  </div>
}

// Every drawing fills the ground that wasn't compared with this.
view Hatch() {
  <svg class="definitions" aria-hidden="true">
    <pattern
      id="hatch"
      width="6"
      height="6"
      patternUnits="userSpaceOnUse"
      patternTransform="rotate(45)"
    >
      <rect class="paper" width="6" height="6"/>
      <rect class="ink" width="1" height="6"/>
    </pattern>
  </svg>
}

fn watch_width() {
  var is_framed = false
  await page.watch_rect("#shore", rect => {
    viewport.resize(rect?.width else return)
    if not is_framed { viewport.frame(study.stretch) }
    is_framed = true
  })
}

// The size of a marker's type, and its padding and border, are as in strip.css.
fn marker_width(label: Str) -> F64 { names.width(label, 12.0) + 14.0 }

view Markers() {
  live positions = records.islet.positions()
  live lines = records.islet.lines
  live short_names = names.shortened(@lines.map(it => Text(it.name)))

  // A name is given in full if it stays within half of the sector on each side.
  live labels = List.filled_by(@lines.size, i => {
    meters = min(@lines[(i - 1).floor_mod(@lines.size)].to_next, @lines[i].to_next)
    if marker_width(@lines[i].name) <= F64(meters) * viewport.scale {
      Text(@lines[i].name)
    } else {
      @short_names[i]
    }
  })

  live has_room = lens.have_room(
    @positions,
    @labels.map(it => marker_width(it)),
    records.islet.lap(),
    viewport.scale,
  )

  <div class="markers">
    for i, line in records.islet.lines key line.name {
      if not viewport.lens.shows(@positions[i]) { continue }
      left = viewport.lens.x_of(@positions[i]).round_to(1)
      <div class="thread" class.seam={i == 0} style.left="{left}px"></div>
      <button
        class="marker plain"
        class.crowded={not @has_room[i]}
        aria-label="Open line {line.name}"
        data-tip={if @labels[i] != line.name { some(line.name) } else { none }}
        style.left="{left}px"
        on.click={cross_section.open(i)}
      >
        {@labels[i]}
      </button>
    }
  </div>
}

// The part of the strip that pans and zooms.
view Surface(children: view(), on.tap: PointerEvent) {
  var pointers = gestures.Pointers.new()
  var tapped: PointerEvent? = none

  // A finger's click comes after it has lifted, and goes to whatever is under it by then. So a tap
  // waits for its click, which would otherwise press something that the tap had opened or moved.
  fn finish_tap() {
    if @tapped.take() is some(lift) { on.tap(lift) }
  }

  // A plain turn of the wheel is left to scroll the page.
  fn turn_wheel(event: PointerEvent) {
    motion = gestures.wheel(event)
    if motion.scale == 1.0 and motion.dx.abs() <= motion.dy.abs() { return }
    event.prevent_default()
    viewport.follow(motion)
  }

  fn press_key(event: KeyEvent) {
    motion = gestures.key(event, viewport.lens.width, 0.0) else return
    if event.key is "ArrowUp" | "ArrowDown" { return }
    event.prevent_default()
    viewport.follow(motion)
  }

  // allow(a11y): the keyboard has the markers' buttons and the cursors for what a click does here.
  <div
    class="surface"
    role="group"
    tabindex="0"
    aria-label="The unrolled shore"
    on.pointerdown={if event.button == 0 { @pointers.press(event) }}
    on.pointermove={if @pointers.move(event) is some(motion) { viewport.follow(motion) }}
    on.pointerup={@tapped = if @pointers.lift(event) { event } else { none }}
    on.click={finish_tap()}
    on.pointercancel={@pointers.cancel(event)}
    on.wheel={turn_wheel(event)}
    on.keydown={press_key(event)}
  >
    children()
  </div>
}
