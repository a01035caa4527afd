// The band of the strip that gives each sector's verdict.
import ../study
import ../viewport
import ./lane { Lane }

pub const height = 30.0

// A generous width for one letter of a label, in pixels.
const letter_width = 6.6

pub view VerdictBand() {
  live zoom = viewport.lens.zoom

  <Lane class="band" height={height} aria-hidden="true">
    for run in study.runs key run.stretch.start {
      (left, width) =
        (F64(run.stretch.start) * viewport.scale, F64(run.stretch.length) * viewport.scale)
      has_data = study.comparison.meters_compared(run.stretch) > 0
      labels = [run.verdict.label, if has_data { run.verdict.short_label } else { "No data" }]
      <g data-verdict={run.verdict}>
        <rect x={left} y="2" width={width} height="22" rx="6"/>
        if labels.first_where(it => F64(it.size) * letter_width + 4.0 < width) is some(label) {
          // A run that's wider than the view is labeled more than once.
          count = (F64(run.stretch.length) / F64(run.stretch.lap) * @zoom).ceil().to_int_clamped(1)
          for i in 0..count {
            <text x={left + width * (F64(i) + 0.5) / F64(count)} y="17">{label}</text>
          }
        }
      </g>
    }
  </Lane>
}

pub view BandLabel() {
  <p style.height="{height}px">"Same-season verdict"</p>
}
