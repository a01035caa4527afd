import time { Date }
import ../drawing/ribbon { Ribbon }
import ../records
import ../rules/reset { Reset }
import ../rules/season
import ../study
import ../viewport
import ../words
import ./lane { Lane }

var is_by_season = false

// Both choices share a scale, so that what's left without the swing keeps its size.
live full_scale = max(ribbon.full_scale(study.history), ribbon.full_scale(study.history_by_season))

// The resets of one line that first apply to the same survey.
data Mark { key line: Text, position: Int, resets: List<Reset> = [] }

// These are by the survey's date.
live marks = {
  var by_row = Map<Date, List<Mark>>()
  for i, line in records.islet.lines {
    for it in records.islet.resets_of(line.name) {
      first = records.islet.surveys_since(it.date, line.name).first() else continue
      edit row = by_row.get_or_insert(first, [])
      if row.last()?.line != line.name {
        row.push(Mark { line: line.name, position: records.islet.position(i) })
      }

      row[row.size - 1].resets.push(it)
    }
  }

  by_row
}

pub view SurveyLabels() {
  <ol class="survey-labels" aria-label="Surveys">
    for i, survey in records.islet.surveys {
      date = words.date(survey.date)
      <li
        data-season={season.season_of(survey.date)}
        class.chosen={study.is_chosen(survey.date)}
        style.height="{ribbon.height}px"
      >
        <span class="date">{date}</span>
        <button
          class="plain"
          aria-label="From {date}"
          aria-pressed={survey.date == study.from.date}
          disabled={i + 1 == records.islet.surveys.size}
          on.click={study.start_on(survey.date)}
        >
          "from"
        </button>
        <button
          class="plain"
          aria-label="To {date}"
          aria-pressed={survey.date == study.to.date}
          disabled={i == 0}
          on.click={study.end_on(survey.date)}
        >
          "to"
        </button>
      </li>
    }
  </ol>
}

pub view RowsChoice() {
  <div class="choice">
    <span id="rows-against">"Draw each survey against"</span>
    <div class="segmented" role="group" aria-labelledby="rows-against">
      <button class="small" aria-pressed={not @is_by_season} on.click={@is_by_season = false}>
        {words.date(study.from.date)}
      </button>
      <button class="small" aria-pressed={@is_by_season} on.click={@is_by_season = true}>
        "its season’s first"
      </button>
    </div>
  </div>
}

pub view SurveyRows() {
  live rows = if @is_by_season { study.history_by_season } else { study.history }

  <div class="rows">
    for row in @rows key row.to {
      <SurveyRow shape={Ribbon(row, viewport.scale, @full_scale)} is_baseline={row.from == row.to}>
        for mark in @marks.get(row.to) else [] { <ResetMark mark={mark}/> }
      </SurveyRow>
    }
  </div>
}

view SurveyRow(shape: Ribbon, is_baseline: Bool, children: view()) {
  <div class="survey-row">
    <Lane class="ribbon" height={ribbon.height} aria-hidden="true">
      <path class="gain" d={shape.bands.above}/>
      <path class="loss" d={shape.bands.below}/>
      <path class="uncompared" d={shape.uncompared}/>
    </Lane>
    if is_baseline { <span class="baseline">"baseline"</span> }
    children()
  </div>
}

view ResetMark(mark: Mark) {
  if not viewport.lens.shows(mark.position) { return }

  <div class="marks" style.left="{viewport.lens.x_of(mark.position).round_to(1)}px">
    for it in mark.resets {
      label = "{mark.line} was reset on {words.reset(it)}"
      <span
        class="reset-mark"
        class.untied={it.tie is none}
        role="img"
        aria-label={label}
        data-tip={label}
      ></span>
    }
  </div>
}

pub view RowsKey() {
  <ul class="legend" aria-label="Key to the rows">
    <li class="built">"Beach built out"</li>
    <li class="cut">"Beach cut back"</li>
    <li class="scale">
      <span style.height="{ribbon.tallest}px"></span>
      "Half a row is {@full_scale.with_commas()} m² of cross section, or {(@full_scale * 100).with_commas()} m³ in 100 m"
    </li>
    <li class="seam">"The seam, where the strip joins up"</li>
    if @marks.size > 0 {
      <li class="tied">"Marker reset"</li>
      <li class="untied">"Untied reset"</li>
    }
    <li class="hint">
      "Drag the strip to go round. Drag along its top to choose a stretch. Click a line to open it."
    </li>
  </ul>
}
