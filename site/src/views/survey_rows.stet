import ../drawing/ribbon { Ribbon }
import ../records
import ../rules/season
import ../study
import ../viewport
import ../words
import ./lane { Lane }

pub view SurveyLabels() {
  <ol class="survey-labels">
    for survey in records.islet.surveys {
      <li data-season={season.season_of(survey.date)}>
        <span class="date">{words.date(survey.date)}</span>
      </li>
    }
  </ol>
}

pub view SurveyRows() {
  live largest = ribbon.largest_change(study.rows)

  for row in study.rows key row.to {
    <SurveyRow shape={Ribbon(row, viewport.scale, @largest)}/>
  }
}

view SurveyRow(shape: Ribbon) {
  <Lane class="ribbon" height={ribbon.height} aria-hidden="true">
    <path class="gain" d={shape.bands.above}/>
    <path class="loss" d={shape.bands.below}/>
    <path class="gap" d={shape.gaps}/>
  </Lane>
}
