import ../drawing/ribbon { Ribbon }
import ../records
import ../rules/season
import ../study
import ../viewport
import ../words
import ./lane { Lane }

pub view SurveyLabels() {
  <ol class="survey-labels" aria-label="Surveys">
    for i, survey in records.islet.surveys {
      date = words.date(survey.date)
      <li data-season={season.season_of(survey.date)} class.chosen={study.is_chosen(survey.date)}>
        <span class="date">{date}</span>
        <button
          class="plain"
          aria-label="From {date}"
          aria-pressed={survey.date == study.from.date}
          disabled={i + 1 == records.islet.surveys.size}
          on.click={study.start_on(survey.date)}
        >
          "from"
        </button>
        <button
          class="plain"
          aria-label="To {date}"
          aria-pressed={survey.date == study.to.date}
          disabled={i == 0}
          on.click={study.end_on(survey.date)}
        >
          "to"
        </button>
      </li>
    }
  </ol>
}

pub view SurveyRows() {
  live largest = ribbon.largest_change(study.history)

  <div class="rows">
    for row in study.history key row.to {
      <SurveyRow shape={Ribbon(row, viewport.scale, @largest)}/>
    }
  </div>
}

view SurveyRow(shape: Ribbon) {
  <Lane class="ribbon" height={ribbon.height} aria-hidden="true">
    <path class="gain" d={shape.bands.above}/>
    <path class="loss" d={shape.bands.below}/>
    <path class="gap" d={shape.gaps}/>
  </Lane>
}
