import ../drawing/timeline { Timeline }
import ../rules/season { Season, season_of }
import ../study
import ../words

// Past this many surveys, only the two chosen ones have room for their figures.
const most_figures = 12

pub view YearsChart() {
  live chart = Timeline(study.history, study.stretch)

  <section class="panel years" aria-label="Through the years">
    <h2>"Through the years"</h2>
    <p class="caption">
      "The stretch’s volume in m³, against {words.date(study.from.date)}. A swing zigzags between two level lines. In a retreat, both lines fall."
    </p>
    <svg viewBox="0 0 {timeline.width} {timeline.height}" role="img" aria-label={describe(@chart)}>
      <Grid chart={@chart}/>
      <path class="zigzag" d={@chart.line(none)}/>
      for season in Season.all {
        <path class="season" data-season={season} d={@chart.line(season)}/>
      }
      for i, dot in @chart.dots {
        at = @chart.point(dot)
        <circle
          class.partial={dot.is_partial}
          data-season={season_of(dot.date)}
          cx={at.x}
          cy={at.y}
          r="4.5"
        />
        if @chart.dots.size <= most_figures or study.is_chosen(dot.date) {
          <text
            class="figure"
            class.chosen={study.is_chosen(dot.date)}
            x={at.x}
            y={@chart.figure_y(i)}
          >
            {words.signed(dot.volume)}
          </text>
        }
      }
    </svg>
    <ul class="legend">
      for season in Season.all {
        <li data-season={season}>"{season.label}, {season.months}"</li>
      }
      if @chart.dots.any(dot => dot.is_partial) { <li class="partial">"Partly measured"</li> }
    </ul>
  </section>
}

fn describe(chart: Timeline) -> Text {
  figures = chart.dots.map(dot => {
    "{words.date(dot.date)}: {words.signed(dot.volume)}{if dot.is_partial { ", partly measured" } else { "" }}"
  })

  "Volumes in cubic meters. {figures.join("; ")}"
}

view Grid(chart: Timeline) {
  for tick in chart.up.ticks() {
    y = chart.up.pixel(tick)
    <line
      class.zero={tick == 0}
      x1={chart.across.from_pixel}
      x2={chart.across.to_pixel}
      y1={y}
      y2={y}
    />
    <text class="up" x={chart.across.from_pixel - 8.0} y={y + 4.0}>{words.signed(tick)}</text>
  }
  for day in chart.new_years() key day {
    x = chart.across.pixel(day.day_number())
    <line x1={x} x2={x} y1={chart.up.to_pixel} y2={timeline.height - 10.0}/>
    <text class="year" x={x + 5.0} y={timeline.height - 12.0}>"{day.year}"</text>
  }
}
