// A stretch's volume at each survey, against the survey that the period begins with.
import time { Date }
import ../rules/comparison { Comparison }
import ../rules/evidence
import ../rules/season { Season, season_of }
import ../rules/stretch { Stretch }
import ./axis { Axis }
import ./paths { Point }

pub const width = 560.0
pub const height = 306.0

// Under the plot there's a row for the figures of its lowest dots, and then one for the years.
const plot_bottom = height - 56.0

// A partial survey missed some of the stretch, so its volume isn't like the others'.
pub data Dot { key date: Date, volume: Int, is_partial: Bool }

pub data Timeline { dots: List<Dot>, across: Axis, up: Axis }

// A survey that shares no ground with the first gets no dot, since its volume isn't known to be 0.
pub fn Timeline.new(history: [Comparison], stretch: Stretch) -> Timeline {
  first: read Comparison? = history.first_where(it => it.from == it.to)
  dots = history.filter(it => it.meters_compared(stretch) > 0).map(it => Dot {
    date: it.to,
    volume: it.volume(stretch),
    is_partial: first is some(baseline) and not evidence.covers(it, baseline, stretch),
  })

  days = history.map(it => Int(it.to.day_number()))
  across = Axis {
    low: (days.min() else 0) - 60,
    high: (days.max() else 0) + 60,
    step: 1,
    from_pixel: 58.0,
    to_pixel: width - 12.0,
  }

  Timeline { dots, across, up: Axis(dots.map(dot => dot.volume) + [0], 10, plot_bottom, 22.0) }
}

pub fn Timeline.point(self, dot: Dot) -> Point {
  Point { x: @across.pixel(dot.date.day_number()), y: @up.pixel(dot.volume) }
}

// A figure goes under a dot that's lower than its neighbors, where no line runs through it.
pub fn Timeline.figure_y(self, index: Int) -> F64 {
  dot = @dots[index]
  beside =
    (@dots.get(index - 1)?.volume else dot.volume) + (@dots.get(index + 1)?.volume else dot.volume)
  @point(dot).y + if 2 * dot.volume < beside { 19.0 } else { -10.0 }
}

// Joins the full surveys of one season, or of both.
pub fn Timeline.line(self, season: Season?) -> Text {
  joined =
    @dots.filter(dot => not dot.is_partial and (season is none or season_of(dot.date) == season))
  paths.line(joined.map(dot => @point(dot)))
}

// The New Year's Days to label, of which there's room for eight.
pub fn Timeline.new_years(self) -> List<Date> {
  (first, last) = (@dots.first()?.date.year else return [], @dots.last()?.date.year else return [])
  var days = List<Date>()
  for year in Int(first)..=Int(last) by (Int(last) - first) / 8 + 1 {
    day = Date.of(year, 1, 1) else continue
    if day.day_number() >= @across.low { days.push(day) }
  }

  days
}
