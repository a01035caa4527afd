// What the person has chosen to compare, and all that follows from it.
import time { Date }
import ./records
import ./rules/budget { Budget }
import ./rules/comparison { compare }
import ./rules/evidence { Evidence, compare_in_season }
import ./rules/islet { Survey }
import ./rules/movement { line_movement }
import ./rules/period { Period }
import ./rules/runs { runs_of, worst_retreat }
import ./rules/stretch { Stretch }
import ./tide

pub const longest_reach = 1000

var period = Period {}
var selected: Stretch? = none

// How far apart a loss and a gain may be, in meters, and still be paired.
pub var reach: Size = 300

// An islet with no surveys is studied as if it had one that measured nothing.
const blank_survey = Survey { date: Date.from_day_number(0), profiles: Map() }

live surveys: List<Survey> = if records.islet.surveys.is_empty() {
  [blank_survey]
} else {
  records.islet.surveys
}

live indexes = @period.indexes(@surveys)

pub live from = @surveys[@indexes.0]
pub live to = @surveys[@indexes.1]

pub live evidence = Evidence(records.islet, @from, @to)
pub live comparison = @evidence.chosen
pub live budget = Budget(@comparison, @reach)
pub live runs = runs_of(@evidence)

// Each line's edges and move. The totals and the cross section both read these, so they agree.
pub live movements =
  records.islet.lines.map(it => line_movement(records.islet, @from, @to, it.name, tide.mark))

pub live whole_shore = Stretch.whole(records.islet.lap())

// A selection is dropped if the shore is no longer the length that it was made on.
pub live stretch = if @selected is some(it) and it.lap == @whole_shore.lap {
  it
} else {
  worst_retreat(@runs, @evidence) else @whole_shore
}

// Each survey against the one that the period begins with.
pub live history = records.islet.surveys.map(survey => compare(records.islet, @from, survey))

pub live history_by_season = records.islet.surveys.map(it => compare_in_season(records.islet, it))

pub fn is_chosen(date: Date) -> Bool { date == @from.date or date == @to.date }

pub fn start_over() { (@period, @selected) = (Period {}, none) }
pub fn select(next: Stretch) { @selected = next }
pub fn set_reach(meters: Size) { @reach = meters }
pub fn start_on(date: Date) { set_period(@period.starting(date)) }
pub fn end_on(date: Date) { set_period(@period.ending(date)) }

// The cursors stay put, even if the page chose their places.
fn set_period(next: Period) {
  @selected = @stretch
  @period = next
}
