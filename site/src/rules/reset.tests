import json
import ./budget { Budget, Fate }
import ./comparison { compare }
import ./evidence { Evidence }
import ./helpers {
  day, islet_of, profile_of, reset_islet, retreating_islet, sloping_islet, tied, untied,
  untied_islet, with_b_reset,
}
import ./islet { Islet }
import ./movement
import ./profile { Reading }
import ./runs
import ./stretch { Stretch }

fn evidence_in(islet: Islet, from_year: Int, to_year: Int) -> Evidence {
  Evidence(islet, islet.surveys[from_year - 2020], islet.surveys[to_year - 2020])
}

// The whole shore's volume, margin and verdict.
fn found(islet: Islet, from_year: Int = 2020, to_year: Int = 2021) -> Text {
  (evidence, whole) = (evidence_in(islet, from_year, to_year), Stretch.whole(islet.lap()))
  judgment = runs.judge_with_parts(evidence, runs.runs_of(evidence), whole)
  "{evidence.chosen.volume(whole)} ±{evidence.chosen.margin(whole)} {judgment.verdict.label}"
}

fn lost_as(fate: Fate, islet: Islet, from_year: Int, to_year: Int) -> Int {
  Budget(evidence_in(islet, from_year, to_year).chosen, 300).total(fate, Stretch.whole(islet.lap()))
}

test "a marker that's set inland doesn't turn a retreat into a gain" {
  expect found(retreating_islet()) == "800 ±360 Year-on-year gain"
  islet = reset_islet()
  expect found(islet) == "-1100 ±330 Lasting retreat" and lost_as(:left, islet, 2020, 2021) == 1100
}

test "a reset applies from its own date on" {
  islet = sloping_islet([[3000, 3000, 3000], [3000, 3300, 3000]])
  dates = ["2021-02-12", "2021-02-13", "2020-02-12"]
  expect dates.map(date => found(with_b_reset(islet, [tied(date, 0, -300)])))
    == ["0 ±360 Steady", "1200 ±360 Year-on-year gain", "1200 ±360 Year-on-year gain"]
}

test "resets add up in date order, however they're entered" {
  resets = [tied("2021-01-01", 1000, 0), tied("2022-01-01", -500, 200)]
  var islet = with_b_reset(
    sloping_islet([[3000, 3000, 3000], [3000, 3500, 3000], [3000, 3050, 3000]]),
    each(resets.list(), resets.reversed()),
  )
  expect islet.resets_of("B") == resets
  expect found(islet) == "0 ±330 Steady"
  expect found(islet, 2021, 2022) == "0 ±345 Steady" and found(islet, 2020, 2022) == "0 ±345 Steady"

  islet.erase_reset("B", day("2021-01-01"))
  expect found(islet, 2020, 2022) == "1750 ±345 Year-on-year gain"
  expect found(islet, 2021, 2022) == "0 ±345 Steady"
}

test "a marker that's set far inland leaves its line short, or with no shared ground" {
  short = with_b_reset(sloping_islet([[3000, 3000, 3000], [3000, 4250, 3000]]), [
    tied("2021-01-01", 2500, 0),
  ])
  comparison = evidence_in(short, 2020, 2021).chosen
  expect comparison.sections[1]?.width == 1500 and comparison.short_lines(Stretch.whole(300)) == [1]
  expect found(short) == "0 ±285 Too little measured"

  apart = with_b_reset(sloping_islet([[3000, 3000, 3000], [3000, 5000, 3000]]), [
    tied("2021-01-01", 4000, 0),
  ])
  expect found(apart) == "0 ±120 Too little measured"
  expect evidence_in(apart, 2020, 2021).chosen.meters_compared(Stretch.whole(300)) == 100
}

test "a line is as if missed across an untied reset, and is compared on either side of it" {
  islet = untied_islet()
  expect found(islet) == "-800 ±480 Lasting retreat"
    and lost_as(:untraced, islet, 2020, 2021) == 800
  expect evidence_in(islet, 2020, 2021).chosen.meters_compared(Stretch.whole(600)) == 400
  expect found(islet, 2021, 2022) == "-1200 ±720 Lasting retreat"
  expect lost_as(:left, islet, 2021, 2022) == 1200
}

test "a line's twenty resets may all go as far as they can, from readings at the limits" {
  sign = each(-1, 1)
  var islet = with_b_reset(
    retreating_islet(),
    List.filled_by(20, i => tied("{2000 + i}-01-01", sign * 10_000, sign * 5000)),
  )
  expect not islet.set_reset("B", untied("2021-01-01")) and islet.resets_of("B").size == 20

  islet.record(day("2020-02-12"), "B", profile_of([
    (-100, 20_000), (-95, 20_000), (495, -20_000), (500, -20_000),
  ]))
  islet.record(day("2021-02-12"), "B", profile_of([
    (-100, 19_000), (-95, 19_000), (495, -20_000), (500, -20_000),
  ]))
  expect compare(islet, islet.surveys[0], islet.surveys[1]).sections[1]?.area
    == -5 * profile.area_units_per_square_meter
}

test "an islet that was saved before there were resets still opens" {
  saved = `{"name":"Old","lines":[{"name":"A","to_next":5},{"name":"B","to_next":5},{"name":"C","to_next":5}],"surveys":[{"date":"2020-02-12","profiles":{"B":{"readings":[{"distance":50000,"height":-20000}]}}}],"is_made_up":false}`
  expect json.decode<Islet>(saved).resets.size == 0

  // The limits on its readings are still those on what's typed.
  expect json.try_decode<Islet>(saved.replace("50000", "50001")) is none
  expect json.try_decode<Islet>(saved.replace("-20000", "-20001")) is none
}

const survey_dates: List<Text> = [
  "2020-02-12", "2020-08-12", "2021-02-12", "2021-08-12", "2022-02-12",
]

// A beach as it really was, read at uneven steps between two distances from its first marker.
type Steps = Int where 0 <= it <= 3
data Beach { rise: i8, skipped_near: Steps, skipped_far: Steps }

fn Beach.profile(self, survey: Int) -> Profile {
  readings = List.filled_by(8, i => Reading {
    distance: i * 613 + survey * 97,
    height: 3000 - i * i * 53 + Int(@rise) * 3,
  })

  Profile { readings: readings[@skipped_near..8 - @skipped_far].list() }
}

// A marker that's set on the day of a survey, or the day after it.
type SurveyNumber = Int where 0 <= it < 5
type Meters = Int where -2500 <= it <= 2500
data Setting { is_on_b: Bool, survey: SurveyNumber, is_after: Bool, inland: Meters, higher: i8 }

fn Setting.line(self) -> Text {
  if @is_on_b { "B" } else { "A" }
}

fn Setting.date(self) -> Date {
  Date.from_day_number(day(survey_dates[@survey]).day_number() + if @is_after { 1 } else { 0 })
}

fn Setting.reset(self) -> Reset {
  Reset { date: @date(), tie: Tie { inland: @inland, higher: Int(@higher) * 7 } }
}

// What the observers would type as they moved their markers. It records no resets.
fn as_typed(beaches: [[Beach; 3]; 5], settings: [Setting]) -> Islet {
  var islet = islet_of([70, 100, 130])
  for survey, date in survey_dates {
    for line, name in ["A", "B", "C"] {
      var typed = beaches[survey][line].profile(survey)
      for setting in settings {
        if setting.line() != name
            or setting.survey + (if setting.is_after { 1 } else { 0 }) > survey {
          continue
        }

        typed = Profile {
          readings: typed.readings.map(it => Reading {
            distance: it.distance + setting.inland,
            height: it.height - Int(setting.higher) * 7,
          }),
        }
      }

      islet.record(day(date), name, typed)
    }
  }

  islet
}

// Every volume, margin and verdict that the page could give for the whole shore, or a sector, and
// each line's move at a tide mark of 2 m.
fn all_found(islet: Islet) -> List<Text> {
  var lines = List<Text>()
  for to, later in islet.surveys {
    for earlier in islet.surveys[..to] {
      evidence = Evidence(islet, earlier, later)
      (chosen, band) = (evidence.chosen, runs.runs_of(evidence))
      for it in [Stretch.whole(300), islet.sector(0), islet.sector(1), islet.sector(2)] {
        lines.push(
          "{chosen.volume(it)} ±{chosen.margin(it)} {runs.judge_with_parts(evidence, band, it)}"
        )
      }

      for it in islet.lines {
        move = movement.line_movement(islet, earlier, later, it.name, 2000).move
        lines.push(if move is :inland(tenths) { "{tenths}" } else { "no figure" })
      }
    }
  }

  lines
}

test "the same ground gives the same figures and verdicts, from whichever tied marker" (
  beaches: [[Beach; 3]; 5],
  drawn: [Setting; 4],
) {
  settings = Map.of(drawn, it => ((it.line(), it.date()), it)).values()
  var moved = as_typed(beaches, settings)
  for it in settings { expect moved.set_reset(it.line(), it.reset()) }
  expect all_found(moved) == all_found(as_typed(beaches, []))
}

test "nothing depends on where an untied marker was set" (
  beaches: [[Beach; 3]; 5],
  setting: Setting,
) {
  var moved = as_typed(beaches, [setting]), unmoved = as_typed(beaches, [])
  lost = Reset { date: setting.date(), tie: none }
  expect moved.set_reset(setting.line(), lost) and unmoved.set_reset(setting.line(), lost)
  expect all_found(moved) == all_found(unmoved)

  // Across it, the line might as well have been missed.
  (first, last) = (moved.surveys[0], moved.surveys[4])
  if first.date < lost.date <= last.date {
    var missed = as_typed(beaches, [])
    missed.erase(last.date, setting.line())
    expect compare(moved, first, last) == compare(missed, missed.surveys[0], missed.surveys[4])
  }
}

test "a reset alters no reading, and no sector between two surveys on the same side of it" (
  beaches: [[Beach; 3]; 5],
  earlier: [Setting; 2],
  setting: Setting,
  tie: Tie?,
) {
  var before = as_typed(beaches, [])
  for it in earlier { expect before.set_reset(it.line(), it.reset()) }
  var after = copy before
  expect after.set_reset(setting.line(), Reset { date: setting.date(), tie })
  expect after.surveys == before.surveys

  for one in before.surveys {
    for other in before.surveys {
      if (one.date < setting.date()) == (other.date < setting.date()) {
        expect compare(after, one, other).sectors == compare(before, one, other).sectors
      }
    }
  }
}
