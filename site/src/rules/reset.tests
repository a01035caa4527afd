import json
import ./budget { Budget, Fate }
import ./comparison { compare }
import ./helpers {
  day, profile_of, retreating_islet, sloping_islet, tied, untied, untied_islet, with_b_reset,
}
import ./islet { Islet }
import ./runs
import ./stretch { Stretch }
import ./verdict { Evidence }

fn evidence_in(islet: Islet, from_year: Int, to_year: Int) -> Evidence {
  Evidence(islet, islet.surveys[from_year - 2020], islet.surveys[to_year - 2020])
}

// The whole shore's volume, margin and verdict.
fn found(islet: Islet, from_year: Int = 2020, to_year: Int = 2021) -> Text {
  (evidence, whole) = (evidence_in(islet, from_year, to_year), Stretch.whole(islet.lap()))
  judgment = runs.judge_with_parts(evidence, runs.runs_of(evidence), whole)
  "{evidence.chosen.volume(whole)} ±{evidence.chosen.margin(whole)} {judgment.verdict.label}"
}

fn lost_as(fate: Fate, islet: Islet, from_year: Int, to_year: Int) -> Int {
  Budget(evidence_in(islet, from_year, to_year).chosen, 300).total(fate, Stretch.whole(islet.lap()))
}

test "a marker that's set inland doesn't turn a retreat into a gain" {
  expect found(retreating_islet()) == "800 ±360 Year-on-year gain"
  islet = with_b_reset(retreating_islet(), [tied("2021-01-01", 1000, 0)])
  expect found(islet) == "-1100 ±330 Lasting retreat" and lost_as(:left, islet, 2020, 2021) == 1100
}

test "a reset applies from its own date on" {
  islet = sloping_islet([[3000, 3000, 3000], [3000, 3300, 3000]])
  dates = ["2021-02-12", "2021-02-13", "2020-02-12"]
  expect dates.map(date => found(with_b_reset(islet, [tied(date, 0, -300)])))
    == ["0 ±360 Steady", "1200 ±360 Year-on-year gain", "1200 ±360 Year-on-year gain"]
}

test "resets add up in date order, however they're entered" {
  resets = [tied("2021-01-01", 1000, 0), tied("2022-01-01", -500, 200)]
  var islet = with_b_reset(
    sloping_islet([[3000, 3000, 3000], [3000, 3500, 3000], [3000, 3050, 3000]]),
    each(resets.list(), resets.reversed()),
  )
  expect islet.resets_of("B") == resets
  expect found(islet) == "0 ±330 Steady"
  expect found(islet, 2021, 2022) == "0 ±345 Steady" and found(islet, 2020, 2022) == "0 ±345 Steady"

  islet.erase_reset("B", day("2021-01-01"))
  expect found(islet, 2020, 2022) == "1750 ±345 Year-on-year gain"
  expect found(islet, 2021, 2022) == "0 ±345 Steady"
}

test "a marker that's set far inland leaves its line short, or with no shared ground" {
  short = with_b_reset(sloping_islet([[3000, 3000, 3000], [3000, 4250, 3000]]), [
    tied("2021-01-01", 2500, 0),
  ])
  comparison = evidence_in(short, 2020, 2021).chosen
  expect comparison.sections[1]?.width == 1500 and comparison.short_lines(Stretch.whole(300)) == [1]
  expect found(short) == "0 ±285 Too little measured"

  apart = with_b_reset(sloping_islet([[3000, 3000, 3000], [3000, 5000, 3000]]), [
    tied("2021-01-01", 4000, 0),
  ])
  expect found(apart) == "0 ±120 Too little measured"
  expect evidence_in(apart, 2020, 2021).chosen.meters_compared(Stretch.whole(300)) == 100
}

test "a line is as if missed across an untied reset, and is compared on either side of it" {
  islet = untied_islet()
  expect found(islet) == "-800 ±480 Lasting retreat"
    and lost_as(:untraced, islet, 2020, 2021) == 800
  expect evidence_in(islet, 2020, 2021).chosen.meters_compared(Stretch.whole(600)) == 400
  expect found(islet, 2021, 2022) == "-1200 ±720 Lasting retreat"
  expect lost_as(:left, islet, 2021, 2022) == 1200
}

test "a line's twenty resets may all go as far as they can, from readings at the limits" {
  sign = each(-1, 1)
  var islet = with_b_reset(
    retreating_islet(),
    List.filled_by(20, i => tied("{2000 + i}-01-01", sign * 10_000, sign * 5000)),
  )
  expect not islet.set_reset("B", untied("2021-01-01")) and islet.resets_of("B").size == 20

  islet.record(day("2020-02-12"), "B", profile_of([
    (-100, 20_000), (-95, 20_000), (495, -20_000), (500, -20_000),
  ]))
  islet.record(day("2021-02-12"), "B", profile_of([
    (-100, 19_000), (-95, 19_000), (495, -20_000), (500, -20_000),
  ]))
  expect compare(islet, islet.surveys[0], islet.surveys[1]).sections[1]?.area
    == -5 * profile.area_units_per_square_meter
}

test "an islet that was saved before there were resets still opens" {
  saved = `{"name":"Old","lines":[{"name":"A","to_next":5},{"name":"B","to_next":5},{"name":"C","to_next":5}],"surveys":[{"date":"2020-02-12","profiles":{"B":{"readings":[{"distance":50000,"height":-20000}]}}}],"is_made_up":false}`
  expect json.decode<Islet>(saved).resets.size == 0

  // The limits on its readings are still those on what's typed.
  expect json.try_decode<Islet>(saved.replace("50000", "50001")) is none
  expect json.try_decode<Islet>(saved.replace("-20000", "-20001")) is none
}
