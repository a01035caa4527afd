import ./helpers { add_survey, day, islet_of, profile_of }

const dates: List<Text> = [
  "2023-02-01", "2023-08-01", "2024-02-01", "2024-08-01", "2025-02-01", "2025-08-01",
]

// An islet that's surveyed every six months, and whose whole beach stands at these heights in
// centimeters. Each centimeter is 30 m³, and the margin is 90 m³. A none skips that survey.
fn surveyed(heights: [Int?]) -> Islet {
  var islet = islet_of([100, 100, 100])
  for i, height in heights { add_survey(edit islet, dates[i], [height, height, height]) }
  islet
}

fn judged(islet: Islet, from: Int, to: Int) -> Judgment {
  Evidence(islet, islet.surveys[from], islet.surveys[to]).judge(Stretch.whole(300))
}

fn verdict_on(heights: [Int?], from: Int, to: Int) -> Verdict {
  judged(surveyed(heights), from, to).verdict
}

test "a loss from one season to the next is too early to judge, however large" {
  expect verdict_on([0, -200], 0, 1) == :too_early
}

test "a loss that's back a year later is a seasonal swing" {
  expect verdict_on([0, -50, 0], 0, 1) == :seasonal
  expect verdict_on([0, -50, 0, -50], 0, 3) == :seasonal
  expect verdict_on([0, -50, 0, -50], 1, 2) == :seasonal
  expect verdict_on([0, -50, 0, -50], 0, 2) == :steady
}

test "a fresh loss isn't called seasonal just because earlier years were level" {
  expect verdict_on([0, none, 0, -50], 0, 2) == :too_early
  expect verdict_on([0, 0, 0, -50], 0, 3) == :mixed
}

test "a loss in each season against itself is lasting" {
  judgment = judged(surveyed([0, -30, -10, -45]), 0, 3)
  expect judgment.verdict == :lasting
  expect judgment.checks.map(check => "{check.from} {check.to} {check.volume}")
    == ["2023-02-01 2024-02-01 -300", "2023-08-01 2024-08-01 -450"]
}

test "a retreat is found even where the season hides it behind a gain" {
  expect verdict_on([0, 50, -20, 30], 0, 3) == :lasting
}

test "a loss has to be more than survey error" {
  expect [-4, -3, 3, 4].map(height => verdict_on([0, none, height], 0, 1))
    == [:lasting, :steady, :steady, :building]
}

test "a retreat that later filled in isn't lasting" {
  expect verdict_on([0, 0, -40, -20, -1], 0, 2) == :recovered
  expect verdict_on([0, 0, -40, -20, -10], 0, 2) == :lasting
}

test "a later storm isn't blamed on an earlier swing" {
  expect verdict_on([0, -50, 0, -50, -90, -140], 0, 1) == :seasonal
}

test "a year whose survey missed part of the stretch is passed over" {
  var islet = surveyed([0, -50])
  add_survey(edit islet, dates[2], [0, 0, none])
  expect judged(islet, 0, 1).verdict == :too_early
  expect judged(islet, 0, 2).verdict == :unmeasured

  add_survey(edit islet, dates[4], [-50, -50, -50])
  expect judged(islet, 0, 1).verdict == :lasting
}

test "a year whose lines stopped well short is passed over too" {
  var islet = surveyed([0, -50])
  for line in ["A", "B", "C"] {
    islet.record(day(dates[2]), line, profile_of([(0, 0), (7, 0)]))
  }

  expect judged(islet, 0, 1).verdict == :too_early
  for line in ["A", "B", "C"] {
    islet.record(day(dates[2]), line, profile_of([(0, 0), (8, 0)]))
  }

  expect judged(islet, 0, 1).verdict == :seasonal
}

test "a loss isn't called seasonal by a year that measured as much ground, but other ground" {
  var islet = islet_of([100, 100, 100])
  for line in ["A", "B", "C"] {
    islet.record(day(dates[0]), line, profile_of([(0, 0), (10, 0), (20, 0)]))
    islet.record(day(dates[1]), line, profile_of([(0, -500), (8, -500)]))
    islet.record(day(dates[2]), line, profile_of([(10, 0), (20, 0)]))
  }

  expect judged(islet, 0, 1).verdict == :too_early

  // The two ends count together. Here they take in 8 and 4 m of the 16, and then 8 and 3 m.
  for line in ["A", "B", "C"] {
    islet.record(day(dates[2]), line, profile_of([(0, 0), (10, 0)]))
  }

  islet.record(day(dates[2]), "A", profile_of([(4, 0), (14, 0)]))
  expect judged(islet, 0, 1).verdict == :seasonal
  islet.record(day(dates[2]), "A", profile_of([(5, 0), (15, 0)]))
  expect judged(islet, 0, 1).verdict == :too_early
}

test "a check that stops more than a year short of the other date doesn't count" {
  expect verdict_on([0, -50, 0, none, none, -50], 0, 3) == :too_early
  expect verdict_on([0, none, none, -50, 0, -50], 0, 3) == :too_early
}

type Index = Int where 0 <= it < 6

test "a beach that only follows the seasons is never in retreat" (
  summer: i8,
  from: Index,
  to: Index,
) {
  heights = List.filled_by(6, i => some(if i % 2 == 0 { 0 } else { Int(summer) }))
  expect verdict_on(heights, min(from, to), max(from, to)) is :seasonal | :steady
}

test "a change within survey error is steady on any stretch, however the cursors round it" {
  islet = surveyed([0, none, each(-3, -2, -1, 1, 3)])
  evidence = Evidence(islet, islet.surveys[0], islet.surveys[1])
  for start in 0..300 {
    for length in [1, 2, 5, 33, 150, 299] {
      expect evidence.judge(Stretch { start, length, lap: 300 }).verdict == :steady
    }
  }
}
