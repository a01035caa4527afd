import ./helpers { add_level, add_survey, islet_of }

const dates: List<Text> = [
  "2023-02-01", "2023-08-01", "2024-02-01", "2024-08-01", "2025-02-01", "2025-08-01",
]

// An islet that's surveyed every six months, and whose whole beach stands at these heights in
// centimeters. Each centimeter is 30 m³, and the margin is 90 m³. A none skips that survey.
pub fn surveyed(heights: [Int?]) -> Islet {
  var islet = islet_of([100, 100, 100])
  for i, height in heights { add_survey(edit islet, dates[i], [height, height, height]) }
  islet
}

fn judged(islet: Islet, from: Int, to: Int) -> Judgment {
  judge(Evidence(islet, islet.surveys[from], islet.surveys[to]), Stretch.whole(300))
}

fn verdict_on(heights: [Int?], from: Int, to: Int) -> Verdict {
  judged(surveyed(heights), from, to).verdict
}

test "a loss from one season to the next is too early to judge, however large" {
  expect verdict_on([0, -200], 0, 1) == :too_early
}

test "a loss that's back a year later is a seasonal swing" {
  expect verdict_on([0, -50, 0], 0, 1) == :seasonal
  expect verdict_on([0, -50, 0, -50], 0, 3) == :seasonal
  expect verdict_on([0, -50, 0, -50], 1, 2) == :seasonal
  expect verdict_on([0, -50, 0, -50], 0, 2) == :steady
}

test "a fresh loss isn't called seasonal just because earlier years were level" {
  expect verdict_on([0, none, 0, -50], 0, 2) == :too_early
  expect verdict_on([0, 0, 0, -50], 0, 3) == :mixed
}

test "a loss in each season against itself is lasting" {
  judgment = judged(surveyed([0, -30, -10, -45]), 0, 3)
  expect judgment.verdict == :lasting
  expect judgment.checks.map(check => "{check.from} {check.to} {check.volume}")
    == ["2023-02-01 2024-02-01 -300", "2023-08-01 2024-08-01 -450"]
}

test "a retreat is found even where the season hides it behind a gain" {
  expect verdict_on([0, 50, -20, 30], 0, 3) == :lasting
}

test "a loss has to be more than survey error" {
  expect [-4, -3, 3, 4].map(height => verdict_on([0, none, height], 0, 1))
    == [:lasting, :steady, :steady, :building]
}

test "a retreat that later filled in isn't lasting" {
  expect verdict_on([0, 0, -40, -20, -1], 0, 2) == :recovered
  expect verdict_on([0, 0, -40, -20, -10], 0, 2) == :lasting
}

test "a survey that carries on both checks is measured from each of their starts" {
  var islet = islet_of([100, 100, 100])
  visits = [
    ("2020-07-01", 4), ("2021-05-01", 2), ("2021-07-01", 0), ("2022-06-01", -2), ("2023-06-01", 0),
  ]
  for (date, height) in visits { add_survey(edit islet, date, [height, height, height]) }
  judgment = judged(islet, 1, 2)
  expect judgment.verdict == :lasting
  expect judgment.follow_ups.map(it => "{it.from} {it.to} {it.volume}")
    == ["2021-05-01 2023-06-01 -60", "2020-07-01 2023-06-01 -120"]
}

test "a later storm isn't blamed on an earlier swing" {
  expect verdict_on([0, -50, 0, -50, -90, -140], 0, 1) == :seasonal
}

test "a year whose survey missed part of the stretch is passed over" {
  var islet = surveyed([0, -50])
  add_survey(edit islet, dates[2], [0, 0, none])
  expect judged(islet, 0, 1).verdict == :too_early
  expect judged(islet, 0, 2).verdict == :unmeasured

  add_survey(edit islet, dates[4], [-50, -50, -50])
  expect judged(islet, 0, 1).verdict == :lasting
}

test "a year whose lines stopped well short is passed over too" {
  var islet = surveyed([0, -50])
  add_level(edit islet, dates[2], millimeters: 0, read_at: [0, 7])
  expect judged(islet, 0, 1).verdict == :too_early
  add_level(edit islet, dates[2], millimeters: 0, read_at: [0, 8])
  expect judged(islet, 0, 1).verdict == :seasonal
}

test "a loss isn't called seasonal by a year that measured as much ground, but other ground" {
  var islet = islet_of([100, 100, 100])
  add_level(edit islet, dates[0], millimeters: 0, read_at: [0, 8, 16])
  add_level(edit islet, dates[1], millimeters: -500, read_at: [0, 8])
  add_level(edit islet, dates[2], millimeters: 0, read_at: [8, 16])
  expect judged(islet, 0, 1).verdict == :too_early

  // The two ends count together. Here they take in 8 and 4 m of the 16, and then 8 and 3 m.
  add_level(edit islet, dates[2], millimeters: 0, read_at: [0, 10])
  add_level(edit islet, dates[2], millimeters: 0, read_at: [4, 14], lines: ["A"])
  expect judged(islet, 0, 1).verdict == :seasonal
  add_level(edit islet, dates[2], millimeters: 0, read_at: [5, 15], lines: ["A"])
  expect judged(islet, 0, 1).verdict == :too_early
}

test "a swing's return has to take in three quarters of the same ground" {
  // Only the middle two surveys show a gain. They share 15 m of the 20, and then 14.
  var islet = islet_of([100, 100, 100])
  add_level(edit islet, dates[0], millimeters: 0, read_at: [0, 10, 20])
  add_level(edit islet, dates[1], millimeters: -500, read_at: [0, 10, 18])
  add_level(edit islet, dates[2], millimeters: 0, read_at: [3, 10, 20])
  add_level(edit islet, dates[3], millimeters: -500, read_at: [0, 10, 20])
  expect judged(islet, 0, 3).verdict == :seasonal
  add_level(edit islet, dates[2], millimeters: 0, read_at: [4, 10, 20])
  judgment = judged(islet, 0, 3)
  expect judgment.verdict == :too_early and judgment.unreturned == :change
  expect judgment.checks.size == 2
}

test "a survey that the verdict doesn't rest on can't make a swing" {
  var islet = surveyed([0, -5, -2, none, 3])
  add_survey(edit islet, "2023-11-01", [50, 50, 50])
  expect judged(islet, 0, 1).unreturned == :change
}

test "each sector looks for its return in its own checks" {
  var islet = islet_of([100, 100, 100])
  add_survey(edit islet, dates[0], [0, 0, 0])
  add_survey(edit islet, dates[1], [-5, -5, -5])
  add_survey(edit islet, dates[2], [-2, -2, none])
  add_survey(edit islet, dates[4], [0, 0, 0])
  evidence = Evidence(islet, islet.surveys[0], islet.surveys[1])
  expect [0, 1, 2].map(line => judge(evidence, islet.sector(line)).verdict)
    == [:too_early, :seasonal, :seasonal]
}

test "a recovery has to gain more than the margin" {
  expect verdict_on([0, none, -5, none, -2], 0, 1) == :too_early
  expect verdict_on([0, none, -5, none, -1], 0, 1) == :recovered
}

test "a recovery runs from the end of the check that's carried on, and not from a chosen survey" {
  // February is carried on. It gains 1 cm from its own last year, and far more from either August.
  var islet = surveyed([0, -30, -4, -45, -3])
  expect judged(islet, 1, 2).unreturned == :retreat

  // Now August is, and it gains 4 cm from its own last year, though it's far below every February.
  add_survey(edit islet, dates[3], [-35, -35, -35])
  add_survey(edit islet, dates[5], [-31, -31, -31])
  expect judged(islet, 1, 2).outstanding.map(it => "{it.from} {it.to}") == ["2023-02-01 2024-02-01"]

  // February needs its own 4 cm too.
  add_survey(edit islet, dates[4], [0, 0, 0])
  expect judged(islet, 1, 2).verdict == :recovered
}

test "a recovery's return has to take in three quarters of the same ground" {
  // The last two surveys share 15 m of the 20, and then 14.
  var islet = islet_of([100, 100, 100])
  add_level(edit islet, dates[0], millimeters: 0, read_at: [0, 10, 20])
  add_level(edit islet, dates[1], millimeters: -500, read_at: [0, 10, 20])
  add_level(edit islet, dates[2], millimeters: -500, read_at: [0, 10, 18])
  add_level(edit islet, dates[4], millimeters: 0, read_at: [3, 10, 20])
  expect judged(islet, 0, 1).verdict == :recovered
  add_level(edit islet, dates[4], millimeters: 0, read_at: [4, 10, 20])
  judgment = judged(islet, 0, 1)
  expect judgment.verdict == :too_early and judgment.unreturned == :retreat
}

test "a check that stops more than a year short of the other date doesn't count" {
  expect verdict_on([0, -50, 0, none, none, -50], 0, 3) == :too_early
  expect verdict_on([0, none, none, -50, 0, -50], 0, 3) == :too_early
}

type Index = Int where 0 <= it < 6

test "a beach that only follows the seasons is never in retreat" (
  summer: i8,
  from: Index,
  to: Index,
) {
  heights = List.filled_by(6, i => some(if i % 2 == 0 { 0 } else { Int(summer) }))
  expect verdict_on(heights, min(from, to), max(from, to)) is :seasonal | :steady
}

test "a change within survey error is steady on any stretch, however the cursors round it" {
  islet = surveyed([0, none, each(-3, -2, -1, 1, 3)])
  evidence = Evidence(islet, islet.surveys[0], islet.surveys[1])
  for start in 0..300 {
    for length in [1, 2, 5, 33, 150, 299] {
      expect judge(evidence, Stretch { start, length, lap: 300 }).verdict == :steady
    }
  }
}

// A survey that comes this many months after the last. It finds the whole beach this many times 2
// cm high, and one that's partial misses two of the three lines.
type Months = Int where 1 <= it <= 13
type Level = Int where -3 <= it <= 3
data Visit { months_on: Months, level: Level, is_partial: Bool }

// The model knows a survey by its month, counted from January 2020.
data Seen { month: Int, height: Int, is_partial: Bool }

fn first_of(month: Int) -> Text { "{2020 + month / 12}-{(month % 12 + 1).zero_pad(2)}-01" }

fn is_a_match(earlier: Seen, later: Seen) -> Bool {
  are_trades = [earlier, later].map(it => 4 <= it.month % 12 <= 9)
  is_years_on = any years in 1..20 { (later.month - earlier.month - 12 * years).abs() <= 1 }
  are_trades[0] == are_trades[1] and is_years_on and not earlier.is_partial and not later.is_partial
}

// The nearest match that takes in the other date, or else the nearest that's under a year short.
fn plain_partner(matches: [Seen], months_short: fn(Seen) -> Int) -> Seen? {
  matches
    .filter(it => months_short(it) < 12)
    .min_by(it => (months_short(it) > 0, months_short(it).abs()))
}

fn plain_checks(seen: [Seen], from: Seen, to: Seen) -> List<(Seen, Seen)> {
  if from.is_partial or to.is_partial { return [] }
  forward = plain_partner(seen.filter(it => is_a_match(from, it)), it => to.month - it.month)
  backward = plain_partner(seen.filter(it => is_a_match(it, to)), it => it.month - from.month)
  var checks = List<(Seen, Seen)>()
  if forward is some(later) { checks.push((from, later)) }
  if backward is some(earlier) and not checks.has((earlier, to)) { checks.push((earlier, to)) }
  checks
}

// Whether the beach went the other way, by more than 3 cm, from any of these surveys to a later
// one.
fn plainly_swings_back(surveys: [Seen], rise: Int) -> Bool {
  any earlier in surveys {
    any later in surveys {
      back = if rise < 0 { later.height - earlier.height } else { earlier.height - later.height }
      earlier.month < later.month and back > 3
    }
  }
}

// The latest survey that matches a check's start, if that's after the ends of them all.
fn plain_follow_up(seen: [Seen], checks: [(Seen, Seen)], start: Seen) -> Seen? {
  latest = try seen.last_where(it => is_a_match(start, it))
  if checks.all(it => it.1.month < latest.month) { latest } else { none }
}

fn plain_verdict(seen: [Seen], from: Seen, to: Seen) -> Verdict {
  if from.is_partial or to.is_partial { return :unmeasured }
  checks = plain_checks(seen, from, to)
  if checks.all(it => it.0.month > from.month) or checks.all(it => it.1.month < to.month) {
    return :too_early
  }

  rises = checks.map(((earlier, later)) => later.height - earlier.height)
  if rises.all(rise => rise > 3) { return :building }
  if rises.all(rise => rise.abs() <= 3) {
    rise = to.height - from.height
    if rise.abs() <= 3 { return :steady }
    surveys = checks.flat_map(it => [it.0, it.1]) + [from, to]
    return if plainly_swings_back(surveys, rise) { :seasonal } else { :too_early }
  }

  if rises.any(rise => rise >= -3) { return :mixed }
  var carried_on = 0, made_good = 0
  for (start, end) in checks {
    since = plain_follow_up(seen, checks, start) else continue
    if since.height - start.height < -3 { return :lasting }
    carried_on += 1
    if since.height - end.height > 3 { made_good += 1 }
  }

  if carried_on == 0 {
    :lasting
  } else if made_good == checks.size {
    :recovered
  } else {
    :too_early
  }
}

// Whether the latest survey that carries any check on, if there is one, finds that check's loss.
fn is_still_down(seen: [Seen], checks: [(Seen, Seen)]) -> Bool {
  for since in reverse seen {
    if checks.any(it => it.1.month >= since.month) { break }
    (start, _) = checks.filter(it => is_a_match(it.0, since)).min_by(it => it.0.month) else continue
    return since.height - start.height < -3
  }

  true
}

fn expect_plain_verdicts(visits: [Visit]) {
  var islet = islet_of([100, 100, 100]), seen = List<Seen>(), month = 0
  for visit in visits {
    month += visit.months_on
    height = visit.level * 2
    is_partial = visit.is_partial and visit.level == 1
    seen.push(Seen { month, height, is_partial })
    add_survey(
      edit islet,
      first_of(month),
      if is_partial { [height, none, none] } else { [height, height, height] },
    )
  }

  for to in 1..seen.size {
    for from in 0..to {
      judgment = judged(islet, from, to)
      expect judgment.checks.map(it => "{it.from} {it.to} {it.volume}")
        == plain_checks(seen, seen[from], seen[to]).map(((earlier, later)) => {
          "{first_of(earlier.month)} {first_of(later.month)} {30 * (later.height - earlier.height)}"
        })

      expect judgment.verdict == plain_verdict(seen, seen[from], seen[to])

      // Whatever the model says, a retreat is never called less than lasting while the latest
      // survey to carry it on still finds the loss.
      if judgment.verdict == :recovered or judgment.unreturned == :retreat {
        expect not is_still_down(seen, plain_checks(seen, seen[from], seen[to]))
      }
    }
  }
}

test "the checks and the verdict agree with a plain model, for any two dates" (visits: [Visit; 8]) {
  expect_plain_verdicts(visits)
}

// Surveys at random months seldom have two checks that both lose and are both carried on.
test "they agree too where a beach falls for two years, and then does anything" (
  later: [Level; 4],
) {
  levels: List<Level> = [3, 2, 0, -1]
  expect_plain_verdicts((levels + later).map(level => Visit {
    months_on: 6,
    level,
    is_partial: false,
  }))
}
