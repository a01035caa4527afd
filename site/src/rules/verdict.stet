// Tells a seasonal swing from a lasting retreat, by comparing each season only with itself.
import time { Date }
import ./comparison { Comparison, compare }
import ./islet { Islet, Survey }
import ./season { is_same_season_later, months_between }
import ./stretch { Stretch }

pub table Verdict | label: Str                 | short_label: Str {
  lasting         | "Lasting retreat"          | "Retreat"
  recovered       | "Retreat, since recovered" | "Recovered"
  seasonal        | "Seasonal swing"           | "Swing"
  steady          | "Steady"                   | "Steady"
  building        | "Year-on-year gain"        | "Gain"
  mixed           | "Seasons disagree"         | "Unclear"
  too_early       | "Too early to say"         | "Too early"
  unmeasured      | "Too little measured"      | "Too little"
}

// What one comparison found on a stretch. `margin` is how much of it survey error could explain.
pub data Finding { from: Date, to: Date, volume: Int, margin: Size }

pub fn Finding.new(comparison: Comparison, stretch: Stretch) -> Finding {
  claim result.from == comparison.from and result.to == comparison.to
  claim result.volume == comparison.volume(stretch) and result.margin == comparison.margin(stretch)

  Finding {
    from: comparison.from,
    to: comparison.to,
    volume: comparison.volume(stretch),
    margin: comparison.margin(stretch),
  }
}

pub fn Finding.is_loss(self) -> Bool { @volume < -@margin }
pub fn Finding.is_gain(self) -> Bool { @volume > @margin }
pub fn Finding.is_level(self) -> Bool { not @is_loss() and not @is_gain() }

// What no survey clearly shows changing back: the chosen dates' change, a retreat, or the changes
// in parts of a stretch that's level as a whole.
pub type Unreturned = change | retreat | parts

// `checks` are the same-season comparisons that the verdict rests on. `follow_ups` carry each of
// them on to the latest survey of its season, if there has been one since. `unreturned` is why it's
// too early to say, where that isn't for want of checks. If that's a retreat, `outstanding` has the
// checks whose losses aren't shown to be made good.
pub data Judgment {
  verdict: Verdict,
  checks: List<Finding> = [],
  follow_ups: List<Finding> = [],
  unreturned: Unreturned? = none,
  outstanding: List<Finding> = [],
}

// The comparison of two chosen surveys, the same-season comparisons that bear on it, and the
// comparisons from any seasons that might show the sand coming back.
pub type Evidence {
  pub readonly chosen: Comparison,
  pub readonly yearly: List<Comparison>,
  pub readonly possible_returns: List<Comparison>,
}
  claim every it in @yearly {
    is_same_season_later(it.from, it.to) and have_same_lines(it, @chosen)
  }

  claim every it in @possible_returns { it.from < it.to and have_same_lines(it, @chosen) }

// Whether this is what comes of comparing two of the islet's surveys, in the same season of
// different years.
pub spec fn is_from_two_years(comparison: Comparison, islet: Islet) -> Bool {
  any earlier in islet.surveys {
    any later in islet.surveys {
      is_same_season_later(earlier.date, later.date)
        and compare(islet, earlier, later) returns _
        and compare(islet, earlier, later) == comparison
    }
  }
}

// Whether this is what comes of comparing one of the islet's surveys with a later one.
pub spec fn is_from_two_surveys(comparison: Comparison, islet: Islet) -> Bool {
  any earlier in islet.surveys {
    any later in islet.surveys {
      earlier.date < later.date
        and compare(islet, earlier, later) returns _
        and compare(islet, earlier, later) == comparison
    }
  }
}

pub fn Evidence.new(islet: Islet, from: Survey, to: Survey) -> Evidence {
  claim compare(islet, from, to) returns _ and result.chosen == compare(islet, from, to)

  // Each comparison has the figures of two of the islet's surveys, as well as their dates.
  claim every it in result.yearly { is_from_two_years(it, islet) }
  claim every it in result.possible_returns { is_from_two_surveys(it, islet) }

  // No same-season pair is left out that begins on the first date, or in the second date's season.
  claim every earlier in islet.surveys {
    every later in islet.surveys {
      if is_same_season_later(earlier.date, later.date)
          and (earlier.date == from.date or is_same_season_later(earlier.date, to.date)) {
        any it in result.yearly { it.from == earlier.date and it.to == later.date }
      }
    }
  }

  // Nor is any pair that might show a return.
  claim every earlier in islet.surveys {
    every later in islet.surveys {
      if may_be_return(earlier.date, later.date, result.chosen, result.yearly) {
        result.possible_returns.has(compare(islet, earlier, later))
      }
    }
  }

  var yearly = List<Comparison>()
  for earlier in islet.surveys {
    if earlier.date != from.date and not is_same_season_later(earlier.date, to.date) { continue }
    for later in islet.surveys {
      if is_same_season_later(earlier.date, later.date) {
        yearly.push(compare(islet, earlier, later))
      }
    }
  }

  chosen = compare(islet, from, to)
  Evidence { chosen, yearly, possible_returns: compare_for_returns(islet, chosen, yearly) }
}

// Whether a same-season pair of dates is near enough to the chosen ones to be one of the checks.
fn may_be_check(earlier: Date, later: Date, from: Date, to: Date) -> Bool {
  (earlier == from and (later >= to or months_between(later, to) < 12))
    or (later == to and (earlier <= from or months_between(from, earlier) < 12))
}

// Whether the verdict on some stretch might rest on the survey of this date.
fn may_rest_on(date: Date, chosen: Comparison, yearly: [Comparison]) -> Bool {
  date == chosen.from or date == chosen.to or yearly.any(it => {
    (date == it.from or date == it.to) and may_be_check(it.from, it.to, chosen.from, chosen.to)
  })
}

// A swing's return is between two such surveys. A recovery's runs from the end of a check to a
// survey that carries it on.
fn may_be_return(earlier: Date, later: Date, chosen: Comparison, yearly: [Comparison]) -> Bool {
  if earlier >= later or not may_rest_on(earlier, chosen, yearly) { return false }
  may_rest_on(later, chosen, yearly)
    or yearly.any(it => it.to == later and may_be_check(it.from, earlier, chosen.from, chosen.to))
}

// Each stretch has its own checks, so this compares the pairs that any stretch could need. Doing
// that once is much quicker than doing it for each sector.
fn compare_for_returns(islet: Islet, chosen: Comparison, yearly: [Comparison]) -> List<Comparison> {
  claim every it in result { it.from < it.to and is_from_two_surveys(it, islet) }
  claim every earlier in islet.surveys {
    every later in islet.surveys {
      if may_be_return(earlier.date, later.date, chosen, yearly) {
        result.has(compare(islet, earlier, later))
      }
    }
  }

  var comparisons = List<Comparison>()
  for earlier in islet.surveys {
    for later in islet.surveys {
      if may_be_return(earlier.date, later.date, chosen, yearly) {
        comparisons.push(compare(islet, earlier, later))
      }
    }
  }

  comparisons
}

// Compares a survey with the earliest one from its time of year, which takes the swing out.
pub fn compare_in_season(islet: Islet, survey: Survey) -> Comparison {
  claim result.to == survey.date
  claim result.from == survey.date or is_same_season_later(result.from, survey.date)

  earliest: read Survey? =
    islet.surveys.first_where(it => is_same_season_later(it.date, survey.date))
  compare(islet, earliest else survey, survey)
}

spec fn have_same_lines(one: Comparison, other: Comparison) -> Bool {
  one.lap == other.lap and one.sections.size == other.sections.size == other.sectors.size
}

// If `chosen` compared both of these lines, so did `other`, over three quarters of the same ground.
spec fn takes_in(other: Comparison, chosen: Comparison, one: Int, next: Int) -> Bool {
  (some(near), some(far)) = (chosen.sections[one], chosen.sections[next]) else return true
  (some(other_near), some(other_far)) =
    (other.sections[one], other.sections[next]) else return false
  4 * (near.width_in_common(other_near) + far.width_in_common(other_far))
    >= 3 * (near.width + far.width)
}

// A comparison can't speak for the chosen one if it missed a sector of the stretch, or took in less
// than three quarters of the same ground there. The change might be on the ground that it left out.
pub fn covers(other: Comparison, chosen: Comparison, stretch: Stretch) -> Bool {
  claim if stretch.lap == chosen.lap and have_same_lines(other, chosen) {
    result == every i, sector in chosen.sectors {
      if sector.overlap(stretch) > 0 { takes_in(other, chosen, i, (i + 1) % chosen.sections.size) }
    }
  }

  for i, sector in chosen.sectors {
    if not sector.is_touched_by(stretch) { continue }
    (some(near), some(far)) = chosen.ends_of(i) else continue
    (some(other_near), some(other_far)) = other.ends_of(i) else return false
    in_common = near.width_in_common(other_near) + far.width_in_common(other_far)
    if in_common * 4 < (near.width + far.width) * 3 { return false }
  }

  true
}

// Takes the first date forward to its own season, and the second date back to its own. Each goes
// just past the other date if it can, and otherwise has to come within a year of it.
fn choose_checks(findings: [Finding], from: Date, to: Date) -> List<Finding> {
  claim every check in result {
    findings.has(check) and may_be_check(check.from, check.to, from, to)
  }

  claim if any it in findings { it.from == from and it.to >= to } {
    any check in result { check.from == from and check.to >= to }
  }

  var checks = List<Finding>()
  forward = findings.first_where(it => it.from == from and it.to >= to)
    else findings.last_where(it => it.from == from and months_between(it.to, to) < 12)
  backward = findings.last_where(it => it.to == to and it.from <= from)
    else findings.first_where(it => it.to == to and months_between(from, it.from) < 12)
  if forward is some(check) { checks.push(check) }
  if backward is some(check) and not checks.has(check) { checks.push(check) }
  checks
}

// Whether a comparison begins where one of the checks does, and ends after them all.
spec fn carries_on(checks: [Finding], from: Date, to: Date) -> Bool {
  (any check in checks { check.from == from }) and every check in checks { check.to < to }
}

// Carries each check on from its own start, as far as the surveys go.
fn carry_on(findings: [Finding], checks: [Finding]) -> List<Finding> {
  claim every last in result {
    findings.has(last) and carries_on(checks, last.from, last.to)
  }

  claim every last in result {
    every it in findings {
      if it.from == last.from { it.to <= last.to }
    }
  }

  claim every it in findings {
    if carries_on(checks, it.from, it.to) {
      any last in result { last.from == it.from }
    }
  }

  var follow_ups = List<Finding>()
  for done, check in checks {
    invariant every it in findings {
      if carries_on(checks, it.from, it.to)
          and any tried in checks[..done] { tried.from == it.from } {
        any last in follow_ups { last.from == it.from }
      }
    }

    last = findings.filter(it => it.from == check.from).max_by(it => it.to) else continue
    if checks.all(it => it.to < last.to) { follow_ups.push(last) }
  }

  follow_ups
}

fn weigh(change: Finding, checks: [Finding], follow_ups: [Finding]) -> Verdict {
  spans_dates = checks.any(it => it.from <= change.from) and checks.any(it => it.to >= change.to)
  if not spans_dates { return :too_early }

  if checks.all(it => it.is_loss()) {
    if follow_ups.is_empty() or follow_ups.any(it => it.is_loss()) { :lasting } else { :recovered }
  } else if checks.all(it => it.is_gain()) {
    :building
  } else if checks.all(it => it.is_level()) {
    if change.is_level() { :steady } else { :seasonal }
  } else {
    :mixed
  }
}

fn Evidence.findings_on(self, stretch: Stretch) -> List<Finding> {
  claim every found in result {
    any it in @yearly {
      found == Finding(it, stretch) and covers(it, @chosen, stretch)
    }
  }

  claim every it in @yearly {
    if covers(it, @chosen, stretch) { result.has(Finding(it, stretch)) }
  }

  var findings = List<Finding>()
  for comparison in @yearly {
    if covers(comparison, @chosen, stretch) { findings.push(Finding(comparison, stretch)) }
  }

  findings
}

// Whether this is the date of a chosen survey, or of one in the checks.
fn rests_on(date: Date, chosen: Comparison, checks: [Finding]) -> Bool {
  date == chosen.from or date == chosen.to or checks.any(it => date == it.from or date == it.to)
}

// A swing's return is between two of the surveys that the verdict rests on. It covers the chosen
// dates' ground, and goes the opposite way to their change by more than its own margin.
pub spec fn is_swing_back(
  back: Comparison,
  chosen: Comparison,
  checks: [Finding],
  stretch: Stretch,
) -> Bool {
  against = if chosen.volume(stretch) < 0 { back.volume(stretch) } else { -back.volume(stretch) }
  rests_on(back.from, chosen, checks)
    and rests_on(back.to, chosen, checks)
    and covers(back, chosen, stretch)
    and against > back.margin(stretch)
}

fn Evidence.swings_back(self, checks: [Finding], stretch: Stretch) -> Bool {
  claim result == any it in @possible_returns { is_swing_back(it, @chosen, checks, stretch) }

  has_fallen = @chosen.volume(stretch) < 0
  for it in @possible_returns {
    if not rests_on(it.from, @chosen, checks) or not rests_on(it.to, @chosen, checks) { continue }
    back = Finding(it, stretch)
    goes_back = if has_fallen { back.is_gain() } else { back.is_loss() }
    if goes_back and covers(it, @chosen, stretch) { return true }
  }

  false
}

// A check's return runs from its own end to the survey that carries it on. It covers the chosen
// dates' ground, and gains more than its own margin.
pub spec fn is_recovery(
  back: Comparison,
  chosen: Comparison,
  check: Finding,
  follow_ups: [Finding],
  stretch: Stretch,
) -> Bool {
  back.from == check.to
    and (any last in follow_ups { last.from == check.from and last.to == back.to })
    and covers(back, chosen, stretch)
    and back.volume(stretch) > back.margin(stretch)
}

fn Evidence.recovers(self, check: Finding, follow_ups: [Finding], stretch: Stretch) -> Bool {
  claim result
    == any it in @possible_returns { is_recovery(it, @chosen, check, follow_ups, stretch) }

  @possible_returns.any(it => {
    it.from == check.to
      and follow_ups.any(last => last.from == check.from and last.to == it.to)
      and Finding(it, stretch).is_gain()
      and covers(it, @chosen, stretch)
  })
}

fn Evidence.without_returns(
  self,
  checks: [Finding],
  follow_ups: [Finding],
  stretch: Stretch,
) -> List<Finding> {
  claim every check in result { checks.has(check) }
  claim result.is_empty() == every check in checks {
    any it in @possible_returns { is_recovery(it, @chosen, check, follow_ups, stretch) }
  }

  claim every check in result {
    not any it in @possible_returns { is_recovery(it, @chosen, check, follow_ups, stretch) }
  }

  claim every check in checks {
    result.has(check)
      or any it in @possible_returns { is_recovery(it, @chosen, check, follow_ups, stretch) }
  }

  var lacking = List<Finding>()
  for check in checks {
    if not @recovers(check, follow_ups, stretch) { lacking.push(check) }
  }

  lacking
}

// Short lines can't give comfort, but a lasting retreat that shows on them is still a warning.
pub fn Evidence.judge(self, stretch: Stretch) -> Judgment {
  spec shown = @judge_shared_ground(stretch)
  spec is_well_measured = @chosen.meters_well_measured(stretch) * 2 >= stretch.length
  claim if is_well_measured or shown.verdict == :lasting {
    result == shown
  } else {
    result == Judgment { verdict: :unmeasured }
  }

  judgment = @judge_shared_ground(stretch)
  if judgment.verdict == :lasting or @chosen.meters_well_measured(stretch) * 2 >= stretch.length {
    return judgment
  }

  Judgment { verdict: :unmeasured }
}

// What the ground that the surveys share shows, however short its lines are.
fn Evidence.judge_shared_ground(self, stretch: Stretch) -> Judgment {
  // Every check is a real comparison of this stretch, in the same season of different years.
  claim every check in result.checks {
    is_same_season_later(check.from, check.to) and any it in @yearly {
      check == Finding(it, stretch) and covers(it, @chosen, stretch)
    }
  }

  // Retreat is called lasting only if there are such checks, and each lost more than its margin.
  claim if result.verdict == :lasting {
    result.checks.size > 0 and every check in result.checks { check.volume < -check.margin }
  }

  // Nobody is told that a loss is only seasonal unless the checks span the dates and show no loss.
  claim if result.verdict is :seasonal | :steady {
    (any check in result.checks { check.from <= @chosen.from })
      and (any check in result.checks { check.to >= @chosen.to })
      and every check in result.checks { check.volume >= -check.margin }
  }

  // There's a verdict just when half of the stretch was compared. It's too early to say just when
  // the checks don't reach both dates, or they do and a return is missing.
  spec is_measured = @chosen.meters_compared(stretch) * 2 >= stretch.length
  claim (result.verdict != :unmeasured) == is_measured
  spec spans_dates = (any check in result.checks { check.from <= @chosen.from })
    and any check in result.checks { check.to >= @chosen.to }
  claim if is_measured {
    (result.verdict == :too_early) == (not spans_dates or result.unreturned is not none)
  }

  claim if result.unreturned is not none { is_measured and spans_dates }

  // It's steady just when the dates and all their years are level, and building just when all the
  // years gained.
  claim (result.verdict == :steady)
    == (spans_dates
      and @chosen.volume(stretch).abs() <= @chosen.margin(stretch)
      and every check in result.checks { check.volume.abs() <= check.margin })
  claim (result.verdict == :building)
    == (spans_dates and every check in result.checks { check.volume > check.margin })

  // Where the dates differ and their years are level, it's a swing just when there's a return.
  spec looks_seasonal = spans_dates
    and @chosen.volume(stretch).abs() > @chosen.margin(stretch)
    and every check in result.checks { check.volume.abs() <= check.margin }
  spec has_swung_back = any it in @possible_returns {
    is_swing_back(it, @chosen, result.checks, stretch)
  }

  claim (result.verdict == :seasonal) == (looks_seasonal and has_swung_back)
  claim (result.unreturned == :change) == (looks_seasonal and not has_swung_back)
  claim every check in result.checks {
    may_be_check(check.from, check.to, @chosen.from, @chosen.to)
  }

  // Each check that can be carried on is, and to the latest survey that it can be.
  claim every it in @yearly {
    if covers(it, @chosen, stretch) and carries_on(result.checks, it.from, it.to) {
      any last in result.follow_ups { last.from == it.from }
    }
  }

  claim every last in result.follow_ups {
    every it in @yearly {
      if covers(it, @chosen, stretch) and it.from == last.from { it.to <= last.to }
    }
  }

  claim every last in result.follow_ups {
    carries_on(result.checks, last.from, last.to) and any it in @yearly {
      last == Finding(it, stretch) and covers(it, @chosen, stretch)
    }
  }

  // A retreat is lasting just when nothing carries it on, or something that does still shows it. No
  // return is asked.
  spec shows_retreat = spans_dates and every check in result.checks { check.volume < -check.margin }
  spec has_filled_in = result.follow_ups.size > 0
    and every last in result.follow_ups { last.volume >= -last.margin }
  claim (result.verdict == :lasting) == (shows_retreat and not has_filled_in)

  // Otherwise it has recovered just when each check has its own return.
  spec has_recovered = every check in result.checks {
    any it in @possible_returns { is_recovery(it, @chosen, check, result.follow_ups, stretch) }
  }

  claim (result.verdict == :recovered) == (shows_retreat and has_filled_in and has_recovered)
  claim (result.unreturned == :retreat) == (shows_retreat and has_filled_in and not has_recovered)

  // If it hasn't, the checks that are named are just those that lack one.
  claim every check in result.outstanding {
    result.unreturned == :retreat and result.checks.has(check)
  }

  claim if result.unreturned == :retreat {
    every check in result.checks {
      result.outstanding.has(check) == not any it in @possible_returns {
        is_recovery(it, @chosen, check, result.follow_ups, stretch)
      }
    }
  }

  // A real retreat does get called lasting: one that shows in every year that covers the stretch,
  // when one of those runs from the first date to the second or beyond.
  claim if is_measured
      and (any it in @yearly {
        it.from == @chosen.from and it.to >= @chosen.to and covers(it, @chosen, stretch)
      })
      and every it in @yearly {
        if covers(it, @chosen, stretch) { it.volume(stretch) < -it.margin(stretch) }
      } {
    result.verdict == :lasting
  }

  if @chosen.meters_compared(stretch) * 2 < stretch.length {
    return Judgment { verdict: :unmeasured }
  }

  findings = @findings_on(stretch)
  checks = choose_checks(findings, @chosen.from, @chosen.to)
  follow_ups = carry_on(findings, checks)
  prove if every it in findings { it.is_loss() } {
    every last in follow_ups { last.is_loss() }
  }

  verdict = weigh(Finding(@chosen, stretch), checks, follow_ups)
  prove if verdict == :recovered { not follow_ups[0].is_loss() and findings.has(follow_ups[0]) }
  outstanding = if verdict == :recovered {
    @without_returns(checks, follow_ups, stretch)
  } else {
    []
  }

  // A year that's within its margin doesn't show that any sand came back. Only a return does.
  unreturned: Unreturned? = match verdict {
    :seasonal if not @swings_back(checks, stretch) => :change
    :recovered if not outstanding.is_empty() => :retreat
    else => none
  }

  Judgment {
    verdict: if unreturned is none { verdict } else { :too_early },
    checks,
    follow_ups,
    unreturned,
    outstanding,
  }
}

// Whether two of the islet's surveys, in the same season of different years, show this stretch
// losing more than its margin.
pub spec fn has_retreated(islet: Islet, stretch: Stretch) -> Bool {
  any it: Comparison {
    is_from_two_years(it, islet) and it.volume(stretch) < -it.margin(stretch)
  }
}

// This goes all the way from the islet's record to the verdict.
pub proof fn lasting_takes_two_years(islet: Islet, from: Survey, to: Survey, stretch: Stretch) {
  claim if Evidence(islet, from, to) returns evidence and evidence.judge(stretch) returns judgment {
    if judgment.verdict == :lasting { has_retreated(islet, stretch) }
  }
}

// Whether the islet's surveys show this stretch both losing and gaining more than their margins.
pub spec fn has_lost_and_gained(islet: Islet, stretch: Stretch) -> Bool {
  (any it: Comparison {
    is_from_two_surveys(it, islet) and it.volume(stretch) < -it.margin(stretch)
  })
    and any it: Comparison {
      is_from_two_surveys(it, islet) and it.volume(stretch) > it.margin(stretch)
    }
}

// Nobody is told that sand comes back unless the record shows it going both ways.
pub proof fn coming_back_takes_a_loss_and_a_gain(
  islet: Islet,
  from: Size,
  to: Size,
  stretch: Stretch,
) {
  require from < to < islet.surveys.size
  claim if Evidence(islet, islet.surveys[from], islet.surveys[to]) returns evidence
      and evidence.judge(stretch) returns judgment {
    if judgment.verdict is :seasonal | :recovered { has_lost_and_gained(islet, stretch) }
  }

  if Evidence(islet, islet.surveys[from], islet.surveys[to]) returns evidence {
    prove is_from_two_surveys(evidence.chosen, islet)
    prove every it in evidence.yearly { is_from_two_surveys(it, islet) }
  }
}

// Whether a later survey of the check's own season finds the stretch within the margin of where it
// began, and more than the margin above where it ended.
pub spec fn is_back_in(islet: Islet, check: Finding, stretch: Stretch) -> Bool {
  any since: Comparison {
    is_from_two_years(since, islet)
      and since.from == check.from
      and since.volume(stretch) >= -since.margin(stretch)
      and any back: Comparison {
        is_from_two_surveys(back, islet)
          and back.from == check.to
          and back.to == since.to
          and back.volume(stretch) > back.margin(stretch)
      }
  }
}

// A retreat is never called recovered while a comparison that it rests on hasn't been made good.
pub proof fn recovery_leaves_no_loss(islet: Islet, from: Survey, to: Survey, stretch: Stretch) {
  claim if Evidence(islet, from, to) returns evidence and evidence.judge(stretch) returns judgment {
    if judgment.verdict == :recovered {
      judgment.checks.size > 0
        and every check in judgment.checks { is_back_in(islet, check, stretch) }
    }
  }

  if Evidence(islet, from, to) returns evidence
      and evidence.judge(stretch) returns judgment
      and judgment.verdict == :recovered {
    prove every check in judgment.checks { is_back_in(islet, check, stretch) } by {
      a_return_makes_good(islet, evidence, check, judgment.follow_ups, stretch)
    }
  }
}

proof fn a_return_makes_good(
  islet: Islet,
  evidence: Evidence,
  check: Finding,
  follow_ups: [Finding],
  stretch: Stretch,
) {
  require every it in evidence.yearly { is_from_two_years(it, islet) }
  require every it in evidence.possible_returns { is_from_two_surveys(it, islet) }
  require every last in follow_ups {
    last.volume >= -last.margin and any it in evidence.yearly { last == Finding(it, stretch) }
  }

  require any it in evidence.possible_returns {
    is_recovery(it, evidence.chosen, check, follow_ups, stretch)
  }

  claim is_back_in(islet, check, stretch)
}

// Nobody is told that no survey shows a return when two of the islet's surveys do.
pub proof fn no_return_is_missed(islet: Islet, from: Survey, to: Survey, stretch: Stretch) {
  claim if Evidence(islet, from, to) returns evidence and evidence.judge(stretch) returns judgment {
    every it: Comparison {
      if is_from_two_surveys(it, islet) and judgment.unreturned == :change {
        not is_swing_back(it, evidence.chosen, judgment.checks, stretch)
      }
    }
  }

  claim if Evidence(islet, from, to) returns evidence and evidence.judge(stretch) returns judgment {
    every it: Comparison {
      every check in judgment.outstanding {
        if is_from_two_surveys(it, islet) {
          not is_recovery(it, evidence.chosen, check, judgment.follow_ups, stretch)
        }
      }
    }
  }

  if Evidence(islet, from, to) returns evidence and evidence.judge(stretch) returns judgment {
    prove every date: Date {
      if rests_on(date, evidence.chosen, judgment.checks) {
        may_rest_on(date, evidence.chosen, evidence.yearly)
      }
    }

    // A recovery's return runs from a check's end to the survey that carries it on.
    prove every check in judgment.checks {
      every last in judgment.follow_ups {
        if last.from == check.from {
          may_be_return(check.to, last.to, evidence.chosen, evidence.yearly)
        }
      }
    }

    prove every it: Comparison {
      if is_from_two_surveys(it, islet)
          and may_be_return(it.from, it.to, evidence.chosen, evidence.yearly) {
        evidence.possible_returns.has(it)
      }
    }

    prove every check in judgment.outstanding {
      judgment.checks.has(check) and every it in evidence.possible_returns {
        not is_recovery(it, evidence.chosen, check, judgment.follow_ups, stretch)
      }
    }

    prove every it: Comparison {
      every check in judgment.outstanding {
        if is_recovery(it, evidence.chosen, check, judgment.follow_ups, stretch) {
          may_be_return(it.from, it.to, evidence.chosen, evidence.yearly)
        }
      }
    }
  }
}
