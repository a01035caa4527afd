// Tells a seasonal swing from a lasting retreat, by comparing each season only with itself.
import time { Date }
import ./comparison { Comparison, compare }
import ./evidence {
  Evidence, covers, is_from_two_surveys, is_from_two_years, may_be_check, may_be_return,
  may_rest_on,
}
import ./islet { Islet, Survey }
import ./season { is_same_season_later, months_between }
import ./stretch { Stretch }

part proofs/verdict

pub table Verdict | label: Str                 | short_label: Str {
  lasting         | "Lasting retreat"          | "Retreat"
  recovered       | "Retreat, since recovered" | "Recovered"
  seasonal        | "Seasonal swing"           | "Swing"
  steady          | "Steady"                   | "Steady"
  building        | "Year-on-year gain"        | "Gain"
  mixed           | "Seasons disagree"         | "Unclear"
  too_early       | "Too early to say"         | "Too early"
  unmeasured      | "Too little measured"      | "Too little"
}

// What one comparison found on a stretch. `margin` is how much of it survey error could explain.
pub data Finding { from: Date, to: Date, volume: Int, margin: Size }

pub fn Finding.new(comparison: Comparison, stretch: Stretch) -> Finding {
  claim result.from == comparison.from and result.to == comparison.to
  claim result.volume == comparison.volume(stretch) and result.margin == comparison.margin(stretch)

  Finding {
    from: comparison.from,
    to: comparison.to,
    volume: comparison.volume(stretch),
    margin: comparison.margin(stretch),
  }
}

pub fn Finding.is_loss(self) -> Bool { @volume < -@margin }
pub fn Finding.is_gain(self) -> Bool { @volume > @margin }
pub fn Finding.is_level(self) -> Bool { not @is_loss() and not @is_gain() }

// What no survey clearly shows changing back: the chosen dates' change, a retreat, or the changes
// in parts of a stretch that's level as a whole.
pub type Unreturned = change | retreat | parts

// `checks` are the same-season comparisons that the verdict rests on. `follow_ups` carry each of
// them on to the latest survey of its season, if there has been one since. `unreturned` is why it's
// too early to say, where that isn't for want of checks. If that's a retreat, `outstanding` has the
// checks whose losses aren't shown to be made good.
pub data Judgment {
  verdict: Verdict,
  checks: List<Finding> = [],
  follow_ups: List<Finding> = [],
  unreturned: Unreturned? = none,
  outstanding: List<Finding> = [],
}

// Takes the first date forward to its own season, and the second date back to its own. Each goes
// just past the other date if it can, and otherwise has to come within a year of it.
fn choose_checks(findings: [Finding], from: Date, to: Date) -> List<Finding> {
  claim every check in result {
    findings.has(check) and may_be_check(check.from, check.to, from, to)
  }

  claim if any it in findings { it.from == from and it.to >= to } {
    any check in result { check.from == from and check.to >= to }
  }

  var checks = List<Finding>()
  forward = findings.first_where(it => it.from == from and it.to >= to)
    else findings.last_where(it => it.from == from and months_between(it.to, to) < 12)
  backward = findings.last_where(it => it.to == to and it.from <= from)
    else findings.first_where(it => it.to == to and months_between(from, it.from) < 12)
  if forward is some(check) { checks.push(check) }
  if backward is some(check) and not checks.has(check) { checks.push(check) }
  checks
}

// Whether a comparison begins where one of the checks does, and ends after them all.
spec fn carries_on(checks: [Finding], from: Date, to: Date) -> Bool {
  (any check in checks { check.from == from }) and every check in checks { check.to < to }
}

// Carries each check on from its own start, as far as the surveys go.
fn carry_on(findings: [Finding], checks: [Finding]) -> List<Finding> {
  claim every last in result {
    findings.has(last) and carries_on(checks, last.from, last.to)
  }

  claim every last in result {
    every it in findings {
      if it.from == last.from { it.to <= last.to }
    }
  }

  claim every it in findings {
    if carries_on(checks, it.from, it.to) {
      any last in result { last.from == it.from }
    }
  }

  var follow_ups = List<Finding>()
  for done, check in checks {
    invariant every it in findings {
      if carries_on(checks, it.from, it.to)
          and any tried in checks[..done] { tried.from == it.from } {
        any last in follow_ups { last.from == it.from }
      }
    }

    last = findings.filter(it => it.from == check.from).max_by(it => it.to) else continue
    if checks.all(it => it.to < last.to) { follow_ups.push(last) }
  }

  follow_ups
}

fn weigh(change: Finding, checks: [Finding], follow_ups: [Finding]) -> Verdict {
  spans_dates = checks.any(it => it.from <= change.from) and checks.any(it => it.to >= change.to)
  if not spans_dates { return :too_early }

  if checks.all(it => it.is_loss()) {
    if follow_ups.is_empty() or follow_ups.any(it => it.is_loss()) { :lasting } else { :recovered }
  } else if checks.all(it => it.is_gain()) {
    :building
  } else if checks.all(it => it.is_level()) {
    if change.is_level() { :steady } else { :seasonal }
  } else {
    :mixed
  }
}

fn findings_on(evidence: Evidence, stretch: Stretch) -> List<Finding> {
  claim every found in result {
    any it in evidence.yearly {
      found == Finding(it, stretch) and covers(it, evidence.chosen, stretch)
    }
  }

  claim every it in evidence.yearly {
    if covers(it, evidence.chosen, stretch) { result.has(Finding(it, stretch)) }
  }

  var findings = List<Finding>()
  for comparison in evidence.yearly {
    if covers(comparison, evidence.chosen, stretch) { findings.push(Finding(comparison, stretch)) }
  }

  findings
}

// Whether this is the date of a chosen survey, or of one in the checks.
fn rests_on(date: Date, chosen: Comparison, checks: [Finding]) -> Bool {
  date == chosen.from or date == chosen.to or checks.any(it => date == it.from or date == it.to)
}

// A swing's return is between two of the surveys that the verdict rests on. It covers the chosen
// dates' ground, and goes the opposite way to their change by more than its own margin.
pub spec fn is_swing_back(
  back: Comparison,
  chosen: Comparison,
  checks: [Finding],
  stretch: Stretch,
) -> Bool {
  against = if chosen.volume(stretch) < 0 { back.volume(stretch) } else { -back.volume(stretch) }
  rests_on(back.from, chosen, checks)
    and rests_on(back.to, chosen, checks)
    and covers(back, chosen, stretch)
    and against > back.margin(stretch)
}

fn swings_back(evidence: Evidence, checks: [Finding], stretch: Stretch) -> Bool {
  claim result
    == any it in evidence.possible_returns { is_swing_back(it, evidence.chosen, checks, stretch) }

  has_fallen = evidence.chosen.volume(stretch) < 0
  for it in evidence.possible_returns {
    if not rests_on(it.from, evidence.chosen, checks)
        or not rests_on(it.to, evidence.chosen, checks) {
      continue
    }

    back = Finding(it, stretch)
    goes_back = if has_fallen { back.is_gain() } else { back.is_loss() }
    if goes_back and covers(it, evidence.chosen, stretch) { return true }
  }

  false
}

// A check's return runs from its own end to the survey that carries it on. It covers the chosen
// dates' ground, and gains more than its own margin.
pub spec fn is_recovery(
  back: Comparison,
  chosen: Comparison,
  check: Finding,
  follow_ups: [Finding],
  stretch: Stretch,
) -> Bool {
  back.from == check.to
    and (any last in follow_ups { last.from == check.from and last.to == back.to })
    and covers(back, chosen, stretch)
    and back.volume(stretch) > back.margin(stretch)
}

fn recovers(evidence: Evidence, check: Finding, follow_ups: [Finding], stretch: Stretch) -> Bool {
  claim result == any it in evidence.possible_returns {
    is_recovery(it, evidence.chosen, check, follow_ups, stretch)
  }

  evidence.possible_returns.any(it => {
    it.from == check.to
      and follow_ups.any(last => last.from == check.from and last.to == it.to)
      and Finding(it, stretch).is_gain()
      and covers(it, evidence.chosen, stretch)
  })
}

fn without_returns(
  evidence: Evidence,
  checks: [Finding],
  follow_ups: [Finding],
  stretch: Stretch,
) -> List<Finding> {
  claim every check in result { checks.has(check) }
  claim result.is_empty() == every check in checks {
    any it in evidence.possible_returns {
      is_recovery(it, evidence.chosen, check, follow_ups, stretch)
    }
  }

  claim every check in result {
    not any it in evidence.possible_returns {
      is_recovery(it, evidence.chosen, check, follow_ups, stretch)
    }
  }

  claim every check in checks {
    result.has(check) or any it in evidence.possible_returns {
      is_recovery(it, evidence.chosen, check, follow_ups, stretch)
    }
  }

  var lacking = List<Finding>()
  for check in checks {
    if not recovers(evidence, check, follow_ups, stretch) { lacking.push(check) }
  }

  lacking
}

// Short lines can't give comfort, but a lasting retreat that shows on them is still a warning.
pub fn judge(evidence: Evidence, stretch: Stretch) -> Judgment {
  spec shown = judge_shared_ground(evidence, stretch)
  spec is_well_measured = evidence.chosen.meters_well_measured(stretch) * 2 >= stretch.length
  claim if is_well_measured or shown.verdict == :lasting {
    result == shown
  } else {
    result == Judgment { verdict: :unmeasured }
  }

  judgment = judge_shared_ground(evidence, stretch)
  if judgment.verdict == :lasting
      or evidence.chosen.meters_well_measured(stretch) * 2 >= stretch.length {
    return judgment
  }

  Judgment { verdict: :unmeasured }
}

// What the ground that the surveys share shows, however short its lines are.
fn judge_shared_ground(evidence: Evidence, stretch: Stretch) -> Judgment {
  // Every check is a real comparison of this stretch, in the same season of different years.
  claim every check in result.checks {
    is_same_season_later(check.from, check.to) and any it in evidence.yearly {
      check == Finding(it, stretch) and covers(it, evidence.chosen, stretch)
    }
  }

  // Retreat is called lasting only if there are such checks, and each lost more than its margin.
  claim if result.verdict == :lasting {
    result.checks.size > 0 and every check in result.checks { check.volume < -check.margin }
  }

  // Nobody is told that a loss is only seasonal unless the checks span the dates and show no loss.
  claim if result.verdict is :seasonal | :steady {
    (any check in result.checks { check.from <= evidence.chosen.from })
      and (any check in result.checks { check.to >= evidence.chosen.to })
      and every check in result.checks { check.volume >= -check.margin }
  }

  // There's a verdict just when half of the stretch was compared. It's too early to say just when
  // the checks don't reach both dates, or they do and a return is missing.
  spec is_measured = evidence.chosen.meters_compared(stretch) * 2 >= stretch.length
  claim (result.verdict != :unmeasured) == is_measured
  spec spans_dates = (any check in result.checks { check.from <= evidence.chosen.from })
    and any check in result.checks { check.to >= evidence.chosen.to }
  claim if is_measured {
    (result.verdict == :too_early) == (not spans_dates or result.unreturned is not none)
  }

  claim if result.unreturned is not none { is_measured and spans_dates }

  // It's steady just when the dates and all their years are level, and building just when all the
  // years gained.
  claim (result.verdict == :steady)
    == (spans_dates
      and evidence.chosen.volume(stretch).abs() <= evidence.chosen.margin(stretch)
      and every check in result.checks { check.volume.abs() <= check.margin })
  claim (result.verdict == :building)
    == (spans_dates and every check in result.checks { check.volume > check.margin })

  // Where the dates differ and their years are level, it's a swing just when there's a return.
  spec looks_seasonal = spans_dates
    and evidence.chosen.volume(stretch).abs() > evidence.chosen.margin(stretch)
    and every check in result.checks { check.volume.abs() <= check.margin }
  spec has_swung_back = any it in evidence.possible_returns {
    is_swing_back(it, evidence.chosen, result.checks, stretch)
  }

  claim (result.verdict == :seasonal) == (looks_seasonal and has_swung_back)
  claim (result.unreturned == :change) == (looks_seasonal and not has_swung_back)
  claim every check in result.checks {
    may_be_check(check.from, check.to, evidence.chosen.from, evidence.chosen.to)
  }

  // Each check that can be carried on is, and to the latest survey that it can be.
  claim every it in evidence.yearly {
    if covers(it, evidence.chosen, stretch) and carries_on(result.checks, it.from, it.to) {
      any last in result.follow_ups { last.from == it.from }
    }
  }

  claim every last in result.follow_ups {
    every it in evidence.yearly {
      if covers(it, evidence.chosen, stretch) and it.from == last.from { it.to <= last.to }
    }
  }

  claim every last in result.follow_ups {
    carries_on(result.checks, last.from, last.to) and any it in evidence.yearly {
      last == Finding(it, stretch) and covers(it, evidence.chosen, stretch)
    }
  }

  // A retreat is lasting just when nothing carries it on, or something that does still shows it. No
  // return is asked.
  spec shows_retreat = spans_dates and every check in result.checks { check.volume < -check.margin }
  spec has_filled_in = result.follow_ups.size > 0
    and every last in result.follow_ups { last.volume >= -last.margin }
  claim (result.verdict == :lasting) == (shows_retreat and not has_filled_in)

  // Otherwise it has recovered just when each check has its own return.
  spec has_recovered = every check in result.checks {
    any it in evidence.possible_returns {
      is_recovery(it, evidence.chosen, check, result.follow_ups, stretch)
    }
  }

  claim (result.verdict == :recovered) == (shows_retreat and has_filled_in and has_recovered)
  claim (result.unreturned == :retreat) == (shows_retreat and has_filled_in and not has_recovered)

  // If it hasn't, the checks that are named are just those that lack one.
  claim every check in result.outstanding {
    result.unreturned == :retreat and result.checks.has(check)
  }

  claim if result.unreturned == :retreat {
    every check in result.checks {
      result.outstanding.has(check) == not any it in evidence.possible_returns {
        is_recovery(it, evidence.chosen, check, result.follow_ups, stretch)
      }
    }
  }

  // A real retreat does get called lasting: one that shows in every year that covers the stretch,
  // when one of those runs from the first date to the second or beyond.
  claim if is_measured
      and (any it in evidence.yearly {
        it.from == evidence.chosen.from
          and it.to >= evidence.chosen.to
          and covers(it, evidence.chosen, stretch)
      })
      and every it in evidence.yearly {
        if covers(it, evidence.chosen, stretch) { it.volume(stretch) < -it.margin(stretch) }
      } {
    result.verdict == :lasting
  }

  if evidence.chosen.meters_compared(stretch) * 2 < stretch.length {
    return Judgment { verdict: :unmeasured }
  }

  findings = findings_on(evidence, stretch)
  checks = choose_checks(findings, evidence.chosen.from, evidence.chosen.to)
  follow_ups = carry_on(findings, checks)
  prove if every it in findings { it.is_loss() } {
    every last in follow_ups { last.is_loss() }
  }

  verdict = weigh(Finding(evidence.chosen, stretch), checks, follow_ups)
  prove if verdict == :recovered { not follow_ups[0].is_loss() and findings.has(follow_ups[0]) }
  outstanding = if verdict == :recovered {
    without_returns(evidence, checks, follow_ups, stretch)
  } else {
    []
  }

  // A year that's within its margin doesn't show that any sand came back. Only a return does.
  unreturned: Unreturned? = match verdict {
    :seasonal if not swings_back(evidence, checks, stretch) => :change
    :recovered if not outstanding.is_empty() => :retreat
    else => none
  }

  Judgment {
    verdict: if unreturned is none { verdict } else { :too_early },
    checks,
    follow_ups,
    unreturned,
    outstanding,
  }
}
