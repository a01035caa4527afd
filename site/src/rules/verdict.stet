// Tells a seasonal swing from a lasting retreat, by comparing each season only with itself.
import time { Date }
import ./comparison { Comparison, compare }
import ./evidence {
  Evidence, covers, is_from_two_surveys, is_from_two_years, may_be_check, may_be_return,
  may_rest_on,
}
import ./islet { Islet, Survey }
import ./season { is_same_season_later, months_between }
import ./stretch { Stretch }

part proofs/verdict

pub table Verdict | label: Str                 | short_label: Str {
  lasting         | "Lasting retreat"          | "Retreat"
  recovered       | "Retreat, since recovered" | "Recovered"
  seasonal        | "Seasonal swing"           | "Swing"
  steady          | "Steady"                   | "Steady"
  building        | "Year-on-year gain"        | "Gain"
  mixed           | "Seasons disagree"         | "Unclear"
  too_early       | "Too early to say"         | "Too early"
  unmeasured      | "Too little measured"      | "Too little"
}

// What one comparison found on a stretch. `margin` is how much of it survey error could explain.
pub data Finding { from: Date, to: Date, volume: Int, margin: Size }

pub fn Finding.new(comparison: Comparison, stretch: Stretch) -> Finding {
  claim result.from == comparison.from and result.to == comparison.to
  claim result.volume == comparison.volume(stretch) and result.margin == comparison.margin(stretch)

  Finding {
    from: comparison.from,
    to: comparison.to,
    volume: comparison.volume(stretch),
    margin: comparison.margin(stretch),
  }
}

pub fn Finding.is_loss(self) -> Bool { @volume < -@margin }
pub fn Finding.is_gain(self) -> Bool { @volume > @margin }
pub fn Finding.is_level(self) -> Bool { not @is_loss() and not @is_gain() }

// What no survey clearly shows changing back: the chosen dates' change, a retreat, or the changes
// in parts of a stretch that's level as a whole.
pub type Unreturned = change | retreat | parts

// `checks` are the same-season comparisons that the verdict rests on. `follow_ups` carry each of
// them on to the latest survey of its season, if there has been one since. `unreturned` is why it's
// too early to say, where that isn't for want of checks. If that's a retreat, `outstanding` has the
// checks whose losses aren't shown to be made good.
pub data Judgment {
  verdict: Verdict,
  checks: List<Finding> = [],
  follow_ups: List<Finding> = [],
  unreturned: Unreturned? = none,
  outstanding: List<Finding> = [],
}

// Short lines can't give comfort, but a lasting retreat that shows on them is still a warning.
pub fn judge(evidence: Evidence, stretch: Stretch) -> Judgment {
  spec shown = judge_shared_ground(evidence, stretch)
  spec is_well_measured = evidence.chosen.meters_well_measured(stretch) * 2 >= stretch.length
  claim if is_well_measured or shown.verdict == :lasting {
    result == shown
  } else {
    result == Judgment { verdict: :unmeasured }
  }

  judgment = judge_shared_ground(evidence, stretch)
  if judgment.verdict == :lasting
      or evidence.chosen.meters_well_measured(stretch) * 2 >= stretch.length {
    return judgment
  }

  Judgment { verdict: :unmeasured }
}

// What the ground that the surveys share shows, however short its lines are. The claims about just
// when each verdict is given are in proofs/verdict.stet.
fn judge_shared_ground(evidence: Evidence, stretch: Stretch) -> Judgment {
  chosen = evidence.chosen
  if chosen.meters_compared(stretch) * 2 < stretch.length {
    return Judgment { verdict: :unmeasured }
  }

  findings = findings_on(evidence, stretch)
  checks = choose_checks(findings, chosen.from, chosen.to)
  follow_ups = carry_on(findings, checks)

  // It's too early to say until something more is shown.
  var judgment = Judgment { verdict: :too_early, checks, follow_ups }
  if not checks.any(it => it.from <= chosen.from) or not checks.any(it => it.to >= chosen.to) {
    return judgment
  }

  if checks.all(it => it.is_loss()) {
    if follow_ups.is_empty() or follow_ups.any(it => it.is_loss()) {
      judgment.verdict = :lasting
    } else {
      judgment.outstanding = without_returns(evidence, checks, follow_ups, stretch)
      if judgment.outstanding.is_empty() {
        judgment.verdict = :recovered
      } else {
        judgment.unreturned = :retreat
      }
    }
  } else if checks.all(it => it.is_gain()) {
    judgment.verdict = :building
  } else if not checks.all(it => it.is_level()) {
    judgment.verdict = :mixed
  } else if Finding(chosen, stretch).is_level() {
    judgment.verdict = :steady
  } else if swings_back(evidence, checks, stretch) {
    judgment.verdict = :seasonal
  } else {
    // A year that's within its margin doesn't show that any sand came back. Only a return does.
    judgment.unreturned = :change
  }

  judgment
}

// What each same-season comparison found, if it covers the stretch.
fn findings_on(evidence: Evidence, stretch: Stretch) -> List<Finding> {
  claim every found in result {
    any it in evidence.yearly {
      found == Finding(it, stretch) and covers(it, evidence.chosen, stretch)
    }
  }

  claim every it in evidence.yearly {
    if covers(it, evidence.chosen, stretch) { result.has(Finding(it, stretch)) }
  }

  var findings = List<Finding>()
  for comparison in evidence.yearly {
    if covers(comparison, evidence.chosen, stretch) { findings.push(Finding(comparison, stretch)) }
  }

  findings
}

// Takes the first date forward to its own season, and the second date back to its own. Each goes
// just past the other date if it can, and otherwise has to come within a year of it.
fn choose_checks(findings: [Finding], from: Date, to: Date) -> List<Finding> {
  claim every check in result {
    findings.has(check) and may_be_check(check.from, check.to, from, to)
  }

  claim if any it in findings { it.from == from and it.to >= to } {
    any check in result { check.from == from and check.to >= to }
  }

  var checks = List<Finding>()
  forward = findings.first_where(it => it.from == from and it.to >= to)
    else findings.last_where(it => it.from == from and months_between(it.to, to) < 12)
  backward = findings.last_where(it => it.to == to and it.from <= from)
    else findings.first_where(it => it.to == to and months_between(from, it.from) < 12)
  if forward is some(check) { checks.push(check) }
  if backward is some(check) and not checks.has(check) { checks.push(check) }
  checks
}

// Whether a comparison begins where one of the checks does, and ends after them all.
spec fn carries_on(checks: [Finding], from: Date, to: Date) -> Bool {
  (any check in checks { check.from == from }) and every check in checks { check.to < to }
}

// Carries each check on from its own start, as far as the surveys go.
fn carry_on(findings: [Finding], checks: [Finding]) -> List<Finding> {
  claim every last in result {
    findings.has(last) and carries_on(checks, last.from, last.to)
  }

  claim every last in result {
    every it in findings {
      if it.from == last.from { it.to <= last.to }
    }
  }

  claim every it in findings {
    if carries_on(checks, it.from, it.to) {
      any last in result { last.from == it.from }
    }
  }

  var follow_ups = List<Finding>()
  for done, check in checks {
    invariant every it in findings {
      if carries_on(checks, it.from, it.to)
          and any tried in checks[..done] { tried.from == it.from } {
        any last in follow_ups { last.from == it.from }
      }
    }

    last = findings.filter(it => it.from == check.from).max_by(it => it.to) else continue
    if checks.all(it => it.to < last.to) { follow_ups.push(last) }
  }

  follow_ups
}

// A check's return runs from its own end to the survey that carries it on. It covers the chosen
// dates' ground, and gains more than its own margin.
pub spec fn is_recovery(
  back: Comparison,
  chosen: Comparison,
  check: Finding,
  follow_ups: [Finding],
  stretch: Stretch,
) -> Bool {
  back.from == check.to
    and (any last in follow_ups { last.from == check.from and last.to == back.to })
    and covers(back, chosen, stretch)
    and back.volume(stretch) > back.margin(stretch)
}

fn recovers(evidence: Evidence, check: Finding, follow_ups: [Finding], stretch: Stretch) -> Bool {
  claim result == any it in evidence.possible_returns {
    is_recovery(it, evidence.chosen, check, follow_ups, stretch)
  }

  evidence.possible_returns.any(it => {
    it.from == check.to
      and follow_ups.any(last => last.from == check.from and last.to == it.to)
      and Finding(it, stretch).is_gain()
      and covers(it, evidence.chosen, stretch)
  })
}

// The checks whose losses aren't shown to be made good.
fn without_returns(
  evidence: Evidence,
  checks: [Finding],
  follow_ups: [Finding],
  stretch: Stretch,
) -> List<Finding> {
  claim every check in result { checks.has(check) }
  claim result.is_empty() == every check in checks {
    any it in evidence.possible_returns {
      is_recovery(it, evidence.chosen, check, follow_ups, stretch)
    }
  }

  claim every check in result {
    not any it in evidence.possible_returns {
      is_recovery(it, evidence.chosen, check, follow_ups, stretch)
    }
  }

  claim every check in checks {
    result.has(check) or any it in evidence.possible_returns {
      is_recovery(it, evidence.chosen, check, follow_ups, stretch)
    }
  }

  var lacking = List<Finding>()
  for check in checks {
    if not recovers(evidence, check, follow_ups, stretch) { lacking.push(check) }
  }

  lacking
}

// Whether this is the date of a chosen survey, or of one in the checks.
fn rests_on(date: Date, chosen: Comparison, checks: [Finding]) -> Bool {
  date == chosen.from or date == chosen.to or checks.any(it => date == it.from or date == it.to)
}

// A swing's return is between two of the surveys that the verdict rests on. It covers the chosen
// dates' ground, and goes the opposite way to their change by more than its own margin.
pub spec fn is_swing_back(
  back: Comparison,
  chosen: Comparison,
  checks: [Finding],
  stretch: Stretch,
) -> Bool {
  against = if chosen.volume(stretch) < 0 { back.volume(stretch) } else { -back.volume(stretch) }
  rests_on(back.from, chosen, checks)
    and rests_on(back.to, chosen, checks)
    and covers(back, chosen, stretch)
    and against > back.margin(stretch)
}

fn swings_back(evidence: Evidence, checks: [Finding], stretch: Stretch) -> Bool {
  claim result
    == any it in evidence.possible_returns { is_swing_back(it, evidence.chosen, checks, stretch) }

  has_fallen = evidence.chosen.volume(stretch) < 0
  for it in evidence.possible_returns {
    if not rests_on(it.from, evidence.chosen, checks)
        or not rests_on(it.to, evidence.chosen, checks) {
      continue
    }

    back = Finding(it, stretch)
    goes_back = if has_fallen { back.is_gain() } else { back.is_loss() }
    if goes_back and covers(it, evidence.chosen, stretch) { return true }
  }

  false
}
