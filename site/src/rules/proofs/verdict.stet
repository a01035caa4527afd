part of verdict

// Every check is a real comparison of this stretch, in the same season of different years.
pub proof fn checks_are_real(evidence: Evidence, stretch: Stretch) {
  require judge_shared_ground(evidence, stretch) returns _

  spec (chosen, judgment) = (evidence.chosen, judge_shared_ground(evidence, stretch))
  claim every check in judgment.checks {
    is_same_season_later(check.from, check.to) and any it in evidence.yearly {
      check == Finding(it, stretch) and covers(it, chosen, stretch)
    }
  }

  claim every check in judgment.checks {
    may_be_check(check.from, check.to, chosen.from, chosen.to)
  }
}

// Each check that can be carried on is, and to the latest survey that it can be.
pub proof fn no_follow_up_is_missed(evidence: Evidence, stretch: Stretch) {
  require judge_shared_ground(evidence, stretch) returns _

  spec (chosen, judgment) = (evidence.chosen, judge_shared_ground(evidence, stretch))
  claim every it in evidence.yearly {
    if covers(it, chosen, stretch) and carries_on(judgment.checks, it.from, it.to) {
      any last in judgment.follow_ups { last.from == it.from }
    }
  }

  claim every last in judgment.follow_ups {
    every it in evidence.yearly {
      if covers(it, chosen, stretch) and it.from == last.from { it.to <= last.to }
    }
  }

  claim every last in judgment.follow_ups {
    carries_on(judgment.checks, last.from, last.to)
      and any it in evidence.yearly { last == Finding(it, stretch) and covers(it, chosen, stretch) }
  }
}

spec fn is_half_compared(chosen: Comparison, stretch: Stretch) -> Bool {
  chosen.meters_compared(stretch) * 2 >= stretch.length
}

spec fn reach_both_dates(checks: [Finding], chosen: Comparison) -> Bool {
  (any check in checks { check.from <= chosen.from })
    and any check in checks { check.to >= chosen.to }
}

// There's a verdict just when half of the stretch was compared. It's too early to say just when the
// checks don't reach both dates, or they do and a return is missing.
pub proof fn when_there_is_no_verdict(evidence: Evidence, stretch: Stretch) {
  require judge_shared_ground(evidence, stretch) returns _

  spec judgment = judge_shared_ground(evidence, stretch)
  spec is_measured = is_half_compared(evidence.chosen, stretch)
  spec spans_dates = reach_both_dates(judgment.checks, evidence.chosen)
  claim (judgment.verdict != :unmeasured) == is_measured
  claim if is_measured {
    (judgment.verdict == :too_early) == (not spans_dates or judgment.unreturned is not none)
  }

  claim if judgment.unreturned is not none { is_measured and spans_dates }
}

pub proof fn when_it_is_a_retreat(evidence: Evidence, stretch: Stretch) {
  require judge_shared_ground(evidence, stretch) returns _

  spec (chosen, judgment) = (evidence.chosen, judge_shared_ground(evidence, stretch))

  // A retreat is lasting just when nothing carries it on, or something that does still shows it. No
  // return is asked.
  spec shows_retreat = reach_both_dates(judgment.checks, chosen)
    and every check in judgment.checks { check.volume < -check.margin }
  spec has_filled_in = judgment.follow_ups.size > 0
    and every last in judgment.follow_ups { last.volume >= -last.margin }
  claim (judgment.verdict == :lasting) == (shows_retreat and not has_filled_in)

  // Otherwise it has recovered just when each check has its own return.
  spec has_recovered = every check in judgment.checks {
    any it in evidence.possible_returns {
      is_recovery(it, chosen, check, judgment.follow_ups, stretch)
    }
  }

  claim (judgment.verdict == :recovered) == (shows_retreat and has_filled_in and has_recovered)
  claim (judgment.unreturned == :retreat) == (shows_retreat and has_filled_in and not has_recovered)

  // If it hasn't, the checks that are named are just those that lack one.
  claim every check in judgment.outstanding {
    judgment.unreturned == :retreat and judgment.checks.has(check)
  }

  claim if judgment.unreturned == :retreat {
    every check in judgment.checks {
      judgment.outstanding.has(check) == not any it in evidence.possible_returns {
        is_recovery(it, chosen, check, judgment.follow_ups, stretch)
      }
    }
  }
}

// It's building just when all the years gained.
pub proof fn when_it_is_a_gain(evidence: Evidence, stretch: Stretch) {
  require judge_shared_ground(evidence, stretch) returns _

  spec judgment = judge_shared_ground(evidence, stretch)
  claim (judgment.verdict == :building)
    == (reach_both_dates(judgment.checks, evidence.chosen)
      and every check in judgment.checks { check.volume > check.margin })
}

// Where all the years are level, it's steady just when the chosen dates are too. If they aren't,
// it's a swing just when there's a return.
pub proof fn when_it_is_steady_or_a_swing(evidence: Evidence, stretch: Stretch) {
  require judge_shared_ground(evidence, stretch) returns _

  spec (chosen, judgment) = (evidence.chosen, judge_shared_ground(evidence, stretch))
  spec are_years_level = reach_both_dates(judgment.checks, chosen)
    and every check in judgment.checks { check.volume.abs() <= check.margin }
  spec has_changed = chosen.volume(stretch).abs() > chosen.margin(stretch)
  spec has_swung_back = any it in evidence.possible_returns {
    is_swing_back(it, chosen, judgment.checks, stretch)
  }

  claim (judgment.verdict == :steady) == (are_years_level and not has_changed)
  claim (judgment.verdict == :seasonal) == (are_years_level and has_changed and has_swung_back)
  claim (judgment.unreturned == :change) == (are_years_level and has_changed and not has_swung_back)
}

// The seasons disagree just when the checks are neither all losses, nor all gains, nor all level.
pub proof fn when_the_seasons_disagree(evidence: Evidence, stretch: Stretch) {
  require judge_shared_ground(evidence, stretch) returns _

  spec judgment = judge_shared_ground(evidence, stretch)
  claim (judgment.verdict == :mixed)
    == (reach_both_dates(judgment.checks, evidence.chosen)
      and (any check in judgment.checks { check.volume >= -check.margin })
      and (any check in judgment.checks { check.volume <= check.margin })
      and any check in judgment.checks { check.volume.abs() > check.margin })
}

// A real retreat does get called lasting: one that shows in every year that covers the stretch,
// when one of those runs from the first date to the second or beyond.
pub proof fn no_retreat_is_missed(evidence: Evidence, stretch: Stretch) {
  require judge_shared_ground(evidence, stretch) returns _

  spec chosen = evidence.chosen
  claim if is_half_compared(chosen, stretch)
      and (any it in evidence.yearly {
        it.from == chosen.from and it.to >= chosen.to and covers(it, chosen, stretch)
      })
      and every it in evidence.yearly {
        if covers(it, chosen, stretch) { it.volume(stretch) < -it.margin(stretch) }
      } {
    judge_shared_ground(evidence, stretch).verdict == :lasting
  }

  checks_are_real(evidence, stretch)
  no_follow_up_is_missed(evidence, stretch)
  when_it_is_a_retreat(evidence, stretch)
}

// Whether two of the islet's surveys, in the same season of different years, show this stretch
// losing more than its margin.
pub spec fn has_retreated(islet: Islet, stretch: Stretch) -> Bool {
  any it: Comparison {
    is_from_two_years(it, islet) and it.volume(stretch) < -it.margin(stretch)
  }
}

// This goes all the way from the islet's record to the verdict.
pub proof fn lasting_takes_two_years(islet: Islet, from: Survey, to: Survey, stretch: Stretch) {
  claim if Evidence(islet, from, to) returns evidence
      and judge(evidence, stretch) returns judgment {
    if judgment.verdict == :lasting { has_retreated(islet, stretch) }
  }
}

// Whether the islet's surveys show this stretch both losing and gaining more than their margins.
pub spec fn has_lost_and_gained(islet: Islet, stretch: Stretch) -> Bool {
  (any it: Comparison {
    is_from_two_surveys(it, islet) and it.volume(stretch) < -it.margin(stretch)
  })
    and any it: Comparison {
      is_from_two_surveys(it, islet) and it.volume(stretch) > it.margin(stretch)
    }
}

// Nobody is told that sand comes back unless the record shows it going both ways.
pub proof fn coming_back_takes_a_loss_and_a_gain(
  islet: Islet,
  from: Size,
  to: Size,
  stretch: Stretch,
) {
  require from < to < islet.surveys.size
  claim if Evidence(islet, islet.surveys[from], islet.surveys[to]) returns evidence
      and judge(evidence, stretch) returns judgment {
    if judgment.verdict is :seasonal | :recovered { has_lost_and_gained(islet, stretch) }
  }

  if Evidence(islet, islet.surveys[from], islet.surveys[to]) returns evidence {
    prove is_from_two_surveys(evidence.chosen, islet)
    prove every it in evidence.yearly { is_from_two_surveys(it, islet) }
  }
}

// Whether a later survey of the check's own season finds the stretch within the margin of where it
// began, and more than the margin above where it ended.
pub spec fn is_back_in(islet: Islet, check: Finding, stretch: Stretch) -> Bool {
  any since: Comparison {
    is_from_two_years(since, islet)
      and since.from == check.from
      and since.volume(stretch) >= -since.margin(stretch)
      and any back: Comparison {
        is_from_two_surveys(back, islet)
          and back.from == check.to
          and back.to == since.to
          and back.volume(stretch) > back.margin(stretch)
      }
  }
}

// A retreat is never called recovered while a comparison that it rests on hasn't been made good.
pub proof fn recovery_leaves_no_loss(islet: Islet, from: Survey, to: Survey, stretch: Stretch) {
  claim if Evidence(islet, from, to) returns evidence
      and judge(evidence, stretch) returns judgment {
    if judgment.verdict == :recovered {
      judgment.checks.size > 0
        and every check in judgment.checks { is_back_in(islet, check, stretch) }
    }
  }

  if Evidence(islet, from, to) returns evidence
      and judge(evidence, stretch) returns judgment
      and judgment.verdict == :recovered {
    prove every check in judgment.checks { is_back_in(islet, check, stretch) } by {
      a_return_makes_good(islet, evidence, check, judgment.follow_ups, stretch)
    }
  }
}

proof fn a_return_makes_good(
  islet: Islet,
  evidence: Evidence,
  check: Finding,
  follow_ups: [Finding],
  stretch: Stretch,
) {
  require every it in evidence.yearly { is_from_two_years(it, islet) }
  require every it in evidence.possible_returns { is_from_two_surveys(it, islet) }
  require every last in follow_ups {
    last.volume >= -last.margin and any it in evidence.yearly { last == Finding(it, stretch) }
  }

  require any it in evidence.possible_returns {
    is_recovery(it, evidence.chosen, check, follow_ups, stretch)
  }

  claim is_back_in(islet, check, stretch)
}

// Nobody is told that no survey shows a return when two of the islet's surveys do.
pub proof fn no_return_is_missed(islet: Islet, from: Survey, to: Survey, stretch: Stretch) {
  claim if Evidence(islet, from, to) returns evidence
      and judge(evidence, stretch) returns judgment {
    every it: Comparison {
      if is_from_two_surveys(it, islet) and judgment.unreturned == :change {
        not is_swing_back(it, evidence.chosen, judgment.checks, stretch)
      }
    }
  }

  claim if Evidence(islet, from, to) returns evidence
      and judge(evidence, stretch) returns judgment {
    every it: Comparison {
      every check in judgment.outstanding {
        if is_from_two_surveys(it, islet) {
          not is_recovery(it, evidence.chosen, check, judgment.follow_ups, stretch)
        }
      }
    }
  }

  if Evidence(islet, from, to) returns evidence and judge(evidence, stretch) returns judgment {
    prove every date: Date {
      if rests_on(date, evidence.chosen, judgment.checks) {
        may_rest_on(date, evidence.chosen, evidence.yearly)
      }
    }

    // A recovery's return runs from a check's end to the survey that carries it on.
    prove every check in judgment.checks {
      every last in judgment.follow_ups {
        if last.from == check.from {
          may_be_return(check.to, last.to, evidence.chosen, evidence.yearly)
        }
      }
    }

    prove every it: Comparison {
      if is_from_two_surveys(it, islet)
          and may_be_return(it.from, it.to, evidence.chosen, evidence.yearly) {
        evidence.possible_returns.has(it)
      }
    }

    prove every check in judgment.outstanding {
      judgment.checks.has(check) and every it in evidence.possible_returns {
        not is_recovery(it, evidence.chosen, check, judgment.follow_ups, stretch)
      }
    }

    prove every it: Comparison {
      every check in judgment.outstanding {
        if is_recovery(it, evidence.chosen, check, judgment.follow_ups, stretch) {
          may_be_return(it.from, it.to, evidence.chosen, evidence.yearly)
        }
      }
    }
  }
}
