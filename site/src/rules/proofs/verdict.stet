part of verdict

// Whether two of the islet's surveys, in the same season of different years, show this stretch
// losing more than its margin.
pub spec fn has_retreated(islet: Islet, stretch: Stretch) -> Bool {
  any it: Comparison {
    is_from_two_years(it, islet) and it.volume(stretch) < -it.margin(stretch)
  }
}

// This goes all the way from the islet's record to the verdict.
pub proof fn lasting_takes_two_years(islet: Islet, from: Survey, to: Survey, stretch: Stretch) {
  claim if Evidence(islet, from, to) returns evidence
      and judge(evidence, stretch) returns judgment {
    if judgment.verdict == :lasting { has_retreated(islet, stretch) }
  }
}

// Whether the islet's surveys show this stretch both losing and gaining more than their margins.
pub spec fn has_lost_and_gained(islet: Islet, stretch: Stretch) -> Bool {
  (any it: Comparison {
    is_from_two_surveys(it, islet) and it.volume(stretch) < -it.margin(stretch)
  })
    and any it: Comparison {
      is_from_two_surveys(it, islet) and it.volume(stretch) > it.margin(stretch)
    }
}

// Nobody is told that sand comes back unless the record shows it going both ways.
pub proof fn coming_back_takes_a_loss_and_a_gain(
  islet: Islet,
  from: Size,
  to: Size,
  stretch: Stretch,
) {
  require from < to < islet.surveys.size
  claim if Evidence(islet, islet.surveys[from], islet.surveys[to]) returns evidence
      and judge(evidence, stretch) returns judgment {
    if judgment.verdict is :seasonal | :recovered { has_lost_and_gained(islet, stretch) }
  }

  if Evidence(islet, islet.surveys[from], islet.surveys[to]) returns evidence {
    prove is_from_two_surveys(evidence.chosen, islet)
    prove every it in evidence.yearly { is_from_two_surveys(it, islet) }
  }
}

// Whether a later survey of the check's own season finds the stretch within the margin of where it
// began, and more than the margin above where it ended.
pub spec fn is_back_in(islet: Islet, check: Finding, stretch: Stretch) -> Bool {
  any since: Comparison {
    is_from_two_years(since, islet)
      and since.from == check.from
      and since.volume(stretch) >= -since.margin(stretch)
      and any back: Comparison {
        is_from_two_surveys(back, islet)
          and back.from == check.to
          and back.to == since.to
          and back.volume(stretch) > back.margin(stretch)
      }
  }
}

// A retreat is never called recovered while a comparison that it rests on hasn't been made good.
pub proof fn recovery_leaves_no_loss(islet: Islet, from: Survey, to: Survey, stretch: Stretch) {
  claim if Evidence(islet, from, to) returns evidence
      and judge(evidence, stretch) returns judgment {
    if judgment.verdict == :recovered {
      judgment.checks.size > 0
        and every check in judgment.checks { is_back_in(islet, check, stretch) }
    }
  }

  if Evidence(islet, from, to) returns evidence
      and judge(evidence, stretch) returns judgment
      and judgment.verdict == :recovered {
    prove every check in judgment.checks { is_back_in(islet, check, stretch) } by {
      a_return_makes_good(islet, evidence, check, judgment.follow_ups, stretch)
    }
  }
}

proof fn a_return_makes_good(
  islet: Islet,
  evidence: Evidence,
  check: Finding,
  follow_ups: [Finding],
  stretch: Stretch,
) {
  require every it in evidence.yearly { is_from_two_years(it, islet) }
  require every it in evidence.possible_returns { is_from_two_surveys(it, islet) }
  require every last in follow_ups {
    last.volume >= -last.margin and any it in evidence.yearly { last == Finding(it, stretch) }
  }

  require any it in evidence.possible_returns {
    is_recovery(it, evidence.chosen, check, follow_ups, stretch)
  }

  claim is_back_in(islet, check, stretch)
}

// Nobody is told that no survey shows a return when two of the islet's surveys do.
pub proof fn no_return_is_missed(islet: Islet, from: Survey, to: Survey, stretch: Stretch) {
  claim if Evidence(islet, from, to) returns evidence
      and judge(evidence, stretch) returns judgment {
    every it: Comparison {
      if is_from_two_surveys(it, islet) and judgment.unreturned == :change {
        not is_swing_back(it, evidence.chosen, judgment.checks, stretch)
      }
    }
  }

  claim if Evidence(islet, from, to) returns evidence
      and judge(evidence, stretch) returns judgment {
    every it: Comparison {
      every check in judgment.outstanding {
        if is_from_two_surveys(it, islet) {
          not is_recovery(it, evidence.chosen, check, judgment.follow_ups, stretch)
        }
      }
    }
  }

  if Evidence(islet, from, to) returns evidence and judge(evidence, stretch) returns judgment {
    prove every date: Date {
      if rests_on(date, evidence.chosen, judgment.checks) {
        may_rest_on(date, evidence.chosen, evidence.yearly)
      }
    }

    // A recovery's return runs from a check's end to the survey that carries it on.
    prove every check in judgment.checks {
      every last in judgment.follow_ups {
        if last.from == check.from {
          may_be_return(check.to, last.to, evidence.chosen, evidence.yearly)
        }
      }
    }

    prove every it: Comparison {
      if is_from_two_surveys(it, islet)
          and may_be_return(it.from, it.to, evidence.chosen, evidence.yearly) {
        evidence.possible_returns.has(it)
      }
    }

    prove every check in judgment.outstanding {
      judgment.checks.has(check) and every it in evidence.possible_returns {
        not is_recovery(it, evidence.chosen, check, judgment.follow_ups, stretch)
      }
    }

    prove every it: Comparison {
      every check in judgment.outstanding {
        if is_recovery(it, evidence.chosen, check, judgment.follow_ups, stretch) {
          may_be_return(it.from, it.to, evidence.chosen, evidence.yearly)
        }
      }
    }
  }
}
