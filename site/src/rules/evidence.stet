// Gathers the comparisons that a verdict on any stretch might rest on, for two chosen surveys.
import time { Date }
import ./comparison { Comparison, compare }
import ./islet { Islet, Survey }
import ./season { is_same_season_later, months_between }
import ./stretch { Stretch }

// The comparison of two chosen surveys, the same-season comparisons that bear on it, and the
// comparisons from any seasons that might show the sand coming back.
pub type Evidence {
  pub readonly chosen: Comparison,
  pub readonly yearly: List<Comparison>,
  pub readonly possible_returns: List<Comparison>,
}
  claim every it in @yearly {
    is_same_season_later(it.from, it.to) and have_same_lines(it, @chosen)
  }

  claim every it in @possible_returns { it.from < it.to and have_same_lines(it, @chosen) }

// Whether this is what comes of comparing two of the islet's surveys, in the same season of
// different years.
pub spec fn is_from_two_years(comparison: Comparison, islet: Islet) -> Bool {
  any earlier in islet.surveys {
    any later in islet.surveys {
      is_same_season_later(earlier.date, later.date)
        and compare(islet, earlier, later) returns _
        and compare(islet, earlier, later) == comparison
    }
  }
}

// Whether this is what comes of comparing one of the islet's surveys with a later one.
pub spec fn is_from_two_surveys(comparison: Comparison, islet: Islet) -> Bool {
  any earlier in islet.surveys {
    any later in islet.surveys {
      earlier.date < later.date
        and compare(islet, earlier, later) returns _
        and compare(islet, earlier, later) == comparison
    }
  }
}

pub fn Evidence.new(islet: Islet, from: Survey, to: Survey) -> Evidence {
  claim compare(islet, from, to) returns _ and result.chosen == compare(islet, from, to)

  // Each comparison has the figures of two of the islet's surveys, as well as their dates.
  claim every it in result.yearly { is_from_two_years(it, islet) }
  claim every it in result.possible_returns { is_from_two_surveys(it, islet) }

  // No same-season pair is left out that begins on the first date, or in the second date's season.
  claim every earlier in islet.surveys {
    every later in islet.surveys {
      if is_same_season_later(earlier.date, later.date)
          and (earlier.date == from.date or is_same_season_later(earlier.date, to.date)) {
        any it in result.yearly { it.from == earlier.date and it.to == later.date }
      }
    }
  }

  // Nor is any pair that might show a return.
  claim every earlier in islet.surveys {
    every later in islet.surveys {
      if may_be_return(earlier.date, later.date, result.chosen, result.yearly) {
        result.possible_returns.has(compare(islet, earlier, later))
      }
    }
  }

  var yearly = List<Comparison>()
  for earlier in islet.surveys {
    if earlier.date != from.date and not is_same_season_later(earlier.date, to.date) { continue }
    for later in islet.surveys {
      if is_same_season_later(earlier.date, later.date) {
        yearly.push(compare(islet, earlier, later))
      }
    }
  }

  chosen = compare(islet, from, to)
  Evidence { chosen, yearly, possible_returns: compare_for_returns(islet, chosen, yearly) }
}

// Whether a same-season pair of dates is near enough to the chosen ones to be one of the checks.
pub fn may_be_check(earlier: Date, later: Date, from: Date, to: Date) -> Bool {
  (earlier == from and (later >= to or months_between(later, to) < 12))
    or (later == to and (earlier <= from or months_between(from, earlier) < 12))
}

// Whether the verdict on some stretch might rest on the survey of this date.
pub fn may_rest_on(date: Date, chosen: Comparison, yearly: [Comparison]) -> Bool {
  date == chosen.from or date == chosen.to or yearly.any(it => {
    (date == it.from or date == it.to) and may_be_check(it.from, it.to, chosen.from, chosen.to)
  })
}

// A swing's return is between two such surveys. A recovery's runs from the end of a check to a
// survey that carries it on.
pub fn may_be_return(earlier: Date, later: Date, chosen: Comparison, yearly: [Comparison]) -> Bool {
  if earlier >= later or not may_rest_on(earlier, chosen, yearly) { return false }
  may_rest_on(later, chosen, yearly)
    or yearly.any(it => it.to == later and may_be_check(it.from, earlier, chosen.from, chosen.to))
}

// Each stretch has its own checks, so this compares the pairs that any stretch could need. Doing
// that once is much quicker than doing it for each sector.
fn compare_for_returns(islet: Islet, chosen: Comparison, yearly: [Comparison]) -> List<Comparison> {
  claim every it in result { it.from < it.to and is_from_two_surveys(it, islet) }
  claim every earlier in islet.surveys {
    every later in islet.surveys {
      if may_be_return(earlier.date, later.date, chosen, yearly) {
        result.has(compare(islet, earlier, later))
      }
    }
  }

  var comparisons = List<Comparison>()
  for earlier in islet.surveys {
    for later in islet.surveys {
      if may_be_return(earlier.date, later.date, chosen, yearly) {
        comparisons.push(compare(islet, earlier, later))
      }
    }
  }

  comparisons
}

// Compares a survey with the earliest one from its time of year, which takes the swing out.
pub fn compare_in_season(islet: Islet, survey: Survey) -> Comparison {
  claim result.to == survey.date
  claim result.from == survey.date or is_same_season_later(result.from, survey.date)

  earliest: read Survey? =
    islet.surveys.first_where(it => is_same_season_later(it.date, survey.date))
  compare(islet, earliest else survey, survey)
}

spec fn have_same_lines(one: Comparison, other: Comparison) -> Bool {
  one.lap == other.lap and one.sections.size == other.sections.size == other.sectors.size
}

// If `chosen` compared both of these lines, so did `other`, over three quarters of the same ground.
spec fn takes_in(other: Comparison, chosen: Comparison, one: Int, next: Int) -> Bool {
  (some(near), some(far)) = (chosen.sections[one], chosen.sections[next]) else return true
  (some(other_near), some(other_far)) =
    (other.sections[one], other.sections[next]) else return false
  4 * (near.width_in_common(other_near) + far.width_in_common(other_far))
    >= 3 * (near.width + far.width)
}

// A comparison can't speak for the chosen one if it missed a sector of the stretch, or took in less
// than three quarters of the same ground there. The change might be on the ground that it left out.
pub fn covers(other: Comparison, chosen: Comparison, stretch: Stretch) -> Bool {
  claim if stretch.lap == chosen.lap and have_same_lines(other, chosen) {
    result == every i, sector in chosen.sectors {
      if sector.overlap(stretch) > 0 { takes_in(other, chosen, i, (i + 1) % chosen.sections.size) }
    }
  }

  for i, sector in chosen.sectors {
    if not sector.is_touched_by(stretch) { continue }
    (some(near), some(far)) = chosen.ends_of(i) else continue
    (some(other_near), some(other_far)) = other.ends_of(i) else return false
    in_common = near.width_in_common(other_near) + far.width_in_common(other_far)
    if in_common * 4 < (near.width + far.width) * 3 { return false }
  }

  true
}
