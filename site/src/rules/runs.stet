// Judges the shore sector by sector, and joins neighbors that get the same verdict.
import ./comparison { Comparison, Sector }
import ./evidence { Evidence }
import ./islet { Islet, Survey }
import ./stretch { Stretch }
import ./verdict { Judgment, Verdict, judge }

part proofs/runs

// Only this file makes one, so the band and the map can show no verdict but those of `runs_of`.
pub type Run { pub readonly stretch: Stretch, pub readonly verdict: Verdict }

spec fn stretch_of(sector: Sector, lap: Size) -> Stretch {
  require sector.end() <= lap

  Stretch { start: sector.start, length: sector.width, lap }
}

// Whether the run has none of the sector, or else has all of it, and its verdict.
spec fn Run.is_true_of(self, sector: Sector, evidence: Evidence) -> Bool {
  require sector.end() <= evidence.chosen.lap

  own = stretch_of(sector, evidence.chosen.lap)
  sector.overlap(@stretch) == 0
    or (sector.overlap(@stretch) == sector.width
      and judge(evidence, own) returns _
      and judge(evidence, own).verdict == @verdict)
}

pub fn runs_of(evidence: Evidence) -> List<Run> {
  spec sectors = evidence.chosen.sectors

  // Each sector of a run got that verdict when it was judged by itself.
  claim every run in result {
    every sector in sectors { run.is_true_of(sector, evidence) }
  }

  // The runs take in every sector, and go round the islet just once.
  claim every run in result {
    run.stretch.lap == evidence.chosen.lap and run.stretch.length > 0
  }

  claim every sector in sectors {
    any run in result { sector.overlap(run.stretch) > 0 }
  }

  claim result.sum(run => run.stretch.length) == evidence.chosen.lap

  var runs = List<Run>()
  for done, sector in evidence.chosen.sectors {
    spec reached = if done == 0 { 0 } else { sectors[done - 1].end() }

    invariant runs.sum(run => run.stretch.length) == reached
    invariant (runs.size == 0) == (done == 0)
    invariant if done > 0 {
      runs[0].stretch.start == 0
        and runs[runs.size - 1].stretch.start + runs[runs.size - 1].stretch.length == reached
    }

    invariant every run in runs {
      run.stretch.lap == evidence.chosen.lap
        and run.stretch.length > 0
        and run.stretch.start + run.stretch.length <= reached
    }

    invariant every i in 1..runs.size { runs[0].stretch.length <= runs[i].stretch.start }
    invariant every run in runs {
      every it in sectors { run.is_true_of(it, evidence) }
    }

    invariant every it in sectors[..done] {
      any run in runs { it.overlap(run.stretch) > 0 }
    }

    stretch = Stretch { start: sector.start, length: sector.width, lap: evidence.chosen.lap }
    verdict = judge(evidence, stretch).verdict
    if edit runs.last() is some(last) and last.verdict == verdict {
      last.stretch.length += sector.width
    } else {
      runs.push(Run { stretch, verdict })
    }
  }

  // A run doesn't end at the seam.
  if runs.size > 1 and runs[0].verdict == runs[runs.size - 1].verdict {
    first = runs.remove(0)
    runs[runs.size - 1].stretch.length += first.stretch.length
  }

  runs
}

// This goes all the way from the islet's record to the band and the map.
pub proof fn a_lasting_run_takes_two_years(islet: Islet, from: Survey, to: Survey) {
  claim if Evidence(islet, from, to) returns evidence and runs_of(evidence) returns runs {
    every run in runs {
      every sector in evidence.chosen.sectors {
        if run.verdict == :lasting and sector.overlap(run.stretch) > 0 {
          verdict.has_retreated(islet, stretch_of(sector, evidence.chosen.lap))
        }
      }
    }
  }

  if Evidence(islet, from, to) returns evidence {
    prove every sector in evidence.chosen.sectors {
      own = stretch_of(sector, evidence.chosen.lap)
      if judge(evidence, own) returns judgment {
        judgment.verdict != :lasting or verdict.has_retreated(islet, own)
      }
    } by {
      // Each sector is a stretch like any other.
      verdict.lasting_takes_two_years(islet, from, to, stretch_of(sector, evidence.chosen.lap))
    }
  }
}

// The lasting retreat that lost the most, which is what someone would want to see first.
pub fn worst_retreat(runs: [Run], evidence: Evidence) -> Stretch? {
  claim (result is none) == every run in runs { run.verdict != :lasting }
  claim if result is some(worst) {
    any run in runs { run.stretch == worst and run.verdict == :lasting }
  }

  retreats = runs.filter(run => run.verdict == :lasting).map(run => run.stretch)
  retreats.min_by(stretch => evidence.chosen.volume(stretch))
}

// How much of a stretch is in runs that have this verdict.
pub fn meters_with(verdict: Verdict, runs: [Run], stretch: Stretch) -> Int {
  claim if every run in runs { run.stretch.lap == stretch.lap } {
    result
      == runs.sum(run => if run.verdict == verdict { stretch.overlap_with(run.stretch) } else { 0 })
  }

  runs.sum(run => if run.verdict == verdict { stretch.meters_in_common(run.stretch) } else { 0 })
}

// Whether a return is all that the stretch's "too early" sectors lack to be swings. A run doesn't
// say why it's too early, so those sectors are judged again.
fn are_swings_but_for_returns(evidence: Evidence, runs: [Run], stretch: Stretch) -> Bool {
  for run in runs {
    if run.verdict != :too_early { continue }
    for sector in evidence.chosen.sectors {
      if not sector.is_touched_by(run.stretch) or not sector.is_touched_by(stretch) { continue }
      own = Stretch { start: sector.start, length: sector.width, lap: evidence.chosen.lap }
      if judge(evidence, own).unreturned != :change { return false }
    }
  }

  true
}

// A stretch that takes in both ends of a swing is level as a whole, but it's still a swing. If it
// would be one but for its parts' returns, it's too early to say, as it is for them.
pub fn judge_with_parts(evidence: Evidence, runs: [Run], stretch: Stretch) -> Judgment {
  spec whole = judge(evidence, stretch)
  claim result.checks == whole.checks and result.follow_ups == whole.follow_ups
  claim result == whole
    or (whole.verdict == :steady and result.verdict == :seasonal and result.unreturned is none)
    or (whole.verdict == :steady and result.verdict == :too_early and result.unreturned == :parts)
  claim result.verdict == whole.verdict or any run in runs { run.verdict == result.verdict }
  claim result.verdict == whole.verdict or meters_with(result.verdict, runs, stretch) > 0

  // A level stretch is a swing just when some of it is, and the rest is steady.
  spec swings = meters_with(:seasonal, runs, stretch)
  claim if whole.verdict == :steady {
    (result.verdict == :seasonal)
      == (swings > 0 and swings + meters_with(:steady, runs, stretch) == stretch.length)
  }

  var judgment = judge(evidence, stretch)
  if judgment.verdict != :steady { return judgment }

  (swinging, steady) = (meters_with(:seasonal, runs, stretch), meters_with(:steady, runs, stretch))
  too_early = meters_with(:too_early, runs, stretch)
  if swinging > 0 and swinging + steady == stretch.length {
    judgment.verdict = :seasonal
  } else if too_early > 0
      and swinging + steady + too_early == stretch.length
      and are_swings_but_for_returns(evidence, runs, stretch) {
    (judgment.verdict, judgment.unreturned) = (:too_early, :parts)
  }

  judgment
}

// On the band and the map, each sector that's a swing, or recovered, has both lost and gained.
pub proof fn a_run_comes_back_only_if_it_lost_and_gained(islet: Islet, from: Size, to: Size) {
  require from < to < islet.surveys.size
  claim if Evidence(islet, islet.surveys[from], islet.surveys[to]) returns evidence
      and runs_of(evidence) returns runs {
    every run in runs {
      every sector in evidence.chosen.sectors {
        if run.verdict is :seasonal | :recovered and sector.overlap(run.stretch) > 0 {
          verdict.has_lost_and_gained(islet, stretch_of(sector, evidence.chosen.lap))
        }
      }
    }
  }

  if Evidence(islet, islet.surveys[from], islet.surveys[to]) returns evidence {
    prove every sector in evidence.chosen.sectors {
      own = stretch_of(sector, evidence.chosen.lap)
      if judge(evidence, own) returns judgment {
        judgment.verdict is not :seasonal | :recovered or verdict.has_lost_and_gained(islet, own)
      }
    } by {
      verdict.coming_back_takes_a_loss_and_a_gain(
        islet,
        from,
        to,
        stretch_of(sector, evidence.chosen.lap),
      )
    }
  }
}

// On the card, so has the stretch, or else a sector that it touches.
pub proof fn a_stretch_comes_back_only_if_it_lost_and_gained(
  islet: Islet,
  from: Size,
  to: Size,
  stretch: Stretch,
) {
  require from < to < islet.surveys.size
  claim if Evidence(islet, islet.surveys[from], islet.surveys[to]) returns evidence
      and stretch.lap == evidence.chosen.lap
      and runs_of(evidence) returns runs
      and judge_with_parts(evidence, runs, stretch) returns judgment
      and judgment.verdict is :seasonal | :recovered {
    verdict.has_lost_and_gained(islet, stretch) or any sector in evidence.chosen.sectors {
      sector.overlap(stretch) > 0
        and verdict.has_lost_and_gained(islet, stretch_of(sector, stretch.lap))
    }
  }

  verdict.coming_back_takes_a_loss_and_a_gain(islet, from, to, stretch)
  a_run_comes_back_only_if_it_lost_and_gained(islet, from, to)
  if Evidence(islet, islet.surveys[from], islet.surveys[to]) returns evidence
      and stretch.lap == evidence.chosen.lap
      and runs_of(evidence) returns runs {
    swings_lie_in_a_sector(evidence.chosen, runs, stretch)
  }
}
