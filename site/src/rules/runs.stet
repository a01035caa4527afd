// Judges the shore sector by sector, and joins neighbors that get the same verdict.
import ./stretch { Stretch }
import ./verdict { Evidence, Judgment, Verdict }

pub data Run { stretch: Stretch, verdict: Verdict }

pub fn runs_of(evidence: Evidence) -> List<Run> {
  var runs = List<Run>()
  for sector in evidence.chosen.sectors {
    stretch = Stretch { start: sector.start, length: sector.width, lap: evidence.chosen.lap }
    verdict = evidence.judge(stretch).verdict
    if edit runs.last() is some(last) and last.verdict == verdict {
      last.stretch.length += sector.width
    } else {
      runs.push(Run { stretch, verdict })
    }
  }

  // A run doesn't end at the seam.
  if runs.size > 1 and runs[0].verdict == runs[runs.size - 1].verdict {
    first = runs.remove(0)
    runs[runs.size - 1].stretch.length += first.stretch.length
  }

  runs
}

// The lasting retreat that lost the most, which is what someone would want to see first.
pub fn worst_retreat(runs: [Run], evidence: Evidence) -> Stretch? {
  retreats = runs.filter(run => run.verdict == :lasting).map(run => run.stretch)
  retreats.min_by(stretch => evidence.chosen.volume(stretch))
}

// How much of a stretch is in runs that have this verdict.
pub fn meters_with(verdict: Verdict, runs: [Run], stretch: Stretch) -> Int {
  pieces = runs.filter(run => run.verdict == verdict).flat_map(run => run.stretch.cut_at([0]))
  pieces.sum(piece => stretch.meters_of(piece.start, piece.start + piece.length))
}

// A stretch that takes in both ends of a swing is level as a whole, but it's still a swing.
pub fn judge_with_parts(evidence: Evidence, runs: [Run], stretch: Stretch) -> Judgment {
  spec whole = evidence.judge(stretch)
  claim result.checks == whole.checks
  claim result.verdict == whole.verdict
    or (whole.verdict == :steady and result.verdict == :seasonal)

  var judgment = evidence.judge(stretch)
  (swinging, steady) = (meters_with(:seasonal, runs, stretch), meters_with(:steady, runs, stretch))
  if judgment.verdict == :steady and swinging > 0 and swinging + steady == stretch.length {
    judgment.verdict = :seasonal
  }

  judgment
}
