import ./helpers {
  Extent, add_survey, is_plainly_missed, is_plainly_short, islet_of, read_out_to, sectors_without,
}

// How far a line is from where it began, in steps of 4 cm.
type Level = Int where -2 <= it <= 2

// The verdict on a level stretch, from those of the sectors that it touches.
fn plain_verdict(parts: [Judgment]) -> Verdict {
  moving = parts.filter(it => it.verdict != :steady)
  if moving.is_empty() or moving.any(it => it.verdict != :seasonal and it.unreturned != :change) {
    return :steady
  }

  if moving.all(it => it.verdict == :seasonal) { :seasonal } else { :too_early }
}

test "a level stretch gets the verdict that a plain model gives from its sectors" (
  levels: [(Level, Level); 3],
) {
  // Only A and C move, and by so little that a long stretch is level.
  var islet = islet_of(List.filled(8, 100))
  for i, date in ["2024-02-01", "2024-08-01", "2025-02-01", "2026-02-01"] {
    (first, second) = ([(0, 0)] + levels.map(it => (4 * it.0, 4 * it.1)))[i]
    add_survey(edit islet, date, [first, 0, second, 0, 0, 0, 0, 0])
  }

  evidence = Evidence(islet, islet.surveys[0], islet.surveys[1])
  (runs, sectors) = (runs_of(evidence), List.filled_by(8, line => islet.sector(line)))
  for start in [0, 100, 150, 300, 700] {
    for length in [200, 400, 550, 800] {
      stretch = Stretch { start, length, lap: 800 }
      whole = judge(evidence, stretch).verdict
      parts = sectors.filter(it => it.meters_in_common(stretch) > 0).map(it => judge(evidence, it))
      expect judge_with_parts(evidence, runs, stretch).verdict
        == if whole == :steady { plain_verdict(parts) } else { whole }
    }
  }
}

test "however far each line was read, only a lasting retreat is called on less than half a stretch" (
  extents: [(Extent, Extent); 4],
) {
  (rise, shown) = each((-20, Verdict.lasting), (0, Verdict.steady), (20, Verdict.building))
  islet = read_out_to(extents, rise)
  evidence = Evidence(islet, islet.surveys[0], islet.surveys[1])
  runs = runs_of(evidence)
  counts =
    sectors_without(extents, it => is_plainly_missed(it) or (rise >= 0 and is_plainly_short(it)))

  for start in 0..8 {
    for length in 1..=8 {
      // These are in halves of a sector.
      stretch = Stretch { start: start * 50, length: length * 50, lap: 400 }
      measured = List.filled_by(length, half => counts[(start + half) / 2 % 4]).count(it => it)
      expect judge_with_parts(evidence, runs, stretch).verdict
        == if measured * 2 >= length { shown } else { :unmeasured }
      expect meters_with(shown, runs, stretch) == measured * 50
      expect meters_with(:unmeasured, runs, stretch) == (length - measured) * 50
    }
  }
}
