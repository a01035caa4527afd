part of runs

// The sectors lie end to end, so each meter of the shore is in one of them.
proof fn a_sector_holds(comparison: Comparison, count: Size, position: Int) {
  require 0 < count <= comparison.sectors.size
  require 0 <= position < comparison.sectors[count - 1].end()
  claim any sector in comparison.sectors { sector.start <= position < sector.end() }

  if position < comparison.sectors[count - 1].start {
    a_sector_holds(comparison, count - 1, position)
  }
}

// Two stretches that overlap have a sector in common, since one of them holds the other's start.
proof fn overlaps_lie_in_a_sector(comparison: Comparison, one: Stretch, other: Stretch) {
  require one.lap == comparison.lap and other.lap == comparison.lap
  claim if one.overlap_with(other) > 0 {
    any sector in comparison.sectors { sector.overlap(one) > 0 and sector.overlap(other) > 0 }
  }

  a_sector_holds(comparison, comparison.sectors.size, one.start)
  a_sector_holds(comparison, comparison.sectors.size, other.start)
}

proof fn swings_lie_in_a_sector(comparison: Comparison, runs: [Run], stretch: Stretch) {
  require stretch.lap == comparison.lap and every run in runs { run.stretch.lap == comparison.lap }
  claim if runs.sum(run => if run.verdict == :seasonal {
    stretch.overlap_with(run.stretch)
  } else {
    0
  }) > 0 {
    any run in runs {
      run.verdict == :seasonal and any sector in comparison.sectors {
        sector.overlap(stretch) > 0 and sector.overlap(run.stretch) > 0
      }
    }
  }

  if runs.last() is some(last) {
    swings_lie_in_a_sector(comparison, runs[..runs.size - 1], stretch)
    overlaps_lie_in_a_sector(comparison, stretch, last.stretch)
  }
}
