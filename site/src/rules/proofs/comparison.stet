part of comparison

spec fn Sector.holds(self, position: Int) -> Bool { @start < position < @end() }

// A sector that's cut has a cursor inside it, and each cursor is inside one sector at most.
proof fn two_cuts_at_most(sectors: [Sector], stretch: Stretch) {
  require every later, it in sectors {
    it.end() <= stretch.lap and every earlier in 0..later { sectors[earlier].end() <= it.start }
  }

  spec starts = sectors.count(it => it.holds(stretch.start))
  spec ends = sectors.count(it => it.holds(stretch.end()))
  claim starts <= 1 and ends <= 1
  claim sectors.count(it => it.is_cut_by(stretch)) <= starts + ends

  if sectors.last() is some(last) { two_cuts_at_most(sectors[..sectors.size - 1], stretch) }
}

// A cut costs at most 100 hundredths of a cubic meter in the volume, and 3 in the error allowed.
proof fn part_stays_within_error(sector: Sector, stretch: Stretch) {
  require sector.end() <= stretch.lap and sector.is_within_error_on(stretch)

  spec (volume, ground) = (sector.part(sector.volume, stretch), sector.part(sector.ground, stretch))
  claim -100 * volume <= 3 * ground + if sector.is_cut_by(stretch) { 103 } else { 0 }

  parts_are_fair(sector, sector.volume, stretch)
  parts_are_fair(sector, sector.ground, stretch)
}

proof fn parts_stay_within_error(sectors: [Sector], stretch: Stretch) {
  require every it in sectors { it.end() <= stretch.lap and it.is_within_error_on(stretch) }
  claim -100 * sectors.sum(it => it.part(it.volume, stretch))
    <= 3 * sectors.sum(it => it.part(it.ground, stretch))
      + 103 * sectors.count(it => it.is_cut_by(stretch))

  if sectors.last() is some(last) {
    parts_stay_within_error(sectors[..sectors.size - 1], stretch)
    part_stays_within_error(last, stretch)
  }
}

proof fn part_is_not_negative(sector: Sector, amount: Amount, stretch: Stretch) {
  require amount >= 0
  claim sector.part(amount, stretch) >= 0
}

spec fn are_alike(one: SectionChange?, other: SectionChange?) -> Bool {
  one?.width == other?.width and one?.area == other?.area and one?.is_short == other?.is_short
}

// The other resets move both surveys' readings by the same amount.
proof fn other_resets_change_no_line(
  islet: Islet,
  edited: Islet,
  before: Survey,
  after: Survey,
  line: Str,
) {
  require reset.agree_between(
    edited.resets_of(line),
    islet.resets_of(line),
    before.date,
    after.date,
  )
  claim if line_change(islet, before, after, line) returns was
      and line_change(edited, before, after, line) returns now {
    are_alike(now, was)
  }

  (mine, theirs) = (edited.resets_of(line), islet.resets_of(line))
  profile.the_marker_makes_no_difference(
    corrected(islet, before, line),
    corrected(islet, after, line),
    corrected(edited, before, line),
    corrected(edited, after, line),
    reset.inland_on(mine, before.date) - reset.inland_on(theirs, before.date),
    reset.higher_on(mine, before.date) - reset.higher_on(theirs, before.date),
  )
}
