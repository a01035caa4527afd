// Sorts every cubic meter that was lost or gained by what became of it.
import ./comparison { Amount, Comparison, Sector }
import ./islet
import ./pairing { Shift }
import ./stretch { RunningTotal, Stretch }

part proofs/budget

// A loss that no gain explains has `left` the shore only if all the shore in its reach was
// compared, with no short line. Otherwise it may be lying where nobody looked, and is `untraced`.
pub table Fate | sign: Int {
  shifted_out  | -1
  left         | -1
  untraced     | -1
  shifted_in   | 1
  arrived      | 1
}

// `paired` is how much of the sector's loss or gain is in a shift. Shore is unwatched if it wasn't
// compared, or has a short line.
pub data Entry { sector: Sector, paired: Amount, is_near_unwatched_shore: Bool }
  where 0 <= paired <= sector.volume.abs()

pub data Budget { entries: List<Entry>, shifts: List<Shift> } where entries.size <= islet.most_lines

// How much of a whole sector's loss or gain met this fate.
pub spec fn Entry.volume_of(self, fate: Fate) -> Int {
  (lost, gained) = (max(-@sector.volume, 0), max(@sector.volume, 0))
  match fate {
    :shifted_out => min(lost, @paired)
    :left => if @is_near_unwatched_shore { 0 } else { max(lost - @paired, 0) }
    :untraced => if @is_near_unwatched_shore { max(lost - @paired, 0) } else { 0 }
    :shifted_in => min(gained, @paired)
    :arrived => max(gained - @paired, 0)
  }
}

// Whether a sector and all the shore in its reach were compared, with no short line.
pub spec fn is_watched(comparison: Comparison, sector: Size, reach: Size) -> Bool {
  every other, it in comparison.sectors {
    (it.ground > 0 and not it.has_short_line)
      or (other != sector and pairing.shore_between(comparison, sector, other) > reach)
  }
}

pub fn Budget.new(comparison: Comparison, reach: Size) -> Budget {
  claim result.entries.map(entry => entry.sector) == comparison.sectors

  // Sand is never said to have left while it could be on shore nearby that wasn't compared, or
  // past the end of a short line.
  claim every i, entry in result.entries {
    every other, sector in comparison.sectors {
      if entry.unpaired_fate() == :left
          and (other == i or pairing.shore_between(comparison, i, other) <= reach) {
        sector.is_compared() and not sector.has_short_line
      }
    }
  }

  claim every i, entry in result.entries {
    entry.is_near_unwatched_shore == not is_watched(comparison, i, reach)
  }

  // The sand that's counted as shifted is just what the pairing moved.
  claim result.shifts == pairing.pair(comparison, reach).shifts
  claim every i, entry in result.entries {
    entry.volume_of(:shifted_out) == pairing.sent_from(result.shifts, i)
      and entry.volume_of(:shifted_in) == pairing.sent_to(result.shifts, i)
  }

  found = pairing.pair(comparison, reach)
  entries = List.filled_by(comparison.sectors.size, i => Entry {
    sector: comparison.sectors[i],
    paired: (comparison.sectors[i].volume - found.unpaired[i]).abs(),
    is_near_unwatched_shore: is_near_unwatched_shore(comparison, i, reach),
  })

  Budget { entries, shifts: found.shifts }
}

fn is_near_unwatched_shore(comparison: Comparison, sector: Size, reach: Size) -> Bool {
  for i, other in comparison.sectors {
    if other.is_well_measured() { continue }
    if i == sector or pairing.shore_between(comparison, sector, i) <= reach { return true }
  }

  false
}

pub fn Entry.paired_fate(self) -> Fate {
  claim result is :shifted_out | :shifted_in and @volume_of(result) == @paired

  if @sector.volume < 0 { :shifted_out } else { :shifted_in }
}

pub fn Entry.unpaired_fate(self) -> Fate {
  claim result is :left | :untraced | :arrived
    and @volume_of(result) == @sector.volume.abs() - @paired

  if @sector.volume >= 0 { :arrived } else if @is_near_unwatched_shore { :untraced } else { :left }
}

// The paired sand is a share of the whole cubic meters before the position, and not of the
// sector's width. Rounding each fate by itself would let them disagree with the net volume.
fn Entry.up_to(self, fate: Fate, position: Int) -> Amount {
  claim never panics

  whole = @sector.volume.abs()
  if whole == 0 { return 0 }
  changed = @sector.share(@sector.volume, position).abs()
  paired = @paired * changed / whole
  if fate == @paired_fate() {
    paired
  } else if fate == @unpaired_fate() {
    changed - paired
  } else {
    0
  }
}

fn Budget.up_to(self, fate: Fate, position: Int) -> RunningTotal {
  claim never panics

  @entries.sum(entry => entry.up_to(fate, position))
}

spec fn Entry.part(self, fate: Fate, stretch: Stretch) -> Int {
  stretch.total(position => @up_to(fate, position))
}

// The whole cubic meters in a stretch that met this fate.
pub fn Budget.total(self, fate: Fate, stretch: Stretch) -> Int {
  claim result == @entries.sum(entry => entry.part(fate, stretch))

  stretch.total(position => @up_to(fate, position))
}

pub proof fn fates_add_up(
  budget: Budget,
  fate: Fate,
  first: Stretch,
  second: Stretch,
  whole: Stretch,
) {
  require stretch.are_parts(first, second, whole)
  claim budget.total(fate, first) + budget.total(fate, second) == budget.total(fate, whole)
}

// The cubic meters with this fate in the sectors that a stretch holds whole, and in those that it
// touches.
spec fn held(entries: [Entry], fate: Fate, stretch: Stretch) -> Int {
  entries.sum(it => if it.sector.overlap(stretch) == it.sector.width {
    it.volume_of(fate)
  } else {
    0
  })
}

spec fn touched(entries: [Entry], fate: Fate, stretch: Stretch) -> Int {
  entries.sum(it => if it.sector.overlap(stretch) > 0 { it.volume_of(fate) } else { 0 })
}

// A total has all of that fate's sand from the sectors that its stretch holds, and at most all of
// it from those that are cut. It has no other sand.
pub proof fn totals_keep_to_their_fate(
  comparison: Comparison,
  reach: Size,
  fate: Fate,
  stretch: Stretch,
) {
  require stretch.lap == comparison.lap
  claim if Budget(comparison, reach) returns budget {
    0
      <= held(budget.entries, fate, stretch)
      <= budget.total(fate, stretch)
      <= touched(budget.entries, fate, stretch)
  }

  if Budget(comparison, reach) returns budget {
    parts_keep_to_their_fate(budget.entries, fate, stretch)
  }
}

// No sand is shown as having left a stretch if each loss there has uncompared shore, or a
// short line, in its reach.
pub proof fn unwatched_sand_has_not_left(comparison: Comparison, reach: Size, stretch: Stretch) {
  require stretch.lap == comparison.lap
  require every i, it in comparison.sectors {
    if it.overlap(stretch) > 0 and it.volume < 0 { not is_watched(comparison, i, reach) }
  }

  claim if Budget(comparison, reach) returns budget { budget.total(:left, stretch) == 0 }

  if Budget(comparison, reach) returns budget {
    parts_keep_to_their_fate(budget.entries, :left, stretch)
  }
}

// On any stretch, the kinds of gain less the kinds of loss are the net volume.
pub proof fn fates_make_up_the_volume(comparison: Comparison, reach: Size, stretch: Stretch) {
  claim if Budget(comparison, reach) returns budget {
    comparison.volume(stretch)
      == budget.total(:shifted_in, stretch)
        + budget.total(:arrived, stretch)
        - budget.total(:shifted_out, stretch)
        - budget.total(:left, stretch)
        - budget.total(:untraced, stretch)
  }

  // The page signs each figure in the same way.
  claim every fate: Fate {
    fate.sign == if fate is :shifted_in | :arrived { 1 } else { -1 }
  }

  if Budget(comparison, reach) returns budget {
    parts_make_up_the_volume(budget.entries, comparison.sectors, stretch)
  }
}

// Once round the islet, what was lost to neighbors is what was gained from them.
pub proof fn shifted_sand_stays_on_the_shore(comparison: Comparison, reach: Size, lap: Stretch) {
  require lap.lap == comparison.lap and lap.length == lap.lap
  claim if Budget(comparison, reach) returns budget {
    budget.total(:shifted_out, lap) == budget.total(:shifted_in, lap)
  }

  if Budget(comparison, reach) returns budget {
    shifts_balance(
      budget.entries,
      comparison.sectors,
      pairing.pair(comparison, reach).unpaired,
      lap,
    )
  }
}
