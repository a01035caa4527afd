// Sorts every cubic meter that was lost or gained by what became of it.
import ./comparison { Amount, Comparison, Sector }
import ./islet
import ./pairing { Shift }
import ./stretch { RunningTotal, Stretch }

// A loss that no gain explains has `left` the shore only if all the shore in its reach was
// compared. Otherwise it may be lying where nobody looked, and is `untraced`.
pub table Fate | sign: Int {
  shifted_out  | -1
  left         | -1
  untraced     | -1
  shifted_in   | 1
  arrived      | 1
}

// `paired` is how much of the sector's loss or gain is in a shift.
pub data Entry { sector: Sector, paired: Amount, is_near_gap: Bool }
  where 0 <= paired <= sector.volume.abs()

pub data Budget { entries: List<Entry>, shifts: List<Shift> } where entries.size <= islet.most_lines

pub fn Budget.new(comparison: Comparison, reach: Size) -> Budget {
  claim result.entries.map(entry => entry.sector) == comparison.sectors

  // Sand is never said to have left while it could be on shore nearby that wasn't compared.
  claim every i, entry in result.entries {
    every other, sector in comparison.sectors {
      if entry.unpaired_fate() == :left and pairing.gap(comparison, i, other) <= reach {
        sector.is_compared()
      }
    }
  }

  found = pairing.pair(comparison, reach)
  entries = List.filled_by(comparison.sectors.size, i => Entry {
    sector: comparison.sectors[i],
    paired: (comparison.sectors[i].volume - found.unpaired[i]).abs(),
    is_near_gap: is_near_gap(comparison, i, reach),
  })

  Budget { entries, shifts: found.shifts }
}

fn is_near_gap(comparison: Comparison, sector: Size, reach: Size) -> Bool {
  for i, other in comparison.sectors {
    if not other.is_compared() and pairing.gap(comparison, sector, i) <= reach { return true }
  }

  false
}

pub fn Entry.paired_fate(self) -> Fate {
  if @sector.volume < 0 { :shifted_out } else { :shifted_in }
}

pub fn Entry.unpaired_fate(self) -> Fate {
  if @sector.volume >= 0 { :arrived } else if @is_near_gap { :untraced } else { :left }
}

// The paired sand is a share of the whole cubic meters before the position, and not of the
// sector's width. Rounding each fate by itself would let them disagree with the net volume.
fn Entry.up_to(self, fate: Fate, position: Int) -> Amount {
  claim never panics

  whole = @sector.volume.abs()
  if whole == 0 { return 0 }
  changed = @sector.share(@sector.volume, position).abs()
  paired = @paired * changed / whole
  if fate == @paired_fate() {
    paired
  } else if fate == @unpaired_fate() {
    changed - paired
  } else {
    0
  }
}

fn Budget.up_to(self, fate: Fate, position: Int) -> RunningTotal {
  claim never panics

  @entries.sum(entry => entry.up_to(fate, position))
}

// The whole cubic meters in a stretch that met this fate.
pub fn Budget.total(self, fate: Fate, stretch: Stretch) -> Int {
  stretch.total(position => @up_to(fate, position))
}

pub proof fn fates_add_up(
  budget: Budget,
  fate: Fate,
  first: Stretch,
  second: Stretch,
  whole: Stretch,
) {
  require stretch.are_parts(first, second, whole)
  claim budget.total(fate, first) + budget.total(fate, second) == budget.total(fate, whole)
}
