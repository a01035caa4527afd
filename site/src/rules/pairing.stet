// Pairs the sand that a sector lost with what its neighbors gained, nearest first. Surveys don't
// follow grains, so this is bookkeeping: it says how much of a loss the nearby gains could explain.
import ./comparison { Amount, Comparison, Sector }

// Cubic meters that are taken to have gone from one sector to another.
pub data Shift { from: Size, to: Size, volume: Amount } where volume > 0

// `unpaired` is what remains of each sector's loss or gain.
pub data Pairing { shifts: List<Shift>, unpaired: List<Amount> }

fn shore_clockwise(from: Sector, to: Sector, lap: Size) -> Int {
  meters = to.start - (from.start + from.width)
  if meters < 0 { meters + lap } else { meters }
}

// The meters of shore between two sectors, by the shorter way round. It's 0 if they touch.
pub fn shore_between(comparison: Comparison, one: Size, other: Size) -> Int {
  spec low = comparison.sectors[min(one, other)]
  spec high = comparison.sectors[max(one, other)]
  claim one == other
    or result == min(high.start - low.end(), low.start + comparison.lap - high.end())
  claim if other == (one + 1) % comparison.sectors.size { result == 0 }

  (first, second) = (comparison.sectors[one], comparison.sectors[other])
  min(
    shore_clockwise(first, second, comparison.lap),
    shore_clockwise(second, first, comparison.lap),
  )
}

fn can_pair(comparison: Comparison, reach: Size, from: Size, to: Size) -> Bool {
  comparison.sectors[from].volume < 0 < comparison.sectors[to].volume
    and shore_between(comparison, from, to) <= reach
}

// Whether one pair has to go before another. It does if it's nearer, or as near with a larger loss,
// or as near with as large a loss and a larger gain.
spec fn outranks(comparison: Comparison, one: (Size, Size), other: (Size, Size)) -> Bool {
  sectors = comparison.sectors
  nearer_by = shore_between(comparison, other.0, other.1) - shore_between(comparison, one.0, one.1)
  lost_more = sectors[one.0].volume.abs() - sectors[other.0].volume.abs()
  gained_more = sectors[one.1].volume - sectors[other.1].volume
  nearer_by > 0 or (nearer_by == 0 and (lost_more > 0 or (lost_more == 0 and gained_more > 0)))
}

// Each loss with each gain in its reach. Ties go to the larger loss, then the larger gain, and last
// by name, so that the answer doesn't depend on where the seam is.
fn candidates(comparison: Comparison, reach: Size) -> List<(Size, Size)> {
  spec count = comparison.sectors.size
  claim every found in result { can_pair(comparison, reach, found.0, found.1) }
  claim every from in 0..count {
    every to in 0..count {
      if can_pair(comparison, reach, from, to) { result.has((from, to)) }
    }
  }

  claim every later, found in result {
    every earlier in 0..later { not outranks(comparison, found, result[earlier]) }
  }

  sectors = comparison.sectors
  var pairs = List<(Size, Size)>()
  for from in 0..sectors.size {
    for to in 0..sectors.size {
      if can_pair(comparison, reach, from, to) { pairs.push((from, to)) }
    }
  }

  pairs.sort_by(((from, to)) => {
    (loss, gain) = (sectors[from], sectors[to])
    (shore_between(comparison, from, to), loss.volume, -gain.volume, loss.name[..], gain.name[..])
  })

  pairs
}

pub spec fn sent_from(shifts: [Shift], sector: Int) -> Int {
  shifts.sum(shift => if shift.from == sector { Int(shift.volume) } else { 0 })
}

pub spec fn sent_to(shifts: [Shift], sector: Int) -> Int {
  shifts.sum(shift => if shift.to == sector { Int(shift.volume) } else { 0 })
}

// `reach` is the most shore, in meters, that may lie between a loss and the gain it's paired with.
pub fn pair(comparison: Comparison, reach: Size) -> Pairing {
  spec sectors = comparison.sectors
  claim result.unpaired.size == sectors.size

  // Sand only goes from a loss to a gain within reach.
  claim every shift in result.shifts {
    sectors[shift.from].volume < 0 < sectors[shift.to].volume
      and shore_between(comparison, shift.from, shift.to) <= reach
  }

  // Every cubic meter is either in a shift or unpaired.
  claim every i, sector in sectors {
    sector.volume == sent_to(result.shifts, i) - sent_from(result.shifts, i) + result.unpaired[i]
  }

  // No sector gives more than it lost, or takes more than it gained.
  claim every i, sector in sectors {
    min(sector.volume, 0) <= result.unpaired[i] <= max(sector.volume, 0)
  }

  // No loss is left unpaired while a gain in its reach could still explain it.
  claim every from, loss in result.unpaired {
    every to, gain in result.unpaired {
      if loss < 0 < gain { shore_between(comparison, from, to) > reach }
    }
  }

  // No shift passes over a nearer gain that had room, or a nearer loss that had sand to give.
  claim every shift in result.shifts {
    every other, rest in result.unpaired {
      (if rest > 0 {
        shore_between(comparison, shift.from, other)
          >= shore_between(comparison, shift.from, shift.to)
      })
        and if rest < 0 {
          shore_between(comparison, other, shift.to)
            >= shore_between(comparison, shift.from, shift.to)
        }
    }
  }

  // Nor does it pass over one that's as near, and larger.
  claim every shift in result.shifts {
    every other, rest in result.unpaired {
      (if rest > 0 {
        not outranks(comparison, (shift.from, other), (shift.from, shift.to))
      })
        and if rest < 0 {
          not outranks(comparison, (other, shift.to), (shift.from, shift.to))
        }
    }
  }

  // Pairing makes no sand, and loses none.
  claim result.unpaired.sum() == sectors.sum(sector => sector.volume)

  var unpaired = comparison.sectors.map(sector => sector.volume), shifts = List<Shift>()
  pairs = candidates(comparison, reach)
  for done, (from, to) in pairs {
    // Each pair uses up its loss or its gain, and neither can grow back.
    invariant every tried in pairs[..done] { unpaired[tried.0] == 0 or unpaired[tried.1] == 0 }

    volume = min(-unpaired[from], unpaired[to])
    if volume <= 0 { continue }
    unpaired[from] += volume
    unpaired[to] -= volume
    shifts.push(Shift { from, to, volume })
  }

  Pairing { shifts, unpaired }
}
