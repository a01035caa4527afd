import ./comparison { compare, ring_of }
import ./helpers { Extent, is_plainly_missed, is_plainly_short, read_out_to, sectors_without }

// In the order shifted out, left, untraced, shifted in and arrived.
fn totals(budget: Budget, stretch: Stretch) -> List<Int> {
  Fate.all.map(fate => budget.total(fate, stretch))
}

test "a loss is split into what the neighbors gained and what left" {
  budget = Budget(ring_of([0, -100, 30, 0, 0, 45, 0, 0]), 100)
  expect totals(budget, Stretch.whole(800)) == [30, 70, 0, 30, 45]
  expect totals(budget, Stretch { start: 150, length: 100, lap: 800 }) == [15, 35, 0, 15, 0]
}

test "a loss beside shore that wasn't compared is untraced" {
  ring = ring_of([-100, 30, 0, 0, 0, none, 0])
  expect totals(Budget(ring, 100), Stretch.whole(700)) == [30, 0, 70, 30, 0]
  expect totals(Budget(ring, 99), Stretch.whole(700)) == [30, 70, 0, 30, 0]
}

type Place = Int where 0 <= it < 500

test "the fates of any stretch make up its volume" (
  volumes: [i8?; 5],
  start: Place,
  length: Place,
  reach: u8,
) {
  ring = ring_of(volumes.map(volume => volume.map(it => Int(it))))
  (budget, part) = (Budget(ring, reach), Stretch { start, length, lap: 500 })
  expect Fate.all.sum(fate => fate.sign * budget.total(fate, part)) == ring.volume(part)
  expect totals(budget, part).all(total => total >= 0)

  lap = Stretch.whole(500)
  expect budget.total(:shifted_out, lap) == budget.shifts.sum(shift => Int(shift.volume))
  expect budget.total(:shifted_in, lap) == budget.total(:shifted_out, lap)
}

test "however far each line was read, sand has left just if no line in reach is missed or short" (
  drawn: [(Extent, Extent); 2],
) {
  extents = drawn + List.filled(6, (Extent.forty, Extent.forty))
  islet = read_out_to(extents, -20)
  (comparison, reach) = (compare(islet, islet.surveys[0], islet.surveys[1]), each(0, 99, 100, 300))
  budget = Budget(comparison, reach)
  are_sound = sectors_without(extents, it => is_plainly_missed(it) or is_plainly_short(it))

  for i, sector in comparison.sectors {
    steps = reach / 100 + 1
    is_all_seen = every other in (i - steps)..=(i + steps) { are_sound[other.floor_mod(8)] }
    lost = -Int(sector.volume)
    expect totals(budget, islet.sector(i))
      == if is_all_seen { [0, lost, 0, 0, 0] } else { [0, 0, lost, 0, 0] }
  }
}
