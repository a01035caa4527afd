import ./comparison { ring_of }

fn shifts_in(pairing: Pairing) -> List<(Int, Int, Int)> {
  pairing.shifts.map(shift => (Int(shift.from), Int(shift.to), Int(shift.volume)))
}

test "a loss fills the nearest gain first, and the rest goes farther" {
  pairing = pair(ring_of([0, -100, 30, 50, 0, 0, 0, 0]), 100)
  expect shifts_in(pairing) == [(1, 2, 30), (1, 3, 50)]
  expect pairing.unpaired == [0, -20, 0, 0, 0, 0, 0, 0]
}

test "a gain that's out of reach explains nothing" {
  ring = ring_of([-100, 0, 0, 80, 0, 0, 0, 0])
  expect shifts_in(pair(ring, 199)) == []
  expect shifts_in(pair(ring, 200)) == [(0, 3, 80)]
}

test "sectors on either side of the seam are neighbors" {
  expect shifts_in(pair(ring_of([40, 0, 0, 0, -90]), 0)) == [(4, 0, 40)]
  expect shifts_in(pair(ring_of([-90, 0, 0, 0, 40]), 0)) == [(0, 4, 40)]
}

test "of two gains that are equally near, the larger is filled first" {
  pairing = pair(ring_of([60, -100, 80, 0, 0, 0, 0, 0]), 300)
  expect shifts_in(pairing) == [(1, 2, 80), (1, 0, 20)]
  expect pairing.unpaired == [40, 0, 0, 0, 0, 0, 0, 0]
}

test "the larger loss goes first, even where another pairing would explain more" {
  pairing = pair(ring_of([-100, 110, -110, 100, 0, 0, 0, 0]), 0)
  expect shifts_in(pairing) == [(2, 1, 110)]
}

type Small = Int where -3 <= it <= 3

test "moving the seam changes no pairing" (volumes: [Small; 7], reach: u8) {
  changes = volumes.map(volume => some(Int(volume)))
  (ring, turned) = (ring_of(changes), ring_of(changes, first: 1))
  var unpaired = pair(turned, reach).unpaired
  unpaired.rotate_right(1)
  expect unpaired == pair(ring, reach).unpaired
}
