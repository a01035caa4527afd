const over_seam = Stretch { start: 80, length: 50, lap: 100 }

test "a stretch over the seam takes in both ends of the strip" {
  expect over_seam.end() == 30
  expect over_seam.meters_of(0, 40) == 30
  expect over_seam.meters_of(70, 100) == 20
  expect over_seam.meters_of(30, 80) == 0
  expect over_seam.rest() == Stretch { start: 30, length: 50, lap: 100 }
}

test "two stretches have in common the meters that both hold" (one: (u8, u8), other: (u8, u8)) {
  first = Stretch { start: one.0, length: one.1, lap: 256 }
  second = Stretch { start: other.0, length: other.1, lap: 256 }
  meters = List.filled_by(256, meter => meter).count(it => first.has(it) and second.has(it))
  expect first.meters_in_common(second) == meters
}

test "the cursors stop before they pass each other, either way round" {
  expect over_seam.with_end_moved(-500).length == 1
  expect over_seam.with_end_moved(500).length == 100
  expect over_seam.with_start_moved(25) == Stretch { start: 5, length: 25, lap: 100 }
  expect over_seam.with_start_moved(500) == Stretch { start: 29, length: 1, lap: 100 }
  expect over_seam.with_start_moved(-500) == Stretch { start: 30, length: 100, lap: 100 }
}

test "a stretch is cut at the markers inside it, in the order that they're walked" {
  pieces = over_seam.cut_at([0, 20, 30, 80, 90]).map(piece => (piece.start, piece.length))
  expect pieces == [(80, 10), (90, 10), (0, 20), (20, 10)]
}
