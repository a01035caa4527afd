import ./helpers { islet_of }

const ring = islet_of([100, 50, 70])

test "a cursor steps from marker to marker, and over the seam" {
  part = Stretch { start: 10, length: 140, lap: 220 }
  expect Cursor.start.stepped(part, ring, -1).start == 0
  expect Cursor.start.stepped(part, ring, 1).start == 100
  expect Cursor.end.stepped(part, ring, 1) == Stretch { start: 10, length: 210, lap: 220 }
  expect Cursor.end.stepped(part, ring, -1).end() == 100
}

test "a position snaps to a marker on its own lap" {
  expect [96, 94, 217, 323, -68].map(it => snapped(ring, it, 5)) == [100, 94, 220, 320, -70]
}

test "a sweep goes either way, and for at most one lap" {
  expect swept(20, -30, 220) == Stretch { start: 190, length: 50, lap: 220 }
  expect swept(20, 900, 220) == Stretch { start: 20, length: 220, lap: 220 }
}
