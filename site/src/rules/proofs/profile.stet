part of profile

// The height at a distance, on the straight line between two readings.
spec fn height_between(near: Reading, far: Reading, distance: Int) -> Int {
  require near.distance < far.distance

  near.height
    + (far.height - near.height) * (distance - near.distance) / (far.distance - near.distance)
}

// The width and the change in area where one slope of each profile overlaps the other.
spec fn piece_at(before: Profile, after: Profile, i: Int, j: Int) -> (Int, Int) {
  require 0 <= i < before.readings.size - 1 and 0 <= j < after.readings.size - 1

  (a, b, c, d) =
    (before.readings[i], before.readings[i + 1], after.readings[j], after.readings[j + 1])
  (from, to) = (max(a.distance, c.distance), min(b.distance, d.distance))
  if from >= to or b.distance - a.distance > 1000 or d.distance - c.distance > 1000 {
    return (0, 0)
  }

  rises = height_between(c, d, from)
    - height_between(a, b, from)
    + height_between(c, d, to)
    - height_between(a, b, to)
  (to - from, rises * (to - from))
}

// The same for all the ground from those two slopes on.
spec fn pieces_from(before: Profile, after: Profile, i: Int, j: Int) -> (Int, Int) {
  decreases before.readings.size + after.readings.size - i - j

  if not (0 <= i < before.readings.size - 1 and 0 <= j < after.readings.size - 1) { return (0, 0) }
  piece = piece_at(before, after, i, j)
  rest = if before.readings[i + 1].distance <= after.readings[j + 1].distance {
    pieces_from(before, after, i + 1, j)
  } else {
    pieces_from(before, after, i, j + 1)
  }

  (piece.0 + rest.0, piece.1 + rest.1)
}

proof fn heights_move_alike(
  typed: Profile,
  moved: Profile,
  inland: Int,
  higher: Int,
  i: Int,
  distance: Int,
) {
  require moved.is_corrected_from(typed, inland, higher) and 0 <= i < typed.readings.size - 1
  claim height_between(moved.readings[i], moved.readings[i + 1], distance - inland)
    == height_between(typed.readings[i], typed.readings[i + 1], distance) + higher
}

proof fn moved_pieces_are_equal(
  before: Profile,
  after: Profile,
  moved_before: Profile,
  moved_after: Profile,
  inland: Int,
  higher: Int,
  i: Int,
  j: Int,
) {
  require moved_before.is_corrected_from(before, inland, higher)
    and moved_after.is_corrected_from(after, inland, higher)
  claim pieces_from(moved_before, moved_after, i, j) == pieces_from(before, after, i, j)
  decreases before.readings.size + after.readings.size - i - j

  if 0 <= i < before.readings.size - 1 and 0 <= j < after.readings.size - 1 {
    (from, to) = (
      max(before.readings[i].distance, after.readings[j].distance),
      min(before.readings[i + 1].distance, after.readings[j + 1].distance),
    )
    heights_move_alike(before, moved_before, inland, higher, i, from)
    heights_move_alike(before, moved_before, inland, higher, i, to)
    heights_move_alike(after, moved_after, inland, higher, j, from)
    heights_move_alike(after, moved_after, inland, higher, j, to)
    prove piece_at(moved_before, moved_after, i, j) == piece_at(before, after, i, j)
    moved_pieces_are_equal(before, after, moved_before, moved_after, inland, higher, i + 1, j)
    moved_pieces_are_equal(before, after, moved_before, moved_after, inland, higher, i, j + 1)
  }
}
