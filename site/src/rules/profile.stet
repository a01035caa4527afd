// The heights that one survey found along one line, and the ground that two surveys share.
import json { Json }

// Centimeters seaward of the marker. A line may begin a little inland of it.
pub type Distance = Int where -10_000 <= it <= 50_000

// Millimeters above the islet's datum.
pub type Height = Int where -20_000 <= it <= 20_000

// Two readings that are more than 10 m apart say nothing about the ground between them.
pub const longest_step = 1000

pub data Reading { distance: Distance, height: Height }
pub Reading is Json

pub data Profile { readings: List<Reading> }
  where every later in 0..readings.size {
    every earlier in 0..later { readings[earlier].distance < readings[later].distance }
  }

pub Profile is Json

// A straight piece of beach.
pub data Slope { near: Reading, far: Reading } where near.distance < far.distance

// A piece of a line that two surveys both measured, as each of them found it.
pub data Overlap { before: Slope, after: Slope }
  where before.near.distance == after.near.distance and before.far.distance == after.far.distance

// The slope from a reading to the next, unless they're too far apart to count as measured.
fn Profile.slope(self, index: Size) -> Slope? {
  require index + 1 < @readings.size

  (near, far) = (@readings[index], @readings[index + 1])
  if far.distance - near.distance <= longest_step { Slope { near, far } } else { none }
}

pub fn Profile.slopes(self) -> List<Slope> {
  var slopes = List<Slope>()
  for next in 1..@readings.size {
    if @slope(next - 1) is some(slope) { slopes.push(slope) }
  }

  slopes
}

// Whether the centimeter of ground that begins at this distance was measured.
spec fn Profile.has_measured(self, distance: Int) -> Bool {
  any next in 1..@readings.size {
    @readings[next - 1].distance <= distance < @readings[next].distance
      and @readings[next].distance - @readings[next - 1].distance <= 1000
  }
}

pub fn Slope.width(self) -> Int { @far.distance - @near.distance }

fn Slope.reading_at(self, distance: Distance) -> Reading {
  require @near.distance <= distance <= @far.distance
  claim result.distance == distance
  claim min(@near.height, @far.height) <= result.height <= max(@near.height, @far.height)

  rise = (@far.height - @near.height) * (distance - @near.distance) / @width()
  Reading { distance, height: @near.height + rise }
}

pub fn Overlap.from(self) -> Distance { @before.near.distance }
pub fn Overlap.to(self) -> Distance { @before.far.distance }

fn overlap(before: Slope, after: Slope) -> Overlap? {
  from = max(before.near.distance, after.near.distance)
  to = min(before.far.distance, after.far.distance)
  if from >= to { return none }

  Overlap {
    before: Slope { near: before.reading_at(from), far: before.reading_at(to) },
    after: Slope { near: after.reading_at(from), far: after.reading_at(to) },
  }
}

// The pieces of a line that both profiles measured, from the marker outward.
pub fn shared_ground(before: Profile, after: Profile) -> List<Overlap> {
  // Nothing is compared that either survey left out.
  claim every piece in result {
    every distance in piece.from()..piece.to() {
      before.has_measured(distance) and after.has_measured(distance)
    }
  }

  // Nothing that both measured is left out, or counted twice.
  claim every distance: Int {
    if before.has_measured(distance) and after.has_measured(distance) {
      any piece in result { piece.from() <= distance < piece.to() }
    }
  }

  claim every i in 1..result.size { result[i - 1].to() <= result[i].from() }

  var pieces = List<Overlap>(), i = 0, j = 0
  while i + 1 < before.readings.size and j + 1 < after.readings.size {
    invariant every piece in pieces {
      piece.to() <= max(before.readings[i].distance, after.readings[j].distance)
    }

    invariant every distance: Int {
      if before.has_measured(distance) and after.has_measured(distance) {
        (before.readings[i].distance <= distance and after.readings[j].distance <= distance)
          or any piece in pieces { piece.from() <= distance < piece.to() }
      }
    }

    if before.slope(i) is some(old_slope) and after.slope(j) is some(new_slope) {
      if overlap(old_slope, new_slope) is some(piece) { pieces.push(piece) }
    }

    if before.readings[i + 1].distance <= after.readings[j + 1].distance { i += 1 } else { j += 1 }
  }

  pieces
}

// An unbroken length of a line.
pub data Span { from: Distance, to: Distance }

// Joins the pieces that touch.
pub fn spans_of(shared: [Overlap]) -> List<Span> {
  var spans = List<Span>()
  for piece in shared {
    if edit spans.last() is some(last) and last.to == piece.from() {
      last.to = piece.to()
    } else {
      spans.push(Span { from: piece.from(), to: piece.to() })
    }
  }

  spans
}

// How a line's cross section changed. `spans` is the shared ground, and `width` is how many
// centimeters it comes to. `area` is what the section gained over it, in units that keep a
// trapezoid's area whole.
pub data SectionChange { spans: List<Span>, width: Int, area: Int } where width > 0

// The centimeters of a line that two comparisons of it both took in.
pub fn SectionChange.width_in_common(self, other: SectionChange) -> Int {
  @spans.sum(mine => {
    other.spans.sum(theirs => max(min(mine.to, theirs.to) - max(mine.from, theirs.from), 0))
  })
}

pub const area_units_per_square_meter = 200_000

fn Overlap.area(self) -> Int {
  rises = @after.near.height - @before.near.height + @after.far.height - @before.far.height
  rises * @before.width()
}

// Returns none if the two profiles share no ground.
pub fn section_change(before: Profile, after: Profile) -> SectionChange? {
  claim (result is none) == not any distance: Int {
    before.has_measured(distance) and after.has_measured(distance)
  }

  pieces = shared_ground(before, after)
  if pieces.is_empty() { return none }

  SectionChange {
    spans: spans_of(pieces),
    width: pieces.sum(piece => piece.before.width()),
    area: pieces.sum(piece => piece.area()),
  }
}
