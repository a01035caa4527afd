// The heights that one survey found along one line, and the ground that two surveys share.
import json { Json }

part proofs/profile

// Centimeters seaward of a marker, as typed. A line may begin a little inland of it.
pub type TypedDistance = Int where -10_000 <= it <= 50_000

// Millimeters up, as typed.
pub type TypedHeight = Int where -20_000 <= it <= 20_000

// A line's 20 resets can take a typed distance 2 km either way, and a typed height 100 m.
pub type Distance = Int where -210_000 <= it <= 250_000
pub type Height = Int where -120_000 <= it <= 120_000

// Two readings that are more than 10 m apart say nothing about the ground between them.
pub const longest_step = 1000

// However long a line is, it's enough that two surveys share 20 m of it.
pub const ample_width = 2000

pub data Reading { distance: Distance, height: Height }
pub Reading is Json

pub data Profile { readings: List<Reading> }
  where every later in 0..readings.size {
    every earlier in 0..later { readings[earlier].distance < readings[later].distance }
  }

pub Profile is Json

// Readings as they were typed, which is how the record keeps them.
pub type TypedProfile = Profile where every reading in it.readings { reading.is_typable() }

pub fn Reading.is_typable(self) -> Bool {
  TypedDistance.of(@distance) is not none and TypedHeight.of(@height) is not none
}

// How many centimeters inland of one marker another is, and how many millimeters higher.
pub data Offset { inland: Int = 0, higher: Int = 0 }
  where -200_000 <= inland <= 200_000 and -100_000 <= higher <= 100_000

// Whether these are the other's readings, with `inland` off each distance and `higher` on each
// height.
pub spec fn Profile.is_corrected_from(self, typed: Profile, inland: Int, higher: Int) -> Bool {
  @readings.size == typed.readings.size and every i, it in typed.readings {
    @readings[i].distance == it.distance - inland and @readings[i].height == it.height + higher
  }
}

// What readings from a marker at this offset would have been from the marker that it's offset from.
pub fn corrected(typed: TypedProfile, offset: Offset) -> Profile {
  claim result.is_corrected_from(typed, offset.inland, offset.higher)
  claim never panics

  Profile {
    readings: typed.readings.map(it => Reading {
      distance: it.distance - offset.inland,
      height: it.height + offset.higher,
    }),
  }
}

// A straight piece of beach.
pub data Slope { near: Reading, far: Reading } where near.distance < far.distance

// A piece of a line that two surveys both measured, as each of them found it.
pub data Overlap { before: Slope, after: Slope }
  where before.near.distance == after.near.distance and before.far.distance == after.far.distance

// The slope from a reading to the next, unless they're too far apart to count as measured.
fn Profile.slope(self, index: Size) -> Slope? {
  require index + 1 < @readings.size

  (near, far) = (@readings[index], @readings[index + 1])
  if far.distance - near.distance <= longest_step { Slope { near, far } } else { none }
}

pub fn Profile.slopes(self) -> List<Slope> {
  var slopes = List<Slope>()
  for next in 1..@readings.size {
    if @slope(next - 1) is some(slope) { slopes.push(slope) }
  }

  slopes
}

// The centimeters of the line that were measured.
fn Profile.width(self) -> Int {
  claim result == @ground_measured()

  var width = 0
  for next in 1..@readings.size {
    if @slope(next - 1) is some(slope) { width += slope.width() }
  }

  width
}

spec fn Profile.ground_measured(self) -> Int {
  range_list(1, @readings.size).sum(next => {
    step = @readings[next].distance - @readings[next - 1].distance
    if step <= 1000 { step } else { 0 }
  })
}

// Whether the centimeter of ground that begins at this distance was measured.
spec fn Profile.has_measured(self, distance: Int) -> Bool {
  any next in 1..@readings.size {
    @readings[next - 1].distance <= distance < @readings[next].distance
      and @readings[next].distance - @readings[next - 1].distance <= 1000
  }
}

// Whether both surveys measured that centimeter.
pub spec fn is_shared(before: Profile, after: Profile, distance: Int) -> Bool {
  before.has_measured(distance) and after.has_measured(distance)
}

// Whether the survey found the beach at this height. It's taken to run straight from each reading
// to the next, and a part of a millimeter is dropped.
spec fn Profile.has_found(self, point: Reading) -> Bool {
  any next in 1..@readings.size {
    (near, far) = (@readings[next - 1], @readings[next])
    (run, along) = (far.distance - near.distance, point.distance - near.distance)
    0 < run <= 1000
      and 0 <= along <= run
      and point.height == near.height + (far.height - near.height) * along / run
  }
}

// Whether this is a straight piece of the beach that the survey found.
spec fn Profile.has_slope(self, slope: Slope) -> Bool {
  @has_found(slope.near)
    and @has_found(slope.far)
    and every it in @readings { not slope.near.distance < it.distance < slope.far.distance }
}

pub fn Slope.width(self) -> Int { @far.distance - @near.distance }

fn Slope.reading_at(self, distance: Distance) -> Reading {
  require @near.distance <= distance <= @far.distance
  claim result.distance == distance
  claim min(@near.height, @far.height) <= result.height <= max(@near.height, @far.height)

  rise = (@far.height - @near.height) * (distance - @near.distance) / @width()
  Reading { distance, height: @near.height + rise }
}

pub fn Overlap.from(self) -> Distance { @before.near.distance }
pub fn Overlap.to(self) -> Distance { @before.far.distance }

fn overlap(before: Slope, after: Slope) -> Overlap? {
  from = max(before.near.distance, after.near.distance)
  to = min(before.far.distance, after.far.distance)
  if from >= to { return none }

  Overlap {
    before: Slope { near: before.reading_at(from), far: before.reading_at(to) },
    after: Slope { near: after.reading_at(from), far: after.reading_at(to) },
  }
}

// The pieces of a line that both profiles measured, from the marker outward.
pub fn shared_ground(before: Profile, after: Profile) -> List<Overlap> {
  // Nothing is compared that either survey left out.
  claim every piece in result {
    every distance in piece.from()..piece.to() { is_shared(before, after, distance) }
  }

  // Nothing that both measured is left out, or counted twice.
  claim every distance: Int {
    if is_shared(before, after, distance) {
      any piece in result { piece.from() <= distance < piece.to() }
    }
  }

  claim every i in 1..result.size { result[i - 1].to() <= result[i].from() }

  // Each side of a piece has its own survey's heights.
  claim every piece in result {
    before.has_slope(piece.before) and after.has_slope(piece.after)
  }

  claim (result.sum(it => it.before.width()), result.sum(it => it.area()))
    == pieces_from(before, after, 0, 0)

  var pieces = List<Overlap>(), i = 0, j = 0
  while i + 1 < before.readings.size and j + 1 < after.readings.size {
    invariant pieces.sum(it => it.before.width()) + pieces_from(before, after, i, j).0
      == pieces_from(before, after, 0, 0).0
    invariant pieces.sum(it => it.area()) + pieces_from(before, after, i, j).1
      == pieces_from(before, after, 0, 0).1
    invariant every piece in pieces {
      piece.to() <= max(before.readings[i].distance, after.readings[j].distance)
    }

    invariant every distance: Int {
      if is_shared(before, after, distance) {
        (before.readings[i].distance <= distance and after.readings[j].distance <= distance)
          or any piece in pieces { piece.from() <= distance < piece.to() }
      }
    }

    if before.slope(i) is some(old_slope) and after.slope(j) is some(new_slope) {
      if overlap(old_slope, new_slope) is some(piece) { pieces.push(piece) }
    }

    if before.readings[i + 1].distance <= after.readings[j + 1].distance { i += 1 } else { j += 1 }
  }

  pieces
}

// An unbroken length of a line.
pub data Span { from: Distance, to: Distance } where from < to

// Joins the pieces that touch.
pub fn spans_of(shared: [Overlap]) -> List<Span> {
  claim every distance: Int {
    (any span in result { span.from <= distance < span.to })
      == any piece in shared { piece.from() <= distance < piece.to() }
  }

  claim if every i in 1..shared.size { shared[i - 1].to() <= shared[i].from() } {
    every i in 1..result.size { result[i - 1].to < result[i].from }
  }

  claim result.sum(span => span.to - span.from) == shared.sum(piece => piece.to() - piece.from())

  var spans = List<Span>()
  for piece in shared {
    if edit spans.last() is some(last) and last.to == piece.from() {
      last.to = piece.to()
    } else {
      spans.push(Span { from: piece.from(), to: piece.to() })
    }
  }

  spans
}

// How a line's cross section changed. `spans` is the shared ground, and `width` is how many
// centimeters it comes to. `area` is what the section gained over it, in units that keep a
// trapezoid's area whole. A line that `is_short` has too little shared ground to speak for its
// beach.
pub data SectionChange { spans: List<Span>, width: Int, area: Int, is_short: Bool } where width > 0

// The centimeters of a line that two comparisons of it both took in.
pub fn SectionChange.width_in_common(self, other: SectionChange) -> Int {
  // Spans that don't meet have nothing in common, however wide they are.
  claim result >= 0
  claim (result > 0) == any mine in @spans {
    any theirs in other.spans { mine.from < theirs.to and theirs.from < mine.to }
  }

  @spans.sum(mine => {
    other.spans.sum(theirs => max(min(mine.to, theirs.to) - max(mine.from, theirs.from), 0))
  })
}

pub const area_units_per_square_meter = 200_000

fn Overlap.area(self) -> Int {
  rises = @after.near.height - @before.near.height + @after.far.height - @before.far.height
  rises * @before.width()
}

// Twice the area between the datum and a slope, in centimeters times millimeters.
spec fn area_under(slope: Slope) -> Int {
  (slope.near.height + slope.far.height) * (slope.far.distance - slope.near.distance)
}

// Whether the beach is as high as it was, or higher, wherever both surveys found its height.
spec fn is_nowhere_lower(before: Profile, after: Profile) -> Bool {
  every was: Reading {
    every now: Reading {
      if was.distance == now.distance and before.has_found(was) and after.has_found(now) {
        was.height <= now.height
      }
    }
  }
}

// Returns none if the two profiles share no ground.
pub fn section_change(before: Profile, after: Profile) -> SectionChange? {
  claim (result is none) == not any distance: Int { is_shared(before, after, distance) }

  // The spans and the width are the ground that both measured, with none counted twice.
  claim if result is some(change) {
    (every distance: Int {
      is_shared(before, after, distance)
        == any span in change.spans { span.from <= distance < span.to }
    })
      and (every i in 1..change.spans.size { change.spans[i - 1].to < change.spans[i].from })
      and change.width == change.spans.sum(span => span.to - span.from)
  }

  // The area is what lies between the two surveys' beaches on that ground, and nothing else.
  claim if result is some(change) {
    change.area == shared_ground(before, after)
      .sum(piece => area_under(piece.after) - area_under(piece.before))
  }

  // So no loss or gain is made up from what only one of them measured.
  claim if result is some(change) and is_nowhere_lower(before, after) { change.area >= 0 }
  claim if result is some(change) and is_nowhere_lower(after, before) { change.area <= 0 }

  // It's short just when they share under 20 m, and under half of what the longer of them measured.
  claim if result is some(change) {
    change.is_short
      == (change.width < 2000
        and (change.width * 2 < before.ground_measured()
          or change.width * 2 < after.ground_measured()))
  }

  pieces = shared_ground(before, after)
  if pieces.is_empty() { return none }

  width = pieces.sum(piece => piece.before.width())
  SectionChange {
    spans: spans_of(pieces),
    width,
    area: pieces.sum(piece => piece.area()),
    is_short: width < ample_width and width * 2 < max(before.width(), after.width()),
  }
}

// Correcting both profiles alike leaves the change between them exactly as it was.
pub proof fn the_marker_makes_no_difference(
  before: Profile,
  after: Profile,
  moved_before: Profile,
  moved_after: Profile,
  inland: Int,
  higher: Int,
) {
  require moved_before.is_corrected_from(before, inland, higher)
    and moved_after.is_corrected_from(after, inland, higher)
  claim if section_change(before, after) returns one
      and section_change(moved_before, moved_after) returns other {
    one?.width == other?.width and one?.area == other?.area and one?.is_short == other?.is_short
  }

  moved_pieces_are_equal(before, after, moved_before, moved_after, inland, higher, 0, 0)
  prove moved_before.ground_measured() == before.ground_measured()
  prove moved_after.ground_measured() == after.ground_measured()
}
