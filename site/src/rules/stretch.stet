// A stretch of a shore that closes on itself. Positions are whole meters clockwise from the first
// marker, which is where the strip has its seam.

// `lap` is the length of the whole shore. A stretch that runs past it goes on from 0.
pub data Stretch { start: Size, length: Size, lap: Size } where start < lap and length <= lap

pub fn Stretch.whole(lap: Size) -> Stretch {
  require lap > 0
  claim result.length == lap and result.lap == lap

  Stretch { start: 0, length: lap, lap }
}

pub fn Stretch.end(self) -> Size {
  claim result < @lap
  claim result == @start + @length or result == @start + @length - @lap

  if @start + @length < @lap { @start + @length } else { @start + @length - @lap }
}

pub fn Stretch.crosses_seam(self) -> Bool { @start + @length > @lap }

// All the rest of the shore.
pub fn Stretch.rest(self) -> Stretch {
  claim are_parts(self, result, Stretch { ..self, length: @lap })

  Stretch { start: @end(), length: @lap - @length, lap: @lap }
}

// Whether `whole` is `first` followed by `second`.
pub spec fn are_parts(first: Stretch, second: Stretch, whole: Stretch) -> Bool {
  first.lap == whole.lap
    and second.lap == whole.lap
    and first.start == whole.start
    and second.start == (first.start + first.length) % whole.lap
    and first.length + second.length == whole.length
}

// Whether the pieces follow one another from the start of `whole` to its end.
pub spec fn are_pieces(pieces: [Stretch], whole: Stretch) -> Bool {
  pieces.sum(piece => piece.length) == whole.length and every i, piece in pieces {
    piece.lap == whole.lap
      and piece.start == (whole.start + pieces[..i].sum(it => it.length)) % whole.lap
  }
}

// How many meters of the shore from `from` to `to` lie in the stretch, on this lap or the next.
pub spec fn Stretch.overlap(self, from: Int, to: Int) -> Int {
  max(min(to, @start + @length) - max(from, @start), 0)
    + max(min(to + @lap, @start + @length) - (from + @lap), 0)
}

// This is far beyond any islet. It only keeps a sum of a few of them within an Int.
pub type RunningTotal = Int where -(1 << 60) <= it <= 1 << 60

// How much of something lies in the stretch, given how much lies between the seam and any position.
// A total is a difference of two whole numbers, and is never itself rounded. That's why the totals
// of adjoining stretches add up exactly.
pub fn Stretch.total(self, up_to: fn(Int) -> RunningTotal) -> Int {
  if @crosses_seam() {
    up_to(@lap) - up_to(@start) + up_to(@end()) - up_to(0)
  } else {
    up_to(@start + @length) - up_to(@start)
  }
}

pub proof fn totals_add_up(
  first: Stretch,
  second: Stretch,
  whole: Stretch,
  up_to: fn(Int) -> RunningTotal,
) {
  require are_parts(first, second, whole)
  claim first.total(up_to) + second.total(up_to) == whole.total(up_to)
}

pub proof fn pieces_add_up(pieces: [Stretch], whole: Stretch, up_to: fn(Int) -> RunningTotal) {
  require are_pieces(pieces, whole)
  claim pieces.sum(piece => piece.total(up_to)) == whole.total(up_to)

  if pieces.last() is some(last) {
    earlier = Stretch { ..whole, length: whole.length - last.length }
    pieces_add_up(pieces[..pieces.size - 1], earlier, up_to)
    totals_add_up(earlier, last, whole, up_to)
  }
}

// How many meters of the shore from `from` to `to` lie in the stretch.
pub fn Stretch.meters_of(self, from: Int, to: Int) -> Int {
  require from <= to
  claim if 0 <= from and to <= @lap { result == @overlap(from, to) }

  @total(position => position.clamp(from, to))
}

// Each stretch may run on into the next lap, so the other is looked for a lap back and a lap on
// too.
pub spec fn Stretch.overlap_with(self, other: Stretch) -> Int {
  (from, to) = (other.start, other.start + other.length)
  @overlap(from, to) + max(min(to - @lap, @start + @length) - @start, 0)
}

pub fn Stretch.meters_in_common(self, other: Stretch) -> Int {
  claim if other.lap == @lap { result == @overlap_with(other) }

  other.total(position => @meters_of(0, position))
}

// The cursors can't pass each other, so both of these leave from one meter to one lap.
pub fn Stretch.with_end_moved(self, meters: Int) -> Stretch {
  claim result.start == @start and result.length >= 1

  Stretch { ..self, length: (@length + meters).clamp(1, @lap) }
}

pub fn Stretch.with_start_moved(self, meters: Int) -> Stretch {
  claim result.end() == @end() and result.length >= 1

  length = (@length - meters).clamp(1, @lap)
  Stretch {
    start: if length <= @end() { @end() - length } else { @end() - length + @lap },
    length,
    lap: @lap,
  }
}

// Cuts the stretch at each of these positions that falls inside it.
pub fn Stretch.cut_at(self, positions: [Int]) -> List<Stretch> {
  claim are_pieces(result, self)

  var offsets = positions.map(position => (position - @start).floor_mod(@lap))
  offsets.retain(offset => 0 < offset < @length)
  offsets.sort()
  offsets.push(@length)

  var pieces = List<Stretch>(), done = 0
  for offset in offsets {
    pieces.push(Stretch { start: (@start + done) % @lap, length: offset - done, lap: @lap })
    done = offset
  }

  pieces
}

pub fn Stretch.has(self, position: Int) -> Bool { (position - @start).floor_mod(@lap) < @length }
