// How far a line's edge moved between two surveys.
import ./comparison { Comparison, divide_rounded }
import ./edge { Edge, Lack, Place, TideMark, edge_of }
import ./islet { Islet, Survey }
import ./profile { Profile }
import ./reset { measured_from }
import ./stretch { Stretch }

pub type Which = first | second

// Why a line has no figure.
pub type Doubt =
  | one_survey
  | untied_between
  | off_datum
  | no_edge(Which, Lack)
  | edge_not_shared(Which)
  | rises_again(Which)

// A figure is in tenths of a meter, and is negative for a move seaward.
pub type Move = inland(Int) | unknown(Doubt)

pub fn Move.tenths(self) -> Int? {
  if self is :inland(tenths) { tenths } else { none }
}

// A line's two edges, where they're known, and the move from one to the other.
pub data Movement { before: Place? = none, after: Place? = none, move: Move }

pub fn movement_between(before: Profile, after: Profile, mark: TideMark) -> Movement {
  (was, now) = (edge_of(before, mark), edge_of(after, mark))
  move: Move = match (was, now) {
    (:at(from), :at(to)) => move_between(before, after, from, to, mark)
    (:lacking(lack), _) => :unknown(:no_edge(:first, lack))
    (_, :lacking(lack)) => :unknown(:no_edge(:second, lack))
  }

  Movement { before: was.place(), after: now.place(), move }
}

fn move_between(before: Profile, after: Profile, from: Place, to: Place, mark: TideMark) -> Move {
  shared = profile.shared_ground(before, after)
  if not shared.any(it => from.is_within(it.from(), it.to())) {
    return :unknown(:edge_not_shared(:first))
  }

  if not shared.any(it => to.is_within(it.from(), it.to())) {
    return :unknown(:edge_not_shared(:second))
  }

  // A beach that isn't below the mark beyond its last drop has another, past the end of the line.
  inland = from.parts * to.per_centimeter - to.parts * from.per_centimeter
  if inland > 0 and not edge.is_below_at(after, from, mark) {
    return :unknown(:rises_again(:second))
  }

  if inland < 0 and not edge.is_below_at(before, to, mark) { return :unknown(:rises_again(:first)) }

  :inland(divide_rounded(inland, 10 * from.per_centimeter * to.per_centimeter))
}

// The edges are measured from the marker in use on the second date, as the cross section is.
pub fn line_movement(
  islet: Islet,
  before: Survey,
  after: Survey,
  line: Str,
  mark: TideMark,
) -> Movement {
  resets = islet.resets_of(line)
  if not reset.are_tied(resets, before.date, after.date) {
    return Movement { move: :unknown(:untied_between) }
  }

  if not reset.is_on_datum(resets, after.date) { return Movement { move: :unknown(:off_datum) } }

  found = movement_between(
    measured_from(resets, after.date, before.date, before.profile(line)),
    measured_from(resets, after.date, after.date, after.profile(line)),
    mark,
  )

  if before.date == after.date {
    return Movement { after: found.after, move: :unknown(:one_survey) }
  }

  found
}

// The line whose edge went farthest inland, and by how many tenths of a meter.
pub data Farthest { line: Size, tenths: Int }

// What the totals say of a stretch's lines. `farthest` is none if no edge went inland.
pub data Tally { farthest: Farthest? = none, with_figure: Int = 0, without_figure: Int = 0 }

// `movements` has one for each line. Those that count are the lines of the sectors that the stretch
// touches.
pub fn tally(movements: [Movement], chosen: Comparison, stretch: Stretch) -> Tally {
  require movements.size == chosen.sectors.size

  var found = Tally {}
  for line, movement in movements {
    if not chosen.is_line_touched_by(line, stretch) { continue }

    if movement.move is :inland(tenths) {
      found.with_figure += 1
      if tenths > (found.farthest?.tenths else 0) { found.farthest = Farthest { line, tenths } }
    } else {
      found.without_figure += 1
    }
  }

  found
}
