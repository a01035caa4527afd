// How far a line's edge moved between two surveys.
import ./comparison { divide_rounded }
import ./edge { Edge, Lack, Place, TideMark, edge_of }
import ./islet { Islet, Survey }
import ./profile { Profile }
import ./reset { measured_from }

pub type Which = first | second

// Why a line has no figure.
pub type Doubt =
  | one_survey
  | untied_between
  | off_datum
  | no_edge(Which, Lack)
  | edge_not_shared(Which)
  | rises_again(Which)

// A figure is in tenths of a meter, and is negative for a move seaward.
pub type Move = inland(Int) | unknown(Doubt)

pub fn Move.tenths(self) -> Int? {
  if self is :inland(tenths) { tenths } else { none }
}

// A line's two edges, where they're known, and the move from one to the other.
pub data Movement { before: Place? = none, after: Place? = none, move: Move }

pub fn movement_between(before: Profile, after: Profile, mark: TideMark) -> Movement {
  (was, now) = (edge_of(before, mark), edge_of(after, mark))
  move: Move = match (was, now) {
    (:at(from), :at(to)) => move_between(before, after, from, to, mark)
    (:lacking(lack), _) => :unknown(:no_edge(:first, lack))
    (_, :lacking(lack)) => :unknown(:no_edge(:second, lack))
  }

  Movement { before: was.place(), after: now.place(), move }
}

fn move_between(before: Profile, after: Profile, from: Place, to: Place, mark: TideMark) -> Move {
  shared = profile.shared_ground(before, after)
  if not shared.any(it => from.is_within(it.from(), it.to())) {
    return :unknown(:edge_not_shared(:first))
  }

  if not shared.any(it => to.is_within(it.from(), it.to())) {
    return :unknown(:edge_not_shared(:second))
  }

  // A beach that isn't below the mark beyond its last drop has another, past the end of the line.
  inland = from.parts * to.per_centimeter - to.parts * from.per_centimeter
  if inland > 0 and not edge.is_below_at(after, from, mark) {
    return :unknown(:rises_again(:second))
  }

  if inland < 0 and not edge.is_below_at(before, to, mark) { return :unknown(:rises_again(:first)) }

  :inland(divide_rounded(inland, 10 * from.per_centimeter * to.per_centimeter))
}

// The edges are measured from the marker in use on the second date, as the cross section is.
pub fn line_movement(
  islet: Islet,
  before: Survey,
  after: Survey,
  line: Str,
  mark: TideMark,
) -> Movement {
  resets = islet.resets_of(line)
  if not reset.are_tied(resets, before.date, after.date) {
    return Movement { move: :unknown(:untied_between) }
  }

  if not reset.is_on_datum(resets, after.date) { return Movement { move: :unknown(:off_datum) } }

  found = movement_between(
    measured_from(resets, after.date, before.date, before.profile(line)),
    measured_from(resets, after.date, after.date, after.profile(line)),
    mark,
  )

  if before.date == after.date {
    return Movement { after: found.after, move: :unknown(:one_survey) }
  }

  found
}
