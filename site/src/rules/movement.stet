// How far a line's edge moved between two surveys.
import ./comparison { Comparison, divide_rounded }
import ./edge { Edge, Lack, Place, TideMark, edge_of, was_found_below }
import ./islet { Islet, Survey }
import ./profile { Profile }
import ./reset { measured_from }
import ./stretch { Stretch }

pub type Which = first | second

// Why a line has no figure.
pub type Doubt =
  | one_survey
  | untied_between
  | off_datum
  | no_edge(Which, Lack)
  | edge_not_shared(Which)
  | rises_again(Which)

// A figure is in tenths of a meter, and is negative for a move seaward.
pub type Move = inland(Int) | unknown(Doubt)

// A line's two edges, where they're known, and the move from one to the other.
pub data Movement { before: Place? = none, after: Place? = none, move: Move }

// Whether a place is in, or at an end of, a centimeter of ground that both surveys measured.
spec fn is_on_shared_ground(before: Profile, after: Profile, place: Place) -> Bool {
  any distance: Int {
    profile.is_shared(before, after, distance)
      and distance * place.per_centimeter <= place.parts <= (distance + 1) * place.per_centimeter
  }
}

spec fn is_farther_out(one: Place, other: Place) -> Bool {
  one.parts * other.per_centimeter > other.parts * one.per_centimeter
}

// Whether this is the way inland from one place to the other, to the nearest tenth of a meter. A
// half goes away from zero.
spec fn is_nearest_tenth(tenths: Int, from: Place, to: Place) -> Bool {
  exact = from.parts * to.per_centimeter - to.parts * from.per_centimeter
  half = 5 * from.per_centimeter * to.per_centimeter
  over = tenths * 2 * half - exact
  if exact < 0 { -half <= over < half } else { -half < over <= half }
}

pub fn movement_between(before: Profile, after: Profile, mark: TideMark) -> Movement {
  claim result.before == edge_of(before, mark).place()
    and result.after == edge_of(after, mark).place()

  // There's a figure just when both edges are on shared ground, and the survey with the inner edge
  // is below the mark at the outer one.
  claim (result.move is :inland(_))
    == (result.before is some(from)
      and result.after is some(to)
      and is_on_shared_ground(before, after, from)
      and is_on_shared_ground(before, after, to)
      and (not is_farther_out(from, to) or was_found_below(after, from, mark))
      and (not is_farther_out(to, from) or was_found_below(before, to, mark)))

  claim if result.move is :inland(tenths) {
    result.before is some(from) and result.after is some(to) and is_nearest_tenth(tenths, from, to)
  }

  // No move is made up. An edge only goes inland from where the later survey found the beach gone,
  // and only goes seaward to where the earlier one found none.
  claim if result.move is :inland(tenths) and tenths > 0 {
    result.before is some(from) and was_found_below(after, from, mark)
  }

  claim if result.move is :inland(tenths) and tenths < 0 {
    result.after is some(to) and was_found_below(before, to, mark)
  }

  (was, now) = (edge_of(before, mark), edge_of(after, mark))
  move: Move = match (was, now) {
    (:at(from), :at(to)) => move_between(before, after, from, to, mark)
    (:lacking(lack), _) => :unknown(:no_edge(:first, lack))
    (_, :lacking(lack)) => :unknown(:no_edge(:second, lack))
  }

  Movement { before: was.place(), after: now.place(), move }
}

fn both_measured(before: Profile, after: Profile, place: Place) -> Bool {
  claim result == is_on_shared_ground(before, after, place)

  shared = profile.shared_ground(before, after)
  piece = shared.first_where(it => place.is_within(it.from(), it.to())) else return false

  // This is the centimeter that the place is in, or the last one if it's at the piece's far end.
  spec distance = min(place.parts.floor_div(place.per_centimeter), piece.to() - 1)
  prove piece.from() <= distance and profile.is_shared(before, after, distance)
  prove distance * place.per_centimeter <= place.parts <= (distance + 1) * place.per_centimeter
  true
}

fn move_between(before: Profile, after: Profile, from: Place, to: Place, mark: TideMark) -> Move {
  if not both_measured(before, after, from) { return :unknown(:edge_not_shared(:first)) }
  if not both_measured(before, after, to) { return :unknown(:edge_not_shared(:second)) }

  // A beach that isn't below the mark beyond its last drop has another, past the end of the line.
  inland = from.parts * to.per_centimeter - to.parts * from.per_centimeter
  if inland > 0 and not edge.is_below_at(after, from, mark) {
    return :unknown(:rises_again(:second))
  }

  if inland < 0 and not edge.is_below_at(before, to, mark) { return :unknown(:rises_again(:first)) }

  :inland(divide_rounded(inland, 10 * from.per_centimeter * to.per_centimeter))
}

// The edges are measured from the marker in use on the second date, as the cross section is.
pub fn line_movement(
  islet: Islet,
  before: Survey,
  after: Survey,
  line: Str,
  mark: TideMark,
) -> Movement {
  spec its_resets = islet.resets_of(line)
  spec is_adrift = any it in its_resets {
    it.tie is none and (it.date <= before.date or it.date <= after.date)
  }

  // No figure, and no edge, rests on a marker whose place or height is unknown.
  claim if is_adrift {
    result.move is :unknown(_) and result.before is none and result.after is none
  }

  claim if not is_adrift and before.date != after.date {
    result == movement_between(
      measured_from(its_resets, after.date, before.date, before.profile(line)),
      measured_from(its_resets, after.date, after.date, after.profile(line)),
      mark,
    )
  }

  resets = islet.resets_of(line)
  if not reset.are_tied(resets, before.date, after.date) {
    return Movement { move: :unknown(:untied_between) }
  }

  if not reset.is_on_datum(resets, after.date) { return Movement { move: :unknown(:off_datum) } }

  found = movement_between(
    measured_from(resets, after.date, before.date, before.profile(line)),
    measured_from(resets, after.date, after.date, after.profile(line)),
    mark,
  )

  if before.date == after.date {
    return Movement { after: found.after, move: :unknown(:one_survey) }
  }

  found
}

// The line whose edge went farthest inland, and by how many tenths of a meter.
pub data Farthest { line: Size, tenths: Int }

// What the totals say of a stretch's lines. `farthest` is none if no line with a figure went
// inland. `without_figure` is in the markers' order.
pub data Tally { farthest: Farthest? = none, with_figure: Int = 0, without_figure: List<Int> = [] }

// `movements` has one for each line. Those that count are the lines of the sectors that the stretch
// touches.
pub fn tally(movements: [Movement], chosen: Comparison, stretch: Stretch) -> Tally {
  require movements.size == chosen.sectors.size and stretch.lap == chosen.lap
  spec lines = range_list(0, movements.size).filter(line => chosen.adjoins(line, stretch))
  claim result.with_figure == lines.count(line => movements[line].move is :inland(_))
  claim result.without_figure == lines.filter(line => movements[line].move is :unknown(_))

  // The line that's named is one of them, and has the move that its cross section is given.
  claim if result.farthest is some(it) {
    it.line < movements.size
      and chosen.adjoins(it.line, stretch)
      and movements[it.line].move == :inland(it.tenths)
      and it.tenths > 0
  }

  // No edge that went inland is passed over, unless for a larger move, or an equal one before it.
  claim every line, movement in movements {
    if chosen.adjoins(line, stretch) and movement.move is :inland(tenths) and tenths > 0 {
      result.farthest is some(it)
        and (tenths < it.tenths or (tenths == it.tenths and it.line <= line))
    }
  }

  var found = Tally {}
  for line, movement in movements {
    if not chosen.is_line_touched_by(line, stretch) { continue }

    if movement.move is :inland(tenths) {
      found.with_figure += 1
      if tenths > (found.farthest?.tenths else 0) { found.farthest = Farthest { line, tenths } }
    } else {
      found.without_figure.push(line)
    }
  }

  found
}
