// Where a survey's beach drops below the tide mark.
import ./comparison { divide_rounded }
import ./profile { Distance, Profile, Reading, TypedHeight }

// Millimeters above the datum.
pub type TideMark = TypedHeight

// A distance from the marker, of `parts / per_centimeter` centimeters. An edge seldom falls on a
// whole one, and rounding it could put a move on the wrong side of a half.
pub data Place { parts: Int, per_centimeter: Int } where per_centimeter > 0

pub fn Place.nearest_centimeter(self) -> Int { divide_rounded(@parts, @per_centimeter) }

pub fn Place.is_within(self, from: Distance, to: Distance) -> Bool {
  from * @per_centimeter <= @parts <= to * @per_centimeter
}

// Why a survey has no edge on a line.
pub type Lack = missed | all_below | no_drop | drops_unmeasured

pub type Edge = at(Place) | lacking(Lack)

pub fn Edge.place(self) -> Place? {
  if self is :at(place) { place } else { none }
}

// Whether the beach goes below the mark on its way to this reading from the one before.
spec fn drops_before(beach: Profile, next: Int, mark: Int) -> Bool {
  beach.readings[next].height < mark and not beach.readings[next - 1].height < mark
}

spec fn last_drops_before(beach: Profile, next: Int, mark: Int) -> Bool {
  drops_before(beach, next, mark)
    and every later in next + 1..beach.readings.size { not drops_before(beach, later, mark) }
}

// Whether the straight line from one reading to the other is exactly at the mark at this place.
spec fn Place.is_crossing(self, near: Reading, far: Reading, mark: Int) -> Bool {
  along = @parts - near.distance * @per_centimeter
  run = (far.distance - near.distance) * @per_centimeter
  0 <= along < run and (far.height - near.height) * along == (mark - near.height) * run
}

pub fn edge_of(beach: Profile, mark: TideMark) -> Edge {
  spec readings = beach.readings

  // There's an edge just when the farthest drop is on measured ground, and that's where it is.
  claim (result is :at(_)) == any next in 1..readings.size {
    last_drops_before(beach, next, mark)
      and readings[next].distance - readings[next - 1].distance <= 1000
  }

  claim if result is :at(place) {
    any next in 1..readings.size {
      last_drops_before(beach, next, mark)
        and place.is_crossing(readings[next - 1], readings[next], mark)
    }
  }

  for next in reverse 1..beach.readings.size {
    (near, far) = (beach.readings[next - 1], beach.readings[next])
    if not far.height < mark <= near.height { continue }

    (run, fall) = (far.distance - near.distance, near.height - far.height)
    if run > profile.longest_step { return :lacking(:drops_unmeasured) }
    return :at(Place {
      parts: near.distance * fall + run * (near.height - mark),
      per_centimeter: fall,
    })
  }

  if beach.readings.is_empty() { return :lacking(:missed) }
  :lacking(if beach.readings.all(it => it.height < mark) { :all_below } else { :no_drop })
}

// Whether the survey measured this place, and found the beach below the mark there.
pub spec fn was_found_below(beach: Profile, place: Place, mark: Int) -> Bool {
  any next in 1..beach.readings.size {
    (near, far) = (beach.readings[next - 1], beach.readings[next])
    along = place.parts - near.distance * place.per_centimeter
    run = (far.distance - near.distance) * place.per_centimeter
    far.distance - near.distance <= 1000
      and 0 <= along <= run
      and near.height * run + (far.height - near.height) * along < mark * run
  }
}

pub fn is_below_at(beach: Profile, place: Place, mark: TideMark) -> Bool {
  claim result == was_found_below(beach, place, mark)

  for next in 1..beach.readings.size {
    (near, far) = (beach.readings[next - 1], beach.readings[next])
    if far.distance - near.distance > profile.longest_step { continue }
    if not place.is_within(near.distance, far.distance) { continue }

    past = place.parts - near.distance * place.per_centimeter
    short = far.distance * place.per_centimeter - place.parts
    if (near.height - mark) * short + (far.height - mark) * past < 0 { return true }
  }

  false
}
