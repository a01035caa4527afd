// A marker that was lost and set again, and what that does to the readings taken from it.
import json { Json }
import time { Date }
import ./profile { Offset, Profile, TypedProfile }

part proofs/reset

pub const most_resets = 20

// Centimeters back along the line.
pub type Inland = Int where -10_000 <= it <= 10_000

// Millimeters up.
pub type Higher = Int where -5000 <= it <= 5000

// Where a new marker is, from the one before it.
pub data Tie { inland: Inland, higher: Higher }
pub Tie is Json

// `tie` is none if the old marker went before anyone could measure from it.
pub data Reset { key date: Date, tie: Tie? }
pub Reset is Json

// A reset, with the name of the line that it belongs to.
pub data LineReset { line: Text, reset: Reset }

// One line's resets.
pub type Resets = List<Reset>
  where it.size <= most_resets and every later in 0..it.size {
    every earlier in 0..later { it[earlier].date.day_number() < it[later].date.day_number() }
  }

pub fn Reset.applies_on(self, date: Date) -> Bool { @date <= date }

// Whether surveys on these dates are on opposite sides of it.
pub fn Reset.lies_between(self, one: Date, other: Date) -> Bool {
  @applies_on(one) != @applies_on(other)
}

// Whether the markers in use on these dates are the same, or a known way apart.
pub fn are_tied(resets: [Reset], one: Date, other: Date) -> Bool {
  claim result == not any it in resets {
    it.tie is none and (one < it.date <= other or other < it.date <= one)
  }

  not resets.any(it => it.tie is none and it.lies_between(one, other))
}

// Whether the height of the marker in use on a date is known, which it isn't after an untied reset.
pub fn is_on_datum(resets: [Reset], date: Date) -> Bool {
  not resets.any(it => it.tie is none and it.applies_on(date))
}

// Where the marker in use on a date is, from the line's first. An untied reset adds nothing, so two
// offsets can only be set against each other if their dates are tied.
pub fn offset_on(resets: Resets, date: Date) -> Offset {
  claim result.inland == inland_on(resets, date) and result.higher == higher_on(resets, date)
  claim never panics

  var inland = 0, higher = 0
  for reset in resets {
    if reset.applies_on(date) and reset.tie is some(tie) {
      inland += tie.inland
      higher += tie.higher
    }
  }

  Offset { inland, higher }
}

pub spec fn inland_on(resets: [Reset], date: Date) -> Int {
  resets.sum(it => if it.date <= date and it.tie is some(tie) { Int(tie.inland) } else { 0 })
}

pub spec fn higher_on(resets: [Reset], date: Date) -> Int {
  resets.sum(it => if it.date <= date and it.tie is some(tie) { Int(tie.higher) } else { 0 })
}

// Whether both lists take a marker just as far from one date to the other, or both lose track of
// it.
pub spec fn agree_between(mine: [Reset], theirs: [Reset], one: Date, other: Date) -> Bool {
  are_tied(mine, one, other) == are_tied(theirs, one, other)
    and inland_on(mine, other) - inland_on(mine, one)
      == inland_on(theirs, other) - inland_on(theirs, one)
    and higher_on(mine, other) - higher_on(mine, one)
      == higher_on(theirs, other) - higher_on(theirs, one)
}

// The reset that set the marker in use on a date, or none if that's the line's first.
pub fn latest_on(resets: [Reset], date: Date) -> Reset? {
  resets.last_where(it => it.applies_on(date))
}

// The corrected readings from one date, with their distances from the marker in use on another. If
// the two markers aren't tied there are none, as for a line that was missed.
pub fn measured_from(
  resets: Resets,
  marker_date: Date,
  date: Date,
  typed: TypedProfile,
) -> Profile {
  claim if are_tied(resets, marker_date, date) {
    result.is_corrected_from(
      typed,
      inland_on(resets, date) - inland_on(resets, marker_date),
      higher_on(resets, date),
    )
  }

  if resets.is_empty() { return typed }
  if not are_tied(resets, marker_date, date) { return Profile { readings: [] } }

  (own, marker) = (offset_on(resets, date), offset_on(resets, marker_date))
  profile.corrected(typed, Offset { ..own, inland: own.inland - marker.inland })
}
