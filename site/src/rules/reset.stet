// A marker that was lost and set again, and what that does to the readings taken from it.
import json { Json }
import time { Date }
import ./profile { Offset }

pub const most_resets = 20

// Centimeters back along the line.
pub type Inland = Int where -10_000 <= it <= 10_000

// Millimeters up.
pub type Higher = Int where -5000 <= it <= 5000

// Where a new marker is, from the one before it.
pub data Tie { inland: Inland, higher: Higher }
pub Tie is Json

// `tie` is none if the old marker went before anyone could measure from it.
pub data Reset { key date: Date, tie: Tie? }
pub Reset is Json

// One line's resets.
pub type Resets = List<Reset>
  where it.size <= most_resets and every later in 0..it.size {
    every earlier in 0..later { it[earlier].date.day_number() < it[later].date.day_number() }
  }

pub fn Reset.applies_on(self, date: Date) -> Bool { @date <= date }

// Whether surveys on these dates are on opposite sides of it.
pub fn Reset.lies_between(self, one: Date, other: Date) -> Bool {
  @applies_on(one) != @applies_on(other)
}

// Whether the markers in use on these dates are the same, or a known way apart.
pub fn are_tied(resets: [Reset], one: Date, other: Date) -> Bool {
  not resets.any(it => it.tie is none and it.lies_between(one, other))
}

// Where the marker in use on a date is, from the line's first. An untied reset adds nothing, so two
// offsets can only be set against each other if their dates are tied.
pub fn offset_on(resets: [Reset], date: Date) -> Offset {
  var offset = Offset {}
  for reset in resets {
    if reset.applies_on(date) and reset.tie is some(tie) {
      offset.inland += tie.inland
      offset.higher += tie.higher
    }
  }

  offset
}
