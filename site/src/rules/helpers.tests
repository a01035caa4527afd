import time { Date }
import ./islet { Islet, Line }
import ./profile { Profile, Reading }

pub fn day(text: Str) -> Date { Date.parse(text) else panic("that isn't a date") }

// Builds a profile from pairs of whole meters out and millimeters up.
pub fn profile_of(points: [(Int, Int)]) -> Profile {
  Profile { readings: points.map(((meters, height)) => Reading { distance: meters * 100, height }) }
}

// An islet with no surveys, whose lines are named A, B, C and so on.
pub fn islet_of(spacings: [Int]) -> Islet {
  lines =
    List.filled_by(spacings.size, i => Line { name: "{Char(u8(65 + i))}", to_next: spacings[i] })
  Islet { name: "Test islet", lines }
}

// Adds a survey in which each line is a level beach 10 m wide, at this height in centimeters. So
// between lines 100 m apart, each centimeter at both ends is 10 m³.
pub fn add_survey(edit islet: Islet, date: Str, heights: [Int?]) {
  for line, height in heights {
    centimeters = height else continue
    name = copy islet.lines[line].name
    islet.record(day(date), name, profile_of([(0, centimeters * 10), (10, centimeters * 10)]))
  }
}
