import time { Date }
import ./comparison { Comparison, Sector }
import ./islet { Islet, Line }
import ./profile { Profile, Reading }

pub fn day(text: Str) -> Date { Date.parse(text) else panic("that isn't a date") }

// Builds a profile from pairs of whole meters out and millimeters up.
pub fn profile_of(points: [(Int, Int)]) -> Profile {
  Profile { readings: points.map(((meters, height)) => Reading { distance: meters * 100, height }) }
}

// An islet with no surveys, whose lines are named A, B, C and so on.
pub fn islet_of(spacings: [Int]) -> Islet {
  lines =
    List.filled_by(spacings.size, i => Line { name: "{Char(u8(65 + i))}", to_next: spacings[i] })
  Islet { name: "Test islet", lines }
}

// Adds a survey in which each line is a level beach 10 m wide, at this height in centimeters. So
// between lines 100 m apart, each centimeter at both ends is 10 m³.
pub fn add_survey(edit islet: Islet, date: Str, heights: [Int?]) {
  for line, height in heights {
    centimeters = height else continue
    name = copy islet.lines[line].name
    islet.record(day(date), name, profile_of([(0, centimeters * 10), (10, centimeters * 10)]))
  }
}

// A comparison of sectors 100 m wide that gained these volumes. One that's none wasn't compared.
pub fn ring_of(volumes: [Int?]) -> Comparison {
  sectors = List.filled_by(volumes.size, i => Sector {
    name: "S{i}",
    start: i * 100,
    width: 100,
    volume: volumes[i] else 0,
    ground: if volumes[i] is none { 0 } else { 1000 },
  })

  (from, to) = (day("2024-02-01"), day("2025-02-01"))
  Comparison { from, to, lap: sectors.size * 100, sections: [], sectors }
}
