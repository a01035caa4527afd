import time { Date }
import ./islet { Islet, Line }
import ./profile { Profile, Reading }
import ./reset { Higher, Inland, Reset, Tie }

pub fn day(text: Str) -> Date { Date.parse(text) else panic("that isn't a date") }

// Builds a profile from pairs of whole meters out and millimeters up.
pub fn profile_of(points: [(Int, Int)]) -> Profile {
  Profile { readings: points.map(((meters, height)) => Reading { distance: meters * 100, height }) }
}

// A profile that's read at 0, 10, 20 m and so on, with these heights in millimeters.
pub fn every_ten_meters(heights: [Int]) -> Profile {
  profile_of(List.filled_by(heights.size, i => (i * 10, heights[i])))
}

// An islet with no surveys, whose lines are named A, B, C and so on.
pub fn islet_of(spacings: [Int]) -> Islet {
  lines =
    List.filled_by(spacings.size, i => Line { name: "{Char(u8(65 + i))}", to_next: spacings[i] })
  Islet { name: "Test islet", lines }
}

// Finds these lines level on this date, when they're read at these meters out.
pub fn add_level(
  edit islet: Islet,
  date: Str,
  millimeters: Int,
  read_at: [Int] = [0, 10, 20, 30, 40],
  lines: [Str] = ["A", "B", "C"],
) {
  profile = profile_of(read_at.map(it => (it, millimeters)))
  for line in lines { islet.record(day(date), line, profile) }
}

// Adds a survey in which each line is a level beach 10 m wide, at this height in centimeters. So
// between lines 100 m apart, each centimeter at both ends is 10 m³.
pub fn add_survey(edit islet: Islet, date: Str, heights: [Int?]) {
  for line, height in heights {
    centimeters = height else continue
    name = copy islet.lines[line].name
    add_level(edit islet, date, millimeters: centimeters * 10, read_at: [0, 10], lines: [name])
  }
}

// How many meters out a survey read a line. These are either side of each limit on a short line.
pub table Extent | meters: Int {
  missed         | 0
  one            | 1
  fifteen        | 15
  nineteen       | 19
  twenty         | 20
  thirty         | 30
  thirty_one     | 31
  forty          | 40
  fifty          | 50
}

// Two surveys, a year apart, of lines 100 m apart. The second finds the beach this many centimeters
// higher.
pub fn read_out_to(extents: [(Extent, Extent)], rise: Int) -> Islet {
  var islet = islet_of(List.filled(extents.size, 100))
  for line, (first, second) in extents {
    name = copy islet.lines[line].name
    for (date, extent, height) in [("2024-02-01", first, 0), ("2025-02-01", second, rise * 10)] {
      read_at = List.filled_by(extent.meters + 1, at => Int(at))
      add_level(edit islet, date, millimeters: height, read_at: read_at, lines: [name])
    }
  }

  islet
}

pub fn is_plainly_missed(line: (Extent, Extent)) -> Bool { line.0 == :missed or line.1 == :missed }

pub fn is_plainly_short(line: (Extent, Extent)) -> Bool {
  (shorter, longer) = (min(line.0.meters, line.1.meters), max(line.0.meters, line.1.meters))
  0 < shorter < 20 and shorter * 2 < longer
}

// Whether each sector has neither of its lines like this.
pub fn sectors_without(
  extents: [(Extent, Extent)],
  is_poor: fn((Extent, Extent)) -> Bool,
) -> List<Bool> {
  List.filled_by(
    extents.size,
    i => not is_poor(extents[i]) and not is_poor(extents[(i + 1) % extents.size]),
  )
}

// Adds a survey in which each line is typed at 0, 10, 20, 30 and 40 m. It starts at these
// millimeters, and falls 0.5 m from each reading to the next.
pub fn add_slopes(edit islet: Islet, date: Str, starts: [Int]) {
  for line, start in starts {
    name = copy islet.lines[line].name
    islet.record(day(date), name, every_ten_meters(List.filled_by(5, i => start - i * 500)))
  }
}

// An islet of lines 100 m apart, which has such a survey each 12 February from 2020.
pub fn sloping_islet(starts_by_year: [List<Int>]) -> Islet {
  var islet = islet_of(starts_by_year[0].map(_ => 100))
  for year, starts in starts_by_year { add_slopes(edit islet, "{2020 + year}-02-12", starts) }
  islet
}

// B drops 20 cm by 2021, which is −800 m³, give or take 360.
pub fn usual_islet() -> Islet { sloping_islet([[3000, 3000, 3000], [3000, 2800, 3000]]) }

// Three lines that start at 3 m in 2020 and 2021, but for B in 2021, which has these heights.
pub fn islet_with_b(heights: [Int]) -> Islet {
  var islet = sloping_islet([[3000, 3000, 3000], [3000, 3000, 3000]])
  islet.record(day("2021-02-12"), "B", every_ten_meters(heights))
  islet
}

// The numbers are centimeters and millimeters.
pub fn tied(date: Str, inland: Inland, higher: Higher) -> Reset {
  Reset { date: day(date), tie: Tie { inland, higher } }
}

pub fn untied(date: Str) -> Reset { Reset { date: day(date), tie: none } }

pub fn with_b_reset(take islet: Islet, resets: [Reset]) -> Islet {
  for it in resets {
    if not islet.set_reset("B", it) { panic("that's too many resets") }
  }

  islet
}

// The whole beach drops 10 cm by 2021, when B is read from 10 m further inland. It has no reset
// yet.
pub fn retreating_islet() -> Islet { sloping_islet([[3000, 3000, 3000], [2900, 3400, 2900]]) }

// The same islet with B's reset, which shows that it lost 1,100 m³.
pub fn reset_islet() -> Islet {
  with_b_reset(retreating_islet(), [tied("2021-01-01", 1000, 0)])
}

// B's marker is lost before 2021, and B drops 30 cm in the year after. D drops 20 cm by 2021.
pub fn untied_islet() -> Islet {
  islet = sloping_islet([
    [3000, 3000, 3000, 3000, 3000, 3000],
    [3000, 5000, 3000, 2800, 3000, 3000],
    [3000, 4700, 3000, 2800, 3000, 3000],
  ])
  with_b_reset(islet, [untied("2021-01-01")])
}

// B is missed after 2020, and D drops 20 cm. So D's loss is untraced.
pub fn untraced_islet() -> Islet {
  var islet = sloping_islet([
    [3000, 3000, 3000, 3000, 3000, 3000],
    [3000, 3000, 3000, 2800, 3000, 3000],
    [3000, 3000, 3000, 2800, 3000, 3000],
  ])
  for date in ["2021-02-12", "2022-02-12"] { islet.erase(day(date), "B") }
  islet
}
