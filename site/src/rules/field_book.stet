// Reads and writes the readings, markers and resets that people type.
import time { Date }
import unicode
import ./edge { TideMark }
import ./islet { Bearing, Line, Lines, Name, Spacing }
import ./profile { Profile, Reading, TypedDistance, TypedHeight }
import ./reset { Higher, Inland, Tie }
import ./units { Unit, in_meters }

// What's wrong with an entry, as a sentence for whoever made it.
pub data Mistake { message: Text }

pub fn mistake(message: Str) -> Mistake { Mistake { message } }

pub fn Mistake.in_row(self, row: Int) -> Mistake { mistake("Row {row}: {@message}") }

// Reads a number, and rounds it to the nearest of these parts of its unit.
fn read_number(text: Str, parts: Int = 1) -> Int? {
  number = try text.trim().replace("−", "-").to_float()
  (number * F64(parts)).round().to_int()
}

// Reads meters, and keeps them in this unit.
fn read_length(text: Str, unit: Unit) -> Int? { read_number(text, parts: unit.per_meter) }

pub fn read_reading(distance: Str, height: Str) -> Reading {
  Reading {
    distance: TypedDistance.of(read_length(distance, :centimeters) else Int.max_value())
      else fail mistake("“{distance}” isn’t a distance from −100 to 500 m."),
    height: read_height(height),
  }
}

fn read_height(text: Str) -> TypedHeight {
  TypedHeight.of(read_length(text, :millimeters) else Int.max_value())
    else fail mistake("“{text}” isn’t a height from −20 to 20 m.")
}

pub fn read_tide_mark(text: Str) -> TideMark {
  if text.is_blank() { fail mistake("Give a height from −20 to 20 m.") }
  read_height(text.trim())
}

// A year outside these is a slip of the finger. `subject` is what the mistake calls the date.
pub fn check_year(date: Date, subject: Str) {
  if not 1900 <= date.year <= 2200 { fail mistake("Check the year of {subject}.") }
}

// Takes what a form's date field holds. `subject` is what it's the date of, as in "the survey".
pub fn read_date(entered: Date?, subject: Str) -> Date {
  date = entered else fail mistake("Give {subject}’s date.")
  check_year(date, subject)
  date
}

// The readings may be in any order, since some observers work up from the water.
pub fn profile_from(readings: [Reading]) -> Profile {
  sorted = readings.sorted_by(reading => reading.distance)
  for next in 1..sorted.size {
    if sorted[next - 1].distance == sorted[next].distance {
      distance = in_meters(sorted[next].distance, :centimeters, :hyphen)
      fail mistake("There are two readings at {distance} m.")
    }
  }

  Profile { readings: sorted }
}

// A bare comma may end a cell. But in a row whose other cells end in a tab, or a comma and a space,
// one between two digits is probably part of a number, as in “North, 1,200”.
fn check_commas(row: Str) {
  if not row.has('\t') and not row.contains(", ") { return }
  for i in 2..row.size {
    if row[i - 2].is_digit() and row[i - 1] == ',' and row[i].is_digit() {
      fail mistake("Write each number with no comma in it, as in 1200 or 4.5.")
    }
  }
}

fn read_reading_row(row: Str) -> Reading {
  check_commas(row)
  spaced = row.replace(",", " ")
  [distance, height] =
    spaced.words().list() else fail mistake("Give a distance and a height, as in “4.5 2.31”.")
  read_reading(distance, height)
}

pub fn read_profile(text: Str) -> Profile {
  var readings = List<Reading>()
  for index, row in text.lines() {
    if row.is_blank() { continue }
    readings.push(read_reading_row(row) catch e { fail e.in_row(index + 1) })
  }

  profile_from(readings)
}

// As much as can be read of a profile that's still being typed. This is only for previews.
pub fn read_draft(text: Str) -> Profile {
  var readings = List<Reading>()
  for row in text.lines() {
    reading = read_reading_row(row) catch _ { continue }
    if not readings.any(it => it.distance == reading.distance) { readings.push(reading) }
  }

  Profile { readings: readings.sorted_by(reading => reading.distance) }
}

pub fn write_profile(profile: Profile) -> Text {
  rows = profile.readings.map(it => {
    distance = in_meters(it.distance, :centimeters, :hyphen)
    "{distance} {in_meters(it.height, :millimeters, :hyphen)}"
  })

  rows.join("\n")
}

pub fn read_tie(inland: Str, higher: Str) -> Tie {
  Tie {
    inland: Inland.of(read_length(inland, :centimeters) else Int.max_value())
      else fail mistake("“{inland}” isn’t a distance inland from −100 to 100 m."),
    higher: Higher.of(read_length(higher, :millimeters) else Int.max_value())
      else fail mistake("“{higher}” isn’t a change in height from −5 to 5 m."),
  }
}

pub fn too_many_resets(line: Str) -> Mistake {
  mistake("{line} can’t have more than {reset.most_resets} resets.")
}

pub fn read_name(text: Str) -> Name {
  Name.of(unicode.trim(text)) else fail mistake("A name can’t be blank, or longer than 60 letters.")
}

pub fn read_line(name: Str, to_next: Str, bearing: Str) -> Line {
  if name.bytes.any(byte => byte is ',' | '\t' | '\n' | '\r') {
    fail mistake("A line’s name can’t have a comma, a tab or a line break in it.")
  }

  Line {
    name: read_name(name),
    to_next: Spacing.of(read_number(to_next) else 0)
      else fail mistake("“{to_next.trim()}” isn’t a distance from 1 to 5,000 m."),
    bearing: if bearing.is_blank() { none } else { read_bearing(bearing) },
  }
}

fn read_bearing(text: Str) -> Bearing {
  degrees = read_number(text) else -1
  Bearing.of(if degrees == 360 { 0 } else { degrees })
    else fail mistake("“{text.trim()}” isn’t a bearing from 0 to 360.")
}

pub fn lines_from(lines: [Line]) -> Lines {
  for i, line in lines {
    if lines[..i].any(it => it.name == line.name) {
      fail mistake("Two lines are named {line.name}.")
    }
  }

  Lines.of(lines.list())
    else fail mistake("An islet needs from {islet.fewest_lines} to {islet.most_lines} lines.")
}

pub fn read_lines(text: Str) -> Lines {
  var lines = List<Line>()
  for index, row in text.lines() {
    if row.is_blank() { continue }
    lines.push(read_line_row(row) catch e { fail e.in_row(index + 1) })
  }

  lines_from(lines)
}

fn read_line_row(row: Str) -> Line {
  check_commas(row)
  with_commas = row.replace("\t", ",")
  match with_commas.split(',').list() {
    [name, to_next] => read_line(name, to_next, "")
    [name, to_next, bearing] => read_line(name, to_next, bearing)
    else =>
      fail mistake("Give a name, the meters to the next marker and a bearing, as in “L1, 55, 290”.")
  }
}

pub fn write_lines(lines: [Line]) -> Text {
  rows =
    lines.map(line => "{line.name}, {line.to_next}" + (line.bearing.map(it => ", {it}") else ""))
  rows.join("\n")
}
