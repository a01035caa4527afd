// An islet's record as a CSV file. A row that has `to_next_m` sets out a marker, in clockwise
// order, and a row that has a date, a distance and a height is a reading. One row may be both.
import csv
import time { Date }
import ./field_book { Mistake, mistake }
import ./islet { Islet, Line, Lines, Survey }
import ./profile { Reading, TypedProfile }

// Browsers store about 5 MB, in which a reading takes 26 characters or more.
pub const most_readings = 210_000

pub fn too_large() -> Mistake { mistake("It’s too large to keep in this browser.") }

// `lines` is none for a file that only has readings.
pub data Sheet { lines: Lines?, surveys: List<Survey> }

pub fn write(islet: Islet) -> Text {
  var out = csv.Writer.for_people(',', [:words])
  out.write_row(["line", "to_next_m", "bearing", "date", "distance_m", "height_m"])
  for line in islet.lines {
    out.write_row([line.name, "{line.to_next}", line.bearing.map(it => "{it}") else "", "", "", ""])
  }

  for survey in islet.surveys {
    for name, profile in survey.profiles {
      for reading in profile.readings {
        out.write_row([
          name,
          "",
          "",
          "{survey.date}",
          field_book.distance_text(reading),
          field_book.height_text(reading),
        ])
      }
    }
  }

  // Excel needs the byte-order mark to show letters such as ā.
  "\u{feff}{out.take_text()}"
}

data Row { line: Text, to_next: Text, bearing: Text, date: Text, distance: Text, height: Text }

// Where cells are separated by semicolons, numbers are usually written with a decimal comma.
fn Row.new(reader: csv.Reader, has_decimal_comma: Bool) -> Row {
  numbers = ["to_next_m", "bearing", "distance_m", "height_m"].map(column => {
    cell(reader, column).replace(",", if has_decimal_comma { "." } else { "," })
  })

  Row {
    line: cell(reader, "line"),
    to_next: numbers[0],
    bearing: numbers[1],
    date: cell(reader, "date"),
    distance: numbers[2],
    height: numbers[3],
  }
}

fn cell(reader: csv.Reader, column: Str) -> Text {
  csv.unescape_formula((reader.get(column) else "").trim())
}

// What has been read so far. The readings are by date, and then by line. `named` has the lines of
// the rows that had no reading.
type Draft {
  lines: List<Line> = [],
  named: Set<Text> = Set(),
  readings: Map<Date, Map<Text, List<Reading>>> = Map(),
  reading_count: Int = 0,
}

fn Draft.add(edit self, row: Row) {
  if not row.to_next.is_empty() {
    line = field_book.read_line(row.line, row.to_next, row.bearing)
    if not @lines.has(line) { @lines.push(line) }
  }

  if row.date.is_empty() and row.distance.is_empty() and row.height.is_empty() {
    if not row.line.is_empty() { @named.add(field_book.read_name(row.line)) }
    return
  }

  date = Date.parse(row.date) else fail mistake("“{row.date}” isn’t a date such as 2026-02-17.")
  if not field_book.is_plausible(date) { fail mistake("Check the year of {date}.") }
  reading = field_book.read_reading(row.distance, row.height)
  @readings
    .get_or_insert(date, Map())
    .get_or_insert(field_book.read_name(row.line), [])
    .push(reading)
  @reading_count += 1
}

fn Draft.finish(self) -> Sheet {
  if @lines.is_empty() and @readings.size == 0 {
    fail mistake("It has no markers and no readings.")
  }

  for name in @named {
    if not @lines.is_empty() and not @lines.any(line => line.name == name) {
      fail mistake("{name} has no to_next_m. The last marker’s leads back to the first.")
    }
  }

  var surveys = List<Survey>()
  for date, by_line in @readings {
    var profiles = Map<Text, TypedProfile>()
    for name, readings in by_line {
      profiles[name] = field_book.profile_from(readings) catch e {
        fail mistake("{name} on {date}: {e.message}")
      }
    }

    surveys.push(Survey { date, profiles })
  }

  Sheet { lines: if @lines.is_empty() { none } else { field_book.lines_from(@lines) }, surveys }
}

pub fn read(text: Str) -> Sheet {
  read_rows(text).finish() catch csv.ParseError(e) { fail mistake("It isn’t a CSV file: {e}.") }
}

fn read_rows(text: Str) -> Draft {
  separator = csv.guess_separator(text)
  repaired = csv.repair(text, separator)
  var reader = csv.named_reader(repaired, separator), draft = Draft {}
  reader.rename_columns(name => name.trim().lower_ascii())
  if not reader.names.has("line") {
    fail mistake("Its first row has to name the columns: line, date, distance_m and height_m.")
  }

  while reader.next() {
    draft.add(Row(reader, separator == ';')) catch e { fail e.in_row(reader.line) }
    if draft.reading_count > most_readings { fail too_large() }
  }

  draft
}

// Adds the sheet's readings to an islet. If any is for a line that it lacks, none are added.
pub fn Sheet.add_to(self, edit islet: Islet) {
  claim if fails { identical(islet, old islet) }

  for survey in @surveys {
    for name, _ in survey.profiles {
      if not islet.lines.any(line => line.name == name) {
        fail mistake("There’s no line named {name}.")
      }
    }
  }

  for survey in @surveys { islet.add_survey(survey) }
}

// How many of an islet's profiles would be changed by adding the sheet.
pub fn Sheet.profiles_replaced_in(self, islet: Islet) -> Int {
  @surveys.sum(survey => {
    recorded = islet.survey_on(survey.date) else return 0
    survey.profiles.count(
      (name, profile) => recorded.profiles.get(name) is some(it) and it != profile
    )
  })
}
