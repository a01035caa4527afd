// An islet's record as a CSV file. A row that has `to_next_m` sets out a marker, and a row that
// has a date, a distance and a height is a reading. One row may be both.
// A row that has a date, `inland_m` and `higher_m` is a reset, and can't be a reading too.
import csv
import time { Date }
import ./field_book { Mistake, mistake }
import ./islet { Islet, Line, Lines, Survey }
import ./profile { Reading, TypedProfile }
import ./reset { Reset, Tie }

// Browsers store about 5 MB, in which a reading takes 26 characters or more.
pub const most_readings = 210_000

pub fn too_large() -> Mistake { mistake("It’s too large to keep in this browser.") }

// The columns that are written and read. Any others are ignored.
pub const columns: List<Text> = [
  "line", "to_next_m", "bearing", "date", "distance_m", "height_m", "inland_m", "higher_m",
]

// An untied reset has this for both of its numbers.
const unknown = "unknown"

// `lines` is none for a file that sets out no markers. Each reset comes with its line's name.
pub data Sheet { lines: Lines?, surveys: List<Survey>, resets: List<(Text, Reset)> }

pub fn write(islet: Islet) -> Text {
  var out = csv.Writer.for_people(',', [:words])
  out.write_row(columns)
  for line in islet.lines {
    bearing = line.bearing.map(it => "{it}") else ""
    out.write_row([line.name, "{line.to_next}", bearing, "", "", "", "", ""])
  }

  for line in islet.lines {
    for it in islet.resets_of(line.name) {
      inland = it.tie.map(tie => field_book.inland_text(tie)) else unknown
      higher = it.tie.map(tie => field_book.higher_text(tie)) else unknown
      out.write_row([line.name, "", "", "{it.date}", "", "", inland, higher])
    }
  }

  for survey in islet.surveys {
    for name, profile in survey.profiles {
      for reading in profile.readings {
        out.write_row([
          name,
          "",
          "",
          "{survey.date}",
          field_book.distance_text(reading),
          field_book.height_text(reading),
          "",
          "",
        ])
      }
    }
  }

  // Excel needs the byte-order mark to show letters such as ā.
  "\u{feff}{out.take_text()}"
}

data Row {
  line: Text,
  to_next: Text,
  bearing: Text,
  date: Text,
  distance: Text,
  height: Text,
  inland: Text,
  higher: Text,
}

// Where cells are separated by semicolons, numbers are usually written with a decimal comma.
fn Row.new(reader: csv.Reader, has_decimal_comma: Bool) -> Row {
  numbers = ["to_next_m", "bearing", "distance_m", "height_m", "inland_m", "higher_m"].map(
    column => {
      cell(reader, column).replace(",", if has_decimal_comma { "." } else { "," })
    }
  )

  Row {
    line: cell(reader, "line"),
    to_next: numbers[0],
    bearing: numbers[1],
    date: cell(reader, "date"),
    distance: numbers[2],
    height: numbers[3],
    inland: numbers[4],
    higher: numbers[5],
  }
}

fn Row.day(self) -> Date {
  date = Date.parse(@date) else fail mistake("“{@date}” isn’t a date such as 2026-02-17.")
  field_book.check_year(date, @date)
  date
}

fn Row.tie(self) -> Tie? {
  match [@inland, @higher].count(it => it.equals_no_case_ascii(unknown)) {
    0 => field_book.read_tie(@inland, @higher)
    1 => fail mistake("An untied reset has {unknown} for both inland_m and higher_m.")
    else => none
  }
}

fn cell(reader: csv.Reader, column: Str) -> Text {
  csv.unescape_formula((reader.get(column) else "").trim())
}

// What has been read so far, in the file's order. The readings are by date, and then by line.
// `named` has the lines of the rows that had no reading or reset, and `marker_rows` has those whose
// marker such a row set out.
type Draft {
  lines: List<Line> = [],
  named: Set<Text> = Set(),
  marker_rows: Set<Text> = Set(),
  readings: Map<Date, Map<Text, List<Reading>>> = Map(),
  reading_count: Int = 0,
  resets: Map<(Text, Date), Reset> = Map(),
}

fn Draft.add(edit self, row: Row) {
  if not row.to_next.is_empty() {
    line = field_book.read_line(row.line, row.to_next, row.bearing)
    if not @lines.has(line) { @lines.push(line) }
  }

  if not row.inland.is_empty() or not row.higher.is_empty() { return @add_reset(row) }

  if row.date.is_empty() and row.distance.is_empty() and row.height.is_empty() {
    if row.line.is_empty() { return }
    name = field_book.read_name(row.line)
    @named.add(name)
    if not row.to_next.is_empty() { @marker_rows.add(name) }
    return
  }

  date = row.day()
  reading = field_book.read_reading(row.distance, row.height)
  @readings
    .get_or_insert(date, Map())
    .get_or_insert(field_book.read_name(row.line), [])
    .push(reading)
  @reading_count += 1
}

fn Draft.add_reset(edit self, row: Row) {
  if not row.distance.is_empty() or not row.height.is_empty() {
    fail mistake("A row can’t be both a reset and a reading.")
  }

  (line, added) = (field_book.read_name(row.line), Reset { date: row.day(), tie: row.tie() })
  if @resets.get_or_insert((line, added.date), added) != added {
    fail mistake("{line} has two different resets on {added.date}.")
  }
}

// Rows that leave out a line can't say where it goes. So the order comes from the markers' own rows
// if those have every line, or else from the first survey that does.
fn Draft.clockwise_lines(self) -> Lines {
  lines = field_book.lines_from(@lines)
  orders = [@marker_rows.keys()] + @readings.map((_, by_line) => by_line.keys())
  order = orders.first_where(names => lines.all(line => names.has(line.name))) else fail mistake(
    "No survey has every line, so the markers’ order isn’t known. Add a row for each marker, in clockwise order, with its line and to_next_m and no date."
  )
  field_book.lines_from(
    lines.sorted_by(line => order.find(line.name) else panic("it has them all"))
  )
}

fn Draft.finish(self) -> Sheet {
  if @lines.is_empty() and @readings.size == 0 and @resets.size == 0 {
    fail mistake("It has no markers and no readings.")
  }

  for name in @named {
    if not @lines.is_empty() and not @lines.any(line => line.name == name) {
      fail mistake("{name} has no to_next_m. The last marker’s leads back to the first.")
    }
  }

  var surveys = List<Survey>()
  for date, by_line in @readings {
    var profiles = Map<Text, TypedProfile>()
    for name, readings in by_line {
      profiles[name] = field_book.profile_from(readings) catch e {
        fail mistake("{name} on {date}: {e.message}")
      }
    }

    surveys.push(Survey { date, profiles })
  }

  Sheet {
    lines: if @lines.is_empty() { none } else { @clockwise_lines() },
    surveys,
    resets: @resets.map(((line, _), it) => (line, it)),
  }
}

pub fn read(text: Str) -> Sheet {
  read_rows(text).finish() catch csv.ParseError(e) { fail mistake("It isn’t a CSV file: {e}.") }
}

fn column_name(heading: Str) -> Text { heading.trim().lower_ascii() }

fn read_rows(text: Str) -> Draft {
  separator = csv.guess_separator(text)
  repaired = csv.repair(text, separator)
  var reader = csv.named_reader(repaired, separator), draft = Draft {}
  reader.rename_columns(column_name)
  if not reader.names.has("line") {
    fail mistake("Its first row has to name the columns: line, date, distance_m and height_m.")
  }

  while reader.next() {
    draft.add(Row(reader, separator == ';')) catch e { fail e.in_row(reader.line) }
    if draft.reading_count > most_readings { fail too_large() }
  }

  draft
}

// Names each column that `read` ignores and that has anything in it. This goes on past a row that
// `read` refuses, as far as the text is CSV. With no column of lines, the first row may not be
// headings at all, so none is named.
pub fn ignored_columns(text: Str) -> List<Text> {
  separator = csv.guess_separator(text)
  repaired = csv.repair(text, separator)
  var reader = csv.reader(repaired, separator)
  _ = reader.next() catch _ { return [] }
  headings = reader.row.map(it => Text(it.trim()))
  if not headings.any(it => column_name(it) == "line") { return [] }

  var unfilled = Set<Int>()
  for i, heading in headings {
    if not columns.has(column_name(heading)) { unfilled.add(i) }
  }

  var filled = List<Int>()
  while unfilled.size > 0 and (reader.next() catch _ { false }) {
    for i, content in reader.row {
      if unfilled.has(i) and not content.is_blank() {
        unfilled.swap_remove(i)
        filled.push(i)
      }
    }
  }

  filled.sorted()
    .map(i => if headings[i].is_empty() { "column {i + 1}" } else { "“{headings[i]}”" })
}

fn check_line(islet: Islet, name: Str) {
  if not islet.lines.any(line => line.name == name) {
    fail mistake("There’s no line named {name}.")
  }
}

// Adds the sheet's readings and resets to an islet. If any is for a line that it lacks, or would
// give a line too many resets, none are added.
pub fn Sheet.add_to(self, edit islet: Islet) {
  claim if fails { identical(islet, old islet) }

  for survey in @surveys {
    for name, _ in survey.profiles { check_line(islet, name) }
  }

  var trial = Islet { name: islet.name, lines: islet.lines, resets: islet.resets }
  for (line, added) in @resets {
    check_line(islet, line)
    if not trial.set_reset(line, added) { fail field_book.too_many_resets(line) }
  }

  islet.resets = trial.resets
  for survey in @surveys { islet.add_survey(survey) }
}

// How many of an islet's profiles would be changed by adding the sheet.
pub fn Sheet.profiles_replaced_in(self, islet: Islet) -> Int {
  @surveys.sum(survey => {
    recorded = islet.survey_on(survey.date) else return 0
    survey.profiles.count(
      (name, profile) => recorded.profiles.get(name) is some(it) and it != profile
    )
  })
}

pub fn Sheet.resets_replaced_in(self, islet: Islet) -> Int {
  @resets.count(((line, added)) => islet.reset_on(line, added.date) is some(it) and it != added)
}

pub fn Sheet.dates(self) -> List<Date> {
  @surveys.map(it => it.date) + @resets.map(((_, it)) => it.date)
}
