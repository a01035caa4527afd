// An islet's record as a CSV file. A row that has `to_next_m` sets out a marker, and a row that
// has a date, a distance and a height is a reading. One row may be both.
// A row that has a date, `inland_m` and `higher_m` is a reset, and can't be a reading too.
import csv
import time { Date }
import ./field_book { Mistake, mistake }
import ./islet { Islet, Line, Lines, Survey }
import ./profile { Reading, TypedProfile }
import ./reset { LineReset, Reset, Tie }
import ./units { in_meters }

// Browsers store about 5 MB, in which a reading takes 26 characters or more.
pub const most_readings = 210_000

pub fn too_large() -> Mistake { mistake("It’s too large to keep in this browser.") }

// The columns that are written and read, in the order that they're written. Any others are ignored.
table Column | is_number: Bool {
  line       | false
  to_next_m  | true
  bearing    | true
  date       | false
  distance_m | true
  height_m   | true
  inland_m   | true
  higher_m   | true
}

pub const columns: List<Text> = Column.all.map(it => Text(it.name))

// An untied reset has this for both of its numbers.
const unknown = "unknown"

// `lines` is none for a file that sets out no markers.
pub data Sheet { lines: Lines?, surveys: List<Survey>, resets: List<LineReset> }

// A row has a cell for each column, which is empty until it's set.
type Row { cells: List<Text> = List.filled(columns.size, "") }

fn Row.get(self, column: Column) -> Str { @cells[Int(column)] }
fn Row.has(self, column: Column) -> Bool { not @get(column).is_empty() }

fn Row.set(edit self, column: Column, take cell: Text) { @cells[Int(column)] = cell }

pub fn write(islet: Islet) -> Text {
  var out = csv.Writer.for_people(',', [:words])
  out.write_row(columns)
  for line in islet.lines { write_marker(edit out, line) }
  for line in islet.lines {
    for it in islet.resets_of(line.name) { write_reset(edit out, line.name, it) }
  }

  for survey in islet.surveys { write_survey(edit out, survey) }

  // Excel needs the byte-order mark to show letters such as ā.
  "\u{feff}{out.take_text()}"
}

fn write_marker(edit out: csv.Writer, line: Line) {
  var row = Row {}
  row.set(:line, line.name)
  row.set(:to_next_m, "{line.to_next}")
  if line.bearing is some(it) { row.set(:bearing, "{it}") }
  out.write_row(row.cells)
}

fn write_reset(edit out: csv.Writer, line: Str, it: Reset) {
  var row = Row {}
  row.set(:line, line)
  row.set(:date, "{it.date}")
  row.set(:inland_m, it.tie.map(tie => in_meters(tie.inland, :centimeters, :hyphen)) else unknown)
  row.set(:higher_m, it.tie.map(tie => in_meters(tie.higher, :millimeters, :hyphen)) else unknown)
  out.write_row(row.cells)
}

fn write_survey(edit out: csv.Writer, survey: Survey) {
  var row = Row {}
  row.set(:date, "{survey.date}")
  for line, profile in survey.profiles {
    row.set(:line, line)
    for reading in profile.readings {
      row.set(:distance_m, in_meters(reading.distance, :centimeters, :hyphen))
      row.set(:height_m, in_meters(reading.height, :millimeters, :hyphen))
      out.write_row(row.cells)
    }
  }
}

// Where cells are separated by semicolons, numbers are usually written with a decimal comma.
fn Row.read(reader: csv.Reader, has_decimal_comma: Bool) -> Row {
  cells = Column.all.map(column => {
    cell = csv.unescape_formula((reader.get(column.name) else "").trim())
    if column.is_number and has_decimal_comma { cell.replace(",", ".") } else { cell }
  })

  Row { cells }
}

fn Row.day(self) -> Date {
  text = @get(:date)
  date = Date.parse(text) else fail mistake("“{text}” isn’t a date such as 2026-02-17.")
  field_book.check_year(date, text)
  date
}

fn Row.tie(self) -> Tie? {
  (inland, higher) = (@get(:inland_m), @get(:higher_m))
  match [inland, higher].count(it => it.equals_no_case_ascii(unknown)) {
    0 => field_book.read_tie(inland, higher)
    1 => fail mistake("An untied reset has {unknown} for both inland_m and higher_m.")
    else => none
  }
}

// What has been read so far, in the file's order. The readings are by date, and then by line. A row
// that's neither a reading nor a reset puts its line in `marker_rows` if it sets out the marker,
// and in `only_named` if it doesn't.
type Draft {
  lines: List<Line> = [],
  marker_rows: Set<Text> = Set(),
  only_named: Set<Text> = Set(),
  readings: Map<Date, Map<Text, List<Reading>>> = Map(),
  reading_count: Int = 0,
  resets: Map<(Text, Date), Reset> = Map(),
}

fn Draft.add(edit self, row: Row) {
  if row.has(:to_next_m) {
    line = field_book.read_line(row.get(:line), row.get(:to_next_m), row.get(:bearing))
    if not @lines.has(line) { @lines.push(line) }
  }

  if row.has(:inland_m) or row.has(:higher_m) {
    @add_reset(row)
  } else if row.has(:date) or row.has(:distance_m) or row.has(:height_m) {
    @add_reading(row)
  } else if row.has(:to_next_m) {
    @marker_rows.add(field_book.read_name(row.get(:line)))
  } else if row.has(:line) {
    @only_named.add(field_book.read_name(row.get(:line)))
  }
}

fn Draft.add_reading(edit self, row: Row) {
  date = row.day()
  reading = field_book.read_reading(row.get(:distance_m), row.get(:height_m))
  line = field_book.read_name(row.get(:line))
  @readings.get_or_insert(date, Map()).get_or_insert(line, []).push(reading)
  @reading_count += 1
}

fn Draft.add_reset(edit self, row: Row) {
  if row.has(:distance_m) or row.has(:height_m) {
    fail mistake("A row can’t be both a reset and a reading.")
  }

  line = field_book.read_name(row.get(:line))
  added = Reset { date: row.day(), tie: row.tie() }
  if @resets.get_or_insert((line, added.date), added) != added {
    fail mistake("{line} has two different resets on {added.date}.")
  }
}

// Rows that leave out a line can't say where it goes. So the order comes from the markers' own rows
// if those have every line, or else from the first survey that does.
fn Draft.clockwise_lines(self) -> Lines {
  // A mistake in the lines themselves is named first, since no order would mend it.
  lines = field_book.lines_from(@lines)
  orders = [@marker_rows.keys()] + @readings.map((_, by_line) => by_line.keys())
  order = orders.first_where(names => lines.all(line => names.has(line.name))) else fail mistake(
    "No survey has every line, so the markers’ order isn’t known. Add a row for each marker, in clockwise order, with its line and to_next_m and no date."
  )
  lines.sorted_by(line => order.find(line.name) else panic("it has them all"))
}

fn Draft.finish(self) -> Sheet {
  if @lines.is_empty() and @readings.size == 0 and @resets.size == 0 {
    fail mistake("It has no markers and no readings.")
  }

  for name in @only_named {
    if not @lines.is_empty() and not @lines.any(line => line.name == name) {
      fail mistake("{name} has no to_next_m. The last marker’s leads back to the first.")
    }
  }

  var surveys = List<Survey>()
  for date, by_line in @readings {
    var profiles = Map<Text, TypedProfile>()
    for name, readings in by_line {
      profiles[name] = field_book.profile_from(readings) catch e {
        fail mistake("{name} on {date}: {e.message}")
      }
    }

    surveys.push(Survey { date, profiles })
  }

  Sheet {
    lines: if @lines.is_empty() { none } else { @clockwise_lines() },
    surveys,
    resets: @resets.map(((line, _), it) => LineReset { line, reset: it }),
  }
}

// A file's text, with the separator that it seems to use, and its line breaks mended.
pub type Source { text: Text, separator: csv.Separator }

pub fn Source.new(text: Str) -> Source {
  separator = csv.guess_separator(text)
  Source { text: csv.repair(text, separator), separator }
}

pub fn Source.read(self) -> Sheet {
  @read_rows().finish() catch csv.ParseError(e) { fail mistake("It isn’t a CSV file: {e}.") }
}

fn column_name(heading: Str) -> Text { heading.trim().lower_ascii() }

fn Source.read_rows(self) -> Draft {
  var reader = csv.named_reader(@text, @separator), draft = Draft {}
  reader.rename_columns(column_name)
  if not reader.names.has(Column.line.name) {
    fail mistake("Its first row has to name the columns: line, date, distance_m and height_m.")
  }

  while reader.next() {
    draft.add(Row.read(reader, @separator == ';')) catch e { fail e.in_row(reader.line) }
    if draft.reading_count > most_readings { fail too_large() }
  }

  draft
}

// Names each column that `read` ignores and that has anything in it. This is a pass of its own, so
// that it can go on past a row that `read` refuses, as far as the text is CSV. With no column of
// lines, the first row may not be headings at all, so none is named.
pub fn Source.ignored_columns(self) -> List<Text> {
  var reader = csv.reader(@text, @separator)
  _ = reader.next() catch _ { return [] }
  headings = reader.row.map(it => Text(it.trim()))
  if not headings.any(it => column_name(it) == Column.line.name) { return [] }

  var unfilled = Set<Int>()
  for i, heading in headings {
    if not columns.has(column_name(heading)) { unfilled.add(i) }
  }

  var filled = List<Int>()
  while unfilled.size > 0 and (reader.next() catch _ { false }) {
    for i, content in reader.row {
      if unfilled.has(i) and not content.is_blank() {
        unfilled.swap_remove(i)
        filled.push(i)
      }
    }
  }

  filled.sorted()
    .map(i => if headings[i].is_empty() { "column {i + 1}" } else { "“{headings[i]}”" })
}

fn check_line(islet: Islet, name: Str) {
  if not islet.lines.any(line => line.name == name) {
    fail mistake("There’s no line named {name}.")
  }
}

// Adds the sheet's readings and resets to an islet. If any is for a line that it lacks, or would
// give a line too many resets, none are added.
pub fn Sheet.add_to(self, edit islet: Islet) {
  claim if fails { identical(islet, old islet) }

  for survey in @surveys {
    for name, _ in survey.profiles { check_line(islet, name) }
  }

  recorded = copy islet.resets
  @add_resets_to(edit islet) catch e {
    islet.resets = recorded
    fail e
  }

  for survey in @surveys { islet.add_survey(survey) }
}

fn Sheet.add_resets_to(self, edit islet: Islet) {
  for it in @resets {
    check_line(islet, it.line)
    if not islet.set_reset(it.line, it.reset) { fail field_book.too_many_resets(it.line) }
  }
}

// How many of an islet's profiles would be changed by adding the sheet.
pub fn Sheet.profiles_replaced_in(self, islet: Islet) -> Int {
  @surveys.sum(survey => {
    recorded = islet.survey_on(survey.date) else return 0
    survey.profiles.count(
      (name, profile) => recorded.profiles.get(name) is some(it) and it != profile
    )
  })
}

pub fn Sheet.resets_replaced_in(self, islet: Islet) -> Int {
  @resets.count(it => islet.reset_on(it.line, it.reset.date) is some(was) and was != it.reset)
}

pub fn Sheet.dates(self) -> List<Date> {
  @surveys.map(it => it.date) + @resets.map(it => it.reset.date)
}
