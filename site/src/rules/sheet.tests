import ./helpers { add_survey, day, islet_of, profile_of, tied, untied, with_b_reset }
import ./sample { sample }

fn sheet_in(text: Str) -> Sheet { Source(text).read() }

fn problem_in(text: Str) -> Text {
  var islet = islet_of([10, 10, 10])
  sheet_in(text).add_to(edit islet) catch e { return e.message }
  ""
}

fn round_trip(islet: Islet) -> Islet {
  sheet = sheet_in(write(islet))
  var again = Islet {
    ..islet,
    lines: sheet.lines else panic("it has markers"),
    surveys: [],
    resets: Map(),
  }

  sheet.add_to(edit again)
  again
}

test "the sample reads back as it was written" { expect round_trip(sample) == sample }

test "a line reads back even if a spreadsheet would take its name for something else" {
  name = each("=A1", "007", "3-4", "'x", "Te \"Ava\"", "a;b;c;d;e;f;g", "Fātato")
  var islet = islet_of([10, 10, 10])
  islet.lines[0].name = name
  add_survey(edit islet, "2024-02-01", [-5, 7, none])
  expect round_trip(islet) == islet
}

test "a file may have its own order, semicolons and decimal commas" {
  sheet = sheet_in(
    "Height_m; Date ;Line;Distance_m;Notes\n1,25;2024-02-01;A;4,5;\n;;;;\n2;2024-02-01;A;0;wet\n"
  )
  expect sheet.lines is none
  expect field_book.write_profile(sheet.surveys[0].profile("A")) == "0 2\n4.5 1.25"
}

test "ignored columns are named as the file has them, in its order" {
  expect Source("\u{feff}Line; DATE ;Wind;;Empty;Tide\rA;;;;;low\rA;;5;x; ;\r").ignored_columns()
    == ["“Wind”", "column 4", "“Tide”"]
  expect Source("line,a,b\nA,1,\nA,\"").ignored_columns() == ["“a”"]
  expect ["", "\"", "A,2024-02-01\nA,2024-02-01"].all(it => Source(it).ignored_columns().is_empty())
}

test "a mistake in a file is named" {
  header = "line,date,distance_m,height_m\n"
  rows = [
    "A,2024-02-01,0,1\nA,1/2/24,4,1", "A,2024-02-01,0,", "Z,2024-02-01,0,1",
    "A,2024-02-01,0,1\nA,2024-02-01,0,2", "",
  ]
  expect rows.map(row => problem_in(header + row)) == [
    "Row 3: “1/2/24” isn’t a date such as 2026-02-17.",
    "Row 2: “” isn’t a height from −20 to 20 m.",
    "There’s no line named Z.",
    "A on 2024-02-01: There are two readings at 0 m.",
    "It has no markers and no readings.",
  ]
  expect problem_in("a,b\n1,2").starts_with("Its first row has to name the columns")
  expect problem_in(header + "A,\"").starts_with("It isn’t a CSV file")
}

test "a marker whose distance was left blank isn't dropped" {
  expect problem_in("line,to_next_m,bearing\nA,100,0\nB,100,90\nC,100,180\nD,,270\n")
    == "D has no to_next_m. The last marker’s leads back to the first."
}

fn rows_read_from(text: Str) -> Int {
  sheet = sheet_in(text)
  readings = sheet.surveys.sum(survey => survey.profiles.values().sum(it => it.readings.size))
  (sheet.lines?.size else 0) + readings + sheet.resets.size
}

test "whichever cell is left blank, a file is refused or else all its rows are read" {
  var islet = islet_of([10, 20, 30, 40])
  add_survey(edit islet, "2024-02-01", [-5, 7, none, none])
  islet = with_b_reset(islet, [tied("2024-01-01", 500, 0), untied("2025-01-01")])
  var rows = csv.rows(write(islet), ',')
  rows[each(1..rows.size)][each(0..8)] = ""
  count = rows_read_from(rows.map(row => row.join(",")).join("\n")) catch _ { return }
  expect count == rows.size - 1
}

test "a file is refused if it has more readings than a browser could store" {
  set_time_limit(120s)
  text = "line,date,distance_m,height_m\n" + "A,2024-02-01,0,1\n".repeat(most_readings + 1)
  expect problem_in(text) == "It’s too large to keep in this browser."
}

test "no file makes the reader panic" (cells: [[Text; 6]]) {
  _ = problem_in(
    "line,to_next_m,bearing,date,distance_m,height_m\n" + cells.map(row => row.join(",")).join("\n")
  )
}

const reset_header = "line,date,inland_m,higher_m\n"

test "any reset reads back as it was written, beside the readings as they were typed" (tie: Tie?) {
  var islet = with_b_reset(islet_of([10, 10, 10]), [
    tied("2021-01-01", 10_000, 5000),
    Reset { date: day("2022-01-01"), tie },
  ])
  islet.record(day("2023-02-12"), "B", profile_of([(-100, 20_000), (-95, 20_000)]))
  expect round_trip(islet) == islet
  expect csv.rows(write(islet), ',').any(row => row.join(",") == "B,,,2023-02-12,-100,20,,")
}

test "a reset is kept to the centimeter and the millimeter, and may be given twice" {
  sheet = sheet_in(
    "Line;Date;Inland_m;Higher_m\nB;2021-01-01;−4,567;0,1234\nB;2021-01-01;-4.57;0.123\nA;2021-01-01;Unknown;unknown"
  )
  expect sheet.resets.map(it => (it.line, it.reset))
    == [("B", tied("2021-01-01", -457, 123)), ("A", untied("2021-01-01"))]
}

test "a mistake in a reset is named" {
  rows = [
    "B,2021-01-01,10,unknown", "B,2021-01-01,10,", "B,2021-01-01,,0", "B,2021-01-01,100.01,0",
    "B,2021-01-01,0,-5.001", "Z,2021-01-01,10,0", "B,,10,0", "B,1021-01-01,10,0",
    "B,2021-01-01,10,0\nB,2021-01-01,12,0",
  ]
  expect rows.map(row => problem_in(reset_header + row)) == [
    "Row 2: An untied reset has unknown for both inland_m and higher_m.",
    "Row 2: “” isn’t a change in height from −5 to 5 m.",
    "Row 2: “” isn’t a distance inland from −100 to 100 m.",
    "Row 2: “100.01” isn’t a distance inland from −100 to 100 m.",
    "Row 2: “-5.001” isn’t a change in height from −5 to 5 m.",
    "There’s no line named Z.",
    "Row 2: “” isn’t a date such as 2026-02-17.",
    "Row 2: Check the year of 1021-01-01.",
    "Row 3: B has two different resets on 2021-01-01.",
  ]
  expect problem_in("line,date,distance_m,height_m,inland_m,higher_m\nB,2021-01-01,0,3,10,0")
    == "Row 2: A row can’t be both a reset and a reading."
}

test "a file may replace a line's 20th reset, and can't add a 21st" {
  var islet =
    with_b_reset(islet_of([10, 10, 10]), List.filled_by(20, i => untied("{2000 + i}-01-01")))
  sheet_in(reset_header + "B,2019-01-01,1,0").add_to(edit islet)
  expect islet.resets_of("B").last() == tied("2019-01-01", 100, 0)
  expect sheet_in(reset_header + "A,2021-01-01,1,0\nB,2021-01-01,1,0")
    .add_to(edit islet) fails Mistake { message: "B can’t have more than 20 resets." }
  expect islet.resets_of("A") == []
}

test "no reset makes the reader panic" (cells: [[Text; 2]]) {
  _ = problem_in(reset_header + cells.map(row => "B,2021-01-01," + row.join(",")).join("\n"))
}

// A row of a file about three lines, each of which gives its line's to_next_m. There are few lines
// and years, so that a survey often has them all.
type Marker = a | b | c
type Year = Int where 2019 <= it <= 2021
type Purpose = marker | reading(Year) | reset(Year)

fn order_read_from(rows: [(Marker, Purpose)]) -> List<Text>? {
  var text = "line,to_next_m,date,distance_m,height_m,inland_m,higher_m\n"
  for i, (line, purpose) in rows {
    text += match purpose {
      :marker => "{line.name},10,,,,,\n"
      :reading(year) => "{line.name},10,{year}-02-12,{F64(i) / 100.0},1,,\n"
      :reset(year) => "{line.name},10,{year}-02-12,,,1,0\n"
    }
  }

  sheet = sheet_in(text) catch _ { return none }
  sheet.lines.map(lines => lines.map(it => Text(it.name)))
}

// The order in which these rows first name the lines, if they name them all.
fn plain_order_of(rows: [(Marker, Purpose)], purpose: Purpose) -> List<Text>? {
  var names = List<Text>()
  for row in rows {
    if row.1 == purpose and not names.has(row.0.name) { names.push(row.0.name) }
  }

  if names.size == 3 { names } else { none }
}

fn plain_order(rows: [(Marker, Purpose)]) -> List<Text>? {
  if plain_order_of(rows, :marker) is some(names) { return names }
  for (_, purpose) in rows {
    if purpose is :reading(_) and plain_order_of(rows, purpose) is some(names) { return names }
  }

  none
}

test "the markers' order is their own rows', or the first full survey's, or the file is refused" (
  rows: [(Marker, Purpose); 14],
  years: [(Marker, Year); 9],
) {
  expect order_read_from(rows) == plain_order(rows)

  // With no rows for the markers alone, it's always the surveys that decide.
  readings = years.map(((line, year)) => (line, Purpose.reading(year)))
  mixed = rows.filter(it => it.1 != :marker) + readings
  expect order_read_from(mixed) == plain_order(mixed)
}

test "a survey that missed a line never changes the order, wherever its rows are" (
  surveyed: [(Marker, Bool); 6],
  added: List<(Marker, u8)>,
  missed: Marker,
) {
  rows = surveyed.map(
    ((line, is_later)) => (line, Purpose.reading(if is_later { 2021 } else { 2020 }))
  ) + Marker.all.map(line => (line, Purpose.reading(2021)))
  var more = copy rows
  for (line, at) in added.filter(it => it.0 != missed) {
    more.insert(Int(at) % (more.size + 1), (line, :reading(2019)))
  }

  expect order_read_from(rows) is not none and order_read_from(more) == order_read_from(rows)
}
