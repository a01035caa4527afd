import ./helpers { add_survey, islet_of }
import ./sample { sample }

fn problem_in(text: Str) -> Text {
  var islet = islet_of([10, 10, 10])
  read(text).add_to(edit islet) catch e { return e.message }
  ""
}

fn round_trip(islet: Islet) -> Islet {
  sheet = read(write(islet))
  var again = Islet { ..islet, lines: sheet.lines else panic("it has markers"), surveys: [] }
  sheet.add_to(edit again)
  again
}

test "the sample reads back as it was written" { expect round_trip(sample) == sample }

test "a line reads back even if a spreadsheet would take its name for something else" {
  name = each("=A1", "007", "3-4", "'x", "Te \"Ava\"", "a;b;c;d;e;f;g", "Fātato")
  var islet = islet_of([10, 10, 10])
  islet.lines[0].name = name
  add_survey(edit islet, "2024-02-01", [-5, 7, none])
  expect round_trip(islet) == islet
}

test "a file may have its own order, semicolons and decimal commas" {
  sheet = read(
    "Height_m; Date ;Line;Distance_m;Notes\n1,25;2024-02-01;A;4,5;\n;;;;\n2;2024-02-01;A;0;wet\n"
  )
  expect sheet.lines is none
  expect field_book.write_profile(sheet.surveys[0].profile("A")) == "0 2\n4.5 1.25"
}

test "a mistake in a file is named" {
  header = "line,date,distance_m,height_m\n"
  rows = [
    "A,2024-02-01,0,1\nA,1/2/24,4,1", "A,2024-02-01,0,", "Z,2024-02-01,0,1",
    "A,2024-02-01,0,1\nA,2024-02-01,0,2", "",
  ]
  expect rows.map(row => problem_in(header + row)) == [
    "Row 3: “1/2/24” isn’t a date such as 2026-02-17.",
    "Row 2: “” isn’t a height from −20 to 20 m.",
    "There’s no line named Z.",
    "A on 2024-02-01: There are two readings at 0 m.",
    "It has no markers and no readings.",
  ]
  expect problem_in("a,b\n1,2").starts_with("Its first row has to name the columns")
  expect problem_in(header + "A,\"").starts_with("It isn’t a CSV file")
}

test "a marker whose distance was left blank isn't dropped" {
  expect problem_in("line,to_next_m,bearing\nA,100,0\nB,100,90\nC,100,180\nD,,270\n")
    == "D has no to_next_m. The last marker’s leads back to the first."
}

fn rows_read_from(text: Str) -> Int {
  sheet = read(text)
  readings = sheet.surveys.sum(survey => survey.profiles.values().sum(it => it.readings.size))
  (sheet.lines?.size else 0) + readings
}

test "whichever cell is left blank, a file is refused or else all its rows are read" {
  var islet = islet_of([10, 20, 30, 40])
  add_survey(edit islet, "2024-02-01", [-5, 7, none, none])
  var rows = csv.rows(write(islet), ',')
  rows[each(1..rows.size)][each(0..6)] = ""
  count = rows_read_from(rows.map(row => row.join(",")).join("\n")) catch _ { return }
  expect count == rows.size - 1
}

test "a file is refused if it has more readings than a browser could store" {
  set_time_limit(120s)
  text = "line,date,distance_m,height_m\n" + "A,2024-02-01,0,1\n".repeat(most_readings + 1)
  expect problem_in(text) == "It’s too large to keep in this browser."
}

test "no file makes the reader panic" (cells: [[Text; 6]]) {
  _ = problem_in(
    "line,to_next_m,bearing,date,distance_m,height_m\n" + cells.map(row => row.join(",")).join("\n")
  )
}
