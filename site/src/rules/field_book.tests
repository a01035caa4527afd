fn problem_in(read: fn() fails Mistake) -> Text {
  read() catch e { return e.message }
  ""
}

test "readings are taken in any order, between spaces, tabs or commas" {
  expect read_profile("10.5, −0.07\n\n0\t2.315\r\n 4  1.15 ").readings == [
    Reading { distance: 0, height: 2315 },
    Reading { distance: 400, height: 1150 },
    Reading { distance: 1050, height: -70 },
  ]
}

test "a mistake in the readings is named, with its row" {
  texts = ["0 2\n\n4", "0,5 2,3", "0 231", "x 1", "1e300 1", "4 1\n4.00 2"]
  expect texts.map(text => problem_in(() => { _ = read_profile(text) })) == [
    "Row 3: Give a distance and a height, as in “4.5 2.31”.",
    "Row 1: Give a distance and a height, as in “4.5 2.31”.",
    "Row 1: “231” isn’t a height from −20 to 20 m.",
    "Row 1: “x” isn’t a distance from −100 to 500 m.",
    "Row 1: “1e300” isn’t a distance from −100 to 500 m.",
    "There are two readings at 4 m.",
  ]
}

test "a profile reads back as it was written" (typed: [(TypedDistance, TypedHeight)]) {
  readings = typed.map(((distance, height)) => Reading { distance, height })
  profile = profile_from(readings) catch _ { return }
  expect read_profile(write_profile(profile)) == profile
}

test "markers are read with or without their bearings" {
  lines = read_lines("Church steps, 55.4, 360\nB\t60\nC, 70, 200")
  expect write_lines(lines) == "Church steps, 55, 0\nB, 60\nC, 70, 200"
}

test "a mistake in the markers is named" {
  texts = ["A, 5\nB, 5", "A, 5\nB, 5\nA, 5", "A, 0", "A, 5, 361", ", 5"]
  expect texts.map(text => problem_in(() => { _ = read_lines(text) })) == [
    "An islet needs from 3 to 100 lines.",
    "Two lines are named A.",
    "Row 1: “0” isn’t a distance from 1 to 5,000 m.",
    "Row 1: “361” isn’t a bearing from 0 to 360.",
    "Row 1: A name can’t be blank, or longer than 60 letters.",
  ]
}

test "a comma inside a number isn't taken for the end of it" {
  problem = "Row 1: Write each number with no comma in it, as in 1200 or 4.5."
  for row in ["A\t1,200", "A, 1,200", "A\t55,5"] {
    expect problem_in(() => { _ = read_lines("{row}\nB, 5\nC, 5") }) == problem
  }

  expect problem_in(() => { _ = read_profile("4,5\t") }) == problem
}

// The ways that people write a number. Only the first has to be understood.
fn spellings(number: Int) -> List<Text> { ["{number}", number.with_commas(), "{number},0"] }

test "a marker is read as it was meant, or else refused" (to_next: Spacing, bearing: Bearing?) {
  (meters, separator) = (each(spellings(to_next)), each("\t", ", ", " , "))
  row = "L1{separator}{meters}" + (bearing.map(it => "{separator}{it}") else "")
  line = read_lines("{row}\nB, 5\nC, 5")[0] catch _ {
    expect meters.has(',')
    return
  }

  expect line == Line { name: "L1", to_next, bearing }
}

type Meters = Int where -20 <= it <= 20

test "a reading is read as it was meant, or else refused" (out: u8, up: Meters?) {
  (meters, separator) = (each(spellings(out)), each("\t", ", ", " , "))
  reading = read_reading_row("{meters}{separator}" + (up.map(it => "{it}") else "")) catch _ {
    expect meters.has(',') or up is none
    return
  }

  expect reading.distance == Int(out) * 100 and reading.height == up.map(it => it * 1000)
}

test "no text makes the readers panic" (text: Text) {
  _ = problem_in(() => { _ = read_profile(text) })
  _ = problem_in(() => { _ = read_lines(text) })
}

test "a row that's half typed doesn't blank the preview" {
  expect write_profile(read_draft("4 1\n0 2\n4 3\n8")) == "0 2\n4 1"
}
