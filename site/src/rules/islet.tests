import ./helpers { day, islet_of, profile_of }

const level = profile_of([(0, 0), (10, 0)])

fn contents(islet: Islet) -> List<Text> {
  islet.surveys.map(survey => "{survey.date} {survey.profiles.keys().join("")}")
}

test "the markers' positions add up round the ring" {
  islet = islet_of([100, 50, 70])
  expect islet.positions() == [0, 100, 150] and islet.lap() == 220
  expect islet.sector(2) == Stretch { start: 150, length: 70, lap: 220 }
  expect [99, 100, 219, 220, -1].map(position => islet.line_before(position)) == [0, 1, 2, 0, 2]
  expect [49, 51, 184, 186].map(position => islet.nearest_line(position)) == [0, 1, 2, 0]
}

test "surveys stay in order of date, however they're entered" {
  var islet = islet_of([100, 50, 70])
  islet.record(day("2025-02-01"), "A", level)
  islet.record(day("2024-02-01"), "C", level)
  islet.record(day("2025-02-01"), "B", level)
  islet.record(day("2025-02-01"), "B", level)
  expect contents(islet) == ["2024-02-01 C", "2025-02-01 AB"]

  islet.erase(day("2025-02-01"), "A")
  islet.erase(day("2024-02-01"), "C")
  expect contents(islet) == ["2025-02-01 B"]
}

test "readings go with a line that's removed, and stay with the others" {
  var islet = islet_of([100, 50, 70, 30])
  islet.record(day("2025-02-01"), "B", level)
  islet.record(day("2025-02-01"), "D", level)
  islet = islet.with_lines(islet_of([10, 20, 30]).lines)
  expect contents(islet) == ["2025-02-01 B"] and islet.lap() == 60
}

// With so few days and lines, one step often meets what another left.
type Day = Int where 1 <= it <= 4
type Marker = a | b | c | d

type Step =
  | record(Day, Marker, i8)
  | erase(Day, Marker)
  | erase_survey(Day)
  | set_lines(without: Marker)

fn date_of(number: Day) -> Date { day("2024-0{number}-01") }
fn name_of(marker: Marker) -> Text { marker.name.upper_ascii() }

test "an edit changes the readings that it names, and no others" (steps: List<Step>) {
  all_lines = islet_of([10, 10, 10, 10]).lines
  var islet = islet_of([10, 10, 10, 10]), model = Map<(Int, Text), Profile>()
  for step in steps {
    match step {
      :record(number, marker, height) => {
        profile = profile_of([(0, Int(height))])
        islet.record(date_of(number), name_of(marker), profile)
        model[(number, name_of(marker))] = profile
      }
      :erase(number, marker) => {
        islet.erase(date_of(number), name_of(marker))
        model.retain((at, _) => at != (number, name_of(marker)))
      }
      :erase_survey(number) => {
        islet.erase_survey(date_of(number))
        model.retain((at, _) => at.0 != number)
      }
      :set_lines(without) => {
        lines = all_lines.filter(line => line.name != name_of(without))
        gone = islet.lines.find_where(line => line.name == name_of(without))
        if islet.lines.size == 3 and gone is some(row) and not islet.lines.has(lines[row]) {
          // This only mends that row's name.
          model.retain((at, _) => at.1 != lines[row].name)
          for number in 1..=4 {
            if model.get((number, name_of(without))) is some(it) {
              model[(number, lines[row].name)] = copy it
            }
          }
        }

        islet = islet.with_lines(lines)
        model.retain((at, _) => at.1 != name_of(without))
      }
    }

    var kept = Map<(Int, Text), Profile>()
    for survey in islet.surveys {
      expect survey.profiles.size > 0
      for name, profile in survey.profiles { kept[(survey.date.month, name)] = profile }
    }

    expect kept == model
  }
}
