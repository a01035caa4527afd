import ./field_book
import ./helpers { add_survey, islet_of, tied }

// The lines A to D are 100 m apart. Each one's readings are known by their height, and C has none.
pub fn lettered_islet() -> Islet {
  var islet = islet_of([100, 100, 100, 100])
  add_survey(edit islet, "2024-02-01", [0, 1, none, 3])
  islet
}

fn described(rows: Str) -> Text {
  effects = effects_of(lettered_islet(), field_book.read_lines(rows.replace("; ", "\n")))
  notes = effects.renamed.map(it => "{it.from} is {it.to}")
    + effects.dropped.map(it => "{it} goes")
    + effects.moved.map(it => "{it} moves")
  notes.join("; ")
}

test "a row is renamed only if the rows are as many, its old name is gone and its new one is free" {
  expect described("W, 100; B, 100; Y, 100; D, 100") == "A is W; C is Y"
  expect described("W, 100; B, 100; C, 100; D, 100; E, 100") == "A goes"
  expect described("W, 100; B, 100; C, 100") == "A goes; D goes"
  expect described("B, 100; A, 100; C, 100; D, 100") == "A moves; B moves"
  expect described("B, 100; C, 100; D, 100; E, 100") == "A goes; B moves; D moves"
}

test "only lines with readings at another distance from the first marker are said to move" {
  expect described("A, 100; B, 50; C, 150; D, 300, 90") == ""
  expect described("A, 50; X, 50; B, 100; C, 100; D, 100") == ""
  expect described("A, 100; B, 101; C, 100; Z, 100") == "D is Z; D moves"
}

// What becomes of one row of the form.
pub type RowEdit = keep | rename | take_next_name | shorten | remove | insert_before

pub fn rows_after(edits: [RowEdit; 4]) -> List<Text> {
  names = ["A", "B", "C", "D", "E"]
  var rows = List<Text>()
  for i, change in edits {
    if change == :insert_before { rows.push("Before {i}, 50") }
    match change {
      :keep | :insert_before => rows.push("{names[i]}, 100")
      :rename => rows.push("New {i}, 100")
      :take_next_name => rows.push("{names[i + 1]}, 100")
      :shorten => rows.push("{names[i]}, 50")
      :remove => {}
    }
  }

  rows
}

// The line whose readings are this many centimeters high.
fn line_at_height(islet: Islet, height: Int) -> Size? {
  islet.lines.find_where(line => {
    islet.surveys.any(it => it.profile(line.name).readings.first()?.height == height * 10)
  })
}

// Follows the lettered islet's readings through an edit, with no regard to names.
pub fn effects_seen(before: Islet, after: Islet) -> Effects {
  var seen = Effects {}
  for line in [0, 1, 3] {
    name = before.lines[line].name
    row = line_at_height(after, line) else {
      seen.dropped.push(name)
      continue
    }

    if after.position(row) != before.position(line) { seen.moved.push(name) }
    if after.lines[row].name != name {
      seen.renamed.push(Renaming { from: name, to: after.lines[row].name })
    }
  }

  seen
}

test "the effects of any edit are just what it does to the readings" (edits: [RowEdit; 4]) {
  lines = field_book.read_lines(rows_after(edits).join("\n")) catch _ { return }
  var said = effects_of(lettered_islet(), lines)

  // C has no readings to follow.
  said.renamed.retain(it => it.from != "C")
  expect said == effects_seen(lettered_islet(), lettered_islet().with_lines(lines))
}

test "resets stay with their line's readings through any edit, or are said to go" (
  edits: [RowEdit; 4],
) {
  lines = field_book.read_lines(rows_after(edits).join("\n")) catch _ { return }

  // A has readings and no reset, and C has a reset and no readings.
  var before = lettered_islet()
  for line in 1..4 {
    expect before.set_reset(copy before.lines[line].name, tied("2024-01-01", line, 0))
  }

  after = before.with_lines(lines)

  rows = [0, 1, 2, 3].map(line => {
    after.lines.find_where(it => after.resets_of(it.name) == [tied("2024-01-01", line, 0)])
  })

  expect rows[1] == line_at_height(after, 1) and rows[3] == line_at_height(after, 3)
  expect after.resets.size == rows.count(row => row is not none)
  expect effects_of(before, lines).resets_dropped
    == [1, 2, 3].filter(line => rows[line] is none).map(line => Text(before.lines[line].name))
}
