import ../rules/field_book

fn labels(names: Str) -> Text {
  shortened(names.split_text(", ").list().map(it => Text(it))).join(", ")
}

test "a name keeps the words and numbers that tell it from the others" {
  expect labels("Fogafale 1, Fogafale 12, Fogafale 13") == "…1, …12, …13"
  expect labels("Fogafale 12, Fogafale 13, Funafala 12") == "Fogaf…12, Fogaf…13, Funaf…"
  expect labels("Beach 1 north end, Beach 2 north end, Beach 2 south end")
    == "…1…, …2 north…, …2 south…"
  expect labels("Transect007, Transect017, Transect") == "…007, …017, …nsect"
  expect labels("Northeastern, Northwestern, Fātato lagoon") == "Northeaste…, Northweste…, Fātat…"
  expect labels("Point A, Point A north, Point B") == "…A, …A north, …B"
}

test "a short name is left whole" {
  expect labels("L1, L12, Line 1, Wharf") == "L1, L12, Line 1, Wharf"
}

test "a label that could be taken for another line gives way to the name" {
  expect labels("…1, Fogafale 1, Fogafale 2") == "…1, Fogaf…1, Fogaf…2"
  expect told_apart(
    ["North 1", "South 1", "East 2", "…3", "West 3"],
    ["…1", "…1", "…2", "…3", "…3"],
  ) == ["North 1", "South 1", "…2", "…3", "West 3"]
}

table Piece | text: Str {
  place     | "Fogafale"
  other     | "Fogafalā"
  space     | " "
  one       | "1"
  two       | "2"
  dots      | "…"
}

test "no two lines' labels are the same, or blank" (drawn: [List<Piece>]) {
  typed = drawn.map(pieces => "N" + pieces.first_items(7).map(it => it.text).join(""))
  names = Set.of(typed.map(it => Text(field_book.read_name(it)))).keys()
  short = shortened(names)
  expect Set.of(short).size == names.size and short.all(it => not it.is_blank() and it != "…")
}
