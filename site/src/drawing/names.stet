// Shortens the lines' names for the strip and the map, and keeps what tells them apart.

// A name of this many letters is never shortened.
const short_enough = 6

// How much of a telling word is kept.
const word_letters = 5

// "Fogafale 12" is "…12" among other Fogafales, and "Fogaf…12" if there's a "Funafala 12" too.
pub fn shortened(names: [Text]) -> List<Text> {
  spelled = names.map(name => name.chars.list())
  told_apart(names, spelled.map(letters => telling_parts(letters, spelled)))
}

// Takes each label that can't be mistaken for another line's label or name, and otherwise the name.
fn told_apart(names: [Text], labels: [Text]) -> List<Text> {
  require labels.size == names.size
  claim result.size == names.size
  claim every i in 0..names.size {
    every j in 0..names.size {
      if names[i] != names[j] { result[i] != result[j] and result[i] != names[j] }
    }
  }

  List.filled_by(names.size, i => {
    if reads_as_another(i, names, labels) { names[i] } else { labels[i] }
  })
}

fn reads_as_another(line: Size, names: [Text], labels: [Text]) -> Bool {
  for other, name in names {
    if other != line and (labels[line] == labels[other] or labels[line] == name) { return true }
  }

  false
}

// Keeps each word or number in which the name first differs from one of the others.
fn telling_parts(name: [Char], all: [List<Char>]) -> Text {
  var is_kept = List.filled(name.size, name.size <= short_enough or all.size == 1)
  for other in all {
    if name == other { continue }
    var at = 0
    while at + 1 < name.size and (other.get(at) == name[at] or name[at] == ' ') { at += 1 }

    (from, to) = part_around(name, at)
    is_kept[from..to].fill(true)
  }

  var label = ""
  for i, letter in name {
    // An ellipsis is wider than one letter.
    is_lone_letter = is_kept.get(i - 1) != false and is_kept.get(i + 1) != false
    if is_kept[i] or is_lone_letter {
      label.push_char(letter)
    } else if is_kept.get(i - 1) != false {
      label.add("…")
    }
  }

  label
}

// The whole number at this place, or a few letters of the word, from its start if that's near.
fn part_around(name: [Char], at: Size) -> (Int, Int) {
  is_number = name[at].is_digit()
  from = name[..at].find_last_where(it => ends_part(it, is_number)).map(it => it + 1) else 0
  to = at + (name[at..].find_where(it => ends_part(it, is_number)) else (name.size - at))
  if is_number { return (from, to) }

  start = if at - from < word_letters { from } else { min(at, to - word_letters) }
  (start, min(to, start + word_letters))
}

fn ends_part(letter: Char, is_number: Bool) -> Bool {
  letter == ' ' or letter.is_digit() != is_number
}

// A generous width for a letter, in font sizes.
table letter_width(letter: Char) -> F64 {
  ' ' or 'I' or 'f' or 'i' or 'j' or 'l' or 'r' or 't' => 0.45
  'M' or 'W' or 'm' or 'w' or '…'             => 1.05
  'a'..='z' or '0'..='9' or 'F' or 'L' or 'T' => 0.66
  'A'..='Z'                                   => 0.8
  '\u{0}'..='\u{24f}'                         => 1.05
  else                                        => 1.4
}

pub fn width(text: Str, font_size: F64) -> F64 { text.chars.list().sum(letter_width) * font_size }
