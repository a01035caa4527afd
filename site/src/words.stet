// How numbers, dates and places are written on the page.
import time { Date }
import ./rules/budget { Fate }
import ./rules/islet { Islet }
import ./rules/reset { Reset }
import ./rules/stretch { Stretch }
import ./rules/units { in_meters }

const months: List<Text> = [
  "Jan", "Feb", "Mar", "Apr", "May", "Jun", "Jul", "Aug", "Sep", "Oct", "Nov", "Dec",
]

pub fn month(day: Date) -> Text { "{months[day.month - 1]} {day.year}" }
pub fn date(day: Date) -> Text { "{day.day} {month(day)}" }

pub fn signed(number: Int) -> Text {
  sign = if number < 0 { "−" } else if number > 0 { "+" } else { "" }
  sign + number.abs().with_commas()
}

// As in "A, B and C".
pub fn list(items: [Text]) -> Text {
  if items.size < 2 { return items.join("") }
  "{items[..items.size - 1].join(", ")} and {items[items.size - 1]}"
}

// Names a position by the marker before it, as in "L9 + 20 m".
pub fn place(islet: Islet, position: Int) -> Text {
  line = islet.line_before(position)
  (name, past) = (islet.lines[line].name, position - islet.position(line))
  if past == 0 { name } else { "{name} + {past} m" }
}

pub fn stretch_name(islet: Islet, stretch: Stretch) -> Text {
  if stretch.length == stretch.lap { return "The whole shore" }
  "{place(islet, stretch.start)} to {place(islet, stretch.end())}"
}

pub table fate_name(fate: Fate) -> Str {
  :shifted_out => "Lost to neighbors"
  :left        => "Left the shore"
  :untraced    => "Lost, untraced"
  :shifted_in  => "Gained from neighbors"
  :arrived     => "Arrived from elsewhere"
}

// As in "4.0 m inland".
pub fn move(tenths_inland: Int) -> Text {
  size = tenths_inland.abs()
  "{size / 10}.{size % 10} m {if tenths_inland < 0 { "seaward" } else { "inland" }}"
}

// As in "1 Jan 2021: 10 m inland, −0.3 m higher".
pub fn reset(it: Reset) -> Text {
  tie = it.tie else return "{date(it.date)}: untied"
  inland = in_meters(tie.inland, :centimeters, :minus)
  higher = in_meters(tie.higher, :millimeters, :minus)
  "{date(it.date)}: {inland} m inland, {higher} m higher"
}
