// How numbers and dates are written on the page.
import time { Date }

const months: List<Text> = [
  "Jan", "Feb", "Mar", "Apr", "May", "Jun", "Jul", "Aug", "Sep", "Oct", "Nov", "Dec",
]

pub fn date(day: Date) -> Text { "{day.day} {months[day.month - 1]} {day.year}" }

pub fn signed(number: Int) -> Text {
  sign = if number < 0 { "−" } else if number > 0 { "+" } else { "" }
  sign + number.abs().with_commas()
}
