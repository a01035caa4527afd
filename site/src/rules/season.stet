// Tuvalu's two seasons, and which surveys can stand for the same season in different years.
import time { Date }

pub table Season | label: Str    | months: Str {
  westerly       | "Westerlies"  | "November to April"
  trades         | "Trade winds" | "May to October"
}

pub fn season_of(date: Date) -> Season {
  claim (result == :trades) == (half_year(date) % 2 == 0)

  if 5 <= date.month <= 10 { :trades } else { :westerly }
}

// Numbers the seasons as they come, with a new one each May and each November.
spec fn half_year(date: Date) -> Int { (Int(date.year) * 12 + date.month - 5).floor_div(6) }

// Counts calendar months, and ignores the days.
pub fn months_between(from: Date, to: Date) -> Int {
  (Int(to.year) - from.year) * 12 + to.month - from.month
}

// Sharing a season's name isn't enough. December and the next January are one season of one year,
// and a beach in November has yet to meet the storms that it has been through by April. So the
// dates also have to be within a month of the same time of year.
pub fn is_same_season_later(from: Date, to: Date) -> Bool {
  // The dates match just when the season has come round again, and their months are the same or
  // neighbors. So the whole of the other season always lies between them.
  spec seasons = half_year(to) - half_year(from)
  claim result
    == (seasons >= 2 and seasons % 2 == 0 and (to.month - from.month).abs() is 0 | 1 | 11)

  months = months_between(from, to)
  season_of(from) == season_of(to) and months >= 11 and months % 12 is 11 | 0 | 1
}
