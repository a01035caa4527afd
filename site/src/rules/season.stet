// Tuvalu's two seasons, and which surveys can stand for the same season in different years.
import time { Date }

pub table Season | label: Str    | months: Str {
  westerly       | "Westerlies"  | "November to April"
  trades         | "Trade winds" | "May to October"
}

pub fn season_of(date: Date) -> Season {
  if 5 <= date.month <= 10 { :trades } else { :westerly }
}

// Counts calendar months, and ignores the days.
pub fn months_between(from: Date, to: Date) -> Int {
  (Int(to.year) - from.year) * 12 + to.month - from.month
}

// Sharing a season's name isn't enough. December and the next January are one season of one year,
// and a beach in November has yet to meet the storms that it has been through by April. So the
// dates also have to be within a month of the same time of year.
pub fn is_same_season_later(from: Date, to: Date) -> Bool {
  claim if result { season_of(from) == season_of(to) }
  claim if result { months_between(from, to) >= 11 }
  claim if from.month == to.month and from.year < to.year { result }

  months = months_between(from, to)
  season_of(from) == season_of(to) and months >= 11 and months % 12 is 11 | 0 | 1
}
