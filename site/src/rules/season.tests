import ./helpers { day }

fn matches(from: Str, to: Str) -> Bool { is_same_season_later(day(from), day(to)) }

test "the seasons turn on the first of May and of November" {
  dates = ["2024-04-30", "2024-05-01", "2024-10-31", "2024-11-01"]
  expect dates.map(date => season_of(day(date))) == [:westerly, :trades, :trades, :westerly]
}

test "a season is matched a year or more on, give or take a month" {
  expect matches("2024-02-10", "2025-02-01") and matches("2024-02-10", "2031-03-31")
  expect matches("2023-12-20", "2025-01-05") and matches("2024-01-05", "2024-12-20")
}

test "a new calendar year isn't a new season" { expect not matches("2024-12-20", "2025-01-05") }

test "dates two months off the same time of year don't match, though they share a season" {
  expect not matches("2024-01-31", "2025-03-01") and not matches("2024-03-01", "2026-01-31")
  expect not matches("2024-01-05", "2024-11-30") and not matches("2023-06-30", "2024-08-01")
}

test "the far ends of a season don't match, and nor do dates across its turn" {
  expect not matches("2023-11-05", "2025-04-25")
  expect not matches("2024-04-25", "2025-05-05")
  expect not matches("2025-02-01", "2024-02-01")
}
