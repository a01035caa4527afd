import ./verdict { surveyed }

test "a row that takes the seasons out goes back to the first survey of its season" {
  islet = surveyed([0, -50, -10, -60, -30])
  rows = islet.surveys.map(survey => compare_in_season(islet, survey))
  expect rows.map(row => row.volume(Stretch.whole(300))) == [0, 0, -300, -300, -900]
}
