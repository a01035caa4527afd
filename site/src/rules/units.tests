test "a length is written in meters, with only the decimals that it needs" {
  expect [0, 1, 450, 50_000].map(it => in_meters(it, :centimeters, :hyphen))
    == ["0", "0.01", "4.5", "500"]
  expect [0, 1, 450, 50_000].map(it => in_meters(it, :millimeters, :minus))
    == ["0", "0.001", "0.45", "50"]
}

test "a negative length has the sign that's asked for" {
  expect in_meters(-1250, :centimeters, :hyphen) == "-12.5"
  expect in_meters(-1250, :millimeters, :minus) == "−1.25"
}
