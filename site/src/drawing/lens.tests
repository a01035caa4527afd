const wide = Lens { lap: 400.0, width: 800.0, left: 300.0, zoom: 1.0 }

test "the shore goes on past the seam" {
  expect [300, 399, 0, 299].map(position => wide.x_of(position)) == [0.0, 198.0, 200.0, 798.0]
  expect wide.position_at(300.0) == 50.0
}

test "panning by a lap comes back to the same place" {
  expect wide.following(Motion { x: 100.0, y: 0.0, dx: -800.0 }) == wide
  expect wide.following(Motion { x: 100.0, y: 0.0, dx: -240.0 }).left == 20.0
}

test "zooming keeps the shore under the pointer, and stops at one lap" {
  close = wide.following(Motion { x: 300.0, y: 0.0, scale: 4.0 })
  expect close.x_of(50) == 300.0 and not close.shows(200)
  expect close.following(Motion { x: 300.0, y: 0.0, scale: 0.0 }) == wide
}

test "crowded markers take turns at being named" {
  expect have_room([0, 20, 40, 60, 80], [34.0; 5], 100, 1.0) == [true, false, true, false, false]
  expect have_room([0, 20, 40, 60, 80], [10.0, 30.0, 12.0, 50.0, 32.0], 100, 1.0)
    == [true, true, false, true, false]
}
