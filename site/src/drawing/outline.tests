import ../rules/helpers { islet_of }

fn facing(spacings: [Int], bearings: [Int]) -> Outline {
  var islet = islet_of(spacings)
  for i, bearing in bearings { islet.lines[i].bearing = bearing }
  Outline(islet.lines)
}

test "the shore runs clockwise, with each line pointing along its bearing" {
  outline = facing([100, 100, 100, 100], [90, 180, 270, 0])
  (east, south) = (outline.point(0.0, 10.0), outline.point(100.0, 10.0))
  expect east.x.is_near(200.0, 1.0) and east.y.is_near(90.0, 2.0)
  expect south.x.is_near(130.0, 2.0) and south.y.is_near(160.0, 1.0)
  expect outline.position_near(south).is_near(100.0, 3.0) and outline.has_compass
}

test "bearings that are missing, or that go round the wrong way, give a plain ring" {
  expect not facing([100, 100, 100, 100], [90, 180, 270]).has_compass
  expect not facing([100, 100, 100, 100], [0, 270, 180, 90]).has_compass
}

test "on a plain ring, halfway round is due south" {
  outline = Outline(islet_of([100, 100, 200, 100, 100, 200]).lines)
  expect [160.0, 175.0, 200.0].map(y => outline.position_near(Point { x: 130.0, y }))
    == [400.0, 400.0, 400.0]
}
