import ./helpers { every_ten_meters, profile_of }

fn meters_out(heights: [Int], mark: TideMark) -> F64? {
  edge_of(every_ten_meters(heights), mark)
    .place()
    .map(it => F64(it.parts) / F64(it.per_centimeter) / 100.0)
}

test "an edge is where the slope between two readings passes the mark" {
  expect meters_out([2800, 2300, 1800, 1300, 800], 2000) == 16.0
  expect meters_out([3000, 2975, 1975, 1500, 1000], 2000) == 19.75
  expect meters_out([1000, -1000], -500) == 7.5
}

test "a beach that's just at the mark isn't below it" {
  expect meters_out([3000, 2500, 2000, 1500, 1000], 2000) == 20.0
  expect meters_out([3000, 2000, 2000, 2000, 1000], 2000) == 30.0
  expect meters_out([2000, 1999], 2000) == 0.0
  expect edge_of(every_ten_meters([3000, 2500, 2000]), 2000) == :lacking(:no_drop)
}

test "of several drops, the edge is the one farthest out" {
  expect meters_out([3000, 1500, 2500, 1500, 1000], 2000) == 25.0
  expect meters_out([3000, 1500, 2000, 1500, 1000], 2000) == 20.0
}

test "a beach that never drops below the mark has no edge" {
  expect edge_of(profile_of([]), 2000) == :lacking(:missed)
  expect edge_of(every_ten_meters([1999, 1000]), 2000) == :lacking(:all_below)
  expect edge_of(every_ten_meters([1000, 2000, 3000]), 2000) == :lacking(:no_drop)
  expect edge_of(every_ten_meters([3000]), 2000) == :lacking(:no_drop)
}

test "a drop on unmeasured ground is no edge, and a nearer drop doesn't stand in for it" {
  expect edge_of(profile_of([(0, 3000), (11, 1000)]), 2000) == :lacking(:drops_unmeasured)
  expect edge_of(profile_of([(0, 3000), (5, 1000), (10, 3000), (21, 1000)]), 2000)
    == :lacking(:drops_unmeasured)
  expect edge_of(profile_of([(0, 3000), (11, 1000), (15, 3000), (20, 1000)]), 2000) is :at(_)
}
