import ./helpers { profile_of }

const square_meter = area_units_per_square_meter

test "a beach that drops 10 cm over 10 m loses a square meter" {
  before = profile_of([(0, 2000), (10, 1000)])
  after = profile_of([(0, 1900), (4, 1500), (10, 900)])
  expect section_change(before, after) == SectionChange {
    spans: [Span { from: 0, to: 1000 }],
    width: 1000,
    area: -square_meter,
    is_short: false,
  }
}

test "a survey that stopped short isn't taken for a loss" {
  long = profile_of([(0, 2000), (10, 1000), (20, 500)])
  short = profile_of([(0, 2000), (5, 1500)])
  expect section_change(long, short)
    == SectionChange { spans: [Span { from: 0, to: 500 }], width: 500, area: 0, is_short: true }
}

test "the ground between readings that are far apart is left out" {
  before = profile_of([(0, 0), (10, 0), (20, 0), (30, 0)])
  after = profile_of([(0, 100), (5, 100), (16, 100), (26, 100)])
  ground = shared_ground(before, after).map(piece => (piece.from(), piece.to()))
  expect ground == [(0, 500), (1600, 2000), (2000, 2600)]
  expect section_change(before, after)?.area == square_meter * 3 / 2
}

test "profiles that only touch, or have one reading, can't be compared" {
  upper = profile_of([(0, 0), (10, 0)])
  expect section_change(upper, profile_of([(10, 0), (20, 0)])) is none
  expect section_change(upper, profile_of([(5, 0)])) is none
  expect section_change(profile_of([]), upper) is none
}

test "two comparisons have in common just the ground that both took in" {
  whole = profile_of([(0, 0), (10, 0), (20, 0), (30, 0), (40, 0)])
  parts = [[(0, 0), (5, 0), (16, 0), (26, 0)], [(3, 0), (10, 0), (18, 0), (30, 0)]]
  changes = parts.map(part => section_change(whole, profile_of(part)) else panic("they overlap"))
  expect changes[0].spans == [Span { from: 0, to: 500 }, Span { from: 1600, to: 2600 }]

  // They have 3 to 5 m in common, and 16 to 18 m.
  expect changes[0].width_in_common(changes[1]) == 400
}

type Stride = Int where 1 <= it <= 13

fn walk(strides: [(Stride, i8)]) -> Profile {
  var meters = 0, points = List<(Int, Int)>()
  for (stride, height) in strides.first_items(12) {
    meters += stride
    points.push((meters, Int(height) * 20))
  }

  profile_of(points)
}

// The height at a distance, if that ground was measured, worked out the slow way.
fn plain_height(profile: Profile, at: F64) -> F64? {
  for next in 1..profile.readings.size {
    (near, far) = (profile.readings[next - 1], profile.readings[next])
    along = (at - F64(near.distance)) / F64(far.distance - near.distance)
    if 0.0 < along < 1.0 and far.distance - near.distance <= 1000 {
      return F64(near.height) + along * F64(far.height - near.height)
    }
  }

  none
}

test "the area agrees with a sum meter by meter" (first: [(Stride, i8)], second: [(Stride, i8)]) {
  (before, after) = (walk(first), walk(second))
  var meters = 0, square_meters = 0.0
  for meter in 0..160 {
    at = F64(meter * 100 + 50)
    was = plain_height(before, at) else continue
    now = plain_height(after, at) else continue
    meters += 1
    square_meters += (now - was) / 1000.0
  }

  change = section_change(before, after)
  area = change?.area else 0
  expect (change?.width else 0) == meters * 100

  // Heights between readings are kept to the millimeter.
  expect (F64(area) / F64(square_meter) - square_meters).abs() <= 0.001 * F64(meters)
  expect (section_change(after, before)?.area else 0) == -area
}

test "a line is short by the ground that was measured, and not by how far out that reaches" {
  first = profile_of([(0, 0), (5, 0)])
  expect section_change(first, profile_of([(0, 0), (5, 0), (35, 0), (40, 0)]))?.is_short == false
  expect section_change(first, profile_of([(0, 0), (5, 0), (35, 0), (41, 0)]))?.is_short == true

  // Two lines of the same length are short if they hardly overlap.
  expect section_change(first, profile_of([(3, 0), (8, 0)]))?.is_short == true
}

test "the ground in common agrees with a count meter by meter" (walks: [[(Stride, i8)]; 3]) {
  profiles = walks.map(strides => walk(strides))
  first = section_change(profiles[0], profiles[1]) else return
  second = section_change(profiles[0], profiles[2]) else return
  middles = List.filled_by(160, meter => F64(meter * 100 + 50))
  meters = middles.count(at => profiles.all(it => plain_height(it, at) is not none))
  expect first.width_in_common(second) == meters * 100
}
