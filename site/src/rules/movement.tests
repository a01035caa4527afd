import ./helpers {
  every_ten_meters, profile_of, sloping_islet, tied, untied, untied_islet, usual_islet,
  with_b_reset,
}
import ./profile { Reading }

const usual: List<Int> = [3000, 2500, 2000, 1500, 1000]

fn moved(before: [Int], after: [Int], mark: TideMark = 2000) -> Move {
  movement_between(every_ten_meters(before), every_ten_meters(after), mark).move
}

// B's move between two of an islet's surveys, at a tide mark of 2 m unless another is given.
fn b_moved(islet: Islet, from: Int, to: Int, mark: TideMark = 2000) -> Move {
  line_movement(islet, islet.surveys[from], islet.surveys[to], "B", mark).move
}

test "the move depends on the tide mark" {
  (mark, tenths) = each((2000, 50), (1400, 80), (2750, 0))
  expect moved(usual, [3000, 2500, 1500, 1250, 1000], mark: mark) == :inland(tenths)
}

test "the move is to the drop that's farthest out" {
  expect moved(usual, [3000, 1500, 2500, 1500, 1000]) == :inland(-50)
  expect moved(usual, [3000, 2000, 2000, 2000, 1000]) == :inland(-100)
  expect moved(usual, [3000, 1500, 2000, 1500, 1000]) == :inland(0)
}

test "a move is rounded once, with halves away from zero" {
  expect moved(usual, [3000, 2975, 1975, 1500, 1000]) == :inland(3)
  expect moved(usual, [3000, 2500, 2025, 1025, 1000]) == :inland(-3)
  expect moved(usual, [2998, 2498, 1998, 1498, 998]) == :inland(0)

  // These edges are at 3.333… and 3.083… m, exactly 25 cm apart.
  expect moved([2100, 1800], [2037, 1917]) == :inland(3)

  // This one is 4.995 cm from 20 m, which would be a half if it were first kept to the centimeter.
  expect moved(usual, [3000, 2996, 1995, 1500, 1000]) == :inland(0)
}

test "a line with no edge in one survey has no figure, though the other's edge is known" {
  found = movement_between(every_ten_meters(usual), every_ten_meters([5000, 4000]), 2000)
  expect found.move == :unknown(:no_edge(:second, :no_drop))
  expect found.before is not none and found.after is none
  expect moved([], usual) == :unknown(:no_edge(:first, :missed))
}

test "a bar that only one survey reached isn't taken for a move" {
  barred = [3000, 1500, 1500, 2500, 1500]
  expect moved(barred, barred[..3]) == :unknown(:edge_not_shared(:first))
  expect moved(barred[..3], barred) == :unknown(:edge_not_shared(:second))
}

test "an edge on ground that the other survey skipped has no figure, but one at its end does" {
  skipping = profile_of([(0, 3000), (10, 1000), (15, 900), (26, 800), (30, 700)])
  expect movement_between(every_ten_meters(usual), skipping, 2000).move
    == :unknown(:edge_not_shared(:first))
  expect moved(usual, [3000, 2500, 1500]) == :inland(50)
}

test "a beach that has built out past the end of its line hasn't gone inland" {
  (barred, built_out) = ([3000, 1500, 2500, 1500, 1000], [3000, 1500, 2500, 2500, 2500])
  expect moved(barred, built_out) == :unknown(:rises_again(:second))
  expect moved(built_out, barred) == :unknown(:rises_again(:first))

  // A bank at the end of the line is no matter if it's beyond both edges.
  expect moved([3000, 2500, 2000, 1500, 2500], [3000, 2500, 1500, 1500, 2500]) == :inland(50)
}

test "a move is between the corrected readings" {
  islet = sloping_islet([[3000, 3000, 3000], [3000, 3400, 3000]])
  expect b_moved(islet, 0, 1) == :inland(-80)
  expect b_moved(with_b_reset(islet, [tied("2021-01-01", 1000, 0)]), 0, 1) == :inland(20)
  expect b_moved(with_b_reset(islet, [tied("2021-01-01", 0, -500)]), 0, 1) == :inland(20)
}

test "there's no figure across an untied reset or after one, but there is before it" {
  expect b_moved(untied_islet(), 0, 1, mark: 3000) == :unknown(:untied_between)
  expect b_moved(untied_islet(), 1, 2, mark: 4000) == :unknown(:off_datum)

  islet = usual_islet()
  expect b_moved(with_b_reset(islet, [untied("2021-02-13")]), 0, 1) == :inland(40)
}

test "a survey isn't compared with itself" {
  expect b_moved(sloping_islet([[3000, 3000, 3000]]), 0, 0) == :unknown(:one_survey)
}

test "the farthest and steepest beaches that can be typed have an exact move" {
  islet = with_b_reset(sloping_islet([[0, 0, 0], [0, 0, 0]]), [tied("2021-01-01", 1, 0)])
  var steep = copy islet
  steep.record(islet.surveys[0].date, "B", profile_of([
    (-100, 20_000), (-90, -20_000), (490, -20_000), (500, -20_000),
  ]))
  steep.record(islet.surveys[1].date, "B", profile_of([
    (-100, 20_000), (-90, 20_000), (490, 20_000), (500, -19_999),
  ]))
  expect b_moved(steep, 0, 1, mark: 0) == :inland(-5900)
}

// Readings are up to 11 m apart, and within 3 cm of the mark. So every edge is at a whole sixtieth
// of a meter, where the model can come upon it by walking.
type Stride = Int where 1 <= it <= 11
type Level = Int where -3 <= it <= 3

fn beach_of(steps: [(Stride, Level)]) -> Profile {
  var meters = 0, points = List<(Int, Int)>()
  for (stride, level) in steps {
    meters += stride
    points.push((meters, level * 10))
  }

  profile_of(points)
}

// Whether the beach is below a mark of 0 at this many 120ths of a meter, if it was read that far.
// With `measured_only`, it's none on unmeasured ground too.
fn is_plainly_below(beach: Profile, at: Int, measured_only: Bool) -> Bool? {
  for next in 1..beach.readings.size {
    (near, far) = (beach.readings[next - 1], beach.readings[next])
    (from, to) = (near.distance * 120 / 100, far.distance * 120 / 100)
    if from <= at <= to and (to - from <= 1200 or not measured_only) {
      return near.height * (to - from) + (far.height - near.height) * (at - from) < 0
    }
  }

  none
}

fn plain_edge(beach: Profile) -> Int? {
  for at in reverse 0..8000 {
    if is_plainly_below(beach, at, false) == false
        and is_plainly_below(beach, at + 1, false) == true {
      return if is_plainly_below(beach, at + 1, true) is none { none } else { at }
    }
  }

  none
}

fn plain_move(before: Profile, after: Profile) -> Int? {
  (from, to) = (try plain_edge(before), try plain_edge(after))
  for at in [from, to] {
    is_shared = [at - 1, at + 1].any(beside => {
      is_plainly_below(before, beside, true) is not none
        and is_plainly_below(after, beside, true) is not none
    })

    if not is_shared { return none }
  }

  if from > to and is_plainly_below(after, from, true) == false { return none }
  if to > from and is_plainly_below(before, to, true) == false { return none }
  (F64(from - to) / 12.0).round().to_int()
}

fn figure_of(move: Move) -> Int? {
  if move is :inland(tenths) { tenths } else { none }
}

test "a move matches a model that walks along the line" (
  one: [(Stride, Level); 6],
  other: [(Stride, Level); 6],
) {
  (before, after) = (beach_of(one), beach_of(other))
  expect figure_of(movement_between(before, after, 0).move) == plain_move(before, after)
}

test "so it does where both surveys begin high and end low" (
  one: [(Stride, Level); 4],
  other: [(Stride, Level); 4],
) {
  before = beach_of([(Stride(1), Level(3))] + one.list() + [(Stride(9), Level(-3))])
  after = beach_of([(Stride(1), Level(3))] + other.list() + [(Stride(9), Level(-3))])
  expect figure_of(movement_between(before, after, 0).move) == plain_move(before, after)
}
