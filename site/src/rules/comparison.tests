import ./helpers { Extent, add_survey, day, islet_of, read_out_to }

// A comparison of sectors 100 m wide that gained these volumes. One that's none wasn't compared.
// The seam is just before the sector `first`.
pub fn ring_of(volumes: [Int?], first: Int = 0) -> Comparison {
  sectors = List.filled_by(volumes.size, place => {
    i = (first + place) % volumes.size
    Sector {
      name: "S{i}",
      start: place * 100,
      width: 100,
      volume: volumes[i] else 0,
      ground: if volumes[i] is none { 0 } else { 1000 },
      has_short_line: false,
    }
  })

  (from, to) = (day("2024-02-01"), day("2025-02-01"))
  Comparison { from, to, lap: sectors.size * 100, sections: [], sectors }
}

fn changed_by(spacings: [Int], heights: [Int?]) -> Comparison {
  var islet = islet_of(spacings)
  add_survey(edit islet, "2024-02-01", spacings.map(_ => some(0)))
  add_survey(edit islet, "2025-02-01", heights)
  compare(islet, islet.surveys[0], islet.surveys[1])
}

test "a sector's volume is the mean of its ends' sections, times its width" {
  comparison = changed_by([100, 50, 70], [10, -30, -5])

  // The sections changed by 1, -3 and -0.5 m², and the last sector ends at the first line.
  expect comparison.sectors.map(sector => sector.volume) == [-100, -88, 18]
  expect comparison.sectors.map(sector => sector.ground) == [1000, 500, 700]
  expect comparison.margin(Stretch.whole(220)) == 66
}

test "a missed line leaves out the sector on each side of it" {
  comparison = changed_by([100, 100, 100, 100], [none, -10, -10, -10])
  expect comparison.sectors.map(sector => sector.is_compared()) == [false, true, true, false]
  expect comparison.volume(Stretch.whole(400)) == -200
  expect comparison.meters_compared(Stretch { start: 250, length: 270, lap: 400 }) == 70
}

test "thirds of a sector add up, though none of them is a whole number" {
  comparison = changed_by([3, 3, 3], [20, 27, 0])
  thirds = [0, 1, 2].map(start => comparison.volume(Stretch { start, length: 1, lap: 9 }))
  expect comparison.sectors[0].volume == 7 and thirds == [2, 2, 3]
}

test "the margin allows a cubic meter for each compared sector that a cursor cuts" {
  comparison = changed_by([100, 100, 100, 100, 100], [0, 0, 0, 0, none])
  margins = [(100, 100), (150, 50), (150, 1), (50, 100), (200, 150), (50, 500)].map(
    ((start, length)) => comparison.margin(Stretch { start, length, lap: 500 })
  )
  expect margins == [30, 16, 1, 32, 30, 90]
}

test "the pieces of any stretch add up to it" (
  heights: [i8; 4],
  start: u8,
  length: u8,
  cuts: [u8],
) {
  comparison = changed_by([97, 13, 71, 75], heights.map(height => some(Int(height))))
  whole = Stretch { start, length, lap: 256 }
  pieces = whole.cut_at(cuts.map(cut => Int(cut)))
  expect pieces.sum(piece => comparison.volume(piece)) == comparison.volume(whole)
}

test "a stretch has the short lines at both ends of each sector that it touches" {
  // A and C are short, and D was missed.
  full = (Extent.forty, Extent.forty)
  short = (Extent.forty, Extent.one)
  islet = read_out_to([short, full, short, (:forty, :missed), full, full], 0)
  comparison = compare(islet, islet.surveys[0], islet.surveys[1])
  named = [(0, 100), (0, 101), (250, 10), (300, 200), (300, 201), (550, 600)].map(
    ((start, length)) => {
      comparison.short_lines(Stretch { start, length, lap: 600 }).map(line => "{line}").join(" ")
    }
  )

  expect named == ["0", "0 2", "2", "", "0", "0 2"]
}
