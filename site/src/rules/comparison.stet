// The sand that each sector of the shore gained or lost between two surveys.
import time { Date }
import ./islet { Islet, Spacing, Survey }
import ./profile { Profile, SectionChange }
import ./reset { are_tied, offset_on }
import ./stretch { RunningTotal, Stretch }

part proofs/comparison

// A change that averages 3 cm of height or less could be the error of a hand survey.
pub const survey_error_cm = 3

// The limits on readings and spacings keep a sector's volume and area well inside this.
pub type Amount = Int where -1_000_000_000 <= it <= 1_000_000_000

// The shore from one line to the next, which is named after the first of them. `volume` is the
// whole cubic meters that it gained, over `ground` square meters that both surveys measured.
pub data Sector {
  name: Text,
  start: Size,
  width: Spacing,
  volume: Amount,
  ground: Amount,
  has_short_line: Bool,
} where ground > 0 or (ground == 0 and volume == 0)

pub spec fn Sector.end(self) -> Int { @start + @width }

spec fn Sector.meters_before(self, position: Int) -> Int { min(max(position - @start, 0), @width) }

pub fn Sector.is_compared(self) -> Bool {
  claim result == (@ground != 0)

  @ground > 0
}

pub fn Sector.is_well_measured(self) -> Bool {
  claim result == (@ground != 0 and not @has_short_line)

  @is_compared() and not @has_short_line
}

pub fn Sector.is_beyond_error(self) -> Bool { @volume.abs() * 100 > @ground * survey_error_cm }

// The part of an amount that lies before a position, if it's spread evenly along the sector.
pub fn Sector.share(self, amount: Amount, position: Int) -> Amount {
  claim if position <= @start { result == 0 }
  claim if position >= @start + @width { result == amount }

  // In between, it's the exact part rounded toward 0.
  spec dropped = amount * @meters_before(position) - result * @width
  claim if amount < 0 { -@width < dropped <= 0 } else { 0 <= dropped < @width }

  if position <= @start { return 0 }
  if position >= @start + @width { return amount }
  amount * (position - @start) / @width
}

// The meters of a sector that lie in a stretch.
pub spec fn Sector.overlap(self, stretch: Stretch) -> Int { stretch.overlap(@start, @end()) }

// The part of an amount that lies in a stretch.
pub spec fn Sector.part(self, amount: Amount, stretch: Stretch) -> Int {
  stretch.total(position => @share(amount, position))
}

// A stretch gets its fair share of a sector, to within less than one unit. So it gets nothing from
// a sector that it doesn't touch, and all of one that it holds.
pub proof fn parts_are_fair(sector: Sector, amount: Amount, stretch: Stretch) {
  require sector.end() <= stretch.lap

  spec (part, meters) = (sector.part(amount, stretch), sector.overlap(stretch))
  claim (part * sector.width - amount * meters).abs() < sector.width
  claim if meters == 0 { part == 0 }
  claim if meters == sector.width { part == amount }

  // Only the two cursors round anything, and both round the same way.
  (from, to) = (sector.meters_before(stretch.start), sector.meters_before(stretch.end()))
  (first, last) = (sector.share(amount, stretch.start), sector.share(amount, stretch.end()))
  if stretch.start + stretch.length < stretch.lap {
    prove meters == to - from and part == last - first
  } else {
    prove meters == to - from + sector.width and part == last - first + amount
  }
}

// `sections` has each line's change, or none where the surveys share no ground. Only `compare`
// makes one, so no other file can put one pair of dates on another pair's figures.
pub type Comparison {
  pub readonly from: Date,
  pub readonly to: Date,
  pub readonly lap: Size,
  pub readonly sections: List<SectionChange?>,
  pub readonly sectors: List<Sector>,
} where sectors.size <= islet.most_lines
  // The sectors lie end to end, from the seam round to the seam.
  claim @sectors.size > 0 and @sectors[0].start == 0 and @sectors[@sectors.size - 1].end() == @lap
  claim every i in 1..@sectors.size { @sectors[i - 1].end() == @sectors[i].start }
  claim every later, sector in @sectors {
    sector.end() <= @lap and every earlier in 0..later { @sectors[earlier].end() <= sector.start }
  }

// The spans are measured from the line's first marker, so that comparisons from different years can
// be laid over each other.
fn line_change(islet: Islet, before: Survey, after: Survey, line: Str) -> SectionChange? {
  claim (result is not none) == share_ground(islet, before, after, line)
  claim if result is not none {
    profile.section_change(corrected(islet, before, line), corrected(islet, after, line)) returns _
      and result
        == profile.section_change(corrected(islet, before, line), corrected(islet, after, line))
  }

  (was, now) = (try before.profiles.get(line), try after.profiles.get(line))
  resets = islet.resets.get(line) else return profile.section_change(was, now)
  if not are_tied(resets, before.date, after.date) { return none }

  profile.section_change(
    profile.corrected(was, offset_on(resets, before.date)),
    profile.corrected(now, offset_on(resets, after.date)),
  )
}

// A line with no shared ground is missed, and not short.
fn is_short(line: SectionChange?) -> Bool { line is some(change) and change.is_short }

// Halves go away from zero, so that a loss and the same gain cancel.
pub fn divide_rounded(amount: Int, by: Int) -> Int {
  require by > 0

  if amount < 0 { (amount - by / 2) / by } else { (amount + by / 2) / by }
}

// The average end area method: the mean of the two ends' sections, times the shore between them.
fn sector_between(islet: Islet, line: Size, near: SectionChange?, far: SectionChange?) -> Sector {
  claim result.is_compared() == (near is not none and far is not none)

  (name, width) = (islet.lines[line].name, islet.lines[line].to_next)
  blank = Sector {
    name,
    start: islet.position(line),
    width,
    volume: 0,
    ground: 0,
    has_short_line: is_short(near) or is_short(far),
  }

  (some(first), some(second)) = (near, far) else return blank
  Sector {
    ..blank,
    volume: divide_rounded(
      (first.area + second.area) * width,
      2 * profile.area_units_per_square_meter,
    ),
    ground: ((first.width + second.width) * width).ceil_div(200),
  }
}

// A survey's readings of a line, corrected by the resets that apply to it.
pub spec fn corrected(islet: Islet, survey: Survey, line: Str) -> Profile {
  profile.corrected(survey.profile(line), offset_on(islet.resets_of(line), survey.date))
}

spec fn share_ground(islet: Islet, before: Survey, after: Survey, line: Str) -> Bool {
  are_tied(islet.resets_of(line), before.date, after.date) and any distance: Int {
    profile.is_shared(corrected(islet, before, line), corrected(islet, after, line), distance)
  }
}

// Whether a sector has the mean of its ends' changes times its width, to the nearest cubic meter,
// over the mean of their ground times its width, rounded up. A half goes away from zero.
spec fn Sector.lies_between(self, near: SectionChange, far: SectionChange) -> Bool {
  (@volume * 400_000 - (near.area + far.area) * @width).abs() <= 200_000
    and (@volume * 400_000).abs() + 200_000 != ((near.area + far.area) * @width).abs()
    and 0 <= @ground * 200 - (near.width + far.width) * @width < 200
}

pub fn compare(islet: Islet, before: Survey, after: Survey) -> Comparison {
  spec lines = islet.lines
  claim result.from == before.date and result.to == after.date
  claim result.sectors.size == lines.size and result.sections.size == lines.size
  claim result.lap == lines.sum(line => Int(line.to_next))
  claim every i, line in lines {
    result.sectors[i].name == line.name
      and result.sectors[i].width == line.to_next
      and result.sectors[i].start == islet.position(i)
  }

  // Each line's change is from the first survey's corrected readings of that line to the second's,
  // unless an untied reset lies between them.
  claim every i, line in lines {
    if are_tied(islet.resets_of(line.name), before.date, after.date) {
      result.sections[i] == profile.section_change(
        corrected(islet, before, line.name),
        corrected(islet, after, line.name),
      )
    } else {
      result.sections[i] is none
    }
  }

  claim every i, line in lines {
    line_change(islet, before, after, line.name) returns _
      and result.sections[i] == line_change(islet, before, after, line.name)
  }

  // A line that was missed is never bridged: the sectors on both sides of it are left out.
  claim every i, sector in result.sectors {
    (sector.ground > 0)
      == (share_ground(islet, before, after, lines[i].name)
        and share_ground(islet, before, after, lines[(i + 1) % lines.size].name))
  }

  // Any other sector's figures come from its own two lines.
  claim every i, sector in result.sectors {
    if result.sections[i] is some(near) and result.sections[(i + 1) % lines.size] is some(far) {
      sector.lies_between(near, far)
    }
  }

  claim every i, sector in result.sectors {
    sector.has_short_line
      == (result.sections[i]?.is_short == true
        or result.sections[(i + 1) % lines.size]?.is_short == true)
  }

  sections = islet.lines.map(line => line_change(islet, before, after, line.name))
  sectors = List.filled_by(sections.size, line => {
    sector_between(islet, line, sections[line], sections[islet.next_line(line)])
  })

  prove every i, sector in sectors {
    sector.start == islet.position(i) and sector.end() == islet.position(i + 1)
  }

  prove every later in 0..=sectors.size {
    every earlier in 0..later { islet.position(earlier + 1) <= islet.position(later) }
  }

  Comparison { from: before.date, to: after.date, lap: islet.lap(), sections, sectors }
}

// The changes at the lines that a sector lies between.
pub fn Comparison.ends_of(self, sector: Size) -> (SectionChange?, SectionChange?) {
  (@sections[sector], @sections[(sector + 1) % @sections.size])
}

// The whole cubic meters that a stretch gained. It's negative for a loss.
pub fn Comparison.volume(self, stretch: Stretch) -> Int {
  claim result == @sectors.sum(sector => sector.part(sector.volume, stretch))

  stretch.total(position => @volume_up_to(position))
}

fn Comparison.volume_up_to(self, position: Int) -> RunningTotal {
  claim never panics

  @sectors.sum(sector => sector.share(sector.volume, position))
}

// The square meters of a stretch that were compared.
pub fn Comparison.ground(self, stretch: Stretch) -> Int {
  claim result == @sectors.sum(sector => sector.part(sector.ground, stretch))
  claim result >= 0

  prove every it in @sectors { it.part(it.ground, stretch) >= 0 } by {
    part_is_not_negative(it, it.ground, stretch)
  }

  stretch.total(position => @sectors.sum(sector => sector.share(sector.ground, position)))
}

// The meters of a stretch that were compared.
pub fn Comparison.meters_compared(self, stretch: Stretch) -> Int {
  claim if stretch.lap == @lap {
    result == @sectors.sum(it => if it.ground > 0 { it.overlap(stretch) } else { 0 })
  }

  @sectors.sum(sector => if sector.is_compared() { sector.meters_in(stretch) } else { 0 })
}

// The meters of a stretch that were compared, in sectors with no short line.
pub fn Comparison.meters_well_measured(self, stretch: Stretch) -> Int {
  claim if stretch.lap == @lap {
    result == @sectors.sum(it => if it.ground > 0 and not it.has_short_line {
      it.overlap(stretch)
    } else {
      0
    })
  }

  @sectors.sum(sector => if sector.is_well_measured() { sector.meters_in(stretch) } else { 0 })
}

// Whether the stretch has some of the sector on either side of the line.
pub spec fn Comparison.adjoins(self, line: Int, stretch: Stretch) -> Bool {
  before = if line == 0 { @sectors.size - 1 } else { line - 1 }
  @sectors[before].overlap(stretch) > 0 or @sectors[line].overlap(stretch) > 0
}

pub fn Comparison.is_line_touched_by(self, line: Size, stretch: Stretch) -> Bool {
  before = @sectors[if line == 0 { @sectors.size - 1 } else { line - 1 }]
  before.is_touched_by(stretch) or @sectors[line].is_touched_by(stretch)
}

// The short lines of the sectors that a stretch touches.
pub fn Comparison.short_lines(self, stretch: Stretch) -> List<Size> {
  claim if stretch.lap == @lap {
    every line in 0..@sectors.size {
      result.has(line) == (@sections[line]?.is_short == true and @adjoins(line, stretch))
    }
  }

  var lines = List<Size>()
  for line in 0..@sectors.size {
    if is_short(@sections[line]) and @is_line_touched_by(line, stretch) { lines.push(line) }
  }

  lines
}

// The lines that were reset between the two dates, of the sectors that a stretch touches.
pub fn Comparison.reset_lines(self, islet: Islet, stretch: Stretch) -> List<Size> {
  claim if stretch.lap == @lap and @from <= @to {
    every line, sector in @sectors {
      result.has(line)
        == (@adjoins(line, stretch)
          and any it in islet.resets_of(sector.name) { @from < it.date <= @to })
    }
  }

  var lines = List<Size>()
  for line, sector in @sectors {
    was_reset = islet.resets_of(sector.name).any(it => it.lies_between(@from, @to))
    if was_reset and @is_line_touched_by(line, stretch) { lines.push(line) }
  }

  lines
}

pub fn Sector.meters_in(self, stretch: Stretch) -> Int {
  stretch.meters_of(@start, @start + @width)
}

// This is much quicker than `meters_in`, and a verdict asks it of every sector in every year.
pub fn Sector.is_touched_by(self, stretch: Stretch) -> Bool {
  claim if @end() <= stretch.lap { result == (@overlap(stretch) > 0) }

  past = @start - stretch.start
  if past >= 0 { return past < stretch.length }
  past + stretch.lap < stretch.length or (past + @width > 0 and stretch.length > 0)
}

// Whether a cursor divides what the sector gained or lost, which has to be rounded to do so.
fn Sector.is_cut_by(self, stretch: Stretch) -> Bool {
  @is_touched_by(stretch) and @is_compared() and @meters_in(stretch) < @width
}

// The cubic meters that survey error and rounding alone could account for. A sector that's cut may
// come out a cubic meter over and a square meter under, which on a short stretch is all there is.
pub fn Comparison.margin(self, stretch: Stretch) -> Size {
  // It's 3 cm over the ground compared, and rounding adds at most 3 m³ to that.
  claim if stretch.lap == @lap { 0 <= result - @ground(stretch) * 3 / 100 <= 3 }
  claim never panics

  cuts = @sectors.count(sector => sector.is_cut_by(stretch))
  proof if stretch.lap == @lap { two_cuts_at_most(@sectors, stretch) }
  (@ground(stretch) + cuts) * survey_error_cm / 100 + cuts
}

pub proof fn volumes_add_up(
  comparison: Comparison,
  first: Stretch,
  second: Stretch,
  whole: Stretch,
) {
  require stretch.are_parts(first, second, whole)
  claim comparison.volume(first) + comparison.volume(second) == comparison.volume(whole)
}

// Once round the islet is every sector's volume, wherever the lap begins.
pub proof fn a_lap_has_every_sector(comparison: Comparison, lap: Stretch) {
  require lap.lap == comparison.lap and lap.length == lap.lap
  claim comparison.volume(lap) == comparison.sectors.sum(sector => sector.volume)
}

// A stretch and the rest of the shore make up the whole shore.
pub proof fn the_rest_makes_up_the_lap(comparison: Comparison, part: Stretch) {
  require part.lap == comparison.lap
  claim comparison.volume(part) + comparison.volume(part.rest())
    == comparison.volume(Stretch.whole(part.lap))
}

// However a stretch is cut, its pieces make up its volume.
pub proof fn cutting_loses_nothing(comparison: Comparison, whole: Stretch, positions: [Int]) {
  claim whole.cut_at(positions).sum(piece => comparison.volume(piece)) == comparison.volume(whole)

  stretch.pieces_add_up(
    whole.cut_at(positions),
    whole,
    position => comparison.volume_up_to(position),
  )
}

// Whether the sector is outside the stretch, or lost no more than 3 cm over its ground.
pub spec fn Sector.is_within_error_on(self, stretch: Stretch) -> Bool {
  @overlap(stretch) == 0 or -@volume * 100 <= @ground * 3
}

// If no sector of a stretch lost more than 3 cm over its ground, the stretch hasn't lost more than
// its margin, wherever the cursors are.
pub proof fn rounding_makes_no_loss(comparison: Comparison, stretch: Stretch) {
  require stretch.lap == comparison.lap
  require every it in comparison.sectors { it.is_within_error_on(stretch) }
  claim comparison.volume(stretch) >= -comparison.margin(stretch)

  parts_stay_within_error(comparison.sectors, stretch)
  cuts = comparison.sectors.count(it => it.is_cut_by(stretch))
  prove -100 * comparison.volume(stretch) <= 3 * comparison.ground(stretch) + 103 * cuts
  prove 100 * comparison.margin(stretch) + 99 >= 3 * comparison.ground(stretch) + 103 * cuts
}

// The same ground gives exactly the same comparison, whichever tied marker it was read from.
// `plain` has it as it was read from each line's first marker.
pub proof fn any_tied_marker_will_do(
  islet: Islet,
  before: Survey,
  after: Survey,
  plain: Islet,
  plain_before: Survey,
  plain_after: Survey,
) {
  require plain.lines == islet.lines and plain.resets.size == 0
  require are_the_same_ground(islet, before, plain_before)
    and are_the_same_ground(islet, after, plain_after)
  require every line in islet.lines {
    are_tied(islet.resets_of(line.name), before.date, after.date)
  }

  claim if compare(islet, before, after) returns moved
      and compare(plain, plain_before, plain_after) returns unmoved {
    moved == unmoved
  }

  if compare(islet, before, after) returns moved
      and compare(plain, plain_before, plain_after) returns unmoved {
    prove every line in islet.lines {
      corrected(islet, before, line.name) == corrected(plain, plain_before, line.name)
        and corrected(islet, after, line.name) == corrected(plain, plain_after, line.name)
    }

    prove every i in 0..islet.lines.size { moved.sections[i] == unmoved.sections[i] }
    prove every i in 0..islet.lines.size { moved.sectors[i] == unmoved.sectors[i] }
  }
}

spec fn are_the_same_ground(islet: Islet, typed: Survey, plain: Survey) -> Bool {
  plain.date == typed.date and every line in islet.lines {
    resets = islet.resets_of(line.name)
    plain.profile(line.name).is_corrected_from(
      typed.profile(line.name),
      reset.inland_on(resets, typed.date),
      reset.higher_on(resets, typed.date),
    )
  }
}

// No line is ever compared across an untied reset, and the sectors beside it have no volume.
pub proof fn nothing_crosses_an_untied_reset(
  islet: Islet,
  before: Survey,
  after: Survey,
  line: Size,
) {
  require line < islet.lines.size
  require any it in islet.resets_of(islet.lines[line].name) {
    it.tie is none and (before.date < it.date <= after.date or after.date < it.date <= before.date)
  }

  claim if compare(islet, before, after) returns it {
    previous = if line == 0 { islet.lines.size - 1 } else { line - 1 }
    it.sections[line] is none and it.sectors[line].ground == 0 and it.sectors[previous].ground == 0
  }
}

// Where two islets' resets agree between two surveys, every sector has the same volume and ground.
pub proof fn other_resets_change_no_sector(
  islet: Islet,
  edited: Islet,
  before: Survey,
  after: Survey,
) {
  require edited.lines == islet.lines
  require every line in islet.lines {
    reset.agree_between(
      edited.resets_of(line.name),
      islet.resets_of(line.name),
      before.date,
      after.date,
    )
  }

  claim if compare(islet, before, after) returns was
      and compare(edited, before, after) returns now {
    now.sectors == was.sectors
  }

  if compare(islet, before, after) returns was and compare(edited, before, after) returns now {
    prove every i, line in islet.lines { are_alike(now.sections[i], was.sections[i]) } by {
      other_resets_change_no_line(islet, edited, before, after, line.name)
    }

    prove every i in 0..islet.lines.size { now.sectors[i] == was.sectors[i] }
  }
}
