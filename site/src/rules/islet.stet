// An islet's record: the lines that run out from its markers, and each survey of them.
import json { Json }
import time { Date }
import ./profile { Profile, TypedProfile }
import ./reset { Reset, Resets }
import ./stretch { Stretch }

pub const fewest_lines = 3
pub const most_lines = 100

pub type Name = Text where 1 <= it.char_count() <= 60
pub type Spacing = Int where 1 <= it <= 5000
pub type Bearing = Int where 0 <= it < 360

// `to_next` is the meters of shore to the next marker clockwise. `bearing` is the compass direction
// in which the line runs out, and is only used to sketch the islet.
pub data Line { name: Name, to_next: Spacing, bearing: Bearing? = none }
pub Line is Json

pub type Lines = List<Line>
  where fewest_lines <= it.size <= most_lines and every later in 0..it.size {
    every earlier in 0..later { it[earlier].name != it[later].name }
  }

// Where a line's marker is, in meters from the first.
pub fn Lines.position(self, line: Size) -> Size {
  require line <= @size

  self[..line].sum(it => Int(it.to_next))
}

pub fn Lines.positions(self) -> List<Int> { List.filled_by(@size, line => Int(@position(line))) }

pub fn Lines.lap(self) -> Size { @position(@size) }

pub fn Lines.next_line(self, line: Size) -> Size {
  if line + 1 < @size { line + 1 } else { 0 }
}

// The line at this position, or else the last one before it.
pub fn Lines.line_before(self, position: Int) -> Size {
  @positions().find_last_where(it => it <= position.floor_mod(@lap()))
    else panic("the first is at 0")
}

// `profiles` is by the line's name, and leaves out the lines that were missed that day.
pub data Survey { key date: Date, profiles: Map<Text, TypedProfile> }
pub Survey is Json

// A line that was missed has no readings.
pub fn Survey.profile(self, line: Str) -> TypedProfile {
  claim if @profiles.get(line) is some(it) { result == it } else { result.readings.is_empty() }

  @profiles.get(line) else Profile { readings: [] }
}

// `resets` is by the line's name too, and leaves out the lines that have none.
pub data Islet {
  name: Name,
  lines: Lines,
  surveys: List<Survey> = [],
  resets: Map<Text, Resets> = Map(),
  is_made_up: Bool = false,
}
  where every later in 0..surveys.size {
    every earlier in 0..later {
      surveys[earlier].date.day_number() < surveys[later].date.day_number()
    }
  }

pub Islet is Json

pub fn Islet.position(self, line: Size) -> Size {
  require line <= @lines.size

  @lines.position(line)
}

pub fn Islet.positions(self) -> List<Int> { @lines.positions() }
pub fn Islet.lap(self) -> Size { @lines.lap() }
pub fn Islet.next_line(self, line: Size) -> Size { @lines.next_line(line) }
pub fn Islet.line_before(self, position: Int) -> Size { @lines.line_before(position) }

// The shore from a line to the next. The last sector closes the ring.
pub fn Islet.sector(self, line: Size) -> Stretch {
  Stretch { start: @position(line), length: @lines[line].to_next, lap: @lap() }
}

pub fn Islet.nearest_line(self, position: Int) -> Size {
  line = @line_before(position)
  past = position.floor_mod(@lap()) - @position(line)
  if past * 2 <= @lines[line].to_next { line } else { @next_line(line) }
}

pub fn Islet.survey_on(self, date: Date) -> read Survey? {
  @surveys.first_where(survey => survey.date == date)
}

// Adds a survey's lines to that day's, in place of any readings that those lines had.
// allow(slow-guard): it compares a few dozen dates, once for each survey that someone adds.
pub fn Islet.add_survey(edit self, added: Survey) {
  var surveys = @surveys
  at = surveys.partition_point(survey => survey.date < added.date)
  if surveys.get(at)?.date != added.date {
    surveys.insert(at, Survey { date: added.date, profiles: Map() })
  }

  for line, profile in added.profiles { surveys[at].profiles[line] = profile }
  @surveys = surveys
}

pub fn Islet.record(edit self, date: Date, line: Str, take profile: TypedProfile) {
  var profiles = Map<Text, TypedProfile>()
  profiles[line] = profile
  @add_survey(Survey { date, profiles })
}

// Removes a line's readings from a survey, and the survey too if they were its last.
pub fn Islet.erase(edit self, date: Date, line: Str) {
  @keep_profiles((day, name) => day != date or name != line)
}

pub fn Islet.erase_survey(edit self, date: Date) { @keep_profiles((day, _) => day != date) }

pub fn Islet.resets_of(self, line: Str) -> Resets { @resets.get(line) else [] }

pub fn Islet.reset_on(self, line: Str, date: Date) -> Reset? {
  @resets_of(line).first_where(it => it.date == date)
}

// The dates of the line's surveys that a reset on this date applies to.
pub fn Islet.surveys_since(self, date: Date, line: Str) -> List<Date> {
  @surveys.filter_map(it => if date <= it.date and it.profiles.has(line) { it.date } else { none })
}

// Whether only the resets differ, and makes no difference between dates on one side of this one.
pub spec fn Islet.differs_only_across(self, was: Islet, date: Date) -> Bool {
  @lines == was.lines and identical(@surveys, was.surveys) and every line: Text {
    every one: Date {
      every other: Date {
        if (one < date) == (other < date) {
          reset.agree_between(@resets_of(line), was.resets_of(line), one, other)
        }
      }
    }
  }
}

fn Islet.resets_without(self, line: Str, date: Date) -> List<Reset> {
  claim result == @resets_of(line).filter(it => it.date != date)
  claim every one: Date {
    every other: Date {
      if (one < date) == (other < date) {
        reset.agree_between(result, @resets_of(line), one, other)
      }
    }
  }

  resets = @resets_of(line)
  proof reset.dropping_one_agrees(resets, date)
  resets.filter(it => it.date != date)
}

// Adds a reset, in place of any that the line had on that date. It returns false, and changes
// nothing, if the line has no room for another.
pub fn Islet.set_reset(edit self, line: Str, added: Reset) -> Bool {
  claim result == (old @resets_of(line).count(it => it.date != added.date) < 20)
  claim if result { @resets_of(line).has(added) } else { identical(self, old self) }
  claim @differs_only_across(old self, added.date)

  var resets = @resets_without(line, added.date)
  if resets.size == reset.most_resets { return false }
  resets.insert(resets.partition_point(it => it.date < added.date), added)
  @resets[line] = resets
  true
}

pub fn Islet.erase_reset(edit self, line: Str, date: Date) {
  claim every it in @resets_of(line) { it.date != date }
  claim @differs_only_across(old self, date)

  @resets[line] = @resets_without(line, date)
  @resets.retain((_, resets) => not resets.is_empty())
}

// For each of these lines, the name whose readings it would have. That's its own, unless it only
// mends a name: the rows are as many, that row's old name is gone, and its new one wasn't in use.
pub fn Islet.names_kept_by(self, lines: Lines) -> List<Text> {
  claim result.size == lines.size

  List.filled_by(lines.size, row => {
    is_renamed = lines.size == @lines.size
      and not lines.any(it => it.name == @lines[row].name)
      and not @lines.any(it => it.name == lines[row].name)
    Text(if is_renamed { @lines[row].name } else { lines[row].name })
  })
}

// Gives what each of these names had to the line in the same row, and drops the rest.
fn on_lines<T: Copy + Equal>(by_name: Map<Text, T>, names: [Text], lines: Lines) -> Map<Text, T> {
  require names.size == lines.size
  claim every name, kept in by_name {
    if names.find(name) is some(row) { result.get(lines[row].name) == kept }
  }

  var by_line = Map<Text, T>()
  for name, kept in by_name {
    if names.find(name) is some(row) { by_line[lines[row].name] = kept }
  }

  by_line
}

// The islet with other markers. Readings and resets go if no line keeps them.
pub fn Islet.with_lines(self, lines: Lines) -> Islet {
  claim result.lines == lines
  claim every survey in @surveys {
    every name, profile in survey.profiles {
      if @names_kept_by(lines).find(name) is some(row) {
        any it in result.surveys {
          it.date == survey.date and it.profiles.get(lines[row].name) == profile
        }
      }
    }
  }

  claim every name, resets in @resets {
    if @names_kept_by(lines).find(name) is some(row) {
      result.resets.get(lines[row].name) == resets
    }
  }

  names = @names_kept_by(lines)
  surveys =
    @surveys.map(it => Survey { date: it.date, profiles: on_lines(it.profiles, names, lines) })
  Islet {
    ..self,
    lines,
    surveys: surveys.filter(survey => survey.profiles.size > 0),
    resets: on_lines(@resets, names, lines),
  }
}

fn Islet.keep_profiles(edit self, is_kept: fn(Date, Str) -> Bool) {
  var surveys = @surveys
  for edit survey in surveys {
    date = survey.date
    survey.profiles.retain((name, _) => is_kept(date, name))
  }

  @surveys = surveys.filter(survey => survey.profiles.size > 0)
}
