// What a change of markers would do to an islet's record, so that the form can say so first.
import ./islet { Islet, Lines }

pub data Renaming { from: Text, to: Text }

// `dropped` and `moved` have only lines with readings, and `resets_dropped` only lines with resets,
// by the names that they have now.
pub data Effects {
  renamed: List<Renaming> = [],
  dropped: List<Text> = [],
  moved: List<Text> = [],
  resets_dropped: List<Text> = [],
}

fn has_readings(islet: Islet, line: Str) -> Bool { islet.surveys.any(it => it.profiles.has(line)) }

pub fn effects_of(islet: Islet, lines: Lines) -> Effects {
  // A line that isn't warned of has a row of its own, at the same distance from the first marker.
  claim every i, line in islet.lines {
    if has_readings(islet, line.name) and not result.dropped.has(line.name) {
      islet.names_kept_by(lines).find(line.name) is some(row)
        and (lines[..row].sum(it => Int(it.to_next)) == islet.position(i)
          or result.moved.has(line.name))
    }
  }

  claim every line in islet.lines {
    if islet.resets.has(line.name) and not result.resets_dropped.has(line.name) {
      islet.names_kept_by(lines).find(line.name) is not none
    }
  }

  kept = islet.names_kept_by(lines)
  var effects = Effects {}
  for i, line in islet.lines {
    row = kept.find(line.name) else {
      if has_readings(islet, line.name) { effects.dropped.push(line.name) }
      if islet.resets.has(line.name) { effects.resets_dropped.push(line.name) }
      continue
    }

    if lines[row].name != line.name {
      effects.renamed.push(Renaming { from: line.name, to: lines[row].name })
    }

    if has_readings(islet, line.name) and lines.position(row) != islet.position(i) {
      effects.moved.push(line.name)
    }
  }

  effects
}

// Editing the markers never drops or moves a reading without saying so first.
pub proof fn no_reading_goes_astray(before: Islet, lines: Lines, line: Size, survey: Size) {
  require line < before.lines.size and survey < before.surveys.size

  spec name = before.lines[line].name
  claim if before.surveys[survey].profiles.get(name) is some(profile)
      and effects_of(before, lines) returns effects
      and before.with_lines(lines) returns after
      and not effects.dropped.has(name) {
    any row, it in after.lines {
      (after.position(row) == before.position(line) or effects.moved.has(name))
        and any kept in after.surveys {
          kept.date == before.surveys[survey].date and kept.profiles.get(it.name) == profile
        }
    }
  }
}

// Nor does it drop a line's resets without saying so first, or part them from its readings.
pub proof fn no_reset_goes_astray(before: Islet, lines: Lines, line: Size) {
  require line < before.lines.size

  spec name = before.lines[line].name
  claim if before.resets.get(name) is some(resets)
      and effects_of(before, lines) returns effects
      and before.with_lines(lines) returns after
      and not effects.resets_dropped.has(name) {
    any it in after.lines {
      after.resets.get(it.name) == resets and every survey in before.surveys {
        if survey.profiles.get(name) is some(profile) {
          any kept in after.surveys {
            kept.date == survey.date and kept.profiles.get(it.name) == profile
          }
        }
      }
    }
  }
}
