// What entering a reset would do to an islet, so that the form can say so, or refuse it, first.
import time { Date }
import ./field_book { mistake }
import ./islet { Islet }
import ./reset { Reset, Resets }

// The islet's resets once this one is entered. `changed` is the line and date of the one that it
// takes the place of, if it isn't new.
pub fn resets_after(
  islet: Islet,
  line: Str,
  entered: Reset,
  changed: (Text, Date)?,
) -> Map<Text, Resets> {
  claim if succeeds { (result.get(line) else []).has(entered) }
  claim if succeeds {
    every name: Text {
      every one: Date {
        every other: Date {
          if (one < entered.date) == (other < entered.date)
              and (changed is not some((_, date)) or (one < date) == (other < date)) {
            reset.agree_between(result.get(name) else [], islet.resets_of(name), one, other)
          }
        }
      }
    }
  }

  if not islet.lines.any(it => it.name == line) { fail mistake("Choose a line.") }

  var trial = Islet { name: islet.name, lines: islet.lines, resets: islet.resets }
  if changed is some((old_line, old_date)) { trial.erase_reset(old_line, old_date) }
  if trial.reset_on(line, entered.date) is not none {
    fail mistake("{line} already has a reset on that date.")
  }

  if not trial.set_reset(line, entered) { fail field_book.too_many_resets(line) }
  trial.resets
}
