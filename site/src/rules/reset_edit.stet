// Entering a reset, which may take the place of one that's being changed.
import time { Date }
import ./field_book { mistake }
import ./islet { Islet }
import ./reset { LineReset }

// Fails if the islet can't take this reset. `changed` is the one that it takes the place of, if it
// isn't new.
pub fn check(islet: Islet, entered: LineReset, changed: LineReset?) {
  line = entered.line
  if not islet.lines.any(it => it.name == line) { fail mistake("Choose a line.") }

  staying =
    islet.resets_of(line).filter(it => line != changed?.line or it.date != changed?.reset.date)
  if staying.any(it => it.date == entered.reset.date) {
    fail mistake("{line} already has a reset on that date.")
  }

  if staying.size == reset.most_resets { fail field_book.too_many_resets(line) }
}

pub fn enter(edit islet: Islet, entered: LineReset, changed: LineReset?) {
  claim if fails { identical(islet, old islet) }
  claim identical(islet.surveys, old islet.surveys)
  claim if succeeds { islet.resets_of(entered.line).has(entered.reset) }
  claim if succeeds {
    every name: Text {
      every one: Date {
        every other: Date {
          if (one < entered.reset.date) == (other < entered.reset.date)
              and (changed is not some(it) or (one < it.reset.date) == (other < it.reset.date)) {
            reset.agree_between(islet.resets_of(name), old islet.resets_of(name), one, other)
          }
        }
      }
    }
  }

  check(islet, entered, changed)
  if changed is some(it) { islet.erase_reset(it.line, it.reset.date) }
  if not islet.set_reset(entered.line, entered.reset) { panic("check found room for it") }
}
