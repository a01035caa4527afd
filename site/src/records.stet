// The islet that's being studied, which is kept in this browser.
import router
import storage
import time { Date }
import extra/undo
import ./rules/islet { Islet, Lines, Name }
import ./rules/profile { Profile }
import ./rules/reset { LineReset }
import ./rules/reset_edit
import ./rules/sample { sample }
import ./rules/sheet { Sheet }

const undo_steps = 30

var history = undo.History<Islet>.new(max_steps: undo_steps)

// Undoing after another tab has saved would erase that tab's work.
live saved = storage.slot("islet", sample, on.outside_change: @history.clear())

pub live islet = @saved.value
pub live has_save_failed = @saved.has_failed
pub live is_unreadable = @saved.is_unreadable
pub live can_undo = @history.can_undo()
pub live can_redo = @history.can_redo()

// A change that the browser refused is still shown, but only this tab has it.
task guard_unsaved {
  run while @has_save_failed

  await router.ask_before_leaving("Leave without your latest changes?")
}

// Makes a change as one step that can be undone.
fn change<E>(make_change: pure fn(edit Islet) fails E) fails E {
  before = @saved.change(it => {
    was = copy it
    make_change(edit it)
    was
  })

  if before != @saved.value { @history.record(before) }
}

pub fn record(date: Date, line: Str, profile: Profile) {
  change(it => it.record(date, line, profile))
}

pub fn erase(date: Date, line: Str) { change(it => it.erase(date, line)) }
pub fn erase_survey(date: Date) { change(it => it.erase_survey(date)) }

pub fn enter_reset(entered: LineReset, changed: LineReset?) {
  change(it => reset_edit.enter(edit it, entered, changed))
}

pub fn erase_reset(line: Str, date: Date) { change(it => it.erase_reset(line, date)) }

pub fn add_sheet(opened: Sheet) { change(it => opened.add_to(edit it)) }
pub fn replace(next: Islet) { change(it => it = copy next) }

pub fn set_markers(name: Name, lines: Lines) {
  change(it => it = Islet { ..it.with_lines(lines), name })
}

pub fn undo_change() {
  var value = copy @saved.value
  if @history.undo(edit value) { restore(value) }
}

pub fn redo_change() {
  var value = copy @saved.value
  if @history.redo(edit value) { restore(value) }
}

// A step only applies to the islet that's shown. The slot's `set` would save it over another tab's
// work, which this tab doesn't hear of while it's frozen or holds a change that was refused.
fn restore(version: Islet) {
  shown = copy @saved.value
  @saved.change(it => if it == shown { it = copy version })
}
