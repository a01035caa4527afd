// What the forms for readings, resets and markers have in common.
import router
import widgets/dialog
import ../records

// Whether a form is open, and what was wrong when it was last saved. `subject` is what it's for, as
// in "these readings", and `is_edited` is whether its fields have anything that would be lost.
pub helper editing(subject: Str, is_edited: Bool) {
  pub var is_open = false
  pub var problem = ""

  live has_typing = @is_open and is_edited
  live question = "Discard {subject}?"

  task guard_typing {
    run while @has_typing

    await router.ask_before_leaving(@question)
  }

  pub fn open() { (@is_open, @problem) = (true, "") }
  pub fn close() { @is_open = false }
  pub fn show_problem(message: Str) { @problem = message }
  pub fn clear_problem() { @problem = "" }

  // Undo can't bring back what was only typed, so everything that would drop it asks first.
  pub fn may_discard() -> Bool {
    not @has_typing or await dialog.confirm(@question, accept: "Discard", decline: "Keep typing")
  }

  pub action cancel() {
    skip if running

    if await may_discard() { close() }
  }
}

// Draws a form round its fields. Its own buttons go on either side of Cancel.
pub view Editor(
  state: editing,
  title: Str,
  children: view(),
  before_cancel: view() = view() {},
  after_cancel: view() = view() {},
  ...form,
) {
  <dialog.Dialog class="editor" aria-label={title} on.close={state.cancel()}>
    <form ...>
      <h2>{title}</h2>
      <div class="fields">children()</div>
      if not state.problem.is_empty() { <p class="alert danger" role="alert">{state.problem}</p> }
      <footer>
        before_cancel()
        <button type="button" on.click={state.cancel()}>"Cancel"</button>
        after_cancel()
        <button class="primary">"Save"</button>
      </footer>
    </form>
  </dialog.Dialog>
}

pub view LinePicker(edit line: Text, ...select) {
  <label>
    "Line"
    <select value={edit @line} ...>
      for it in records.islet.lines key it.name { <option value={it.name}>{it.name}</option> }
    </select>
  </label>
}
