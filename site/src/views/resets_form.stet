// The form in which a marker that was lost and set again is recorded, and the list of such resets.
import time { Date }
import widgets/toasts
import ../records
import ../rules/field_book { mistake }
import ../rules/reset { LineReset, Reset }
import ../rules/reset_edit
import ../rules/units { in_meters }
import ../words
import ./editor { Editor, LinePicker, editing }
import ./future_dates

data Entry { date: Date? = none, inland: Text = "", higher: Text = "", is_untied: Bool = false }

var line = ""
var entry = Entry {}

// The reset that's being changed, as it was loaded. It's none for a new one.
var changed: LineReset? = none

live is_edited = match @changed {
  some(was) => @line != was.line or @entry != entry_for(was.reset)
  none => @entry != Entry {}
}

live form = editing("this reset", @is_edited)

fn entry_for(it: Reset) -> Entry {
  tie = it.tie else return Entry { date: it.date, is_untied: true }
  Entry {
    date: it.date,
    inland: in_meters(tie.inland, :centimeters, :hyphen),
    higher: in_meters(tie.higher, :millimeters, :hyphen),
  }
}

pub fn open_new(name: Str) {
  (@line, @entry, @changed) = (name, Entry {}, none)
  @form.open()
}

action open_to_change(name: Text, it: Reset) {
  skip if running

  if not await @form.may_discard() { return }
  open_new(name)
  (@entry, @changed) = (entry_for(it), LineReset { line: name, reset: it })
}

action remove(name: Text, date: Date) {
  skip if running

  if @form.is_open and @changed is some(was) and was.line == name and was.reset.date == date {
    if not await @form.may_discard() { return }
    open_new(name)
  }

  records.erase_reset(name, date)
  @form.clear_problem()
}

fn read_entry() -> Reset {
  date = field_book.read_date(@entry.date, "the reset")
  if @entry.is_untied { return Reset { date, tie: none } }

  if @entry.inland.is_blank() or @entry.higher.is_blank() {
    fail mistake("Give both numbers, even if one is 0, or else mark the reset as untied.")
  }

  Reset { date, tie: field_book.read_tie(@entry.inland, @entry.higher) }
}

// Returns false if the person goes back to check the date.
fn store() -> Bool {
  entered = LineReset { line: @line, reset: read_entry() }

  // A reset that would be refused isn't worth a question. Saving checks it again, since another tab
  // may change the islet meanwhile.
  reset_edit.check(records.islet, entered, @changed)
  if not await future_dates.may_use([entered.reset.date]) { return false }

  records.enter_reset(entered, @changed)
  if not records.has_save_failed {
    toasts.show(
      "Saved {@line}’s reset of {words.date(entered.reset.date)}.",
      kind: :success,
      duration: 2s,
    )
  }

  true
}

action save() {
  skip if running

  is_stored = await store() catch e {
    @form.show_problem(e.message)
    return
  }

  if is_stored { @form.close() }
}

pub view ResetsForm() {
  if not @form.is_open { return }

  title = if @changed is none { "Add a reset" } else { "Change a reset" }

  <Editor state={@form} title={title} on.submit={save()} on.input={@form.clear_problem()}>
    <div class="stack"><Fields/><Effects/></div>
    <div>
      <p class="caption">
        "When a marker is lost and set again, say where the new one is from the one before it. Inland is meters back along the same line, and is negative toward the sea. Higher is 0 if you already put your heights on the datum. Go on typing readings as you take them, and the page corrects them."
      </p>
      <Recorded/>
    </div>
  </Editor>
}

view Fields() {
  <div class="pair">
    <label>"Date" <input type="date" value={edit @entry.date}/></label>
    <LinePicker line={edit @line}/>
    <label>"Inland, m" <input disabled={@entry.is_untied} value={edit @entry.inland}/></label>
    <label>"Higher, m" <input disabled={@entry.is_untied} value={edit @entry.higher}/></label>
  </div>
  <label>
    <input type="checkbox" checked={edit @entry.is_untied}/>
    "Untied: the old marker went before we could measure from it"
  </label>
}

view Effects() {
  if @entry.date is some(date) {
    count = records.islet.surveys_since(date, @line).size
    <p class="applies">
      "This reset applies to {count.with_noun("survey", "surveys")} of line {@line}."
    </p>
  }
  if @changed is some(was) and records.islet.reset_on(was.line, was.reset.date) != was.reset {
    <p class="warning">"Saving replaces the changes that another tab has just made."</p>
  }
}

view Recorded() {
  <div class="recorded">
    if records.islet.resets.size == 0 { <p class="caption">"No marker has been reset yet."</p> }
    for it in records.islet.lines key it.name {
      if records.islet.resets.has(it.name) { <ResetList name={it.name}/> }
    }
  </div>
}

pub view ResetList(name: Str) {
  <h3>"Resets of {name}"</h3>
  <ul class="resets">
    for it in records.islet.resets_of(name) {
      which = "{name}’s reset of {words.date(it.date)}"
      <li>
        <span>{words.reset(it)}</span>
        <button
          type="button"
          class="link"
          aria-label="Change {which}"
          on.click={open_to_change(name, it)}
        >
          "Change"
        </button>
        <button
          type="button"
          class="link danger"
          aria-label="Remove {which}"
          on.click={remove(name, it.date)}
        >
          "Remove"
        </button>
      </li>
    }
  </ul>
}
