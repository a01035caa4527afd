// Opening and downloading CSV files.
import browser
import widgets/dialog
import widgets/toasts
import ../records
import ../rules/field_book { mistake }
import ../rules/islet { Islet, Name }
import ../rules/sheet { Sheet }
import ../words
import ./future_dates
import ./replacing

// Each row repeats its line's name, so a file can be far larger than the record that it holds. This
// leaves room for the longest rows, so that any download opens again.
const largest_file = sheet.most_readings * 300

pub fn download() {
  Files.download(File([sheet.write(records.islet)], "{records.islet.name}.csv"))
}

pub action open(file: File) {
  queue if running

  await take_in(file) catch e {
    toasts.show("{Files.name(file)} wasn’t opened. {e.message}", kind: :error, duration: 0s)
  }
}

fn take_in(file: File) {
  if Files.size(file) > largest_file { fail sheet.too_large() }
  text = await Files.read_text(file) else fail mistake("It isn’t UTF-8 text.")
  ignored = sheet.ignored_columns(text)
  is_opened = await use_sheet(file, sheet.read(text)) catch e {
    fail if ignored.is_empty() { e } else { mistake("{e.message} {columns_note(ignored)}") }
  }

  if is_opened and not ignored.is_empty() {
    toasts.show(
      "{Files.name(file)} was opened. {columns_note(ignored)}",
      kind: :warning,
      duration: 0s,
    )
  }
}

fn columns_note(ignored: [Text]) -> Text {
  count = if ignored.size == 1 { "One column was" } else { "{ignored.size} columns were" }
  "{count} ignored: {words.list(ignored)}. The page reads {words.list(sheet.columns)}."
}

// A file that sets out markers is an islet of its own. Any other adds its readings and resets to
// this one. This returns false if the person declines.
fn use_sheet(file: File, opened: Sheet) -> Bool {
  if not await future_dates.may_use(opened.dates()) { return false }
  lines = opened.lines else return await add_sheet(opened)

  stem = Files.name(file).cut_last('.').0.trim().first_bytes(60)
  var next = Islet { name: Name.of(stem) else "Unnamed islet", lines }
  opened.add_to(edit next)
  await replacing.replace_islet(next)
}

// Returns false if the person would rather keep what the file would replace.
fn may_replace(opened: Sheet) -> Bool {
  (profiles, resets) =
    (opened.profiles_replaced_in(records.islet), opened.resets_replaced_in(records.islet))
  var amounts = List<Text>(), kinds = List<Text>()
  if profiles > 0 {
    amounts.push("the readings of {profiles.with_noun("line", "lines")}")
    kinds.push("readings")
  }

  if resets > 0 {
    amounts.push(resets.with_noun("reset", "resets"))
    kinds.push("resets")
  }

  question = "Replace {amounts.join(" and ")}?"
  detail =
    "This file has other {kinds.join(" and ")} for lines and dates that are already recorded."
  kinds.is_empty()
    or await dialog.confirm(question, detail: detail, accept: "Replace", decline: "Keep them")
}

fn add_sheet(opened: Sheet) -> Bool {
  if not await may_replace(opened) { return false }

  new_resets = opened.resets.count(it => records.islet.reset_on(it.line, it.reset.date) != it.reset)
  var added = List<Text>()
  if not opened.surveys.is_empty() {
    added.push("readings to {opened.surveys.size.with_noun("survey", "surveys")}")
  }

  if new_resets > 0 { added.push(new_resets.with_noun("reset", "resets")) }

  records.add_sheet(opened)
  if added.is_empty() {
    toasts.show("This file’s resets are already recorded.")
  } else if not records.has_save_failed {
    toasts.show("Added {added.join(", and ")}.", kind: :success)
  }

  true
}
