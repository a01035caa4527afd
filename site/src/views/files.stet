// Opening and downloading CSV files.
import browser
import widgets/dialog
import widgets/toasts
import ../records
import ../rules/field_book { mistake }
import ../rules/islet { Islet, Lines, Name }
import ../rules/sheet { Sheet, Source }
import ../words
import ./future_dates
import ./replacing

// Each row repeats its line's name, so a file can be far larger than the record that it holds. This
// leaves room for the longest rows of as many readings as a file may have. An islet can grow past
// that many, and its download then has to be split before it opens.
const largest_file = sheet.most_readings * 300

pub fn download() {
  Files.download(File([sheet.write(records.islet)], "{records.islet.name}.csv"))
}

pub action open(file: File) {
  queue if running

  name = Files.name(file)
  source = await load(file) catch e { return show_refusal(name, e.message) }
  note = columns_note(source.ignored_columns())
  is_opened = await replace_or_add_to_islet(name, source.read()) catch e {
    return show_refusal(name, if note is some(it) { "{e.message} {it}" } else { e.message })
  }

  if is_opened and note is some(it) {
    toasts.show("{name} was opened. {it}", kind: :warning, duration: 0s)
  }
}

fn load(file: File) -> Source {
  if Files.size(file) > largest_file { fail sheet.too_large() }
  Source(await Files.read_text(file) else fail mistake("It isn’t UTF-8 text."))
}

fn show_refusal(file_name: Str, reason: Str) {
  toasts.show("{file_name} wasn’t opened. {reason}", kind: :error, duration: 0s)
}

fn columns_note(ignored: [Text]) -> Text? {
  if ignored.is_empty() { return none }
  count = if ignored.size == 1 { "One column was" } else { "{ignored.size} columns were" }
  "{count} ignored: {words.list(ignored)}. The page reads {words.list(sheet.columns)}."
}

// A file that sets out markers is an islet of its own. Any other adds its readings and resets to
// this one. This returns false if the person declines.
fn replace_or_add_to_islet(file_name: Str, opened: Sheet) -> Bool {
  if not await future_dates.may_use(opened.dates()) { return false }

  if opened.lines is some(lines) {
    await replacing.replace_islet(new_islet(file_name, lines, opened))
  } else {
    await add_to_islet(opened)
  }
}

fn new_islet(file_name: Str, lines: Lines, opened: Sheet) -> Islet {
  stem = file_name.cut_last('.').0.trim().first_bytes(60)
  var next = Islet { name: Name.of(stem) else "Unnamed islet", lines }
  opened.add_to(edit next)
  next
}

fn add_to_islet(opened: Sheet) -> Bool {
  if not await may_overwrite(opened) { return false }

  new_resets = opened.resets.count(it => records.islet.reset_on(it.line, it.reset.date) != it.reset)
  var added = List<Text>()
  if not opened.surveys.is_empty() {
    added.push("readings to {opened.surveys.size.with_noun("survey", "surveys")}")
  }

  if new_resets > 0 { added.push(new_resets.with_noun("reset", "resets")) }

  records.add_sheet(opened)
  if added.is_empty() {
    toasts.show("This file’s resets are already recorded.")
  } else if not records.has_save_failed {
    toasts.show("Added {added.join(", and ")}.", kind: :success)
  }

  true
}

// Returns false if the person would rather keep what the file would replace.
fn may_overwrite(opened: Sheet) -> Bool {
  (profiles, resets) =
    (opened.profiles_replaced_in(records.islet), opened.resets_replaced_in(records.islet))
  var amounts = List<Text>(), kinds = List<Text>()
  if profiles > 0 {
    amounts.push("the readings of {profiles.with_noun("line", "lines")}")
    kinds.push("readings")
  }

  if resets > 0 {
    amounts.push(resets.with_noun("reset", "resets"))
    kinds.push("resets")
  }

  question = "Replace {amounts.join(" and ")}?"
  detail =
    "This file has other {kinds.join(" and ")} for lines and dates that are already recorded."
  kinds.is_empty()
    or await dialog.confirm(question, detail: detail, accept: "Replace", decline: "Keep them")
}
