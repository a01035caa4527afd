// Opening and downloading CSV files.
import browser
import widgets/dialog
import widgets/toasts
import ../records
import ../rules/field_book { mistake }
import ../rules/islet { Islet, Name }
import ../rules/sheet { Sheet }
import ./future_dates
import ./replacing

// Each row repeats its line's name, so a file can be far larger than the record that it holds. This
// leaves room for the longest rows, so that any download opens again.
const largest_file = sheet.most_readings * 300

pub fn download() {
  Files.download(File([sheet.write(records.islet)], "{records.islet.name}.csv"))
}

pub action open(file: File) {
  queue if running

  await take_in(file) catch e {
    toasts.show("{Files.name(file)} wasn’t opened. {e.message}", kind: :error, duration: 0s)
  }
}

// A file that sets out markers is an islet of its own. Any other adds its readings to this one.
fn take_in(file: File) {
  if Files.size(file) > largest_file { fail sheet.too_large() }
  text = await Files.read_text(file) else fail mistake("It isn’t UTF-8 text.")
  opened = sheet.read(text)
  if not await future_dates.may_use(opened.surveys.map(it => it.date)) { return }
  lines = opened.lines else return await add_readings(opened)

  stem = Files.name(file).cut_last('.').0.trim().first_bytes(60)
  var next = Islet { name: Name.of(stem) else "Unnamed islet", lines }
  opened.add_to(edit next)
  _ = await replacing.replace_islet(next)
}

fn add_readings(opened: Sheet) {
  replaced = opened.profiles_replaced_in(records.islet)
  if replaced > 0 {
    question = "Replace the readings of {replaced.with_noun("line", "lines")}?"
    detail = "This file has other readings for lines and dates that are already recorded."
    if not await dialog.confirm(question, detail: detail, accept: "Replace", decline: "Keep them") {
      return
    }
  }

  records.add_sheet(opened)
  if not records.has_save_failed {
    toasts.show(
      "Added readings to {opened.surveys.size.with_noun("survey", "surveys")}.",
      kind: :success,
    )
  }
}
