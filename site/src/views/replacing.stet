import widgets/dialog
import ../records
import ../rules/islet { Islet }
import ../rules/sample { sample }
import ../study
import ../viewport

// The browser keeps one islet, so this asks first if there's any work to lose. It returns false if
// the person would rather keep what they have.
pub fn replace_islet(next: Islet) -> Bool {
  if records.islet != sample and records.islet != next {
    is_sure = await dialog.confirm(
      "Replace {records.islet.name}?",
      detail: "This browser keeps one islet at a time. To keep this one’s surveys, download them first.",
      accept: "Replace",
      decline: "Keep it",
      is_destructive: true,
    )
    if not is_sure { return false }
  }

  records.replace(next)
  study.start_over()
  viewport.frame(study.stretch)
  true
}
