import locale
import time { Date }
import widgets/dialog
import ../words

// A date after today is probably a slip, but the clock may be what's wrong, so this only asks. It
// returns false if the person would rather not use these dates.
pub fn may_use(dates: [Date]) -> Bool {
  latest = dates.max() else return true
  now = Clock.now()
  today = locale.local_date(now) else time.date(now)
  latest <= today
    or await dialog.confirm(
      "Is {words.date(latest)} the right date?",
      detail: "It’s after today, which is {words.date(today)} by this device’s clock.",
      accept: "Yes, use it",
      decline: "No, go back",
    )
}
