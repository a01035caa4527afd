// The two surveys that are being compared.
import time { Date }
import ./islet { Survey }

// The surveys are chosen by date, since others may be added or removed meanwhile. A date that's
// none, or that has no survey any more, stands for the first survey or the latest.
pub data Period { from: Date? = none, to: Date? = none }

// Where the two surveys are in the list. They're the same one only if there's no other.
pub fn Period.indexes(self, surveys: [Survey]) -> (Size, Size) {
  require surveys.size > 0
  claim result.1 < surveys.size
  claim result.0 < result.1 or (surveys.size == 1 and result.0 == 0)

  // Two dates that are in the record, and in order, are the ones that are compared.
  claim every to, later in surveys {
    every from in 0..to {
      if surveys[from].date == @from and later.date == @to and surveys.all_distinct(it => it.date) {
        result == (from, to)
      }
    }
  }

  if surveys.size == 1 { return (0, 0) }
  to = max(surveys.find_where(survey => survey.date == @to) else (surveys.size - 1), 1)
  from = surveys.find_where(survey => survey.date == @from) else 0
  (min(from, to - 1), to)
}

// A date that passes the other one sends that to its end of the record.
pub fn Period.starting(self, from: Date) -> Period {
  Period { from, to: if @to is some(to) and to > from { to } else { none } }
}

pub fn Period.ending(self, to: Date) -> Period {
  Period { from: if @from is some(from) and from < to { from } else { none }, to }
}
