part of reset

// Dropping a date's reset makes no difference between two dates on one side of it.
pub proof fn dropping_one_agrees(resets: [Reset], date: Date) {
  claim every one: Date {
    every other: Date {
      if (one < date) == (other < date) {
        agree_between(resets.filter(it => it.date != date), resets, one, other)
      }
    }
  }

  if resets.size > 0 { dropping_one_agrees(resets[..resets.size - 1], date) }
}
