// The tide mark, which this browser keeps apart from the islet, its download and its Undo.
import router
import storage
import ./rules/edge { TideMark }

const first_mark: TideMark = 2000

live saved = storage.slot<TideMark>("tide_mark", first_mark)

pub live mark = @saved.value
pub live has_save_failed = @saved.has_failed

task guard_unsaved {
  run while @has_save_failed

  await router.ask_before_leaving("Leave without your tide mark?")
}

pub fn set_mark(next: TideMark) { @saved.set(next) }
