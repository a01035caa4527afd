import icons { Icon }
import ../records
import ./readings_form

pub view Masthead() {
  live lines = records.islet.lines.size.with_noun("line", "lines")
  live surveys = records.islet.surveys.size.with_noun("survey", "surveys")

  <header>
    <div class="title">
      <h1>"An Islet’s Shore Unrolled"</h1>
      <p>
        <span class="about">
          "{records.islet.name}: {records.islet.lap().with_commas()} m round, {@lines}, {@surveys}"
        </span>
        if records.islet.is_made_up { <span class="badge warning">"Made-up data"</span> }
      </p>
    </div>
    <div class="buttons">
      <button
        class="ghost icon"
        aria-label="Undo"
        data-tip="Undo"
        disabled={not records.can_undo}
        on.click={records.undo_change()}
      >
        <Icon name={icons.undo_2}/>
      </button>
      <button
        class="ghost icon"
        aria-label="Redo"
        data-tip="Redo"
        disabled={not records.can_redo}
        on.click={records.redo_change()}
      >
        <Icon name={icons.redo_2}/>
      </button>
      <button class="primary" on.click={readings_form.open_for_today()}>
        <Icon name={icons.plus}/>"Enter readings"
      </button>
    </div>
  </header>
}
