import icons { Icon }
import uploads
import widgets/menus
import ../records
import ../rules/sample { sample }
import ./files
import ./guide { Guide }
import ./markers_form
import ./readings_form
import ./replacing
import ./resets_form

pub view Masthead() {
  live lines = records.islet.lines.size.with_noun("line", "lines")
  live surveys = records.islet.surveys.size.with_noun("survey", "surveys")

  <header>
    <div class="title">
      <hgroup>
        <h1>"An Islet’s Shore Unrolled"</h1>
        <p class="question">"Has the sand shifted, or has it gone?"</p>
      </hgroup>
      <p>
        <span class="about">
          "{records.islet.name}: {records.islet.lap().with_commas()} m round, {@lines}, {@surveys}"
        </span>
        if records.islet.is_made_up { <span class="badge warning">"Made-up data"</span> }
      </p>
    </div>
    <div class="buttons">
      <Guide/>
      <button
        class="ghost icon"
        aria-label="Undo"
        data-tip="Undo"
        disabled={not records.can_undo}
        on.click={records.undo_change()}
      >
        <Icon name={icons.undo_2}/>
      </button>
      <button
        class="ghost icon"
        aria-label="Redo"
        data-tip="Redo"
        disabled={not records.can_redo}
        on.click={records.redo_change()}
      >
        <Icon name={icons.redo_2}/>
      </button>
      <uploads.FileButton
        accept=".csv,text/csv"
        multiple={false}
        on.files={for file in value { files.open(file) }}
      >
        "Open CSV"
      </uploads.FileButton>
      <IsletMenu/>
      <button class="primary" on.click={readings_form.open_for_today()}>
        <Icon name={icons.plus}/>"Enter readings"
      </button>
    </div>
  </header>
}

action show_sample() {
  skip if running

  _ = await replacing.replace_islet(sample)
}

view IsletMenu() {
  <menus.Menu>
    view label() { "Islet" <Icon name={icons.chevron_down}/> }
    <menus.MenuItem on.click={markers_form.open_current()}>"Edit the markers"</menus.MenuItem>
    <menus.MenuItem on.click={resets_form.open_new(records.islet.lines[0].name)}>
      "Marker resets"
    </menus.MenuItem>
    <menus.MenuItem on.click={files.download()}>"Download as CSV"</menus.MenuItem>
    <menus.MenuItem on.click={markers_form.open_new()}>"Start a new islet"</menus.MenuItem>
    <menus.MenuItem on.click={show_sample()}>"Show the sample islet"</menus.MenuItem>
  </menus.Menu>
}
