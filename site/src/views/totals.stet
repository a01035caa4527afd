// What the stretch between the cursors gained and lost.
import ../records
import ../rules/budget { Fate }
import ../rules/movement { Farthest, Tally }
import ../rules/reset
import ../rules/units { in_meters }
import ../study
import ../tide
import ../words

pub view Totals() {
  live compared = study.comparison.meters_compared(study.stretch)
  live is_whole = study.stretch.length == study.stretch.lap

  <section class="totals" aria-label="Totals">
    <header>
      <h2>{words.stretch_name(records.islet, study.stretch)}</h2>
      <button class="link" disabled={@is_whole} on.click={study.select(study.stretch.rest())}>
        "The rest"
      </button>
      <button class="link" disabled={@is_whole} on.click={study.select(study.whole_shore)}>
        "Whole shore"
      </button>
    </header>
    <p class="span">
      "{study.stretch.length.with_commas()} m of shore, {words.date(study.from.date)} to {words.date(study.to.date)}"
    </p>
    if @compared == 0 {
      <p class="uncompared">
        "These two surveys share no measured ground here, so there’s no total."
      </p>
    } else {
      <div class="figures"><Net/><Fates/></div>
      if @compared < study.stretch.length {
        <p class="uncompared">
          "This leaves out {(study.stretch.length - @compared).with_commas()} m that couldn’t be compared."
        </p>
      }
      if not @is_whole { <Sum/> }
    }
    <Edges/>
    <ShortLines/>
    <ResetLines/>
  </section>
}

view Net() {
  <div>
    <p class="net">"{words.signed(study.comparison.volume(study.stretch))} m³"</p>
    <p class="margin">"give or take {study.comparison.margin(study.stretch).with_commas()}"</p>
  </div>
}

view Fates() {
  live volumes = Fate.all.map(fate => study.budget.total(fate, study.stretch))
  live largest = max(@volumes.max() else 0, 1)

  <dl class="fates">
    for i, fate in Fate.all key i {
      if fate == :untraced and @volumes[i] == 0 { continue }
      <div data-fate={fate}>
        <dt>{words.fate_name(fate)}</dt>
        <dd>{words.signed(fate.sign * @volumes[i])}</dd>
        <dd class="bar" aria-hidden="true" style.width="{@volumes[i] * 100 / @largest}%"></dd>
      </div>
    }
  </dl>
}

// A line with no figure may be the one that went back farthest, so those come first.
view Edges() {
  found = movement.tally(study.movements, study.comparison, study.stretch)

  <p class="edges">
    "At the {in_meters(tide.mark, :millimeters, :minus)} m tide mark, "
    if not found.without_figure.is_empty() {
      <NoFigure lines={found.without_figure}/>
      <OtherEdges found={found}/>
    } else if found.farthest is some(it) {
      <FarthestEdge edge={it}/>
    } else {
      "no edge went inland."
    }
  </p>
}

const most_named = 5

view NoFigure(lines: List<Int>) {
  named = lines[..min(lines.size, most_named)].map(it => Text(records.islet.lines[it].name))
  more = lines.size - named.size

  <strong>
    {words.list(if more > 0 { named + ["{more} more"] } else { named })}
  </strong>
  if lines.size == 1 { " has no figure." } else { " have no figure." }
}

// This speaks only for the lines that have a figure.
view OtherEdges(found: Tally) {
  match (found.with_figure, found.farthest) {
    (0, _) => {}
    (1, none) => " The one line with a figure didn’t go inland."
    (1, some(it)) => {
      " The one line with a figure, "
      <b>{records.islet.lines[it.line].name}</b>
      ", went "
      <b>{words.move(it.tenths)}</b>
      "."
    }
    (count, none) => " Of the {count} lines with a figure, none went inland."
    (count, some(it)) => {
      " Of the {count} lines with a figure, "
      <FarthestEdge edge={it}/>
    }
  }
}

view FarthestEdge(edge: Farthest) {
  "the edge at "
  <b>{records.islet.lines[edge.line].name}</b>
  " went farthest back: "
  <b>{words.move(edge.tenths)}</b>
  "."
}

view ShortLines() {
  names = study.comparison.short_lines(study.stretch).map(it => Text(records.islet.lines[it].name))

  if names.is_empty() { return }

  <p class="short">
    if names.size == 1 { "One line is short" } else { "{names.size} lines are short" }
    ", with little ground that both surveys measured: "
    <b>{names.join(", ")}</b>
  </p>
}

view ResetLines() {
  names = study.comparison.reset_lines(records.islet, study.stretch).map(line => {
    name = records.islet.lines[line].name
    is_tied = reset.are_tied(records.islet.resets_of(name), study.from.date, study.to.date)
    if is_tied { "{name}" } else { "{name} (untied)" }
  })

  if names.is_empty() { return }

  <p class="reset">
    if names.size == 1 { "One line was" } else { "{names.size} lines were" }
    " reset between these dates: "
    <b>{names.join(", ")}</b>
  </p>
}

view Sum() {
  live here = words.signed(study.comparison.volume(study.stretch))
  live rest = words.signed(study.comparison.volume(study.stretch.rest()))
  live whole = words.signed(study.comparison.volume(study.whole_shore))
  live left_out = study.whole_shore.length - study.comparison.meters_compared(study.whole_shore)

  <p class="sum">
    if study.comparison.meters_compared(study.stretch.rest()) == 0 {
      "The rest of the shore couldn’t be compared, so there’s no total round the islet."
    } else {
      "{@here} here and {@rest} on the rest make {@whole} m³ round the islet"
      if @left_out > 0 {
        ", leaving out {@left_out.with_commas()} m that couldn’t be compared"
      }
      "."
    }
  </p>
}
