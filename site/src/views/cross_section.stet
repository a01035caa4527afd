// One line, opened as a cross section.
import icons { Icon }
import widgets/dialog
import ../drawing/section { Plot }
import ../records
import ../rules/islet { Survey }
import ../rules/movement { Movement }
import ../rules/profile { Profile }
import ../rules/reset { Resets }
import ../rules/units { in_meters }
import ../study
import ../tide
import ../words
import ./edges { EdgeKey, EdgeMarks, MoveFinding }
import ./profile_plot { Grid, Trace }
import ./readings_form
import ./resets_form { ResetList }
import ./tide_field { TideField }

// The line is known by its name, since others may be added or removed meanwhile.
var open_name: Text? = none

live open_line = records.islet.lines.find_where(line => line.name == @open_name)

task close_when_nothing_is_left {
  run while @open_name is not none and (@open_line is none or records.islet.surveys.is_empty())

  @open_name = none
}

pub fn open(line: Int) {
  @open_name = records.islet.lines[line.floor_mod(records.islet.lines.size)].name
}

pub view CrossSection() {
  line = @open_line else return
  name = records.islet.lines[line].name

  <dialog.Dialog
    class="section"
    aria-label="Cross section"
    on.close={@open_name = none}
    on.keydown.left={if not event.in_text_field { open(line - 1) }}
    on.keydown.right={if not event.in_text_field { open(line + 1) }}
  >
    <header>
      <h2>"Line {name}"</h2>
      <button class="ghost icon" aria-label="Previous line" on.click={open(line - 1)}>
        <Icon name={icons.chevron_left}/>
      </button>
      <button class="ghost icon" aria-label="Next line" autofocus on.click={open(line + 1)}>
        <Icon name={icons.chevron_right}/>
      </button>
      <button class="ghost icon end" aria-label="Close" on.click={@open_name = none}>
        <Icon name={icons.x}/>
      </button>
    </header>
    <Section name={name} resets={records.islet.resets_of(name)} movement={study.movements[line]}/>
    <footer>
      <button class="small" on.click={resets_form.open_new(name)}>"Add a reset"</button>
      for date in Set.of([study.from.date, study.to.date]) key date {
        <button class="small" on.click={readings_form.open(date, name)}>
          "Edit {words.date(date)}"
        </button>
      }
    </footer>
  </dialog.Dialog>
}

fn drawn(survey: Survey, name: Str, resets: Resets) -> Profile {
  reset.measured_from(resets, study.to.date, survey.date, survey.profile(name))
}

view Section(name: Str, resets: Resets, movement: Movement) {
  live profiles = records.islet.surveys.map(survey => drawn(survey, name, resets))
  live before = drawn(study.from, name, resets)
  live after = drawn(study.to, name, resets)
  live is_tied = reset.are_tied(resets, study.from.date, study.to.date)
  live plot = Plot(@profiles, level: tide.mark)
  live shared = profile.shared_ground(@before, @after)
  live changes = @plot.changes(@shared)

  <p class="finding">
    if @is_tied {
      {describe(@before, @after)}
    } else {
      "An untied reset lies between these two surveys, so this line isn’t compared."
    }
  </p>
  <MoveFinding move={movement.move}/>
  <svg
    viewBox="0 0 {section.width} {section.height}"
    role="img"
    aria-label="Heights along line {name}"
  >
    <path class="left-out" d={@plot.left_out(@shared)}/>
    <Grid plot={@plot}/>
    <path class="ground" d={@plot.ground(@after)}/>
    <path class="gain" d={@changes.above}/>
    <path class="loss" d={@changes.below}/>
    for i, other in @profiles key i { <path class="other" d={@plot.surface(other)}/> }
    <g class="before"><Trace plot={@plot} profile={@before} is_dashed={true}/></g>
    <g class="after"><Trace plot={@plot} profile={@after}/></g>
    <EdgeMarks plot={@plot} movement={movement}/>
  </svg>
  <ul class="legend">
    if @is_tied { <li class="before">{words.date(study.from.date)}</li> }
    <li class="after">{words.date(study.to.date)}</li>
    <li class="other">"Other surveys"</li>
    <li class="loss">"Lost"</li>
    <li class="gain">"Gained"</li>
    <li class="left-out">"Not measured by both"</li>
  </ul>
  <EdgeKey movement={movement}/>
  <TideField/>
  if not resets.is_empty() { <MarkerHistory name={name} resets={resets}/> }
}

view MarkerHistory(name: Str, resets: Resets) {
  live left_out = records.islet.surveys
    .filter(it => it.profiles.has(name) and not reset.are_tied(resets, it.date, study.to.date))
    .map(it => words.date(it.date))

  <p class="marker-note">
    if reset.latest_on(resets, study.to.date) is some(it) {
      "Distances are from the marker that was set on {words.date(it.date)}."
    } else {
      "Distances are from this line’s first marker."
    }
    if not @left_out.is_empty() {
      " Surveys that aren’t tied to it are left out: {@left_out.join(", ")}."
    }
  </p>
  <ResetList name={name}/>
}

fn describe(before: Profile, after: Profile) -> Text {
  if records.islet.surveys.size < 2 {
    return "There’s no other survey to compare this one with yet."
  }

  change = profile.section_change(before, after)
    else return "These two surveys share no measured ground on this line, so it isn’t compared."
  area = (F64(change.area.abs()) / F64(profile.area_units_per_square_meter)).to_fixed(1)
  spans = change.spans.map(it => {
    "{in_meters(it.from, :centimeters, :hyphen)} to {in_meters(it.to, :centimeters, :hyphen)} m"
  })

  "The section {if change.area < 0 { "lost" } else { "gained" }} {area} m² over the ground that both surveys measured: {spans.join(" and ")} from the marker."
}
