// One line, opened as a cross section.
import icons { Icon }
import widgets/dialog
import ../drawing/section { Plot }
import ../records
import ../rules/profile { Profile }
import ../study
import ../words
import ./profile_plot { Grid, Trace }
import ./readings_form

// The line is known by its name, since others may be added or removed meanwhile.
var open_name: Text? = none

live open_line = records.islet.lines.find_where(line => line.name == @open_name)

task close_when_nothing_is_left {
  run while @open_name is not none and (@open_line is none or records.islet.surveys.is_empty())

  @open_name = none
}

pub fn open(line: Int) {
  @open_name = records.islet.lines[line.floor_mod(records.islet.lines.size)].name
}

pub view CrossSection() {
  line = @open_line else return
  name = records.islet.lines[line].name

  <dialog.Dialog
    class="section"
    aria-label="Cross section"
    on.close={@open_name = none}
    on.keydown.left={open(line - 1)}
    on.keydown.right={open(line + 1)}
  >
    <header>
      <h2>"Line {name}"</h2>
      <button class="ghost icon" aria-label="Previous line" on.click={open(line - 1)}>
        <Icon name={icons.chevron_left}/>
      </button>
      <button class="ghost icon" aria-label="Next line" autofocus on.click={open(line + 1)}>
        <Icon name={icons.chevron_right}/>
      </button>
      <button class="ghost icon end" aria-label="Close" on.click={@open_name = none}>
        <Icon name={icons.x}/>
      </button>
    </header>
    <Section name={name} before={study.from.profile(name)} after={study.to.profile(name)}/>
    <footer>
      for date in Set.of([study.from.date, study.to.date]) key date {
        <button class="small" on.click={readings_form.open(date, name)}>
          "Edit {words.date(date)}"
        </button>
      }
    </footer>
  </dialog.Dialog>
}

view Section(name: Str, before: Profile, after: Profile) {
  live profiles = records.islet.surveys.map(survey => survey.profile(name))
  live plot = Plot(@profiles)
  live shared = profile.shared_ground(before, after)
  live changes = @plot.changes(@shared)

  <p class="finding">{describe(before, after)}</p>
  <svg
    viewBox="0 0 {section.width} {section.height}"
    role="img"
    aria-label="Heights along line {name}"
  >
    <path class="left-out" d={@plot.left_out(@shared)}/>
    <Grid plot={@plot}/>
    <path class="ground" d={@plot.ground(after)}/>
    <path class="gain" d={@changes.above}/>
    <path class="loss" d={@changes.below}/>
    for i, other in @profiles key i { <path class="other" d={@plot.surface(other)}/> }
    <g class="before"><Trace plot={@plot} profile={before} is_dashed={true}/></g>
    <g class="after"><Trace plot={@plot} profile={after}/></g>
  </svg>
  <ul class="legend">
    <li class="before">{words.date(study.from.date)}</li>
    <li class="after">{words.date(study.to.date)}</li>
    <li class="other">"Other surveys"</li>
    <li class="loss">"Lost"</li>
    <li class="gain">"Gained"</li>
    <li class="left-out">"Not measured by both"</li>
  </ul>
}

fn describe(before: Profile, after: Profile) -> Text {
  if records.islet.surveys.size < 2 {
    return "There’s no other survey to compare this one with yet."
  }

  change = profile.section_change(before, after)
    else return "These two surveys share no measured ground on this line, so it isn’t compared."
  area = (F64(change.area.abs()) / F64(profile.area_units_per_square_meter)).to_fixed(1)
  spans = change.spans.map(it => "{words.meters(it.from, 100)} to {words.meters(it.to, 100)} m")
  "The section {if change.area < 0 { "lost" } else { "gained" }} {area} m² over the ground that both surveys measured: {spans.join(" and ")} from the marker."
}
