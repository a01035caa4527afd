// The form in which one line's readings are entered or corrected.
import locale
import time { Date }
import widgets/toasts
import ../drawing/section { Plot }
import ../records
import ../rules/field_book
import ../rules/profile { Profile }
import ../rules/reset
import ../rules/units { in_meters }
import ../words
import ./editor { Editor, LinePicker, editing }
import ./future_dates
import ./profile_plot { Grid, Trace }

var date: Date? = none
var line = ""
var text = ""

// The text as it was loaded, by which the form tells whether anything has been typed.
var loaded = ""

live survey = records.islet.surveys.first_where(it => it.date == @date)
live saved = @survey?.profile(@line) else Profile { readings: [] }
live resets = records.islet.resets_of(@line)
live added_height = if @date is some(day) { reset.offset_on(@resets, day).higher } else { 0 }
live has_typing = @text != @loaded and not @text.is_blank()
live form = editing("these readings", @has_typing)

pub fn open(day: Date?, name: Str) {
  (@date, @line) = (day, name)
  load()
  @form.open()
}

pub fn open_for_today() {
  open(locale.local_date(Clock.now()), records.islet.lines[0].name)
}

fn load() {
  @loaded = field_book.write_profile(@saved)
  @text = copy @loaded
  @form.clear_problem()
}

// Someone who has typed readings under the wrong date or line keeps them when they correct it.
fn follow_choice() {
  if not @has_typing { load() }
}

action remove_readings(day: Date) {
  skip if running

  if not await @form.may_discard() { return }
  records.erase(day, @line)
  load()
}

action remove_survey(day: Date) {
  skip if running

  if not await @form.may_discard() { return }
  records.erase_survey(day)
  @form.close()
}

// Returns false if the person goes back to check the date.
fn store() -> Bool {
  day = field_book.read_date(@date, "the survey")
  profile = field_book.read_profile(@text)
  if profile.slopes().is_empty() {
    fail field_book.mistake("Give at least two readings that are no more than 10 m apart.")
  }

  if not await future_dates.may_use([day]) { return false }

  // Another tab may have changed the markers, even while that was being asked.
  if not records.islet.lines.any(it => it.name == @line) {
    fail field_book.mistake("Choose a line.")
  }

  records.record(day, @line, profile)
  if not records.has_save_failed {
    toasts.show("Saved {@line} for {words.date(day)}.", kind: :success, duration: 2s)
  }

  true
}

action save(goes_on: Bool) {
  skip if running

  is_stored = await store() catch e {
    @form.show_problem(e.message)
    return
  }

  if not is_stored { return }
  if not goes_on {
    @form.close()
  } else if records.islet.lines.find_where(it => it.name == @line) is some(index) {
    open(@date, records.islet.lines[records.islet.next_line(index)].name)
    Window.focus("readings")
  }
}

pub view ReadingsForm() {
  if not @form.is_open { return }

  <Editor state={@form} title="Enter readings" on.submit={save(false)}>
    view before_cancel() { <Removals/> }
    view after_cancel() {
      <button type="button" on.click={save(true)}>"Save and next line"</button>
    }
    <div class="stack">
      <div class="pair">
        <label>"Date" <input type="date" value={edit @date} on.input={follow_choice()}/></label>
        <LinePicker line={edit @line} on.change={follow_choice()}/>
      </div>
      <MarkerNote/>
      <label>
        "Distance and height, in meters"
        <textarea
          id="readings"
          rows="10"
          placeholder="0 2.95\n4.5 2.61\n9 1.80"
          value={edit @text}
          on.input={@form.clear_problem()}
        ></textarea>
      </label>
    </div>
    <Preview/>
  </Editor>
}

view MarkerNote() {
  day = @date else return
  latest = reset.latest_on(@resets, day) else return

  <p class="marker-note">
    "{@line}’s marker was set on {words.date(latest.date)}. Type the readings as they were taken from it."
    if @added_height != 0 {
      " The page makes them {in_meters(@added_height.abs(), :millimeters, :hyphen)} m {if @added_height < 0 { "lower" } else { "higher" }}, as the preview shows."
    }
  </p>
}

// Draws what's typed over the line's nearest other survey, where a slip of the pen stands out. Both
// are measured from the marker for the form's date, or from the latest while that's blank.
view Preview() {
  live typed = field_book.read_draft(@text)
  live day = @date else (@resets.last()?.date else Date.from_day_number(0))
  live others = records.islet.surveys.filter(it => {
    it.date != @date and it.profiles.has(@line) and reset.are_tied(@resets, it.date, @day)
  })

  live nearest = @others.last_where(it => it.date <= (@date else it.date)) else @others.first()
  live other = @nearest.map(it => reset.measured_from(@resets, @day, it.date, it.profile(@line)))
    else Profile { readings: [] }
  live own = reset.measured_from(@resets, @day, @day, @typed)
  live plot = Plot([@own, @other])

  <div class="preview">
    <svg
      viewBox="0 0 {section.width} {section.height}"
      role="img"
      aria-label="Preview of the readings"
    >
      <Grid plot={@plot}/>
      <Trace plot={@plot} profile={@other} is_dashed={true}/>
      <Trace plot={@plot} profile={@own}/>
    </svg>
    if @nearest is some(it) {
      <p class="caption">"The dashed line is from {words.date(it.date)}."</p>
    }
    <p class="caption">
      "Put one reading on each row: meters out from the marker, then "
      if @added_height == 0 {
        "meters above the datum that every survey uses"
      } else {
        "the height as you took it, in meters"
      }
      ". Ground between readings more than 10 m apart counts as unmeasured. If a survey took several days, give all its lines the first day’s date."
    </p>
    if not @saved.readings.is_empty() and not @typed.readings.is_empty() and @typed != @saved {
      <p class="warning">
        "Saving replaces the {@saved.readings.size.with_noun("reading", "readings")} that {@line} has for this date."
      </p>
    }
  </div>
}

view Removals() {
  day = @survey?.date else return

  <div class="removals">
    if not @saved.readings.is_empty() {
      <button type="button" class="link danger" on.click={remove_readings(day)}>
        "Remove these readings"
      </button>
    }
    <button type="button" class="link danger" on.click={remove_survey(day)}>
      "Remove the survey"
    </button>
  </div>
}
