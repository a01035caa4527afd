// The form that sets out an islet's markers, for a new islet or for this one.
import ../drawing/outline { Outline }
import ../drawing/paths
import ../records
import ../rules/field_book
import ../rules/islet { Islet, Lines }
import ../rules/marker_edit
import ../rules/stretch { Stretch }
import ./editor { Editor, editing }
import ./replacing

table Purpose | title: Str {
  new_islet   | "Start a new islet"
  this_islet  | "Edit the markers"
}

var purpose = Purpose.new_islet
var name = ""
var text = ""

// The name and the text as they were loaded, by which the form tells whether anything has been
// typed.
var loaded: (Text, Text) = ("", "")

live recorded: (Text, Text) = (records.islet.name, field_book.write_lines(records.islet.lines))
live lines: Lines? = field_book.read_lines(@text) catch _ { none }
live form = editing("these markers", (@name, @text) != @loaded)

pub fn open_new() { open(:new_islet, "", "") }

pub fn open_current() { open(:this_islet, @recorded.0, @recorded.1) }

fn open(chosen: Purpose, islet_name: Str, rows: Str) {
  (@purpose, @name, @text) = (chosen, islet_name, rows)
  @loaded = (islet_name, rows)
  @form.open()
}

action save() {
  skip if running

  entered = Islet {
    name: field_book.read_name(@name),
    lines: field_book.read_lines(@text),
  } catch e {
    @form.show_problem(e.message)
    return
  }

  if @purpose == :this_islet {
    records.set_markers(entered.name, entered.lines)
  } else if not await replacing.replace_islet(entered) {
    return
  }

  @form.close()
}

pub view MarkersForm() {
  if not @form.is_open { return }

  <Editor state={@form} title={@purpose.title} on.submit={save()} on.input={@form.clear_problem()}>
    <div class="stack">
      <label>"Islet’s name" <input value={edit @name}/></label>
      <label>
        "Markers, clockwise"
        <textarea
          rows="10"
          placeholder="North, 120, 0\nEast, 95, 90\nSouth, 130, 180\nWest, 80, 270"
          value={edit @text}
        ></textarea>
      </label>
    </div>
    <div>
      <Sketch/>
      <p class="caption">
        "Put one marker on each row: its line’s name, the meters of shore to the next marker, and the compass bearing that the line runs out on. The last marker’s distance leads back to the first. Bearings are optional, and only shape the map."
      </p>
      if @purpose == :this_islet { <Effects/> }
      if @purpose == :this_islet and @recorded != @loaded {
        <p class="warning">"Saving replaces the changes that another tab has just made."</p>
      }
    </div>
  </Editor>
}

view Sketch() {
  <svg viewBox="0 0 {outline.width} {outline.height}" role="img" aria-label="Preview of the islet">
    if @lines is some(ring) {
      shape = Outline(ring)
      <path class="land" d="{shape.arc(Stretch.whole(ring.lap()), 0.0)}Z"/>
      for position in ring.positions() {
        <path d={paths.line([shape.point(F64(position), -3.0), shape.point(F64(position), 12.0)])}/>
      }
    }
  </svg>
}

view Effects() {
  edited = @lines else return
  effects = marker_edit.effects_of(records.islet, edited)

  if not effects.renamed.is_empty() {
    <p class="renamed">
      "Saving renames {effects.renamed.map(it => "{it.from} to {it.to}").join(", ")}."
    </p>
  }
  if not effects.dropped.is_empty() {
    <p class="warning">"Saving removes all the readings of {effects.dropped.join(", ")}."</p>
  }
  if not effects.resets_dropped.is_empty() {
    <p class="warning">"Saving removes all the resets of {effects.resets_dropped.join(", ")}."</p>
  }
  if not effects.moved.is_empty() {
    <p class="warning">
      "Saving moves the readings of {effects.moved.join(", ")} along the shore."
    </p>
  }
}
