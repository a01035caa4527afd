// The field in which the tide mark is changed.
import ../rules/field_book
import ../rules/units { in_meters }
import ../tide
import ../words

pub view TideField() {
  var problem = ""
  live shown = in_meters(tide.mark, :millimeters, :minus)

  // This waits for the whole entry, or “20.001” would set the mark to 20 on its way.
  fn enter(text: Str) {
    mark = field_book.read_tide_mark(text) catch e {
      @problem = "{e.message} The tide mark stays at {@shown} m."
      return
    }

    @problem = ""
    tide.set_mark(mark)
  }

  <div class="tide-field">
    <label>
      "Tide mark, m"
      <input value={@shown} on.change={enter(value)}/>
    </label>
    if @problem.is_empty() {
      <p class="muted">"One height on the datum, for every line. Press Enter to change it."</p>
    } else {
      <p class="danger" role="alert">{@problem}</p>
    }
  </div>
}
