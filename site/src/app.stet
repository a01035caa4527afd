// Beach surveys round an islet, laid out as one endless strip.
import uploads
import widgets/dialog
import widgets/toasts
import widgets/tooltips
import ./records
import ./tide
import ./views/cross_section { CrossSection }
import ./views/files
import ./views/islet_map { IsletMap }
import ./views/ledger { Ledger }
import ./views/markers_form { MarkersForm }
import ./views/masthead { Masthead }
import ./views/readings_form { ReadingsForm }
import ./views/resets_form { ResetsForm }
import ./views/strip { Strip }
import ./views/totals { Totals }
import ./views/verdict_card { VerdictCard }
import ./views/years_chart { YearsChart }

view Page() {
  <uploads.DropZone class="page" on.files={for file in value { files.open(file) }}>
    <main>
      <Masthead/>
      if records.is_unreadable {
        <p class="alert warning">
          "The islet that was saved in this browser can’t be read, so this is the sample."
        </p>
      }
      if records.has_save_failed {
        <p class="alert danger">
          "Your latest changes aren’t saved in this browser, and go when this tab closes. To keep them, choose Islet, then Download as CSV."
        </p>
      }
      if tide.has_save_failed {
        <p class="alert warning">
          "The tide mark isn’t saved in this browser, and goes when this tab closes."
        </p>
      }
      <Findings/>
    </main>
  </uploads.DropZone>
  <CrossSection/>
  <ReadingsForm/>
  <MarkersForm/>
  <ResetsForm/>
  <dialog.ConfirmDialog/>
  <toasts.ToastList/>
  <tooltips.Tooltips/>
}

view Findings() {
  match records.islet.surveys.size {
    0 => <Waiting title="No surveys yet">
      "The markers are set out. Enter the readings from your first survey."
    </Waiting>
    1 => {
      <Waiting title="One survey so far">
        "A second will show where sand has moved. One from the same season of another year will show whether that lasts."
      </Waiting>
      <Strip/>
    }
    else => {
      <div class="panel summary"><IsletMap/><Totals/><VerdictCard/></div>
      <Strip/>
      <div class="details"><YearsChart/><Ledger/></div>
    }
  }
}

// Stands in for the totals until there are two surveys to compare.
view Waiting(title: Str, children: view()) {
  <div class="panel summary">
    <IsletMap/>
    <div class="waiting"><h2>{title}</h2><p>children()</p></div>
  </div>
}
