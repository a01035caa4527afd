// Beach surveys round an islet, laid out as one endless strip.
import widgets/dialog
import widgets/toasts
import widgets/tooltips
import ./views/cross_section { CrossSection }
import ./views/islet_map { IsletMap }
import ./views/ledger { Ledger }
import ./views/masthead { Masthead }
import ./views/readings_form { ReadingsForm }
import ./views/strip { Strip }
import ./views/totals { Totals }
import ./views/verdict_card { VerdictCard }
import ./views/years_chart { YearsChart }

view Page() {
  <main>
    <Masthead/>
    <div class="panel summary"><IsletMap/><Totals/><VerdictCard/></div>
    <Strip/>
    <div class="details"><YearsChart/><Ledger/></div>
    <CrossSection/>
    <ReadingsForm/>
    <dialog.ConfirmDialog/>
    <toasts.ToastList/>
    <tooltips.Tooltips/>
  </main>
}
