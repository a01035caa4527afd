// Beach surveys round an islet, laid out as one endless strip.
import ./views/cross_section { CrossSection }
import ./views/islet_map { IsletMap }
import ./views/ledger { Ledger }
import ./views/strip { Strip }
import ./views/totals { Totals }
import ./views/verdict_card { VerdictCard }
import ./views/years_chart { YearsChart }

view Page() {
  <main>
    <header class="masthead"><h1>"An Islet’s Shore Unrolled"</h1></header>
    <div class="panel summary"><IsletMap/><Totals/><VerdictCard/></div>
    <Strip/>
    <div class="details"><YearsChart/><Ledger/></div>
    <CrossSection/>
  </main>
}
