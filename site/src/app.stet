// Beach surveys round an islet, laid out as one endless strip.
import ./views/strip { Strip }

view Page() {
  <main>
    <header class="masthead"><h1>"An Islet’s Shore Unrolled"</h1></header>
    <Strip/>
  </main>
}
