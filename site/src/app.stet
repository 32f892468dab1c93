// Compares hotels for a coach tour's overnight stop.
import widgets/tooltips
import ./views/board { Board }
import ./views/masthead { Masthead }

view Page() {
  <div class="app">
    <Masthead/>
    <main>
      <Board/>
    </main>
    <tooltips.Tooltips/>
  </div>
}
