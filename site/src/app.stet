// Compares hotels for a coach tour's overnight stop.
import widgets/tooltips
import ./views/board { Board }

view Page() {
  <div class="app">
    <main>
      <Board/>
    </main>
    <tooltips.Tooltips/>
  </div>
}
