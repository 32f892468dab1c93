// Compares hotels for a coach tour's overnight stop.
import widgets/toasts
import widgets/tooltips
import ./views/board { Board }
import ./views/masthead { Masthead }

view Page() {
  <div class="app">
    <Masthead/>
    <main>
      <Board/>
    </main>
    <toasts.ToastList/>
    <tooltips.Tooltips/>
  </div>
}
