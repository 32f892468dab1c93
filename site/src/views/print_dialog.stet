import widgets/dialog

// A dialog to read or print. Its heading takes the focus, so that a long one opens at its top.
pub view PrintDialog(heading: Str, label: Str, on.close, children: view()) {
  <dialog.Dialog class="roomy" aria-label={label} on.close={on.close()}>
    <h2 tabindex="-1" autofocus>{heading}</h2>
    children()
    <footer class="row screen-only">
      <button class="end" on.click={Window.print()}>"Print"</button>
      <button class="primary" on.click={on.close()}>"Close"</button>
    </footer>
  </dialog.Dialog>
}
