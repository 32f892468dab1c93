// A button for anywhere below the hotels' reasons. Leaving a limit's field can add reasons, which
// pushes down all that's below them. A plain button takes the focus as it's pressed, so it would
// move out from under the click. This one takes it once the click is over, unless that opens a
// dialog.
pub view SteadyButton(id: HtmlName, children: view(), ...button) {
  <button id={id} on.mousedown.prevent={} on.click={Window.focus(id)} ...>children()</button>
}
