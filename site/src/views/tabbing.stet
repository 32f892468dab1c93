// The hotels scroll behind the controls. The browser takes a button that's there to be in view, and
// won't scroll to it when Tab reaches it. So call this from `on.keyup`, with the id of an element
// whose `scroll-margin-left` clears the controls.
pub fn reveal_on_tab(event: KeyEvent, id: Str) {
  if event.key == "Tab" { Window.scroll_into_view(id) }
}
