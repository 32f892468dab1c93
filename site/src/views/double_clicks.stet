// A dialog goes at the first click of a double click, which would leave the second to land on
// whatever it had covered. So the rest of that double click is dropped, before anything hears it.
import browser

// A menu or a notice goes in the same way. A click outside a dialog counts as one on the dialog.
const closers = "dialog, :is(dialog, [popover]) :is(button, button *)"

const double_tap_time = 500ms
const double_tap_pixels = 30.0

data Press { x: F64, y: F64, at: MonotonicTime }

var closing_press: Press? = none
var is_dropping = false

pub fn guard() {
  window.on_mousedown(press => hear_press(press), capture: true)
  window.on_click(click => hear_click(click), capture: true)
  window.on_pointerdown(touch => hear_touch(touch), capture: true)
}

// An event's `detail` is the number of clicks in a row, which is 0 if a key made the click.
fn hear_press(press: MouseEvent) {
  @is_dropping = press.detail > 1 and @closing_press is not none
  if @is_dropping { return drop(press) }
  is_closing = press.target?.as<Element>()?.matches(closers) else false
  @closing_press = if is_closing {
    Press { x: press.client_x, y: press.client_y, at: Clock.monotonic() }
  } else {
    none
  }
}

fn hear_click(click: MouseEvent) {
  if @is_dropping and click.detail > 1 { drop(click) }
}

// A tap isn't counted until the finger lifts, by when it may have dragged a grip.
fn hear_touch(touch: browser.PointerEvent) {
  first = @closing_press else return
  is_soon = Clock.monotonic() - first.at < double_tap_time
  distance = (touch.client_x - first.x).hypot(touch.client_y - first.y)
  if touch.pointer_type != "mouse" and is_soon and distance < double_tap_pixels {
    touch.stop_propagation()
  }
}

fn drop(event: MouseEvent) {
  event.prevent_default()
  event.stop_propagation()
}
