// A browser's slider jumps to a finger as soon as it lands, even if it goes on to scroll the page.
// This one waits until the finger moves along it.
import browser

pub view Slider(position: Int, is_upright: Bool = false, on.slide: Int, ...input) {
  var start = (0.0, 0.0)
  var is_heading_along = false

  // A finger is on it, and hasn't been seen to drag it.
  var is_in_doubt = false

  <input
    type="range"
    min="0"
    aria-orientation={if is_upright { "vertical" } else { "horizontal" }}
    value={position}
    on.pointerdown={@start = (event.client_x, event.client_y)}
    on.pointermove={
      (wide, high) = ((event.client_x - @start.0).abs(), (event.client_y - @start.1).abs())
      @is_heading_along = if is_upright { high > wide } else { wide > high }
    }
    on.pointercancel={@is_heading_along = false}
    on.touchstart={
      @is_in_doubt = true
      @is_heading_along = false
    }
    on.touchend={@is_in_doubt = false}
    on.touchcancel={@is_in_doubt = false}
    on.input={
      if @is_heading_along { @is_in_doubt = false }
      if @is_in_doubt { put_back(event.handle, position) } else { on.slide(value) }
    }
    ...
  />
}

// Stet leaves a slider alone while it's held.
fn put_back(handle: EventHandle, position: Int) {
  if browser.event_of(handle)?.target?.as<HTMLInputElement>() is some(slider) {
    slider.value = "{position}"
  }
}
