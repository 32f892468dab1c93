// An area that follows a drag, and sends how far down it the pointer is, as a share of its height.
// A mouse can start anywhere in it. A finger has to start on a child that's marked `data-grip`,
// since anywhere else it may be scrolling the page.
import browser

data Press { share_down: F64, is_dragging: Bool }

pub view DragArea(children: view(), on.drag: F64, ...div) {
  var press: Press? = none

  // A mouse's drag waits for mousedown, since only that says whether it's the end of a double
  // click, which double_clicks.stet drops. It starts from the pointerdown's place, which isn't
  // rounded.
  <div
    on.pointerdown={@press = press_from(event) else return}
    on.mousedown={
      start = @press?.share_down else return
      @press = Press { share_down: start, is_dragging: true }
      on.drag(start)
    }
    on.pointermove={if @press?.is_dragging == true { on.drag(event.y / event.height) }}
    on.pointerup={@press = none}
    on.pointercancel={@press = none}
    ...
  >
    children()
  </div>
}

// This is none for a press that can't lead to a drag.
fn press_from(event: PointerEvent) -> Press? {
  is_on_grip =
    browser.event_of(event.handle)?.target?.as<Element>()?.matches("[data-grip]") else false
  if event.button != 0 or (event.touch and not is_on_grip) { return none }
  Press {
    share_down: event.y / event.height,
    is_dragging: is_on_grip and (event.touch or event.pen),
  }
}
