// Keeps the board from moving under a drag. A change of delay could move it in two ways. It can
// make the page shorter, and at its foot a page that gets shorter scrolls back. And it ends the
// warning above the board. So both stay as they were for as long as the board is pressed.
import ../state

data Layout { height: F64, has_warning: Bool }

var held: Layout? = none

task let_go {
  run while @held is not none

  await Window.wait_for(["pointerup", "pointercancel"])
  @held = none
}

pub view SteadyMain(children: view()) {
  <main
    style.min-height="{@held?.height else 0.0}px"
    on.pointerdown={
      if event.button == 0 {
        @held = Layout { height: event.height, has_warning: state.is_unreadable }
      }
    }
  >
    children()
  </main>
}

pub view UnreadableWarning() {
  if @held?.has_warning else state.is_unreadable {
    <p class="alert warning pinned" role="alert">
      "Your saved tour couldn’t be read, so this is the sample or an older copy."
    </p>
  }
}
