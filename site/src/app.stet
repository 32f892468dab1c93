// Compares hotels for a coach tour's overnight stop.
import widgets/dialog
import widgets/shortcuts { Command }
import widgets/toasts
import widgets/tooltips
import ./state
import ./views/bill { WinnersBills }
import ./views/board { Board, EmptyBoard }
import ./views/dialogs { OpenDialog }
import ./views/double_clicks
import ./views/file_menu { may_go_ahead }
import ./views/masthead { Masthead }
import ./views/method { Method }

// No control replaces the plan or clears its hotels without first seeing whether it has to ask.
claim before state.replace_plan(_) { may_go_ahead returned true }
claim before state.remove_all_hotels() { may_go_ahead returned true }

type Shortcut = undo | redo

const commands = [
  Command { id: Shortcut.undo, label: "Undo", keys: "mod+z" },
  Command { id: Shortcut.redo, label: "Redo", keys: "mod+shift+z" },
]

// What can move the board. At its foot, a page that gets shorter scrolls back.
data Frame { height: F64, has_warning: Bool }

view Page() {
  var listener = shortcuts.Listener()

  // This is kept while the board is pressed, so that nothing moves from under a drag.
  var held: Frame? = none

  task let_go {
    run while @held is not none

    await Window.wait_for(["pointerup", "pointercancel"])
    @held = none
  }

  // This box is what scrolls, so it needs the focus for Page Down to work.
  <div
    class="app"
    tabindex="-1"
    autofocus
    on.mount={double_clicks.guard()}
    on.keydown={match @listener.press(event, commands) else return {
      :undo => state.undo()
      :redo => state.redo()
    }}
  >
    if @held?.has_warning else state.is_unreadable {
      <p class="alert warning pinned" role="alert">
        "Your saved tour couldn’t be read, so this is the sample or an older copy."
      </p>
    }
    <Masthead/>
    <main
      style.min-height="{@held?.height else 0.0}px"
      on.pointerdown={
        if event.button == 0 {
          @held = Frame { height: event.height, has_warning: state.is_unreadable }
        }
      }
    >
      if state.columns.is_empty() { <EmptyBoard/> } else { <Board/> }
      <WinnersBills/>
      <Method/>
    </main>
    <OpenDialog/>
    <dialog.ConfirmDialog/>
    <toasts.ToastList/>
    <tooltips.Tooltips/>
  </div>
}
