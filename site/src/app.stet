// Compares hotels for a coach tour's overnight stop.
import widgets/dialog
import widgets/shortcuts { Command }
import widgets/toasts
import widgets/tooltips
import ./state
import ./views/bill { WinnersBills }
import ./views/board { Board, EmptyBoard }
import ./views/dialogs { OpenDialog }
import ./views/double_clicks
import ./views/file_menu { may_go_ahead }
import ./views/masthead { Masthead }
import ./views/method { Method }
import ./views/steady_main { SteadyMain, UnreadableWarning }

// No control replaces the plan or clears its hotels without first seeing whether it has to ask.
claim before state.replace_plan(_) { may_go_ahead returned true }
claim before state.remove_all_hotels() { may_go_ahead returned true }

type Shortcut = undo | redo

const commands = [
  Command { id: Shortcut.undo, label: "Undo", keys: "mod+z" },
  Command { id: Shortcut.redo, label: "Redo", keys: "mod+shift+z" },
]

view Page() {
  var listener = shortcuts.Listener()

  // This box is what scrolls, so it needs the focus for Page Down to work.
  <div
    class="app"
    tabindex="-1"
    autofocus
    on.mount={double_clicks.guard()}
    on.keydown={match @listener.press(event, commands) else return {
      :undo => state.undo()
      :redo => state.redo()
    }}
  >
    <UnreadableWarning/>
    <Masthead/>
    <SteadyMain>
      if state.columns.is_empty() { <EmptyBoard/> } else { <Board/> }
      <WinnersBills/>
      <Method/>
    </SteadyMain>
    <OpenDialog/>
    <dialog.ConfirmDialog/>
    <toasts.ToastList/>
    <tooltips.Tooltips/>
  </div>
}
