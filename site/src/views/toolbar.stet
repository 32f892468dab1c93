import icons { Icon }
import ../state
import ./dialogs
import ./file_menu { FileMenu }

pub view Toolbar() {
  <div class="toolbar screen-only">
    <button
      class="icon"
      aria-label="Undo"
      data-tip="Undo"
      disabled={not state.can_undo}
      on.click={state.undo()}
    >
      <Icon name={icons.undo_2}/>
    </button>
    <button
      class="icon"
      aria-label="Redo"
      data-tip="Redo"
      disabled={not state.can_redo}
      on.click={state.redo()}
    >
      <Icon name={icons.redo_2}/>
    </button>
    <FileMenu/>
    <button on.click={dialogs.open(:tour)}><Icon name={icons.calendar_clock}/>"Edit tour"</button>
    <button on.click={dialogs.add_hotel()}><Icon name={icons.plus}/>"Add hotel"</button>
  </div>
}
