// The browser keeps one tour. Others can be kept in files, or sent to a colleague.
import browser
import icons { Icon }
import json
import uploads
import widgets/menus
import widgets/toasts
import ../rules/plan { Plan }
import ../rules/sample
import ../state

pub view FileMenu() {
  <menus.Popover popup_label="Files and printing" popup_class="file-menu">
    view label() { "File" <Icon name={icons.chevron_down}/> }
    <div class="choices">
      <button class="ghost" on.click={download()}>
        <Icon name={icons.download}/>"Save to a file"
      </button>
      <uploads.FileButton
        class="ghost"
        accept=".json"
        multiple={false}
        on.files={for file in value { open(file) }}
      >
        <Icon name={icons.folder_open}/>"Open a file"
      </uploads.FileButton>
      <button class="ghost" on.click={print()}>
        <Icon name={icons.printer}/>"Print the comparison"
      </button>
      <button class="ghost" on.click={remove_all_hotels()}>
        <Icon name={icons.eraser}/>"Remove all hotels"
      </button>
      <button class="ghost" on.click={restore_sample()}>
        <Icon name={icons.rotate_ccw}/>"Restore the sample"
      </button>
    </div>
  </menus.Popover>
}

fn download() {
  menus.close_popover()
  state.catch_up()
  Files.download(File([json.encode(state.plan)], "{state.plan.tour.title}.json"))
}

action open(file: File) {
  queue if running

  menus.close_popover()
  if await Files.read_text(file) is some(text) and json.try_decode<Plan>(text) is some(opened) {
    state.replace_plan(opened)
    toasts.show("Opened {opened.tour.title}.", kind: :success)
  } else {
    toasts.show("That file couldn’t be read as a tour, so nothing has changed.", kind: :error)
  }
}

fn print() {
  menus.close_popover()
  Window.print()
}

fn remove_all_hotels() {
  menus.close_popover()
  state.remove_all_hotels()
}

fn restore_sample() {
  menus.close_popover()
  if state.plan == sample.plan() { return }
  state.replace_plan(sample.plan())
  toasts.show("This is the sample again. Undo brings your tour back.")
}
