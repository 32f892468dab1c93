// The browser keeps one tour. Others can be kept in files, or sent to a colleague.
import browser
import icons { Icon }
import json
import uploads
import widgets/dialog
import widgets/menus
import widgets/toasts
import ../rules/plan { Plan }
import ../rules/sample
import ../state

pub view FileMenu() {
  <menus.Popover popup_label="Files and printing" popup_class="file-menu">
    view label() { "File" <Icon name={icons.chevron_down}/> }
    <div class="choices">
      <button class="ghost" on.click={download()}>
        <Icon name={icons.download}/>"Save to a file"
      </button>
      <uploads.FileButton
        class="ghost"
        accept=".json"
        multiple={false}
        on.files={for file in value { open(file) }}
      >
        <Icon name={icons.folder_open}/>"Open a file"
      </uploads.FileButton>
      <button class="ghost" on.click={print()}>
        <Icon name={icons.printer}/>"Print the comparison"
      </button>
      <button class="ghost" on.click={remove_all_hotels()}>
        <Icon name={icons.eraser}/>"Remove all hotels"
      </button>
      <button class="ghost" on.click={restore_sample()}>
        <Icon name={icons.rotate_ccw}/>"Restore the sample"
      </button>
    </div>
  </menus.Popover>
}

fn download() {
  menus.close_popover()
  state.catch_up()
  Files.download(File([json.encode(state.plan)], "{state.plan.tour.title}.json"))
}

action open(file: File) {
  queue if running

  menus.close_popover()
  if await Files.read_text(file) is some(text) and json.try_decode<Plan>(text) is some(opened) {
    if not await may_go_ahead(:open(opened)) { return }
    state.replace_plan(opened)
    toasts.show("Opened {opened.tour.title}.", kind: :success)
  } else {
    toasts.show("That file couldn’t be read as a tour, so nothing has changed.", kind: :error)
  }
}

fn print() {
  menus.close_popover()
  Window.print()
}

action remove_all_hotels() {
  skip if running

  menus.close_popover()
  if await may_go_ahead(:remove_hotels) { state.remove_all_hotels() }
}

action restore_sample() {
  skip if running

  menus.close_popover()
  if not await may_go_ahead(:restore) { return }
  if state.plan == sample.plan() { return }
  state.replace_plan(sample.plan())
  toasts.show("This is the sample again. Undo brings your tour back.")
}

// The choices that lose the planner's work.
pub type Loss = open(Plan) | restore | remove_hotels

fn Loss.changes(self, plan: Plan) -> Bool {
  match self {
    :open(opened) => plan != opened
    :restore => plan != sample.plan()
    :remove_hotels => not plan.hotels.is_empty()
  }
}

// Asks, unless there's nothing to lose. A yes covers only the plan that the question was about, so
// it's asked again if another tab has changed that meanwhile.
pub fn may_go_ahead(loss: Loss) -> Bool {
  state.catch_up()
  loop {
    at_stake = copy state.plan
    if at_stake == sample.plan() or not loss.changes(at_stake) { return true }
    if not await ask(loss, at_stake) { return false }
    state.catch_up()
    if state.plan == at_stake { return true }
  }
}

fn ask(loss: Loss, plan: Plan) -> Bool {
  (title, hotels) = ("“{plan.tour.title}”", plan.hotels.size.with_noun("hotel", "hotels"))
  replaced = "This replaces your tour, {title}, and its {hotels}."
  (question, detail, accept) = match loss {
    :open(_) => ("Open this file?", replaced, "Open")
    :restore => ("Restore the sample?", replaced, "Restore")
    :remove_hotels => ("Remove all hotels?", "This removes {hotels} from {title}.", "Remove")
  }

  await dialog.confirm(question, detail: detail, accept: accept, is_destructive: true)
}
