import test_tabs { BoundingBox, BrowserTab, css, open_tab, wait }
import ../helpers { open_touch_screen, price_field, stored_text, swipe }

with test_tabs

test "a double click on Cancel or Close leaves the delay alone, and a separate click then sets it" {
  set_time_limit(2m)
  (width, height, opener, button) = each(
    (1280, 720, "Edit Heron Lodge", "Cancel"),
    (1920, 950, "Bill for Heron Lodge: £78 each · £3,120", "Close"),
  )

  tab = open_tab("/")
  tab.resize(width, height)
  for is_reloading in [true, false] {
    tab.click(opener)
    tab.double_click(button)
    expect tab.count(css("dialog")) == 0 and tab.is_disabled("Undo")
    if is_reloading { tab.reload() }
    expect tab.value("Traffic delay") == "15" and tab.is_visible("Stay at Heron Lodge")
  }

  tab.click(css("td:nth-of-type(4) .tide"))
  expect tab.value("Traffic delay") == "90"
}

test "a double click on Save changes only what was typed" {
  tab = open_tab("/")
  tab.resize(1366, 650)
  tab.click("Edit Heron Lodge")
  tab.type(price_field, "77")
  tab.double_click("Save")
  expect tab.value("Traffic delay") == "15" and tab.is_visible("Stay at Heron Lodge")
  expect tab.texts(css(".wins .total")) == ["165.5"] and tab.has_text(css(".verdict"), "£3,080.")
  tab.click("Undo")
  expect tab.has_text(css(".verdict"), "£3,120.") and tab.is_disabled("Undo")
}

// The steps that lead to each button that closes a dialog or a notice, ending with that button.
const closings: List<List<Str>> = [
  ["Add hotel", "Cancel"],
  ["Edit Heron Lodge", "Already booked", "Save"],
  ["Edit Heron Lodge", "Remove"],
  ["Edit Heron Lodge", "Remove", "Put it back"],
  ["Edit Heron Lodge", "Already booked", "escape", "Discard"],
  ["Edit Heron Lodge", "Already booked", "escape", "Keep editing"],
  ["Edit tour", "Cancel"],
  ["Change the price and walk scales", "Save"],
  ["Timetable for Heron Lodge", "Close"],
  ["Bill for Heron Lodge: £78 each · £3,120", "Close"],
  ["Both", "File", "Restore the sample", "Cancel"],
  ["Both", "File", "Restore the sample", "Restore"],
]

fn middle(box: BoundingBox) -> F64 { box.y + box.height / 2.0 }

// Sets the window's height, and so moves a dialog, until its button is level with the target.
fn bring_level(tab: BrowserTab, width: Int, button: Str, target: Str) {
  var height = 1600.0
  pace = if button == "Put it back" { 1.0 } else { 2.0 }
  for _ in 0..3 {
    tab.resize(width, height.to_int() else panic("a height is finite"))
    gap = middle(tab.bounding_boxes(target)[0]) - middle(tab.bounding_box(button))
    if gap.abs() < 2.0 { return }
    height += pace * gap
  }

  panic("{button} didn't come level with {target}")
}

// All that a click may have changed.
fn outcome(tab: BrowserTab) -> (Text, Text?, List<BoundingBox>) {
  (tab.screen(), stored_text(tab), tab.bounding_boxes(css(":focus")))
}

test "a double click on any button that closes a dialog does what one click does, over any control" {
  set_time_limit(3m)
  steps = each(closings)
  (width, beneath) = each((600, ".tide"), (390, ".weight input"))
  button = steps[steps.size - 1]
  outcomes = [false, true].map(is_double => {
    tab = open_tab("/", browser: "{is_double}")
    tab.resize(width, 4000)
    for step in steps[..steps.size - 1] {
      if step == "escape" { tab.press(step) } else { tab.click(step) }
    }

    bring_level(tab, width, button, css(beneath))
    if is_double { tab.double_click(button) } else { tab.click(button) }
    outcome(tab)
  })

  expect outcomes[0] == outcomes[1]
}

test "a double click outside a bill closes it and does no more, whatever it's on" {
  set_time_limit(2m)
  tab = open_tab("/")
  tab.resize(1440, 1400)
  before = tab.screen()
  for beneath in [".tide", "[type=range]", ".weight input", ".segmented button", ".hotel button"] {
    target = tab.bounding_boxes(css(beneath)).min_by(box => box.x) else panic("it has a match")
    tab.click("Bill for Heron Lodge: £78 each · £3,120")
    bill = tab.bounding_box(css("dialog"))
    tab.point_at(css("dialog"), target.x + 5.0 - bill.x, middle(target) - bill.y)
    tab.double_click(css("dialog"))
    expect tab.screen() == before and stored_text(tab) is none
  }
}

test "a double tap on Cancel doesn't drag a grip that was beneath it, but a later touch does" {
  tab = open_touch_screen(600, 1600)
  tab.click("Edit Heron Lodge")
  grip = css("td:nth-of-type(3) .grip")
  bring_level(tab, 600, "Cancel", grip)
  tab.finger_down("Cancel", tab.bounding_box(grip).x + 40.0 - tab.bounding_box("Cancel").x, 16)
  tab.finger_up()
  for delay in ["15", "12"] {
    tab.finger_down(grip, 40, 16)
    tab.finger_move(grip, 40, 18)
    tab.finger_up()
    expect tab.value("Traffic delay") == delay
    wait(1s)
  }
}

test "nor does a double tap move a knob that was beneath it, even one that has just been dragged" {
  set_time_limit(2m)
  tab = open_touch_screen(600, 1600)
  slider = "Traffic delay"
  expect swipe(tab, slider, (8.0, 118.0), (0.0, -50.0)) == 0.0 and tab.value(slider) == "90"
  tab.click("Edit Heron Lodge")
  bring_level(tab, 600, "Save", css(".delay-slider"))
  tab.finger_down("Save", tab.bounding_box("Save").width - 2.0, 20)
  tab.finger_up()
  tab.finger_down(slider, 4, 72)
  tab.finger_up()
  expect tab.count(css("dialog")) == 0 and tab.value(slider) == "90"
}
