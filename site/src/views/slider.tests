import test_tabs { css }
import ../helpers { open_touch_screen, store_plan, swipe }
import ../rules/sample

with test_tabs

test "a swipe up from a weight's track only scrolls, and its knob can still be dragged" {
  tab = open_touch_screen(390, 750)
  slider = "Luggage handling weight"
  length = tab.bounding_box(slider).width
  expect swipe(tab, slider, (length / 10.0, 12.0), (0.0, -200.0)) > 150.0
  expect tab.value(slider) == "5" and tab.is_visible("Stay at Heron Lodge")
  expect tab.is_disabled("Undo")

  expect swipe(tab, slider, (length / 2.0, 12.0), (-0.4 * (length - 16.0), 0.0)) == 0.0
  expect tab.value(slider) == "1" and tab.is_visible("Stay at Seal Point")
  expect tab.texts(css("td:is(:nth-of-type(3), :nth-of-type(5)) .total")) == ["124.5", "126.0"]
}

test "a swipe left from the delay's slider only scrolls the hotels" {
  tab = open_touch_screen(820, 1100)
  expect swipe(tab, "Traffic delay", (8.0, 68.0), (-200.0, 0.0)) > 150.0
  expect tab.value("Traffic delay") == "15" and tab.is_disabled("Undo")
}

// These are in pairs, so that the hotels come back to about where they were.
const swipes = [(0.0, -80.0), (0.0, 80.0), (-20.0, 0.0), (20.0, 0.0), (-20.0, -20.0), (20.0, 20.0)]

test "a swipe that scrolls changes nothing, wherever on a slider or the tide it starts" {
  set_time_limit(3m)
  tab = open_touch_screen(each(390, 820), 750)

  // The knob or the line is this far up or along.
  (control, share) = each(
    ("Traffic delay", 15.0 / 180.0),
    ("Room cost weight", 0.5),
    (css("td:nth-of-type(1) .tide"), 15.0 / 180.0),
  )

  before = tab.screen()
  box = tab.bounding_box(control)
  is_weight = control == "Room cost weight"
  length = if is_weight { box.width } else { box.height }
  knob = 8.0 + share * (length - 16.0)
  for along in [knob - 7.0, knob, knob + 7.0, 0.9 * length] {
    start = if is_weight { (along, 12.0) } else { (box.width / 2.0, length - along) }
    var scrolls = 0
    for by in swipes {
      tab.scroll_by(css(".app"), 0, tab.bounding_box(control).y - 300.0)
      if swipe(tab, control, start, by) > 0.0 {
        scrolls += 1
        expect tab.screen() == before
      } else if tab.is_enabled("Undo") {
        // Only a knob can be dragged.
        expect along <= knob + 7.0
        store_plan(tab, sample.plan())
      }
    }

    expect scrolls > 0
  }
}

test "a tap on a slider's track sets it, and the mouse and keys still work after a swipe" {
  tab = open_touch_screen(390, 750)
  slider = "Room cost weight"
  length = tab.bounding_box(slider).width
  expect swipe(tab, slider, (length / 2.0, 12.0), (0.0, -80.0)) > 0.0
  tab.press_in(slider, "right")
  expect tab.texts(css(".weight b"))[0] == "× 6"

  tab.finger_down(slider, 4, 12)
  tab.finger_up()
  expect tab.texts(css(".weight b"))[0] == "× 0"

  tab.point_at(slider, length / 2.0, 12)
  tab.pointer_down()
  expect tab.texts(css(".weight b"))[0] == "× 5"
  tab.point_at(slider, length, 40)
  tab.pointer_up()
  expect tab.texts(css(".weight b"))[0] == "× 10"
}

test "a finger can drag the delay's knob up and back, with the page staying still" {
  tab = open_touch_screen(390, 750)
  tab.scroll_by(css(".app"), 0, 800)
  tab.finger_down("Traffic delay", 8, 118)
  top = tab.bounding_box(css("main")).y
  for (x, y, delay) in [(8.0, 68.0, "90"), (-40.0, 108.0, "30")] {
    tab.finger_move("Traffic delay", x, y)
    expect tab.value("Minutes of delay") == delay and tab.bounding_box(css("main")).y == top
  }

  tab.finger_up()
  tab.click("Undo")
  expect tab.value("Traffic delay") == "15" and tab.is_disabled("Undo")
}
