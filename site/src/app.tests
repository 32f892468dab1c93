import test_tabs { css, open_tab }
import ./helpers { enter, open_touch_screen, store_plan, swipe }
import ./rules/sample
import ./rules/tour { FirstDay, Hotel, Limits, SecondDay }

with test_tabs

test "the hotels stand in road order, and the one that's out says why" {
  tab = open_tab("/")
  expect tab.texts(css(".hotel h3")).join(", ")
    == "Trossachs Gate, Drovers’ Halt, Heron Lodge, Harbour Lights, Seal Point, Canal House"
  expect tab.texts(css(".hotel small"))[5] == "Crinan · 4h10"
  expect tab.texts(css(".rank")) == ["No. 4", "No. 3", "Best", "No. 5", "No. 2", "Out"]
  expect tab.count(css(".works")) == 5
  expect tab.texts(css("td:last-child .breach"))
    == ["Misses Oban ferry by 25 min Rest ends 08:10, so arrives 09:45 for 09:20."]
}

test "the verdict names the winner, and the hotel that really does take over" {
  tab = open_tab("/")
  expect tab.texts(css(".verdict > *")) == [
    "Stay at Heron Lodge",
    "The bill comes to £3,120. It works with up to 50 min of delay, and after that Seal Point takes over.",
  ]

  tab.type("Traffic delay", "51")
  expect tab.is_visible("Stay at Seal Point")
}

test "on a phone, the verdict and the controls stay in view as the hotels scroll past" {
  tab = open_tab("/")
  tab.resize(390, 800)
  tab.scroll_by(css(".app"), 2000, 0)
  for selector in [".verdict", ".tide-controls", "fieldset", ".hotel:last-child"] {
    box = tab.bounding_box(css(selector))
    expect box.x >= 0.0 and box.x + box.width <= 390.0
  }
}

test "each hotel that the keyboard reaches comes out from behind the controls" {
  set_time_limit(2m)
  tab = open_tab("/")
  tab.resize(each(740, 900, 1100), 700)
  tab.focus("Edit Canal House")
  for _ in 0..11 {
    tab.press("shift+tab")
    controls = tab.bounding_box(css(".corner"))
    expect tab.bounding_box(css(".hotel :focus")).x >= controls.x + controls.width
  }
}

test "the tide doesn't move under the pointer as the verdict and the reasons change" {
  tab = open_tab("/")
  tide = css("td:last-child .tide")
  for width in [390, 1000, 1280] {
    tab.resize(width, 2000)
    top = tab.bounding_box(tide).y
    for delay in ["0", "70", "180"] {
      tab.type("Traffic delay", delay)
      expect tab.bounding_box(tide).y == top
    }
  }
}

// Each field that's typed into on the board, its widest entry, one that's too large, and its range.
const typed_fields = [
  ("Most driving a day h", "24:00", "24:01", "up to 24 hours"),
  ("Most duty a day h", "24:00", "24:01", "up to 24 hours"),
  ("Least rest at night h", "24:00", "24:01", "up to 24 hours"),
  ("Break after driving h", "24:00", "24:01", "from 0:15 to 24 hours"),
  ("Length of a break min", "1440", "1441", "up to 1440 minutes"),
  ("Minutes of delay", "180", "181", "from 0 to 180 minutes"),
]

test "every field on the board shows the whole of its widest entry" {
  set_time_limit(2m)
  tab = open_tab("/")
  tab.resize(each(390, 1280), 800)
  expect tab.count(css("input:not([type=range])")) == typed_fields.size

  // This has the longest words beside the delay.
  tab.click("Both")
  for (field, widest, _, _) in typed_fields {
    enter(tab, field, widest)
    expect tab.value(field) == widest and not tab.overflows_horizontally(field)
  }
}

test "every field on the board gives its range when it turns an entry down" {
  set_time_limit(2m)
  tab = open_tab("/")
  for (field, _, too_large, range) in typed_fields {
    before = tab.value(field)
    for text in [too_large, "-1", "1.5", "soon", ""] {
      enter(tab, field, text)
      expect tab.has_text(css("[role=alert], [aria-live]"), range)
      tab.click("Dismiss")
      expect tab.value(field) == before and tab.is_disabled("Undo")
    }
  }
}

test "the largest and smallest entries still draw, and rank as they should" {
  var plan = sample.plan()
  plan.tour.passengers = 999
  plan.tour.first_day.driving = sample.hours(0)
  plan.tour.second_day.driving = sample.hours(0)
  plan.limits = Limits { ..plan.limits, stint: sample.hours(0, minutes: 15), break_length: 1440 }
  plan.hotels.clear()
  plan.hotels["far"] = Hotel {
    ..sample.canal_house,
    evening_drive: 1440,
    morning_drive: 1440,
    handling: 1440,
    price: 99_999.00,
  }

  plan.hotels["near"] = Hotel {
    ..sample.seal_point,
    evening_drive: 0,
    morning_drive: 0,
    handling: 0,
    price: 0.00,
  }

  tab = open_tab("/")
  store_plan(tab, plan)
  expect tab.texts(css(".rank")) == ["Best", "Out"]
  expect tab.texts(css("[data-measure=cost] .fact"))
    == ["£0 each · £0", "£99,999 each · £99,899,001"]
  expect tab.texts(css(".night div:first-child dd")) == ["16:45", "16:45 (day 98)"]
}

test "a whole day of unbroken driving on each side of the night still draws" {
  var plan = sample.plan()
  (start, end, driving) = (sample.at(0, 0), sample.at(23, 59), sample.hours(23, minutes: 59))
  plan.tour.first_day = FirstDay {
    place: "Wick",
    duty_starts: start,
    leaves: end,
    driving,
    since_break: driving,
  }

  plan.tour.second_day = SecondDay {
    ..plan.tour.second_day,
    booked_for: start,
    duty_ends: end,
    driving,
    before_break: driving,
  }

  plan.limits.stint = sample.hours(0, minutes: 15)

  tab = open_tab("/")
  store_plan(tab, plan)
  expect tab.count(css(".breach", showing: "unbroken driving over by 1424 min")) == 12
  expect tab.count(css(".night")) == 6
}

test "random clicking and typing never breaks the page" {
  set_time_limit(3m)
  open_tab("/").run_random_steps(200)
}

// These are in pairs, so that the hotels come back to about where they were.
const swipes = [(0.0, -80.0), (0.0, 80.0), (-20.0, 0.0), (20.0, 0.0), (-20.0, -20.0), (20.0, 20.0)]

test "a swipe that scrolls changes nothing, wherever on a slider or the tide it starts" {
  set_time_limit(3m)
  tab = open_touch_screen(each(390, 820), 750)

  // The knob or the line is this far up or along.
  (control, share) = each(
    ("Traffic delay", 15.0 / 180.0),
    ("Room cost weight", 0.5),
    (css("td:nth-of-type(1) .tide"), 15.0 / 180.0),
  )

  before = tab.screen()
  box = tab.bounding_box(control)
  is_weight = control == "Room cost weight"
  length = if is_weight { box.width } else { box.height }
  knob = 8.0 + share * (length - 16.0)
  for along in [knob - 7.0, knob, knob + 7.0, 0.9 * length] {
    start = if is_weight { (along, 12.0) } else { (box.width / 2.0, length - along) }
    var scrolls = 0
    for by in swipes {
      tab.scroll_by(css(".app"), 0, tab.bounding_box(control).y - 300.0)
      if swipe(tab, control, start, by) > 0.0 {
        scrolls += 1
        expect tab.screen() == before
      } else if tab.is_enabled("Undo") {
        // Only a knob can be dragged.
        expect along <= knob + 7.0
        store_plan(tab, sample.plan())
      }
    }

    expect scrolls > 0
  }
}

test "a tap on a slider's track sets it, and the mouse and keys still work after a swipe" {
  tab = open_touch_screen(390, 750)
  slider = "Room cost weight"
  length = tab.bounding_box(slider).width
  expect swipe(tab, slider, (length / 2.0, 12.0), (0.0, -80.0)) > 0.0
  tab.press_in(slider, "right")
  expect tab.texts(css(".weight b"))[0] == "× 6"

  tab.finger_down(slider, 4, 12)
  tab.finger_up()
  expect tab.texts(css(".weight b"))[0] == "× 0"

  tab.point_at(slider, length / 2.0, 12)
  tab.pointer_down()
  expect tab.texts(css(".weight b"))[0] == "× 5"
  tab.point_at(slider, length, 40)
  tab.pointer_up()
  expect tab.texts(css(".weight b"))[0] == "× 10"
}

test "a finger can drag the delay's knob up and back, with the page staying still" {
  tab = open_touch_screen(390, 750)
  tab.scroll_by(css(".app"), 0, 800)
  tab.finger_down("Traffic delay", 8, 118)
  top = tab.bounding_box(css("main")).y
  for (x, y, delay) in [(8.0, 68.0, "90"), (-40.0, 108.0, "30")] {
    tab.finger_move("Traffic delay", x, y)
    expect tab.value("Minutes of delay") == delay and tab.bounding_box(css("main")).y == top
  }

  tab.finger_up()
  tab.click("Undo")
  expect tab.value("Traffic delay") == "15" and tab.is_disabled("Undo")
}
