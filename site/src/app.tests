import json
import test_tabs { css, open_tab }
import ./rules/sample
import ./rules/tour { Hotel, Limits }

with test_tabs

test "the hotels stand in road order, and the one that's out says why" {
  tab = open_tab("/")
  expect tab.texts(css(".hotel h3")).join(", ")
    == "Trossachs Gate, Drovers’ Halt, Heron Lodge, Harbour Lights, Seal Point, Canal House"
  expect tab.texts(css(".hotel small"))[5] == "Crinan · 4h10"
  expect tab.texts(css(".rank")) == ["No. 4", "No. 3", "Best", "No. 5", "No. 2", "Out"]
  expect tab.count(css(".works")) == 5
  expect tab.texts(css("td:last-child .breach"))
    == ["Misses Oban ferry by 25 min Rest ends 08:10, so arrives 09:45 for 09:20."]
}

test "the verdict names the winner, and the hotel that really does take over" {
  tab = open_tab("/")
  expect tab.texts(css(".verdict > *")) == [
    "Stay at Heron Lodge",
    "The rooms come to £3,120. It works with up to 50 min of delay, and after that Seal Point takes over.",
  ]

  tab.type("Traffic delay", "51")
  expect tab.is_visible("Stay at Seal Point")
}

test "on a phone, the verdict and the controls stay in view as the hotels scroll past" {
  tab = open_tab("/")
  tab.resize(390, 800)
  tab.scroll_by(css(".app"), 2000, 0)
  for selector in [".verdict", ".tide-controls", "fieldset", ".hotel:last-child"] {
    box = tab.bounding_box(css(selector))
    expect box.x >= 0.0 and box.x + box.width <= 390.0
  }
}

test "each hotel that the keyboard reaches comes out from behind the controls" {
  set_time_limit(2m)
  tab = open_tab("/")
  tab.resize(each(740, 900, 1100), 700)
  tab.focus("Edit Canal House")
  for _ in 0..11 {
    tab.press("shift+tab")
    controls = tab.bounding_box(css(".corner"))
    expect tab.bounding_box(css(".hotel :focus")).x >= controls.x + controls.width
  }
}

test "the tide doesn't move under the pointer as the verdict and the reasons change" {
  tab = open_tab("/")
  tide = css("td:last-child .tide")
  for width in [390, 1000, 1280] {
    tab.resize(width, 2000)
    top = tab.bounding_box(tide).y
    for delay in ["0", "70", "180"] {
      tab.type("Traffic delay", delay)
      expect tab.bounding_box(tide).y == top
    }
  }
}

test "the largest and smallest entries still draw, and rank as they should" {
  var plan = sample.plan()
  plan.tour.passengers = 999
  plan.tour.first_day.driving = sample.hours(0)
  plan.tour.second_day.driving = sample.hours(0)
  plan.limits = Limits { ..plan.limits, stint: sample.hours(0, minutes: 15), break_length: 1440 }
  plan.hotels.clear()
  plan.hotels["far"] = Hotel {
    ..sample.canal_house,
    evening_drive: 1440,
    morning_drive: 1440,
    handling: 1440,
    price: 99_999.00,
  }

  plan.hotels["near"] = Hotel {
    ..sample.seal_point,
    evening_drive: 0,
    morning_drive: 0,
    handling: 0,
    price: 0.00,
  }

  tab = open_tab("/")
  tab.store(:unsent, "plan", json.encode(plan))
  expect tab.texts(css(".rank")) == ["Best", "Out"]
  expect tab.texts(css("[data-measure=cost] .fact"))
    == ["£0 each · £0", "£99,999 each · £99,899,001"]
  expect tab.texts(css(".night div:first-child dd")) == ["16:45", "16:45 (day 98)"]
}

test "random clicking and typing never breaks the page" {
  set_time_limit(3m)
  open_tab("/").run_random_steps(200)
}
