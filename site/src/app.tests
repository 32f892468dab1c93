import test_tabs { css, open_tab }
import ./helpers { enter, headline, read_bill, store_plan }
import ./rules/sample
import ./rules/tour { FirstDay, Hotel, Limits, SecondDay }

with test_tabs

test "the hotels stand in road order, and the one that's out says why" {
  tab = open_tab("/")
  expect tab.texts(css(".hotel h3")).join(", ")
    == "Trossachs Gate, Drovers’ Halt, Heron Lodge, Harbour Lights, Seal Point, Canal House"
  expect tab.texts(css(".hotel small"))[5] == "Crinan · 4h10"
  expect tab.texts(css(".rank")) == ["No. 4", "No. 3", "Best", "No. 5", "No. 2", "Out"]
  expect tab.count(css(".works")) == 5
  expect tab.texts(css("td:last-child .breach"))
    == ["Misses Oban ferry by 25 min Rest ends 08:10, so arrives 09:45 for 09:20."]
}

test "the verdict names the winner, and the hotel that really does take over" {
  tab = open_tab("/")
  expect tab.texts(css(".verdict > *")) == [
    "Stay at Heron Lodge",
    "The bill comes to £3,120. It works with up to 50 min of delay, and after that Seal Point takes over.",
  ]

  tab.type("Traffic delay", "51")
  expect tab.is_visible("Stay at Seal Point")
}

test "the example in README.md runs as shown" {
  tab = open_tab("/")
  expect headline(tab) == "Stay at Heron Lodge" and tab.value("Minutes of delay") == "15"
  expect tab.texts(css(":is(.wins, .out) .total")) == ["164.5", "193.5"]
  expect tab.is_visible("Misses Oban ferry by 25 min")
  enter(tab, "Minutes of delay", "51")
  expect tab.is_visible("Misses dinner by 1 min") and headline(tab) == "Stay at Seal Point"
  tab.click("Students")
  expect headline(tab) == "Stay at Drovers’ Halt"
  tab.click("Timetable for Drovers’ Halt")
  expect tab.is_visible("A night at Drovers’ Halt")
  tab.click("Close")
  expect read_bill(tab, 2).last() == "Rooms to book: 17 twins and 7 singles."
}

test "on a phone, the verdict and the controls stay in view as the hotels scroll past" {
  tab = open_tab("/")
  tab.resize(390, 800)
  tab.scroll_by(css(".app"), 2000, 0)
  for selector in [".verdict", ".tide-controls", "fieldset", ".hotel:last-child"] {
    box = tab.bounding_box(css(selector))
    expect box.x >= 0.0 and box.x + box.width <= 390.0
  }
}

// Each field that's typed into on the board, its widest entry, one that's too large, and its range.
const typed_fields = [
  ("Most driving a day h", "24:00", "24:01", "up to 24 hours"),
  ("Most duty a day h", "24:00", "24:01", "up to 24 hours"),
  ("Least rest at night h", "24:00", "24:01", "up to 24 hours"),
  ("Break after driving h", "24:00", "24:01", "from 0:15 to 24 hours"),
  ("Length of a break min", "1440", "1441", "up to 1440 minutes"),
  ("Minutes of delay", "180", "181", "from 0 to 180 minutes"),
]

test "every field on the board shows the whole of its widest entry" {
  set_time_limit(2m)
  tab = open_tab("/")
  tab.resize(each(390, 1280), 800)
  expect tab.count(css("input:not([type=range])")) == typed_fields.size

  // This has the longest words beside the delay.
  tab.click("Both")
  for (field, widest, _, _) in typed_fields {
    enter(tab, field, widest)
    expect tab.value(field) == widest and not tab.overflows_horizontally(field)
  }
}

test "every field on the board gives its range when it turns an entry down" {
  set_time_limit(2m)
  tab = open_tab("/")
  for (field, _, too_large, range) in typed_fields {
    before = tab.value(field)
    for text in [too_large, "-1", "1.5", "soon", ""] {
      enter(tab, field, text)
      expect tab.has_text(css("[role=alert], [aria-live]"), range)
      tab.click("Dismiss")
      expect tab.value(field) == before and tab.is_disabled("Undo")
    }
  }
}

test "the largest and smallest entries still draw, and rank as they should" {
  var plan = sample.plan()
  plan.tour.passengers = 999
  plan.tour.first_day.driving = sample.hours(0)
  plan.tour.second_day.driving = sample.hours(0)
  plan.limits = Limits { ..plan.limits, stint: sample.hours(0, minutes: 15), break_length: 1440 }
  plan.hotels.clear()
  plan.hotels["far"] = Hotel {
    ..sample.canal_house,
    evening_drive: 1440,
    morning_drive: 1440,
    handling: 1440,
    price: 99_999.00,
  }

  plan.hotels["near"] = Hotel {
    ..sample.seal_point,
    evening_drive: 0,
    morning_drive: 0,
    handling: 0,
    price: 0.00,
  }

  tab = open_tab("/")
  store_plan(tab, plan)
  expect tab.texts(css(".rank")) == ["Best", "Out"]
  expect tab.texts(css("[data-measure=cost] .fact"))
    == ["£0 each · £0", "£99,999 each · £99,899,001"]
  expect tab.texts(css(".night div:first-child dd")) == ["16:45", "16:45 (day 98)"]
}

test "a whole day of unbroken driving on each side of the night still draws" {
  var plan = sample.plan()
  (start, end, driving) = (sample.at(0, 0), sample.at(23, 59), sample.hours(23, minutes: 59))
  plan.tour.first_day = FirstDay {
    place: "Wick",
    duty_starts: start,
    leaves: end,
    driving,
    since_break: driving,
  }

  plan.tour.second_day = SecondDay {
    ..plan.tour.second_day,
    booked_for: start,
    duty_ends: end,
    driving,
    before_break: driving,
  }

  plan.limits.stint = sample.hours(0, minutes: 15)

  tab = open_tab("/")
  store_plan(tab, plan)
  expect tab.count(css(".breach", showing: "unbroken driving over by 1424 min")) == 12
  expect tab.count(css(".night")) == 6
}

test "random clicking and typing never breaks the page" {
  set_time_limit(3m)
  open_tab("/").run_random_steps(200)
}
