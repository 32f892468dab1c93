import test_tabs { BoundingBox, BrowserTab, css, open_tab }
import ../helpers { store_plan }
import ../rules/plan { Plan }
import ../rules/sample { at, hours }
import ../rules/tour { FirstDay, Hotel, Limits, SecondDay }

with test_tabs

test "a strip gives the night's times and each day's hours" {
  tab = open_tab("/")
  expect tab.texts(css("td:nth-of-type(3) .figures")) == [
    "Driving 6h25 / 9h Duty 10h40 / 13h",
    "Arrives 19:25 Rest from 19:40 Rest ends 06:40 Leaves 08:45",
    "Driving 3h35 / 9h Duty 9h30 / 13h",
  ]

  expect tab.texts(css("td:nth-of-type(3) .deadline")) == ["20:00 Dinner", "09:20 Oban ferry"]
  expect tab.count(css(".missed")) == 1 and tab.count(css("td:last-child .missed")) == 1
}

test "a strip is drawn to the scale of its axis" {
  tab = open_tab("/")

  // The strip runs for 33 hours from 09:00, and this rest begins 10h40 into it.
  rest = css("td:nth-of-type(3) [data-activity=rest]")
  expect tab.attribute(rest, "style") == "top: 32.32%; height: 33.33%;"
  expect tab.attribute(rest, "data-tip") == "Night’s rest, 19:40 to 06:40"
  expect tab.attribute(css(".missed"), "style") == "top: 73.74%;"
  expect tab.attribute(css(".axis span", text: "Day 2"), "style") == "top: 45.45%;"
}

test "changing the weights alters no time and no price" {
  tab = open_tab("/")
  facts = css(".strip, .outcome, .fact")
  (before, totals) = (tab.texts(facts), tab.texts(css(".total")))
  for slider in ["Room cost", "Coach parking", "Luggage handling", "Walking distance"] {
    for weight in ["10", "0"] {
      tab.type("{slider} weight", weight)
      expect tab.texts(facts) == before and tab.texts(css(".total")) != totals
    }
  }
}

test "each label fits in the room that the layout's proof allows it" {
  tab = open_tab("/")
  tab.resize(each(390, 1280), 800)
  strip = tab.bounding_box(css("td:nth-of-type(1) .strip"))

  // Here dinner is at 19:45, the rest ends at 05:25 and the ferry goes at 09:20.
  room = [
    (".first-day", 0, strip_layout.day_height),
    ("[data-check=dinner] span", 3258 - deadline_height / 2, deadline_height),
    (".night", 6187 - night_height, night_height),
    ("[data-check=booking] span", 7374, deadline_height),
    (".second-day", 10_000 - strip_layout.day_height, strip_layout.day_height),
  ]

  for (label, top, height) in room {
    allowed = BoundingBox {
      ..strip,
      y: strip.y + strip.height * F64(top) / 10_000.0,
      height: strip.height * F64(height) / 10_000.0,
    }

    expect is_inside(tab.bounding_box(css("td:nth-of-type(1) {label}")), allowed)
  }

  expect tab.count(css(".displaced")) == 0
}

fn is_inside(inner: BoundingBox, outer: BoundingBox) -> Bool {
  outer.x <= inner.x
    and inner.x + inner.width <= outer.x + outer.width
    and outer.y <= inner.y
    and inner.y + inner.height <= outer.y + outer.height
}

// Lists each label that's cut off, is outside its box, or is covered by another.
fn unreadable_labels(tab: BrowserTab) -> List<Text> {
  var faults = List<Text>()
  strips = tab.bounding_boxes(css(".strip"))
  labels = css(".figures, .deadline span")
  (boxes, words) = (tab.bounding_boxes(labels), tab.texts(labels))
  expect boxes.size == words.size and boxes.size >= 4 * strips.size > 0
  for i, box in boxes {
    if not strips.any(strip => is_inside(box, strip)) { faults.push("{words[i]} is cut off") }
    for j in 0..i {
      if box.overlaps(boxes[j]) { faults.push("{words[i]} covers {words[j]}") }
    }
  }

  figures = css(".figures :is(dt, dd)")
  for i, figure in tab.bounding_boxes(figures) {
    if not boxes.any(box => is_inside(figure, box)) {
      faults.push("{tab.texts(figures)[i]} is outside its box")
    }
  }

  faults
}

test "a shorter rest doesn't bring the night's figures over the dinner label" {
  tab = open_tab("/")
  tab.type("Least rest at night h", "9:00")
  tab.click("Morning")
  expect tab.is_visible("19:45 Dinner")
  expect tab.texts(css(".displaced"))
    == ["Arrives 17:50 Rest from 18:10 Rest ends 03:10 Leaves 07:05"]
  expect unreadable_labels(tab) == []
}

// Near and far hotels, with dinners from the first minute of the day to the last.
fn awkward_plan() -> Plan {
  var plan = sample.plan()
  plan.hotels.clear()
  for dinner in [at(0, 0), at(10, 0), at(18, 0), at(20, 0), at(23, 59)] {
    for evening_drive in [0, 200] {
      plan.hotels["{dinner} {evening_drive}"] = Hotel {
        ..sample.heron_lodge,
        evening_drive,
        dinner,
      }
    }
  }

  plan
}

test "every label can be read, however early, late, long or short the days and the night" {
  set_time_limit(3m)
  tab = open_tab("/")
  tab.resize(each(390, 1280), 800)
  var plan = awkward_plan()
  days = [
    (at(0, 0), at(0, 0)), (at(0, 0), at(23, 59)), (at(9, 0), at(15, 0)), (at(23, 59), at(23, 59)),
  ]
  driving = hours(0)
  for (duty_starts, leaves) in days {
    plan.tour.first_day = FirstDay { place: "Stirling", duty_starts, leaves, driving }
    for (booked_for, duty_ends) in days {
      plan.tour.second_day = SecondDay { ..plan.tour.second_day, booked_for, duty_ends, driving }
      for rest in [0, 9, 24] {
        plan.limits.night_rest = hours(rest)
        store_plan(tab, plan)
        expect tab.value("Least rest at night h") == "{rest}:00"
        expect unreadable_labels(tab) == []
      }
    }
  }
}

test "the longest labels can be read on a phone, in a wide window and on paper" {
  var plan = awkward_plan()
  long_day = hours(10, minutes: 30)
  plan.limits = Limits { ..plan.limits, daily_driving: long_day, daily_duty: long_day }
  plan.hotels["far"] = Hotel { ..sample.heron_lodge, evening_drive: 1440, morning_drive: 1440 }

  tab = open_tab("/")
  store_plan(tab, plan)
  expect tab.count(css(".strip")) == 11
  expect tab.texts(css(".deadline.displaced"))
    == ["00:00 Dinner", "10:00 Dinner", "00:00 Dinner", "10:00 Dinner"]
  for width in [390, 1280, 2400] {
    tab.resize(width, 1000)
    expect unreadable_labels(tab) == []
  }

  tab.resize(720, 1000)
  tab.set_printing(true)
  expect unreadable_labels(tab) == []
}

test "day 2's figures keep their pale ground when a late night runs beneath them" {
  var plan = sample.plan()
  plan.limits.night_rest = hours(21)
  tab = open_tab("/")
  figures = css("td:last-child .second-day")
  store_plan(tab, plan)
  rest = tab.bounding_box(css("td:last-child [data-activity=rest]"))
  expect is_inside(tab.bounding_box(figures), rest)
  expect tab.attribute(figures, "data-activity") == "sightseeing"
}
