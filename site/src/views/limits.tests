import test_tabs { css, open_tab }
import ../helpers { enter, store_plan }
import ../rules/sample { at, hours }

with test_tabs

test "a shorter rest lets the far hotel catch the ferry and win" {
  tab = open_tab("/")
  enter(tab, "Least rest at night h", "10:36")
  expect tab.texts(css(".breach strong")) == ["Misses Oban ferry by 1 min"]
  enter(tab, "Least rest at night h", "10h35")
  expect tab.value("Least rest at night h") == "10:35"
  expect tab.is_visible("Stay at Canal House")
}

test "tighter limits on driving and duty apply to both days" {
  tab = open_tab("/")
  enter(tab, "Most driving a day h", "4:45")
  enter(tab, "Most duty a day h", "9")
  expect tab.texts(css("td:nth-of-type(1) .breach strong")) == [
    "Day 1 driving over by 20 min",
    "Day 1 duty over by 25 min",
    "Day 2 driving over by 15 min",
    "Day 2 duty over by 120 min",
  ]

  expect tab.count(css("td:nth-of-type(1) .over")) == 4
  expect tab.is_visible("No hotel works")
}

test "the planner's own breaks are added to the drive" {
  tab = open_tab("/")
  enter(tab, "Break after driving h", "2")
  enter(tab, "Length of a break min", "40")
  expect tab.texts(css(".breach"))[0] == "Misses dinner by 5 min Arrives 20:05 for 20:00."
}

test "breaks that the sightseeing has no time for rule out every hotel, with the minutes" {
  tab = open_tab("/")
  enter(tab, "Break after driving h", "0:30")
  expect tab.is_visible("No hotel works")
  reason = "Day 1 breaks short by 30 min The sightseeing needs 4h30 of breaks, and has 4h free."
  expect tab.count(css(".breach", text: reason)) == 6
  tab.click("Timetable for Heron Lodge")
  expect tab.texts(css(".margins tr", showing: "breaks"))
    == ["Day 1 sightseeing’s breaks 4h30 4h 30 min over"]
}

test "a limit that can't be read is turned down, and the old one stands" {
  tab = open_tab("/")
  before = tab.texts(css(".strip"))
  for text in ["", "0", "25", "4.30"] {
    tab.type("Break after driving h", text)
    tab.focus("Most duty a day h")
    expect tab.value("Break after driving h") == "4:30"
    expect tab.texts(css(".strip")) == before
  }

  expect tab.is_visible(
    "“Break after driving” wasn’t changed. Enter from 0:15 to 24 hours, such as 4:30."
  )
}

test "each field shows its own limit" {
  tab = open_tab("/")
  expect Limit.all.map(limit => tab.value("{limit.label} {limit.unit}"))
    == ["9:00", "13:00", "11:00", "4:30", "45"]
}

test "a working hotel names the limit or booking that the traffic would break first" {
  tab = open_tab("/")
  expect tab.texts(css(".spare-delay"))[0] == "Can take 95 min more, and then misses Oban ferry."
  expect tab.texts(css(".spare-delay"))[3]
    == "Can take 60 min more, and then breaks day 1’s duty limit."
  enter(tab, "Most driving a day h", "5:17")
  expect tab.texts(css(".spare-delay"))
    == ["Can take 12 min more, and then breaks day 1’s driving limit."]
  tab.click("Morning")
  expect tab.texts(css(".spare-delay"))
    == ["Can take 2 min more, and then breaks day 2’s driving limit."]
  enter(tab, "Most duty a day h", "11:16")
  expect tab.texts(css(".spare-delay"))
    == ["Can take 1 min more, and then breaks day 2’s duty limit."]
}

test "twenty minutes isn't taken for twenty hours" {
  tab = open_tab("/")
  for text in ["0 20", "0020"] {
    enter(tab, "Break after driving h", text)
    expect tab.value("Break after driving h") == "4:30"
  }
}

test "the longest notices about breaks come and go without moving the controls below" {
  var plan = sample.plan()
  plan.tour.first_day.duty_starts = at(12, 0)
  plan.tour.second_day.duty_ends = at(13, 20)
  plan.limits.stint = hours(2, minutes: 40)
  tab = open_tab("/")
  tab.resize(each(390, 1280), 2000)
  store_plan(tab, plan)
  expect tab.count(css(".assumed p", showing: "0 min of unbroken driving")) == 2
  before = tab.bounding_box("Morning")
  enter(tab, "Length of a break min", "0")
  expect tab.count(css(".assumed p")) == 0 and tab.bounding_box("Morning") == before
}
