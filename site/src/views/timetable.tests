import test_tabs { css, open_tab }
import ../helpers { enter, remove_hotel }

with test_tabs

test "a timetable has every stretch of both days, and the margin on each limit" {
  tab = open_tab("/")
  tab.click("Both")
  tab.type("Traffic delay", "55")
  tab.click("Timetable for Heron Lodge")
  expect tab.is_visible("With 55 min of delay on each drive.")
  expect tab.texts(css(".margins tbody tr")) == [
    "Dinner 20:05 20:00 5 min late",
    "Day 1 driving 7h05 9h 115 min spare",
    "Day 1 duty 11h20 13h 100 min spare",
    "Morning booking 09:20 09:20 On time",
    "Day 2 driving 4h30 9h 270 min spare",
    "Day 2 duty 10h25 13h 155 min spare",
  ]

  expect tab.texts(css(".entries tbody tr")).filter(row => not row.is_empty()) == [
    "Day 1, 09:00 Sightseeing, ending at Edinburgh Castle 7h30",
    "Day 1, 16:30 Drive to Heron Lodge 2h40",
    "Day 1, 19:10 In traffic 55 min",
    "Day 1, 20:05 Unload and park 15 min",
    "Day 1, 20:20 Night’s rest 11h",
    "Day 2, 07:20 Time in hand 15 min",
    "Day 2, 07:35 Fetch and load the coach 15 min",
    "Day 2, 07:50 Drive to Oban ferry 35 min",
    "Day 2, 08:25 In traffic 55 min",
    "Day 2, 09:20 Oban ferry, then Mull and Iona 8h40",
  ]

  tab.click("Close")
  expect tab.count(css(".entries")) == 0
}

test "a timetable says when the ferry is missed, and when another tab removes its hotel" {
  (first, second) = (open_tab("/"), open_tab("/"))
  first.click("Timetable for Canal House")
  expect first.is_visible("Too late for Oban ferry")
  remove_hotel(second, "Canal House")
  expect first.is_visible("This hotel has been removed in another tab.")
}

test "a printed timetable isn't followed by the rest of the page" {
  tab = open_tab("/")
  tab.click("Timetable for Heron Lodge")
  expect tab.is_visible(css(".method"))
  tab.set_printing(true)
  expect not tab.is_visible(css(".method"))
}

test "a timetable gives the delay that it allows for, and whether the ferry is caught" {
  tab = open_tab("/")
  tab.click("Morning")
  cases = [
    ("30", "With 30 min of delay on the morning drive.", "09:30 09:20 10 min late"),
    ("0", "On clear roads.", "09:20 09:20 On time"),
  ]

  for (delay, traffic, figures) in cases {
    enter(tab, "Minutes of delay", delay)
    tab.click("Timetable for Trossachs Gate")
    expect tab.is_visible(traffic)
    expect tab.texts(css(".margins tr", showing: "Morning booking"))
      == ["Morning booking {figures}"]
    tab.press("escape")
    expect tab.count(css("dialog")) == 0
  }
}
