import test_tabs { BrowserTab, css, open_tab }
import ../helpers { enter, headline, save_form, stored_text }

with test_tabs

test "every field of the tour reaches the board" {
  tab = open_tab("/")
  save_form(tab, "Edit tour", [
    ("Tour", "West coast"),
    ("Passengers", "31"),
    ("Prices are in", "Euros"),
    ("Last sight of the day", "Cashel"),
    ("Driver’s duty starts", "08:00"),
    ("Coach leaves for the hotel", "15:00"),
    ("Driving done by then (h:mm)", "2"),
    ("Group can leave from", "08:10"),
    ("Morning booking", "the boat"),
    ("Must be there by", "10:00"),
    ("Sights after it", "Aran"),
    ("Driving after it (h:mm)", "1:15"),
    ("Driver’s duty ends", "17:00"),
  ])

  expect tab.texts(css("h1, .route")) == ["West coast", "31 passengers · Cashel → Aran"]
  expect tab.is_visible("€62 each · €1,922")
  expect tab.texts(css("td:nth-of-type(1) :is(.figures, .breach)")) == [
    "Driving 3h35 / 9h Duty 8h55 / 13h",
    "Arrives 16:35 Rest from 16:55 Rest ends 03:55 Leaves 08:10",
    "Driving 3h15 / 9h Duty 9h10 / 13h",
    "Misses the boat by 10 min Can’t leave before 08:10, so arrives 10:10 for 10:00.",
  ]
}

test "a day that can't happen is refused, with the reason" {
  tab = open_tab("/")
  save_form(tab, "Edit tour", [("Coach leaves for the hotel", "04:30")])
  expect tab.has_text(css("dialog"), "Day 1’s driving has to fit")

  tab.type("Coach leaves for the hotel", "16:30")
  tab.type("Driving after it (h:mm)", "1.5")
  tab.click("Save")
  expect tab.texts(css(".field-error")) == ["This must be up to 24 hours, such as 3 or 4:30."]

  tab.type("Driving after it (h:mm)", "9")
  tab.click("Save")
  expect tab.has_text(css("dialog"), "Day 2’s driving has to fit")
  tab.click("Cancel")
  expect tab.is_disabled("Undo")
}

test "the driving on each side of the night can be blank, or up to that day's driving" {
  (field, most, too_much, reason) = each(
    ("Driving since the last break", "3:30", "3:31", "can’t be more than the driving done by then"),
    ("Driving before the next break", "3:00", "3:01", "can’t be more than the driving after"),
  )

  tab = open_tab("/")
  tab.click("Edit tour")
  expect tab.value(field) == "0:00"
  tab.type(field, too_much)
  tab.click("Save")
  expect tab.has_text(css("dialog"), reason) and stored_text(tab) is none

  for text in [most, "", "0:00"] {
    tab.type(field, text)
    tab.click("Save")
    tab.reload()
    tab.click("Edit tour")
    expect tab.value(field) == text
  }
}

// The time of arriving, the time of leaving, the pillar and the outcome, for the nth hotel.
fn summary(tab: BrowserTab, nth: Int) -> Text {
  parts = ":is(.night :is(:first-child, :last-child) > dd, .pillar, .outcome strong)"
  tab.texts(css("td:nth-of-type({nth}) {parts}")).join(", ")
}

test "driving since the last break brings a break into the evening drive" {
  tab = open_tab("/")
  save_form(tab, "Edit tour", [("Driving since the last break", "3:30")])
  expect summary(tab, 3) == "20:10, 08:45, 5 min, Misses dinner by 10 min"
  expect summary(tab, 5) == "20:55, 08:55, 45 min, Works"
  expect summary(tab, 6) == "21:40, 09:10, Out even on clear roads, Misses Oban ferry by 70 min"
  expect tab.is_visible("Stay at Seal Point")
  expect tab.attribute(css("td:nth-of-type(3) [data-activity=pause]"), "data-tip")
    == "Break, 17:30 to 18:15"

  tab.click("Timetable for Heron Lodge")
  expect tab.texts(css(".entries tr", showing: "Break")) == ["Day 1, 17:30 Break 45 min"]
}

test "one minute more since the last break can cost a whole break" {
  tab = open_tab("/")
  save_form(tab, "Edit tour", [("Driving since the last break", "1:35")])
  expect summary(tab, 3) == "19:25, 08:45, 15 min, Works" and tab.is_visible("Stay at Heron Lodge")
  save_form(tab, "Edit tour", [("Driving since the last break", "1:36")])
  expect summary(tab, 3) == "20:10, 08:45, 14 min, Misses dinner by 10 min"
}

test "driving before the next break can end the morning drive with a break" {
  tab = open_tab("/")
  others = css("td:not(:nth-of-type(1)) .strip")
  before = tab.texts(others)
  save_form(tab, "Edit tour", [("Driving before the next break", "2:30")])
  expect summary(tab, 1) == "18:05, 07:20, 110 min, Works" and tab.texts(others) == before
  save_form(tab, "Edit tour", [("Driving before the next break", "3:00")])
  expect summary(tab, 1) == "18:05, 07:00, Out even on clear roads, Misses Oban ferry by 25 min"
  expect tab.texts(others) == before and before.size == 5
}

test "an entry can't make a break that the day has no time for, and the page says so" {
  tab = open_tab("/")
  expect tab.count(css(".assumed p")) == 0
  save_form(tab, "Edit tour", [
    ("Driver’s duty starts", "12:00"),
    ("Driving done by then (h:mm)", "4:15"),
  ])
  expect tab.texts(css(".assumed p"))
    == ["Day 1 counts 4h15 of unbroken driving, since it has no time for a break."]
  expect summary(tab, 3) == "20:10, 08:45, 5 min, Misses dinner by 10 min"
  expect tab.is_visible("Stay at Seal Point")
}

test "an entry above the limit on a stint rules out every hotel, and counts as one whole stint" {
  tab = open_tab("/")
  save_form(tab, "Edit tour", [("Driving since the last break", "3:30")])
  enter(tab, "Break after driving h", "3:00")
  reason = "Day 1 unbroken driving over by 30 min"
  expect tab.is_visible("No hotel works")
  expect tab.count(css(".breach", text: "{reason} 3h30 against a limit of 3h.")) == 6
  expect summary(tab, 1) == "18:50, 07:20, Out even on clear roads, {reason}"
  expect summary(tab, 5)
    == "21:40, 09:10, Out even on clear roads, {reason}, Misses Oban ferry by 15 min"

  tab.click("Timetable for Trossachs Gate")
  expect tab.texts(css(".margins tr", showing: "unbroken"))
    == ["Day 1 unbroken driving 3h30 3h 30 min over"]
  expect tab.texts(css(".entries tr", showing: "Break")) == ["Day 1, 16:30 Break 45 min"]
}

test "the party is kept, from nobody alone and no crew to everybody alone and nine" {
  tab = open_tab("/")
  tab.click("Edit tour")
  expect (tab.value("Passengers sleeping alone"), tab.value("Crew")) == ("6", "1")
  for (alone, crew) in [("40", "9"), ("0", "0")] {
    tab.type("Passengers sleeping alone", alone)
    tab.type("Crew", crew)
    tab.click("Save")
    tab.reload()
    tab.click("Edit tour")
    expect tab.value("Passengers sleeping alone") == alone and tab.value("Crew") == crew
  }
}

const too_many_alone = "There can’t be more passengers sleeping alone than there are passengers."

test "a party that's out of range is refused, with the reason" {
  set_time_limit(2m)
  mistakes = [
    ("Passengers sleeping alone", "41", too_many_alone),
    ("Passengers", "5", too_many_alone),
    ("Passengers sleeping alone", "-1", "Enter from 0 up to the number of passengers."),
    ("Crew", "10", "Enter from 0 to 9 crew."),
  ]

  tab = open_tab("/")
  for (field, text, reason) in mistakes {
    save_form(tab, "Edit tour", [(field, text)])
    expect tab.is_visible(reason) and stored_text(tab) is none
    tab.click("Cancel")
  }
}

test "two tabs can't between them leave more sleeping alone than there are passengers" {
  (first, second) = (open_tab("/"), open_tab("/"))
  first.click("Edit tour")
  first.type("Passengers sleeping alone", "30")
  save_form(second, "Edit tour", [("Passengers", "20")])
  saved = stored_text(second)

  // The first press only points out the other tab's change.
  for _ in 0..2 { first.click("Save") }
  expect first.is_visible(too_many_alone) and stored_text(first) == saved
}

test "a day 2 with no time for its own break rules out every hotel" {
  tab = open_tab("/")
  save_form(tab, "Edit tour", [
    ("Driver’s duty ends", "14:40"),
    ("Driving after it (h:mm)", "5:00"),
  ])
  expect headline(tab) == "No hotel works"
  reason =
    "Day 2 breaks short by 25 min The sightseeing needs 45 min of breaks, and has 20 min free."
  expect tab.count(css(".breach", text: reason)) == 6
  expect tab.texts(css(".assumed p"))
    == ["Day 2 counts 4h30 of unbroken driving, since it has no time for a break."]
  tab.click("Timetable for Heron Lodge")
  expect tab.texts(css(".margins tbody tr")).last()
    == "Day 2 sightseeing’s breaks 45 min 20 min 25 min over"
}
