import test_tabs { BrowserTab, css, open_tab, wait }
import ../helpers {
  book, booked, choose, headline, open_file, price_field, read_bill, remove_hotel, save_form,
  sentences, store_plan, store_text, stored_text,
}

with test_tabs

test "a tour that's saved to a file opens as it was" {
  tab = open_tab("/")
  tab.click("Students")
  tab.type("Traffic delay", "70")
  board = tab.texts(css(".board"))
  choose(tab, "Save to a file")
  choose(tab, "Restore the sample")
  tab.click("Restore")
  expect tab.value("Traffic delay") == "15"
  open_file(tab, tab.downloads()[0].body)
  expect tab.texts(css(".board")) == board
}

test "a file is named after its tour, and has the names that saved tours have always had" {
  tab = open_tab("/")
  book(tab, "Heron Lodge")
  save_form(tab, "Edit tour", [("Prices are in", "Dollars")])
  expect headline(tab) == "Keep Heron Lodge"
    and sentences(tab).starts_with("The bill comes to $3,120. ")
  expect tab.has_text(css(".scales"), "10 at $50 a passenger, falling evenly to 0 at $100.")

  choose(tab, "Save to a file")
  file = tab.downloads()[0]
  expect file.name == "Edinburgh to the Isle of Mull.json" and stored_text(tab) == file.body.utf8()
  expect file.body.contains(`"booking":"Oban ferry","booked_for":"09:20"`)
  expect file.body.contains(`"booked_id":"loch awe"`)
}

// The sample, as the first version saved it.
const first_sample = `{"tour":{"title":"Edinburgh to the Isle of Mull","passengers":40,"currency":"pounds","first_day":{"place":"Edinburgh Castle","duty_starts":"09:00","leaves":"16:30","driving":"3:30"},"earliest_departure":"07:00","second_day":{"place":"Mull and Iona","booking":"Oban ferry","booked_for":"09:20","duty_ends":"18:00","driving":"3:00"}},"limits":{"daily_driving":"9:00","daily_duty":"13:00","stint":"4:30","break_length":45,"night_rest":"11:00"},"hotels":{"callander":{"name":"Trossachs Gate","place":"Callander","evening_drive":80,"morning_drive":120,"handling":20,"dinner":"19:45","price":62.00,"parking":"coach_park","luggage":"lift","walk":180},"tyndrum":{"name":"Drovers’ Halt","place":"Tyndrum","evening_drive":135,"morning_drive":60,"handling":10,"price":58.00,"parking":"on_site","luggage":"stairs","walk":40},"loch awe":{"name":"Heron Lodge","place":"Loch Awe","evening_drive":160,"morning_drive":35,"handling":15,"dinner":"20:00","price":78.00,"parking":"reserved_bay","luggage":"to_rooms","walk":60},"oban":{"name":"Harbour Lights","place":"Oban","evening_drive":195,"morning_drive":5,"handling":35,"price":89.00,"parking":"street","luggage":"to_lobby","walk":120},"benderloch":{"name":"Seal Point","place":"Benderloch","evening_drive":205,"morning_drive":25,"handling":15,"price":71.00,"parking":"reserved_bay","luggage":"to_lobby","walk":80},"crinan":{"name":"Canal House","place":"Crinan","evening_drive":250,"morning_drive":80,"handling":15,"price":54.00,"parking":"reserved_bay","luggage":"to_rooms","walk":20}},"scales":{"good_price":50.00,"worst_price":100.00,"worst_walk":400},"weights":{"cost":5,"parking":5,"luggage":5,"walk":5},"traffic":{"delay":15,"period":"evening"}}`

test "a file from before the entries about breaks opens with both blank, and the same answers" {
  tab = open_tab("/")
  cells = tab.texts(css(".board td"))
  open_file(tab, first_sample)
  expect tab.count(css("dialog")) == 0
  expect tab.texts(css(".assumed p")) == [
    "Day 1’s breaks are assumed to fall at the best times. Say when in Edit tour.",
    "Day 2’s breaks are assumed to fall at the best times. Say when in Edit tour.",
  ]

  expect tab.is_visible("Stay at Heron Lodge") and tab.texts(css(".pillar"))[2] == "50 min"
  expect tab.texts(css(".board td")) == cells
  tab.click("Edit tour")
  expect tab.value("Driving since the last break") == ""
  expect tab.value("Driving before the next break") == ""
}

test "a file from before quotes opens with nobody alone, no crew and the same figures" {
  file = first_sample
    .replace(`"passengers":40`, `"passengers":41`)
    .replace(`"driving":"3:30"`, `"driving":"3:30","since_break":"0:00"`)
    .replace(`"driving":"3:00"`, `"driving":"3:00","before_break":"0:00"`)

  tab = open_tab("/")
  open_file(tab, file)
  expect tab.texts(css(".rank"))[2..4] == ["Best", "No. 5"]
  expect tab.texts(css("[data-measure=cost] .fact"))[2..4]
    == ["£78 each · £3,198", "£89 each · £3,649"]
  expect read_bill(tab, 3).last() == "Rooms to book: 20 twins and 1 single."
  tab.click("Edit tour")
  expect (tab.value("Passengers sleeping alone"), tab.value("Crew")) == ("0", "0")
}

// The sample, as it was saved before a hotel could be booked.
const unbooked_sample = `{"tour":{"title":"Edinburgh to the Isle of Mull","passengers":40,"alone":6,"crew":1,"currency":"pounds","first_day":{"place":"Edinburgh Castle","duty_starts":"09:00","leaves":"16:30","driving":"3:30","since_break":"0:00"},"earliest_departure":"07:00","second_day":{"place":"Mull and Iona","booking":"Oban ferry","booked_for":"09:20","duty_ends":"18:00","driving":"3:00","before_break":"0:00"}},"limits":{"daily_driving":"9:00","daily_duty":"13:00","stint":"4:30","break_length":45,"night_rest":"11:00"},"hotels":{"callander":{"name":"Trossachs Gate","place":"Callander","evening_drive":80,"morning_drive":120,"handling":20,"dinner":"19:45","price":62.00,"quote":{},"parking":"coach_park","luggage":"lift","walk":180},"tyndrum":{"name":"Drovers’ Halt","place":"Tyndrum","evening_drive":135,"morning_drive":60,"handling":10,"price":58.00,"quote":{},"parking":"on_site","luggage":"stairs","walk":40},"loch awe":{"name":"Heron Lodge","place":"Loch Awe","evening_drive":160,"morning_drive":35,"handling":15,"dinner":"20:00","price":78.00,"quote":{},"parking":"reserved_bay","luggage":"to_rooms","walk":60},"oban":{"name":"Harbour Lights","place":"Oban","evening_drive":195,"morning_drive":5,"handling":35,"price":84.00,"quote":{"single_supplement":25.00,"twin_supplement":35.00,"crew_room":45.00,"porterage":1.50,"parking_fee":9.00,"one_free_per":20,"twins_held":20,"singles_held":4},"parking":"street","luggage":"to_lobby","walk":120},"benderloch":{"name":"Seal Point","place":"Benderloch","evening_drive":205,"morning_drive":25,"handling":15,"price":71.00,"quote":{},"parking":"reserved_bay","luggage":"to_lobby","walk":80},"crinan":{"name":"Canal House","place":"Crinan","evening_drive":250,"morning_drive":80,"handling":15,"price":54.00,"quote":{},"parking":"reserved_bay","luggage":"to_rooms","walk":20}},"scales":{"good_price":50.00,"worst_price":100.00,"worst_walk":400},"weights":{"cost":5,"parking":5,"luggage":5,"walk":5},"traffic":{"delay":15,"period":"evening"}}`

test "a file from before booked hotels opens with none booked, and the same verdict and figures" {
  tab = open_tab("/")
  shown = tab.texts(css(".verdict, .board"))
  book(tab, "Heron Lodge")
  expect booked(tab) == ["Heron Lodge"]
  open_file(tab, unbooked_sample)
  tab.click("Open")
  expect booked(tab).is_empty() and tab.texts(css(".verdict, .board")) == shown
}

test "a file that isn't a tour, or has an entry out of range, changes nothing" {
  set_time_limit(2m)
  saved = json.encode(sample.plan())
  texts = [
    "hello",
    "[]",
    saved.replace(`"cost":5`, `"cost":11`),
    saved.replace(`"since_break":"0:00"`, `"since_break":"3:31"`),
    saved.replace(`"before_break":"0:00"`, `"before_break":"3:01"`),
    saved.replace(`"alone":6`, `"alone":41`),
    saved.replace(`"crew":1`, `"crew":10`),
    saved.replace(`"one_free_per":20`, `"one_free_per":0`),
    saved.replace(`"twins_held":20`, `"twins_held":1000`),
    saved.replace(`"parking_fee":9.00`, `"parking_fee":-1.00`),
  ]

  for text in texts {
    tab = open_tab("/")
    open_file(tab, text)
    expect tab.is_visible("That file couldn’t be read as a tour, so nothing has changed.")
    expect tab.is_disabled("Undo")
  }
}

test "with no hotels the page asks for one, and Undo brings them back" {
  tab = open_tab("/")
  choose(tab, "Remove all hotels")
  expect tab.is_visible("No hotels yet")
  tab.click("Add the first hotel")
  tab.click("Cancel")
  tab.click("Undo")
  expect tab.count(css(".hotel")) == 6
}

test "a removed hotel can't be put back into a different tour" {
  var other = sample.plan()
  other.tour.title = "Ring of Kerry"
  other.hotels.clear()

  tab = open_tab("/")
  remove_hotel(tab, "Heron Lodge")
  expect tab.is_visible("Put it back")
  if each(true, false) {
    open_file(tab, json.encode(other))
    tab.click("Open")
  } else {
    store_plan(tab, other)
  }

  wait(1s)
  expect tab.is_visible("Ring of Kerry") and not tab.is_visible("Put it back")
}

fn one_hotel_tour(title: Str) -> Text {
  var plan = sample.plan()
  plan.tour.title = title
  plan.hotels.retain((id, _) => id == "oban")
  json.encode(plan)
}

// Each choice that can lose a tour is known here by the button that agrees to it.
const agreements = ["Open", "Restore", "Remove"]

fn start(tab: BrowserTab, agreement: Str) {
  match agreement {
    "Open" => open_file(tab, one_hotel_tour("Ring of Kerry"))
    "Restore" => choose(tab, "Restore the sample")
    else => choose(tab, "Remove all hotels")
  }
}

table hotels_after(agreement: Str) -> Int {
  "Open"    => 1
  "Restore" => 6
  else      => 0
}

test "nothing is lost until the planner agrees, and then one Undo brings it back" {
  set_time_limit(2m)
  agreement = each(agreements)
  tab = open_tab("/")
  save_form(tab, "Edit Heron Lodge", [(price_field, "70")])
  saved = stored_text(tab)

  for is_escaped in [true, false] {
    start(tab, agreement)
    expect tab.has_text(css("dialog"), "“Edinburgh to the Isle of Mull”")
    expect tab.has_text(css("dialog"), " 6 hotels") and tab.is_focused("Cancel")
    if is_escaped { tab.press("escape") } else { tab.click("Cancel") }
    expect tab.count(css("dialog")) == 0 and tab.count(css(".hotel")) == 6
    expect stored_text(tab) == saved and tab.count("Dismiss") == 0
  }

  start(tab, agreement)
  tab.click(agreement)
  expect tab.count(css(".hotel")) == hotels_after(agreement)
  expect not tab.is_visible("£70 each · £2,800")
  tab.click("Undo")
  expect tab.is_visible("£70 each · £2,800") and stored_text(tab) == saved
}

test "nothing is asked about the untouched sample" {
  agreement = each(agreements)
  tab = open_tab("/")
  start(tab, agreement)
  expect tab.count(css("dialog")) == 0 and tab.count(css(".hotel")) == hotels_after(agreement)
}

test "nothing is asked when nothing would change" {
  tab = open_tab("/")
  choose(tab, "Remove all hotels")
  saved = stored_text(tab) else panic("the change wasn't saved")
  choose(tab, "Remove all hotels")
  expect tab.count(css("dialog")) == 0
  for text in [saved, "hello"] {
    open_file(tab, text)
    expect tab.count(css("dialog")) == 0 and stored_text(tab) == saved
  }

  expect tab.is_visible("That file couldn’t be read as a tour, so nothing has changed.")
}

test "the question is about the latest tour, whenever another tab saved it" {
  set_time_limit(2m)
  (agreement, is_heard) = (each(agreements), each(true, false))
  tab = open_tab("/")
  store_text(tab, one_hotel_tour("West coast"), is_heard: is_heard)
  start(tab, agreement)
  expect tab.has_text(css("dialog"), "“West coast”") and tab.has_text(css("dialog"), " 1 hotel")

  store_text(tab, one_hotel_tour("East coast"), is_heard: is_heard)
  tab.click(agreement)
  expect tab.has_text(css("dialog"), "“East coast”")
  expect stored_text(tab) == one_hotel_tour("East coast")

  tab.click(agreement)
  expect tab.count(css("dialog")) == 0 and stored_text(tab) != one_hotel_tour("East coast")
}
