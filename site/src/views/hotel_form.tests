import json
import test_tabs { BrowserTab, css, open_tab }
import ../helpers {
  book, booked, choose, fill_in, headline, price_field, remove_hotel, save_form, sentences,
  store_plan, stored_plan, stored_text, unbook,
}
import ../rules/sample

with test_tabs

// The entries that a new hotel can't do without.
const falls_inn = [
  ("Name", "Falls Inn"),
  ("Drive from Edinburgh Castle", "100"),
  ("Drive to Oban ferry", "90"),
  (price_field, "60.50"),
  ("Walk from coach to door (m)", "100"),
]

test "a new hotel takes its place along the road, with its own figures" {
  tab = open_tab("/")
  fill_in(tab, "Add hotel", falls_inn)
  tab.type("Town or village", "Killin")
  tab.type("Bags and parking, each way", "25")
  tab.type("Dinner time, if it’s booked", "18:20")
  tab.type("Coach parking", "Reserved bay")
  tab.type("Luggage handling", "Porters to lobby")
  tab.click("Save")
  expect tab.texts(css(".hotel small"))[1] == "Killin · 1h40"
  expect tab.texts(css("td:nth-of-type(2) .night dd")) == ["18:25", "18:50", "05:50", "07:50"]
  expect tab.texts(css("td:nth-of-type(2) .breach strong")) == ["Misses dinner by 5 min"]
  expect tab.texts(css("td:nth-of-type(2) .points")) == ["39.5", "50.0", "35.0", "37.5"]
  expect tab.is_visible("£60.50 each · £2,420")
}

test "adding twice gives two hotels, even with one name" {
  tab = open_tab("/")
  for _ in 0..2 { save_form(tab, "Add hotel", falls_inn) }
  expect tab.count(css(".hotel")) == 8
}

test "a form with mistakes says what they are, and saves nothing" {
  tab = open_tab("/")
  tab.click("Add hotel")
  tab.click("Save")
  expect tab.count(css(".field-error")) == 5
  tab.click("Cancel")

  fill_in(tab, "Add hotel", falls_inn)
  tab.type("Name", " ")
  tab.type(price_field, "-5")
  tab.click("Save")
  expect tab.texts(css(".field-error")) == ["Enter a name.", "Enter a price from 0 to 99,999."]
  tab.press("escape")
  tab.click("Discard")
  expect tab.count(css(".hotel")) == 6 and tab.is_disabled("Undo")
}

test "an edit that's abandoned is forgotten, and one that's saved is used" {
  tab = open_tab("/")
  tab.click("Edit Heron Lodge")
  tab.type("Name", "Egret Lodge")
  tab.click("Cancel")
  tab.click("Edit Heron Lodge")
  expect tab.value("Name") == "Heron Lodge"
  tab.type("Dinner time, if it’s booked", "")
  tab.click("Save")
  expect tab.texts(css(".pillar"))[2] == "110 min"
}

test "a removed hotel can be put back without losing later changes" {
  tab = open_tab("/")
  remove_hotel(tab, "Heron Lodge")
  expect tab.is_visible("Stay at Seal Point")
  expect tab.texts(css(".total")) == ["105.5", "122.0", "81.0", "154.0", "193.5"]
  tab.type("Traffic delay", "30")
  tab.click("Put it back")
  expect tab.is_visible("Stay at Heron Lodge") and tab.value("Traffic delay") == "30"
}

test "an edit isn't lost if another tab removes the hotel meanwhile" {
  (first, second) = (open_tab("/"), open_tab("/"))
  first.click("Edit Heron Lodge")
  first.type("Name", "Egret Lodge")
  remove_hotel(second, "Heron Lodge")
  first.click("Save")
  expect second.is_visible("Stay at Egret Lodge")
}

test "a stray Escape doesn't throw away a hotel that has just been typed in" {
  tab = open_tab("/")
  fill_in(tab, "Add hotel", falls_inn)
  tab.press("escape")
  expect tab.count(css("form .fields")) == 4
}

// Each field of a quote, and a different entry for each.
const quote_entries = [
  ("Single supplement (£)", "45.00"),
  ("Twin-for-one supplement (£)", "0.00"),
  ("Crew room, each (£)", "60.00"),
  ("Porterage per passenger (£)", "3.25"),
  ("Parking fee (£)", "99999.00"),
  ("One free place for every (paying passengers)", "1"),
  ("Twins held", "999"),
  ("Singles held", "0"),
]

test "a quote is folded away until it has entries, and each is kept or cleared" {
  set_time_limit(2m)
  tab = open_tab("/")
  tab.click("Edit Heron Lodge")
  expect not tab.is_visible("Twins held")
  tab.click(css("summary"))
  for (field, text) in quote_entries { tab.type(field, text) }
  tab.click("Save")
  expect saved_quote(tab) == Quote {
    single_supplement: 45.00,
    twin_supplement: 0.00,
    crew_room: 60.00,
    porterage: 3.25,
    parking_fee: 99_999.00,
    one_free_per: 1,
    twins_held: 999,
    singles_held: 0,
  }

  tab.reload()
  tab.click("Edit Heron Lodge")
  for (field, text) in quote_entries {
    expect tab.is_visible(field) and tab.value(field) == text
    tab.type(field, "")
  }

  tab.click("Save")
  expect saved_quote(tab) == Quote {}
}

fn saved_quote(tab: BrowserTab) -> Quote? { (try stored_plan(tab)).hotels.get("loch awe")?.quote }

test "a quote that's out of range is refused with the reason, even if it has been folded away" {
  set_time_limit(2m)
  mistakes = [
    (
      "One free place for every (paying passengers)",
      "0",
      "Enter from 1 to 999, or leave it blank for none.",
    ),
    ("Twins held", "1000", "Enter from 0 to 999 rooms."),
    ("Parking fee (£)", "-1", "Enter a price from 0 to 99,999."),
    ("Twins held", "1,000", "Enter from 0 to 999 rooms."),
  ]

  tab = open_tab("/")
  for (field, text, reason) in mistakes {
    tab.click("Edit Heron Lodge")
    tab.click(css("summary"))
    tab.type(field, text)
    tab.click("Save")
    expect tab.texts(css(".field-error")) == [reason] and tab.is_focused(field)
    tab.click(css("summary"))
    tab.click("Save")
    expect tab.is_visible("{field}: {reason}") and stored_text(tab) is none
    tab.click("Cancel")
  }
}

test "a hotel that's one twin short is out, though it arrives at the same time" {
  set_time_limit(2m)
  out = "19:25, Out even on clear roads, Short of 1 room"
  cases = [
    ("19", "5", "19:25, 50 min", "Heron Lodge"),
    ("19", "4", "{out} Needs 20 twins, and holds 19.", "Seal Point"),
    ("16", "30", "{out} Needs 17 twins, and holds 16.", "Seal Point"),
  ]

  tab = open_tab("/")
  figures = css("td:nth-of-type(3) :is(.night :first-child > dd, .pillar, .breach)")
  for (twins, singles, shown, winner) in cases {
    save_form(tab, "Edit Heron Lodge", [("Twins held", twins), ("Singles held", singles)])
    expect tab.texts(figures).join(", ") == shown and tab.is_visible("Stay at {winner}")
  }
}

test "a shortage comes after other reasons, and a hotel that's short never takes over" {
  set_time_limit(2m)
  tab = open_tab("/")
  save_form(tab, "Edit Seal Point", [("Twins held", "15"), ("Singles held", "0")])
  save_form(tab, "Edit Canal House", [("Twins held", "16")])
  expect tab.texts(css("td:nth-of-type(5) .outcome strong")) == ["Short of 9 rooms"]
  expect tab.texts(css("td:nth-of-type(6) .outcome strong"))
    == ["Misses Oban ferry by 25 min", "Short of 1 room"]
  expect tab.is_visible("Stay at Heron Lodge")
  expect tab.has_text(
    css(".verdict"),
    "up to 50 min of delay, and after that Drovers’ Halt takes over.",
  )
}

test "booking a hotel unbooks any other in one step of Undo, and changes no figure" {
  set_time_limit(2m)
  tab = open_tab("/")
  figures = tab.texts(css(".rank, .board td"))
  expect booked(tab).is_empty()
  book(tab, "Heron Lodge")
  book(tab, "Seal Point")
  expect booked(tab) == ["Seal Point"] and tab.texts(css(".rank, .board td")) == figures
  for is_printing in [true, false] {
    tab.set_printing(is_printing)
    expect tab.is_visible("Booked")
    expect tab.texts(css(".hotel:has(.booked) span")) == ["No. 2", "Booked"]
  }

  tab.click("Undo")
  expect booked(tab) == ["Heron Lodge"]
  tab.click("Redo")
  tab.reload()
  expect booked(tab) == ["Seal Point"]
  unbook(tab, "Seal Point")
  expect booked(tab).is_empty()
}

test "a new hotel can be booked, and stays so through edits that leave the tick box alone" {
  set_time_limit(2m)
  tab = open_tab("/")
  book(tab, "Heron Lodge")
  fill_in(tab, "Add hotel", falls_inn)
  tab.click("Already booked")
  tab.click("Save")
  expect booked(tab) == ["Falls Inn"]
  for hotel in ["Falls Inn", "Heron Lodge"] {
    save_form(tab, "Edit {hotel}", [("Name", "Old {hotel}")])
  }

  fill_in(tab, "Add hotel", falls_inn)
  tab.type("Name", "Old Falls Inn")
  tab.click("Save")
  remove_hotel(tab, "Seal Point")
  expect booked(tab) == ["Old Falls Inn"]
}

test "a tick counts as an edit, and is forgotten if the form is discarded" {
  tab = open_tab("/")
  tab.click("Edit Heron Lodge")
  tab.click("Already booked")
  tab.press("escape")
  tab.click("Discard")
  expect booked(tab).is_empty() and tab.is_disabled("Undo")
}

type Meanwhile = nothing | another_booked | another_unticked | another_undone

test "a hotel is put back booked, unless another has been booked since" {
  set_time_limit(2m)
  meanwhile = each(Meanwhile.all)
  tab = open_tab("/")
  book(tab, "Heron Lodge")
  remove_hotel(tab, "Heron Lodge")
  expect booked(tab).is_empty()
  if meanwhile != :nothing { book(tab, "Seal Point") }
  if meanwhile == :another_unticked { unbook(tab, "Seal Point") }
  if meanwhile == :another_undone { tab.click("Undo") }
  tab.click("Put it back")
  expect tab.count(css(".hotel")) == 6
  expect booked(tab).join(", ") == match meanwhile {
    :nothing | :another_undone => "Heron Lodge"
    :another_booked => "Seal Point"
    :another_unticked => ""
  }
}

test "an open form is unticked when another tab books a different hotel, which stays booked" {
  set_time_limit(2m)
  (first, second) = (open_tab("/"), open_tab("/"))
  book(first, "Heron Lodge")
  first.click("Edit Heron Lodge")
  book(second, "Seal Point")
  expect not first.is_checked("Already booked")
  first.type("Name", "Egret Lodge")
  first.click("Save")
  expect second.is_visible("Egret Lodge") and booked(second) == ["Seal Point"]
}

test "when two tabs book at the same time, only the later save's hotel is booked" {
  set_time_limit(2m)
  (first, second) = (open_tab("/"), open_tab("/"))
  first.click("Edit Heron Lodge")
  second.click("Edit Seal Point")
  for tab in [first, second] { tab.click("Already booked") }
  for tab in [first, second] { tab.click("Save") }
  expect booked(first) == ["Seal Point"] and booked(second) == ["Seal Point"]
}

// Its total, and what it costs.
fn heron_lodge_figures(tab: BrowserTab) -> List<Text> {
  tab.texts(css("td:nth-of-type(3) :is(.total, [data-tip='See the bill'])"))
}

// The first tab has Heron Lodge booked, and a new price typed in its form.
fn tabs_with_an_open_form() -> (BrowserTab, BrowserTab) {
  (first, second) = (open_tab("/"), open_tab("/"))
  book(first, "Heron Lodge")
  first.click("Edit Heron Lodge")
  first.type(price_field, "77")
  (first, second)
}

test "an open form doesn't book its hotel again when another tab removes it" {
  set_time_limit(2m)
  (first, second) = tabs_with_an_open_form()
  book(second, "Seal Point", entries: [(price_field, "69")])
  remove_hotel(second, "Heron Lodge")
  expect not first.is_checked("Already booked")
  first.click("Save")
  for tab in [first, second] {
    expect tab.count(css("dialog")) == 0 and booked(tab) == ["Seal Point"]
    expect heron_lodge_figures(tab) == ["165.5", "£77 each · £3,080"]
    expect tab.is_visible("Keep Seal Point")
    expect tab.has_text(
      css(".verdict p"),
      "The bill comes to £2,760. It’s only 9.5 points behind the best.",
    )
  }
}

test "a removed hotel comes back booked if its form's box is ticked, by hand or from before" {
  set_time_limit(2m)
  is_by_hand = each(true, false)
  (first, second) = tabs_with_an_open_form()
  if is_by_hand { book(second, "Seal Point", entries: [(price_field, "69")]) }
  remove_hotel(second, "Heron Lodge")
  if is_by_hand { first.click("Already booked") }
  expect first.is_checked("Already booked")
  first.click("Save")
  for tab in [first, second] {
    expect booked(tab) == ["Heron Lodge"] and tab.is_visible("Keep Heron Lodge")
    expect tab.has_text(css(".verdict p"), "The bill comes to £3,080.")
  }
}

// Every field of the form, apart from the quote's and the tick box.
const main_fields = [
  "Name",
  "Town or village",
  "Drive from Edinburgh Castle",
  "Drive to Oban ferry",
  "Bags and parking, each way",
  "Dinner time, if it’s booked",
  price_field,
  "Walk from coach to door (m)",
  "Coach parking",
  "Luggage handling",
]

fn entries_shown(tab: BrowserTab) -> (List<Text>, Bool) {
  fields = main_fields[..] + quote_entries.map(it => it.0)
  expect tab.count(css("form :is(input, select)")) == fields.size + 1
  (fields.map(field => tab.value(field)), tab.is_checked("Already booked"))
}

type Typed = nothing | new_price | mistake

test "a form keeps all that it shows when its hotel is removed, and one Save saves just that" {
  set_time_limit(2m)
  (typed, is_booked) = (each(Typed.all), each(true, false))
  var plan = sample.plan()
  plan.save_hotel("loch awe", sample.heron_lodge, not is_booked)
  tab = open_tab("/")
  store_plan(tab, plan)
  tab.click("Edit Heron Lodge")
  tab.click(css("summary"))
  if typed != :nothing {
    tab.type(price_field, if typed == :mistake { "7x" } else { "77" })
  }

  // Another tab changes every entry, and then removes the hotel.
  var hotel = sample.harbour_lights
  plan.save_hotel("loch awe", hotel, is_booked)
  store_plan(tab, plan)
  shown = entries_shown(tab)
  expect tab.value("Town or village") == "Oban" and shown.1 == is_booked
  plan.remove_hotel("loch awe")
  store_plan(tab, plan)
  expect tab.is_visible("Add a hotel") and entries_shown(tab) == shown

  if typed == :mistake {
    tab.click("Save")
    expect entries_shown(tab) == shown and stored_text(tab) == json.encode(plan)
    expect tab.attribute(price_field, "aria-invalid") == "true"
    tab.type(price_field, "77")
  }

  tab.click("Save")
  if typed != :nothing { hotel.price = 77.00 }
  plan.save_hotel("loch awe", hotel, is_booked)
  expect stored_text(tab) == json.encode(plan)
}

test "Remove asks nothing about what was typed, and Put it back doesn't bring that back" {
  set_time_limit(2m)
  tab = open_tab("/")
  book(tab, "Heron Lodge")
  fill_in(tab, "Edit Heron Lodge", [(price_field, "60")])
  tab.click("Remove")
  expect tab.count(css("dialog")) == 0 and headline(tab) == "Stay at Seal Point"
  tab.click("Put it back")
  expect headline(tab) == "Keep Heron Lodge"
    and heron_lodge_figures(tab) == ["164.5", "£78 each · £3,120"]
}

test "Put it back leaves alone a hotel that Undo has brought back, and isn't a step to undo" {
  set_time_limit(2m)
  tab = open_tab("/")
  remove_hotel(tab, "Heron Lodge")
  tab.click("Undo")
  save_form(tab, "Edit Heron Lodge", [(price_field, "70")])
  tab.click("Put it back")
  expect tab.count(css(".hotel")) == 6
    and heron_lodge_figures(tab) == ["172.5", "£70 each · £2,800"]
  tab.click("Undo")
  expect heron_lodge_figures(tab) == ["164.5", "£78 each · £3,120"] and tab.is_disabled("Undo")
}

test "a form adds its hotel again if another tab removes them all" {
  set_time_limit(2m)
  (first, second) = (open_tab("/"), open_tab("/"))
  fill_in(first, "Edit Heron Lodge", [(price_field, "77")])
  expect first.texts(css("dialog h2")) == ["Edit Heron Lodge"] and first.is_visible("Remove")
  choose(second, "Remove all hotels")
  expect first.texts(css("dialog h2")) == ["Add a hotel"] and not first.is_visible("Remove")
  first.click("Save")
  expect first.texts(css(".total")) == ["165.5"] and headline(second) == "Stay at Heron Lodge"
  expect sentences(second)
    == "The bill comes to £3,080. It works with up to 50 min of delay, and after that no hotel does."
}

test "the first Save stops at another tab's edit, even if the hotel was gone for a while" {
  set_time_limit(2m)
  (first, second) = (open_tab("/"), open_tab("/"))
  fill_in(first, "Edit Heron Lodge", [(price_field, "77")])
  if each(true, false) {
    remove_hotel(second, "Heron Lodge")
    second.click("Put it back")
  }

  save_form(second, "Edit Heron Lodge", [("Name", "Egret Lodge")])
  first.click("Save")
  expect first.texts(css("dialog h2")) == ["Edit Egret Lodge"] and first.is_visible("Remove")
  expect heron_lodge_figures(second) == ["164.5", "£78 each · £3,120"]
  first.click("Save")
  expect headline(second) == "Stay at Egret Lodge"
    and heron_lodge_figures(second) == ["165.5", "£77 each · £3,080"]
}

test "a question about another tab's edit doesn't hold up Save once the hotel is removed" {
  set_time_limit(2m)
  (first, second) = (open_tab("/"), open_tab("/"))
  fill_in(first, "Edit Heron Lodge", [(price_field, "77")])
  save_form(second, "Edit Heron Lodge", [(price_field, "70")])
  first.click("Save")
  expect first.is_visible("Keep mine")
  remove_hotel(second, "Heron Lodge")
  first.click("Save")
  expect first.count(css("dialog")) == 0
  expect heron_lodge_figures(second) == ["165.5", "£77 each · £3,080"]
}
