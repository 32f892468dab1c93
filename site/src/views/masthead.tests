import test_tabs { BrowserTab, css, open_tab }
import ../helpers {
  book, booked, choose, headline, open_file, price_field, remove_hotel, save_form, sentences,
  store_plan, unbook,
}
import ../rules/plan { Plan }
import ../rules/sample
import ../rules/scoring { Group, Measure }

with test_tabs

fn set_every_weight(tab: BrowserTab, weight: Int) {
  for measure in Measure.all { tab.type("{measure.label} weight", "{weight}") }
}

fn expect_kept(tab: BrowserTab, hotel: Str, behind: Str) {
  expect headline(tab) == "Keep {hotel}" and booked(tab) == [hotel]
  expect sentences(tab).contains(". It’s only {behind} points behind the best. It works ")
}

fn printed_bills(tab: BrowserTab) -> List<Text> {
  tab.set_printing(true)
  bills = tab.texts(css(".printed :is(h2, tbody tr:last-child)"))
  tab.set_printing(false)
  bills
}

test "a booked hotel that's 10.5 behind out of 200 leaves the verdict as it was" {
  tab = open_tab("/")
  before = sentences(tab)
  book(tab, "Seal Point")
  expect tab.texts(css(".hotel:has(.booked) span")) == ["No. 2", "Booked"]
  expect tab.texts(css(".total"))[2..5] == ["164.5", "81.0", "154.0"]
  expect headline(tab) == "Stay at Heron Lodge" and sentences(tab) == before
}

test "one that's 10.0 behind is kept, with the gold column and the printed bill" {
  set_time_limit(2m)
  tab = open_tab("/")
  book(tab, "Seal Point")
  save_form(tab, "Edit Seal Point", [(price_field, "70.50")])
  expect_seal_point_to_win(tab)
  tab.reload()
  expect_seal_point_to_win(tab)

  choose(tab, "Save to a file")
  colleague = open_tab("/", browser: "colleague")
  open_file(colleague, tab.downloads()[0].body)
  expect_seal_point_to_win(colleague)
}

fn expect_seal_point_to_win(tab: BrowserTab) {
  expect headline(tab) == "Keep Seal Point" and booked(tab) == ["Seal Point"]
  expect sentences(tab).starts_with(
    "The bill comes to £2,820. It’s only 10.0 points behind the best. It works with up to 65 min of delay"
  )
  expect tab.texts(css(".rank"))[2..5] == ["Best", "No. 5", "No. 2"]
  expect tab.texts(css(".wins :is(h3, .total)")) == ["Seal Point", "154.5"]
  expect tab.count(css(".wins")) == tab.count(css(".board tr > :nth-child(6)"))
  expect printed_bills(tab) == ["The bill at Seal Point", "Total £2,820"]
}

test "the booked hotel's leeway is a share of the possible total" {
  set_time_limit(2m)
  tab = open_tab("/")
  book(tab, "Seal Point")
  save_form(tab, "Edit Seal Point", [(price_field, "70.50")])
  set_every_weight(tab, 10)
  expect_kept(tab, "Seal Point", "20.0")
  set_every_weight(tab, 1)
  expect_kept(tab, "Seal Point", "2.0")
  save_form(tab, "Edit Seal Point", [(price_field, "71")])
  expect tab.texts(css(".total"))[2..5] == ["32.9", "16.2", "30.8"]
  expect headline(tab) == "Stay at Heron Lodge"
}

test "the verdict follows which hotel is booked, through a change, Undo and unticking" {
  set_time_limit(2m)
  tab = open_tab("/")
  tab.click("Families")
  expect tab.texts(css(".wins :is(h3, .total)")) == ["Seal Point", "143.2"]
  book(tab, "Heron Lodge")
  expect_kept(tab, "Heron Lodge", "1.1")
  book(tab, "Drovers’ Halt")
  expect_kept(tab, "Drovers’ Halt", "1.6")
  expect tab.texts(css(".wins .rank")) == ["No. 3"]
  tab.click("Undo")
  expect_kept(tab, "Heron Lodge", "1.1")
  unbook(tab, "Heron Lodge")
  expect headline(tab) == "Stay at Seal Point"
}

test "the booked hotel takes over if it's close enough once the winner is out" {
  set_time_limit(2m)
  tab = open_tab("/")
  tab.click("Families")
  save_form(tab, "Edit Heron Lodge", [(price_field, "70")])
  expect tab.texts(css(".wins :is(h3, .total)")) == ["Heron Lodge", "156.5"]
  expect sentences(tab).ends_with("after that Seal Point takes over.")
  book(tab, "Drovers’ Halt")
  expect headline(tab) == "Stay at Heron Lodge"
  expect sentences(tab)
    == "The bill comes to £2,800. It works with up to 50 min of delay, and after that Drovers’ Halt takes over."
  tab.type("Traffic delay", "51")
  expect_kept(tab, "Drovers’ Halt", "1.6")
}

test "the booked hotel wins a tie alone" {
  set_time_limit(2m)
  tab = open_tab("/")
  set_every_weight(tab, 0)
  expect headline(tab) == "5 hotels tie"
  book(tab, "Harbour Lights")
  expect headline(tab) == "Keep Harbour Lights"
  expect sentences(tab).starts_with("The bill comes to £3,560. It works with up to ")
  expect printed_bills(tab) == ["The bill at Harbour Lights", "Total £3,560"]
}

test "the verdict follows the booked hotel as it's removed and put back" {
  set_time_limit(2m)
  tab = open_tab("/")
  book(tab, "Heron Lodge")
  expect headline(tab) == "Keep Heron Lodge"
  remove_hotel(tab, "Heron Lodge")
  expect headline(tab) == "Stay at Seal Point"
  tab.click("Put it back")
  expect headline(tab) == "Keep Heron Lodge"
  remove_hotel(tab, "Heron Lodge")
  book(tab, "Seal Point")
  tab.click("Put it back")
  expect booked(tab) == ["Seal Point"] and headline(tab) == "Stay at Heron Lodge"
}

test "a booked hotel that's out gets neither the gold column nor the printed bill" {
  tab = open_tab("/")
  book(tab, "Canal House")
  expect tab.texts(css(".hotel:has(.booked) span")) == ["Out", "Booked"]
  expect headline(tab) == "Stay at Heron Lodge" and tab.texts(css(".wins h3")) == ["Heron Lodge"]
  expect printed_bills(tab) == ["The bill at Heron Lodge", "Total £3,120"]
}

test "the verdict has room for the sentence about the gap" {
  set_time_limit(2m)
  var plan = Plan { ..sample.plan(), weights: Group.families.weights, booked_id: "benderloch" }
  plan.hotels["benderloch"].price = 76.01
  plan.hotels["benderloch"].name = "Seal Point Hotel"
  tab = open_tab("/")
  store_plan(tab, plan)
  expect_kept(tab, "Seal Point Hotel", "7.9")
  expect sentences(tab).ends_with("Drovers’ Halt takes over.")
  for width in [320, 360, 390, 721, 1181, 1280] {
    tab.resize(width, 800)
    (room, words) = (tab.bounding_box(css(".verdict")), tab.bounding_box(css(".verdict p")))
    expect words.y + words.height <= room.y + room.height
  }
}
