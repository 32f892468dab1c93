import test_tabs { BrowserTab, css, open_tab }
import ../helpers {
  bill_button, choose, open_file, read_bill, remove_hotel, save_form, shown_bill, store_plan,
}
import ../rules/likely_plans { likely_plan }
import ../rules/model
import ../rules/sample
import ../rules/tour { Hotel, Money, Price, Quote, Tour }
import ../rules/plan { Plan }

with test_tabs

// The total, the cost and its mark, for the nth hotel.
fn cost_figures(tab: BrowserTab, nth: Int) -> List<Text> {
  tab.texts(css("td:nth-of-type({nth}) :is(.total, [data-measure=cost] :is(.fact, .working))"))
}

test "a bill gives each line, the total and the rooms to book" {
  tab = open_tab("/")
  expect read_bill(tab, 4) == [
    "Passengers at the sharing price 40 £84 £3,360",
    "Less free places 1 £84 −£84",
    "Single supplement 4 £25 £100",
    "Twin-for-one supplement 2 £35 £70",
    "Crew rooms 1 £45 £45",
    "Porterage 40 £1.50 £60",
    "Parking fee 1 £9 £9",
    "Total £3,560",
    "That’s £89 for each passenger.",
    "Rooms to book: 20 twins and 4 singles.",
  ]

  expect cost_figures(tab, 4) == ["81.0", "£89 each · £3,560", "2.2 × 5"]
  expect read_bill(tab, 3) == [
    "Passengers at the sharing price 40 £78 £3,120",
    "Total £3,120",
    "That’s £78 for each passenger.",
    "Rooms to book: 17 twins and 7 singles.",
  ]
}

test "a blank twin-for-one supplement is the single supplement, but 0 is 0" {
  set_time_limit(2m)
  tab = open_tab("/")
  save_form(tab, "Edit Heron Lodge", [
    ("Single supplement (£)", "45"),
    ("Crew room, each (£)", "60"),
    ("Porterage per passenger (£)", "3"),
    ("Parking fee (£)", "25"),
  ])

  for singles in ["", "2"] {
    save_form(tab, "Edit Heron Lodge", [("Singles held", singles)])
    expect cost_figures(tab, 3) == ["152.5", "£89.88 each · £3,595", "2.0 × 5"]
    expect tab.is_visible("Stay at Seal Point")
  }

  save_form(tab, "Edit Heron Lodge", [("Twin-for-one supplement (£)", "0")])
  expect_cheaper_bill(tab)
  tab.reload()
  expect_cheaper_bill(tab)

  choose(tab, "Save to a file")
  colleague = open_tab("/", browser: "colleague")
  open_file(colleague, tab.downloads()[0].body)
  expect_cheaper_bill(colleague)
}

fn expect_cheaper_bill(tab: BrowserTab) {
  expect cost_figures(tab, 3) == ["157.0", "£85.38 each · £3,415", "2.9 × 5"]
  expect tab.is_visible("Stay at Heron Lodge")
  expect tab.has_text(css(".verdict"), "The bill comes to £3,415. ")
  bill = read_bill(tab, 3)
  expect bill == [
    "Passengers at the sharing price 40 £78 £3,120",
    "Single supplement 2 £45 £90",
    "Crew rooms 1 £60 £60",
    "Porterage 40 £3 £120",
    "Parking fee 1 £25 £25",
    "Total £3,415",
    "That’s £85.38 for each passenger.",
    "Rooms to book: 22 twins and 2 singles.",
  ]

  tab.set_printing(true)
  expect tab.texts(css(".printed :is(tbody tr, p)")) == bill
  tab.set_printing(false)
}

test "the printed page has each winner's bill, and no other" {
  var plan = sample.plan()
  plan.hotels["annexe"] = Hotel { ..sample.heron_lodge, name: "Annexe", price: 78.01 }
  tab = open_tab("/")
  store_plan(tab, plan)
  expect not tab.is_visible("The bill at Annexe")
  tab.set_printing(true)
  expect tab.is_visible("The bill at Annexe")
  expect tab.texts(css(".printed :is(h2, tbody tr:last-child)"))
    == ["The bill at Heron Lodge", "Total £3,120", "The bill at Annexe", "Total £3,120.40"]

  plan.traffic.delay = 180
  store_plan(tab, plan)
  expect tab.is_visible("No hotel works") and tab.count(css(".printed")) == 0
}

fn pennies(text: Str) -> Int {
  amount = Money.read(text.replace("£", "").replace(",", "").replace("−", "-"))
  amount?.units else panic("not an amount")
}

test "each bill that's shown adds up, and is the same in the column, the verdict and print" {
  set_time_limit(3m)
  tab = open_tab("/")
  var most_lines = 0
  for seed in 0..12 {
    plan = likely_plan(seed)
    store_plan(tab, plan)
    winners = model.winners(plan.traffic.delay, plan)
    var to_print = List<Text>()
    for i, hotel in model.along_the_road(plan) {
      tab.click(bill_button(i + 1))
      var amounts = tab.texts(css("dialog td:last-child"))
      if winners.has(hotel) { to_print += shown_bill(tab) }
      tab.click("Close")

      total = amounts.pop() else panic("the bill has no total")
      expect pennies(total) == amounts.sum(it => pennies(it))
      expect pennies(total) == model.bill(plan.tour, hotel).units
      expect tab.texts(bill_button(i + 1))[0].ends_with(" · {total}")
      if winners == [hotel] {
        expect tab.has_text(css(".verdict"), "The bill comes to {total}. ")
      }

      most_lines = max(most_lines, amounts.size)
    }

    tab.set_printing(true)
    expect tab.texts(css(".printed :is(tbody tr, p)")) == to_print
    tab.set_printing(false)
  }

  expect most_lines >= 5
}

test "an open bill follows another tab, and says if its hotel is short or gone" {
  set_time_limit(2m)
  (first, second) = (open_tab("/"), open_tab("/"))
  first.click(bill_button(4))
  save_form(second, "Edit tour", [("Passengers", "41")])
  expect shown_bill(first)[7..] == [
    "Total £3,680.50",
    "That’s £89.77 for each passenger.",
    "Rooms to book: 21 twins and 4 singles.",
    "Short of 1 room. Needs 21 twins, and holds 20. It’s billed as though it had enough.",
  ]

  remove_hotel(second, "Harbour Lights")
  expect first.is_visible("This hotel has been removed in another tab.")
}

// The largest party, with all six of Heron Lodge's amounts at this price.
fn dearest_plan(price: Price) -> Plan {
  var plan = sample.plan()
  plan.tour = Tour { ..plan.tour, passengers: 999, alone: 999, crew: 9 }
  quote = Quote {
    single_supplement: price,
    twin_supplement: price,
    crew_room: price,
    porterage: price,
    parking_fee: price,
  }

  plan.hotels["loch awe"] = Hotel { ..sample.heron_lodge, price, quote }
  plan
}

fn expect_to_fit(tab: BrowserTab, inner: Str, outer: Str) {
  (room, boxes) = (tab.bounding_box(outer), tab.bounding_boxes(inner))
  expect not boxes.is_empty()
  for box in boxes {
    expect room.x <= box.x and box.x + box.width <= room.x + room.width
  }
}

fn expect_nothing_cut_off(tab: BrowserTab) {
  expect_to_fit(tab, bill_button(3), css("[data-measure=cost] td:nth-of-type(3)"))
  expect not tab.overflows_horizontally(bill_button(3))
  points = tab.bounding_boxes(css("[data-measure=cost] .points"))
  expect points.count(box => box.y == points[0].y) == 6

  tab.click(bill_button(3))
  expect_to_fit(tab, css("dialog"), css("html"))
  expect_to_fit(tab, css("dialog td"), css("dialog .bill > div"))
  for row in [1, 6] {
    for cell in 2..=4 {
      expect not tab.overflows_horizontally(
        css("dialog tr:nth-of-type({row}) td:nth-of-type({cell})")
      )
    }
  }

  expect not tab.overflows_horizontally(css("dialog"))
  tab.click("Close")
}

test "the largest bill isn't cut off, and its points stay in line with the others" {
  set_time_limit(2m)
  tab = open_tab("/")
  tab.resize(each(320, 390, 561, 1280), 800)
  store_plan(tab, dearest_plan(99_999.00))
  expect cost_figures(tab, 3) == ["142.5", "£300,997.99 each · £300,696,993", "0.0 × 5"]
  expect read_bill(tab, 3)[5] == "Total £300,696,993"
  expect_nothing_cut_off(tab)

  // A penny less makes the figures longer.
  store_plan(tab, dearest_plan(99_998.99))
  expect_nothing_cut_off(tab)
}
