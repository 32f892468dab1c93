// No claim says what a view draws, so most of these read the whole board back against the slow
// model.
import json
import test_tabs { BrowserTab, css, open_tab }
import ../helpers { headline, save_form, store_plan, stored_text }
import ../rules/checks { Check }
import ../rules/likely_plans { booked_plan, likely_plan }
import ../rules/model
import ../rules/plan { Plan }
import ../rules/sample
import ../rules/scoring { Group }
import ../rules/tour { Hotel }
import ../wording { moment_text, money_text, points_text }

with test_tabs

table reason_words(check: Check) -> Str {
  :dinner          => "Misses dinner"
  :first_driving   => "Day 1 driving over"
  :first_duty      => "Day 1 duty over"
  :first_breaks    => "Day 1 breaks short"
  :first_unbroken  => "Day 1 unbroken driving over"
  :booking         => "Misses Oban ferry"
  :second_driving  => "Day 2 driving over"
  :second_duty     => "Day 2 duty over"
  :second_breaks   => "Day 2 breaks short"
  :second_unbroken => "Day 2 unbroken driving over"
}

fn modelled_rank(hotel: Hotel, plan: Plan) -> Text {
  working = plan.hotels.values().filter(other => model.works_with(plan.traffic.delay, other, plan))
  if not working.has(hotel) { return "Out" }
  ahead = working.count(other => model.points(other, plan).sum() > model.points(hotel, plan).sum())
  if ahead == 0 { "Best" } else { "No. {ahead + 1}" }
}

// A column's times, pillar, reasons, total and points, from the top down.
fn modelled_figures(hotel: Hotel, plan: Plan) -> List<Text> {
  journey = model.travel(plan.tour, plan.limits, hotel, plan.traffic)
  var figures: List<Text> = [
    moment_text(journey.reaches_hotel, 1),
    moment_text(journey.rest_starts, 1),
    moment_text(journey.rest_ends, 2),
    moment_text(journey.leaves_hotel, 2),
  ]

  figures.push(match model.most_delay(hotel, plan) {
    -1 => "Out even on clear roads"
    180 => "180+ min"
    most => "{most} min"
  })

  short = model.rooms_short(plan.tour, hotel)
  if journey.overruns.is_empty() and short == 0 { figures.push("Works") }
  for (check, minutes) in journey.overruns {
    figures.push("{reason_words(check)} by {minutes} min")
  }

  if short == 1 { figures.push("Short of 1 room") }
  if short > 1 { figures.push("Short of {short} rooms") }

  points = model.points(hotel, plan)
  figures + [points_text(points.sum())] + points.map(points_text)
}

fn expect_as_modelled(tab: BrowserTab, plan: Plan) {
  hotels = model.along_the_road(plan)
  expect tab.texts(css(".hotel h3")) == hotels.map(hotel => "{hotel.name}")
  expect tab.texts(css(".rank")) == hotels.map(hotel => modelled_rank(hotel, plan))
  expect tab.texts(css("[data-measure=cost] .fact")) == hotels.map(hotel => {
    (cost, bill) = (model.cost_each(plan.tour, hotel), model.bill(plan.tour, hotel))
    "{money_text(cost, :pounds)} each · {money_text(bill, :pounds)}"
  })

  figures = ":is(.night dd, .pillar, .outcome strong, .total, .points)"
  for i, hotel in hotels {
    expect tab.texts(css("td:nth-of-type({i + 1}) {figures}")) == modelled_figures(hotel, plan)
  }

  winners = model.winners(plan.traffic.delay, plan)
  expect tab.texts(css(".wins h3")) == winners.map(hotel => "{hotel.name}")
  expect headline(tab) == match winners {
    [] => "No hotel works"
    [winner] if model.kept(plan.traffic.delay, plan) is not none => "Keep {winner.name}"
    [winner] => "Stay at {winner.name}"
    tied => "{tied.size} hotels tie"
  }
}

test "as one plan follows another, the board shows what the slow model does" {
  set_time_limit(3m)
  tab = open_tab("/")
  var reasons = ""
  for seed in 0..40 {
    plan = likely_plan(seed)
    store_plan(tab, plan)
    expect_as_modelled(tab, plan)
    reasons += tab.texts(css(".breach strong")).join(" ")
  }

  for check in Check.all { expect reasons.contains(reason_words(check)) }
  expect reasons.contains("Short of")
}

test "it does with a hotel booked too" {
  set_time_limit(3m)
  tab = open_tab("/")
  var kept = 0
  for seed in 0..20 {
    plan = booked_plan(seed)
    store_plan(tab, plan)
    expect_as_modelled(tab, plan)
    if tab.has_text(css(".verdict h2"), "Keep") { kept += 1 }
  }

  expect kept > 0
}

test "the weights' and the delay's controls each change their own entry, and no other" {
  set_time_limit(3m)
  tab = open_tab("/")
  for seed, group in Group.all {
    var plan = likely_plan(seed)
    store_plan(tab, plan)

    tab.click(group.label)
    tab.type("Walking distance weight", "1")
    tab.type("Traffic delay", "7")
    tab.click("Both")
    plan.weights = group.weights
    plan.weights.walk = 1
    plan.traffic.delay = 7
    plan.traffic.period = :both
    expect_as_modelled(tab, plan)
    expect stored_text(tab) == json.encode(plan)
  }
}

test "a booked hotel's badges and pencil fit its heading, even at No. 106" {
  set_time_limit(2m)
  var plan = Plan { ..sample.plan(), booked_id: "oban" }
  for i in 0..101 { plan.hotels["{i}"] = sample.seal_point }
  tab = open_tab("/")
  store_plan(tab, plan)
  expect tab.texts(css(".hotel:has(.booked) span")) == ["No. 106", "Booked"]
  (heading, badge) =
    (tab.bounding_box(css(".hotel:has(.booked)")), tab.bounding_box(css(".booked")))
  pencil = tab.bounding_box("Edit Harbour Lights")
  expect badge.x + badge.width <= pencil.x and pencil.x + pencil.width <= heading.x + heading.width
}

test "a dinner at 00:15 is at the start of day 1, and a hotel with no town shows just its drive" {
  tab = open_tab("/")
  save_form(tab, "Edit Heron Lodge", [
    ("Dinner time, if it’s booked", "00:15"),
    ("Town or village", ""),
  ])
  expect tab.texts(css(".hotel small"))[2] == "2h40" and headline(tab) == "Stay at Seal Point"
  expect tab.texts(css("td:nth-of-type(3) :is(.pillar, .breach > *)"))
    == ["Out even on clear roads", "Misses dinner by 1150 min", "Arrives 19:25 for 00:15."]
}
