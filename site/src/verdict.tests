import json
import ./rules/likely_plans { booked_plan, likely_plan }
import ./rules/model
import ./rules/plan { Plan }
import ./rules/sample { hours }
import ./rules/scoring { Weights }
import ./rules/tour { Hotel }
import ./rules/traffic { Traffic }

fn said(plan: Plan) -> Text {
  summary = verdict(Comparison(plan))
  "{summary.headline}. {summary.detail}"
}

fn delayed(delay: traffic.Delay) -> Plan {
  Plan { ..sample.plan(), traffic: Traffic { delay, period: :evening } }
}

test "the last hotel standing has none to take over from it" {
  expect said(delayed(135))
    == "Stay at Drovers’ Halt. The bill comes to £2,320. It works with up to 135 min of delay, and after that no hotel does."
  expect said(delayed(136))
    == "No hotel works. Drovers’ Halt would work with up to 135 min of delay."
}

test "limits that no hotel meets aren't blamed on the traffic" {
  var plan = sample.plan()
  plan.limits.daily_driving = hours(1)
  expect said(plan).starts_with("No hotel works. None works even on clear roads.")
}

test "a winner may outlast every delay" {
  var plan = delayed(180)
  plan.limits.daily_duty = hours(15)
  plan.limits.night_rest = hours(9)
  expect said(plan).ends_with("£2,320. It still works with 180 min of delay.")
}

test "a tie is called a tie" {
  var plan = sample.plan()
  plan.hotels["twin"] = Hotel { ..sample.heron_lodge, name: "Twin" }
  expect said(plan) == "2 hotels tie. Heron Lodge and Twin have the same total."
  plan.weights = Weights { cost: 0, parking: 0, luggage: 0, walk: 0 }
  expect said(plan) == "6 hotels tie. Every weight is 0. Raise one to tell the hotels apart."
}

test "every hotel that would take over is named" {
  var plan = sample.plan()
  plan.hotels["twin"] = Hotel { ..sample.seal_point, name: "Twin" }
  plan.hotels["triplet"] = Hotel { ..sample.seal_point, name: "Triplet" }
  expect said(plan).ends_with("after that Seal Point, Twin or Triplet takes over.")
}

test "the runner-up doesn't take over if it stops working in the same minute" {
  var plan = sample.plan()
  plan.hotels["annexe"] = Hotel { ..sample.heron_lodge, name: "Annexe", walk: 70 }
  expect Comparison(plan).columns[3].rank == 2
  expect said(plan).ends_with("after that Seal Point takes over.")
}

test "a booked hotel that's out neither wins nor takes over, even with the highest total" {
  for delay in [0, 15, 51, 136] {
    expect said(Plan { ..delayed(delay), booked_id: "crinan" }) == said(delayed(delay))
  }

  expect said(Plan { ..delayed(50), booked_id: "loch awe" }).starts_with("Keep Heron Lodge.")
  expect said(Plan { ..delayed(51), booked_id: "loch awe" }) == said(delayed(51))

  var short = Plan { ..sample.plan(), booked_id: "loch awe" }
  short.hotels["loch awe"].quote.twins_held = 16
  expect said(short).starts_with("Stay at Seal Point.")
}

test "a tie goes to the booked hotel alone, but stays a tie if that's far behind" {
  var plan = Plan { ..sample.plan(), booked_id: "twin" }
  plan.hotels["twin"] = Hotel { ..sample.heron_lodge, name: "Twin" }
  expect said(plan)
    == "Keep Twin. The bill comes to £3,120. It works with up to 50 min of delay, and after that Seal Point takes over."
  plan.booked_id = "benderloch"
  expect said(plan) == "2 hotels tie. Heron Lodge and Twin have the same total."
}

type Situation = hopeless | held_up | outlasts | last_one | handover | tie

// What the top of the page should say, by the slow model.
fn modelled(plan: Plan) -> (Situation, Text) {
  match model.winners(plan.traffic.delay, plan) {
    [] => modelled_without_winner(plan)
    [winner] => {
      bill = money_text(model.bill(plan.tour, winner), plan.tour.currency)
      (situation, ending) = modelled_outlook(winner, plan)
      if model.kept(plan.traffic.delay, plan) is none {
        return (situation, "Stay at {winner.name}. The bill comes to {bill}. {ending}")
      }

      var words = "Keep {winner.name}. The bill comes to {bill}."
      behind = model.behind(plan.traffic.delay, winner, plan)
      if behind > 0 {
        words += " It’s only {behind / 10}.{behind % 10} points behind the best."
      }

      (situation, "{words} {ending}")
    }
    tied if plan.weights == Weights { cost: 0, parking: 0, luggage: 0, walk: 0 } =>
      (:tie, "{tied.size} hotels tie. Every weight is 0. Raise one to tell the hotels apart.")
    tied => (:tie, "{tied.size} hotels tie. {listed(tied, "and")} have the same total.")
  }
}

fn modelled_without_winner(plan: Plan) -> (Situation, Text) {
  if plan.hotels.is_empty() {
    return (:hopeless, "No hotels yet. Add the ones that you’re choosing from.")
  }

  for delay in reverse 0..=180 {
    working = model.along_the_road(plan).filter(hotel => model.works_with(delay, hotel, plan))
    if working.is_empty() { continue }
    detail = "{listed(working, "and")} would work with up to {delay} min of delay."
    return (:held_up, "No hotel works. {detail}")
  }

  (:hopeless, "No hotel works. None works even on clear roads. Each column says what’s in the way.")
}

fn modelled_outlook(winner: Hotel, plan: Plan) -> (Situation, Text) {
  most = model.most_delay(winner, plan)
  if most == 180 { return (:outlasts, "It still works with 180 min of delay.") }
  opening = "It works with up to {most} min of delay, and after that"
  match model.winners(most + 1, plan) {
    [] => (:last_one, "{opening} no hotel does.")
    heirs => (:handover, "{opening} {listed(heirs, "or")} takes over.")
  }
}

fn listed(hotels: [Hotel], last_joiner: Str) -> Text {
  var text = ""
  for i, hotel in hotels {
    if i > 0 {
      text += if i == hotels.size - 1 { " {last_joiner} " } else { ", " }
    }

    text += hotel.name
  }

  text
}

test "in every kind of situation, the verdict is the slow model's, word for word" {
  var seen = Set<Situation>()
  for seed in 0..400 {
    plan = likely_plan(seed)
    (situation, words) = modelled(plan)
    expect said(plan) == words
    seen.add(situation)
  }

  expect seen.size == Situation.all.size
}

test "it's the slow model's with a hotel booked too" {
  var all_said = "", changed_heirs = 0
  for seed in 0..400 {
    plan = booked_plan(seed)
    words = said(plan)
    expect words == modelled(plan).1
    all_said += words
    if words.starts_with("Stay at") and words != said(Plan { ..plan, booked_id: none }) {
      changed_heirs += 1
    }
  }

  for words in ["Keep ", "behind the best", "hotels tie", "No hotel works"] {
    expect all_said.contains(words)
  }

  expect changed_heirs > 0
}

test "it's the slow model's for unlikely plans too" (plan: Plan) {
  expect said(plan) == modelled(plan).1
  booked = Plan { ..plan, booked_id: plan.hotels.keys().last() }
  expect said(booked) == modelled(booked).1
}

// Whatever opens as a tour gets the slow model's verdict.
fn opened(file: Str) -> Text? {
  plan = try json.try_decode<Plan>(file)
  if said(plan) != modelled(plan).1 { panic("the verdict isn't the model's") }
  said(plan)
}

test "a file that the page once saved still opens" {
  file = `{"tour":{"title":"Mull","passengers":40,"currency":"pounds","first_day":{"place":"Edinburgh Castle","duty_starts":"09:00","leaves":"16:30","driving":"3:30"},"earliest_departure":"07:00","second_day":{"place":"Iona","booking":"Oban ferry","booked_for":"09:20","duty_ends":"18:00","driving":"3:00"}},"limits":{"daily_driving":"9:00","daily_duty":"13:00","stint":"4:30","break_length":45,"night_rest":"11:00"},"hotels":{"a":{"name":"Heron Lodge","place":"Loch Awe","evening_drive":160,"morning_drive":35,"handling":15,"dinner":"20:00","price":78.00,"parking":"reserved_bay","luggage":"to_rooms","walk":60}},"scales":{"good_price":50.00,"worst_price":100.00,"worst_walk":400},"weights":{"cost":5,"parking":5,"luggage":5,"walk":5},"traffic":{"delay":15,"period":"evening"}}`
  expect opened(file)
    == "Stay at Heron Lodge. The bill comes to £3,120. It works with up to 50 min of delay, and after that no hotel does."
}
