import ./rules/plan { Plan }
import ./rules/sample { hours }
import ./rules/scoring { Weights }
import ./rules/tour { Hotel }
import ./rules/traffic { Traffic }

fn said(plan: Plan) -> Text {
  summary = verdict(Comparison(plan))
  "{summary.headline}. {summary.detail}"
}

fn delayed(delay: traffic.Delay) -> Plan {
  Plan { ..sample.plan(), traffic: Traffic { delay, period: :evening } }
}

test "the last hotel standing has none to take over from it" {
  expect said(delayed(135))
    == "Stay at Drovers’ Halt. The rooms come to £2,320. It works with up to 135 min of delay, and after that no hotel does."
  expect said(delayed(136))
    == "No hotel works. Drovers’ Halt would work with up to 135 min of delay."
}

test "limits that no hotel meets aren't blamed on the traffic" {
  var plan = sample.plan()
  plan.limits.daily_driving = hours(1)
  expect said(plan).starts_with("No hotel works. None works even on clear roads.")
}

test "a winner may outlast every delay" {
  var plan = delayed(180)
  plan.limits.daily_duty = hours(15)
  plan.limits.night_rest = hours(9)
  expect said(plan).ends_with("£2,320. It still works with 180 min of delay.")
}

test "a tie is called a tie" {
  var plan = sample.plan()
  plan.hotels["twin"] = Hotel { ..sample.heron_lodge, name: "Twin" }
  expect said(plan) == "2 hotels tie. Heron Lodge and Twin have the same total."
  plan.weights = Weights { cost: 0, parking: 0, luggage: 0, walk: 0 }
  expect said(plan) == "6 hotels tie. Every weight is 0. Raise one to tell the hotels apart."
}
