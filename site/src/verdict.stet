// Sums up the comparison in a headline and a sentence or two.
import ./rules/comparison { Column, compare }
import ./rules/plan { Plan }
import ./rules/traffic { Traffic, max_delay }
import ./wording { money_text }

pub data Verdict { headline: Text, detail: Text }

pub fn verdict(plan: Plan, columns: [Column]) -> Verdict {
  if columns.is_empty() {
    return Verdict { headline: "No hotels yet", detail: "Add the ones that you’re choosing from." }
  }

  winners = columns.filter(column => column.wins())
  if winners.is_empty() {
    return Verdict { headline: "No hotel works", detail: last_standing(columns) }
  }

  if winners is [winner] {
    bill = money_text(winner.bill, plan.tour.currency)
    return Verdict {
      headline: "Stay at {winner.hotel.name}",
      detail: "The rooms come to {bill}. {outlook(winner, plan)}",
    }
  }

  detail = if plan.weights.best_total() == 0 {
    "Every weight is 0. Raise one to tell the hotels apart."
  } else {
    "{names(winners, "and")} have the same total."
  }

  Verdict { headline: "{winners.size} hotels tie", detail }
}

// Says how long the winner lasts as the delay rises, and which hotel takes over.
fn outlook(winner: Column, plan: Plan) -> Text {
  breaks_at = winner.breaking_point else return "It still works with {max_delay} min of delay."
  heavier = Plan { ..plan, traffic: Traffic { ..plan.traffic, delay: breaks_at } }
  heirs = compare(heavier).filter(column => column.wins())
  fallback = if heirs.is_empty() { "no hotel does" } else { "{names(heirs, "or")} takes over" }
  "It works with up to {breaks_at - 1} min of delay, and after that {fallback}."
}

fn last_standing(columns: [Column]) -> Text {
  latest = columns.filter_map(column => column.breaking_point).max() else 0
  if latest == 0 {
    return "None works even on clear roads. Each column says what’s in the way."
  }

  sturdiest = columns.filter(column => column.breaking_point == latest)
  "{names(sturdiest, "and")} would work with up to {latest - 1} min of delay."
}

fn names(columns: [Column], last_joiner: Str) -> Text {
  var all = columns.map(column => "{column.hotel.name}")
  last = all.pop() else return ""
  if all.is_empty() { last } else { "{all.join(", ")} {last_joiner} {last}" }
}
