// Sums up the comparison in a headline and a few sentences.
import ./rules/advice { Handover, advise, is_best, is_close_enough, keeps_the_booked_hotel }
import ./rules/comparison { Column, Comparison, works_with }
import ./rules/tour { Currency }
import ./rules/traffic { max_delay }
import ./wording { money_text, points_text }

pub data Verdict { headline: Text, detail: Text }

pub fn verdict(compared: Comparison) -> Verdict {
  // "Stay at" names a hotel that works, and that no other working hotel outscores.
  claim if result.headline.starts_with("Stay at") {
    any _, hotel in compared.plan.hotels {
      result.headline == "Stay at {hotel.name}"
        and is_best(compared.plan.traffic.delay, hotel, compared.plan)
    }
  }

  // It says "Keep" just when the booked hotel works and is close enough, and then names that one.
  claim result.headline.starts_with("Keep")
    == keeps_the_booked_hotel(compared.plan.traffic.delay, compared.plan)
  claim if result.headline.starts_with("Keep") {
    any id, hotel in compared.plan.hotels {
      result.headline == "Keep {hotel.name}"
        and compared.plan.booked_id == id
        and is_close_enough(compared.plan.traffic.delay, hotel, compared.plan)
    }
  }

  // It says that no hotel works only when none does.
  claim if result.headline == "No hotel works" {
    every _, hotel in compared.plan.hotels {
      not works_with(compared.plan.traffic.delay, hotel, compared.plan)
    }
  }

  // A lone winner that isn't booked is named too, and so is a lone hotel that takes over.
  spec advised = advise(compared)
  claim if advised is :stay(winner, _) { result.headline == "Stay at {winner.hotel.name}" }
  claim if advised is :stay(_, some(handover)) | :keep(_, _, some(handover))
      and handover.heirs is [heir] {
    result.detail.ends_with("after that {heir.hotel.name} takes over.")
  }

  // The bill that it gives is the one in the winner's column.
  claim if advised is :stay(winner, _) | :keep(winner, _, _) {
    result.detail.starts_with(
      "The bill comes to {money_text(winner.bill.total, compared.plan.tour.currency)}. "
    )
  }

  // The gap follows the bill if the booked hotel trails, and is left out if it doesn't.
  claim if advised is :keep(winner, behind, handover) {
    bill = "The bill comes to {money_text(winner.bill.total, compared.plan.tour.currency)}."
    result.detail
      == if behind > 0 {
        "{bill} It’s only {points_text(behind)} points behind the best. {outlook(handover)}"
      } else {
        "{bill} {outlook(handover)}"
      }
  }

  plan = compared.plan
  match advise(compared) {
    :no_hotels => Verdict {
      headline: "No hotels yet",
      detail: "Add the ones that you’re choosing from.",
    }
    :none_ever_works => Verdict {
      headline: "No hotel works",
      detail: "None works even on clear roads. Each column says what’s in the way.",
    }
    :too_much_delay(sturdiest, breaks_at) => Verdict {
      headline: "No hotel works",
      detail: "{names(sturdiest, "and")} would work with up to {breaks_at - 1} min of delay.",
    }
    :stay(winner, handover) => recommend("Stay at", winner, 0, handover, plan.tour.currency)
    :keep(winner, behind, handover) =>
      recommend("Keep", winner, behind, handover, plan.tour.currency)
    :tie(winners) => {
      detail = if plan.weights.best_total() == 0 {
        "Every weight is 0. Raise one to tell the hotels apart."
      } else {
        "{names(winners, "and")} have the same total."
      }

      Verdict { headline: "{winners.size} hotels tie", detail }
    }
  }
}

// The verdict for a lone winner, whose total is `behind` the best by that many tenths of a point.
fn recommend(
  verb: Str,
  winner: Column,
  behind: Int,
  handover: Handover?,
  currency: Currency,
) -> Verdict {
  bill = money_text(winner.bill.total, currency)
  gap = if behind > 0 { "It’s only {points_text(behind)} points behind the best. " } else { "" }
  Verdict {
    headline: "{verb} {winner.hotel.name}",
    detail: "The bill comes to {bill}. {gap}{outlook(handover)}",
  }
}

// Says how long the winner lasts as the delay rises, and which hotel takes over.
fn outlook(handover: Handover?) -> Text {
  Handover { breaks_at, heirs } =
    handover else return "It still works with {max_delay} min of delay."
  fallback = if heirs.is_empty() { "no hotel does" } else { "{names(heirs, "or")} takes over" }
  "It works with up to {breaks_at - 1} min of delay, and after that {fallback}."
}

fn names(columns: [Column], last_joiner: Str) -> Text {
  var all = columns.map(column => "{column.hotel.name}")
  last = all.pop() else return ""
  if all.is_empty() { last } else { "{all.join(", ")} {last_joiner} {last}" }
}
