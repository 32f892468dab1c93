// Decides which hotels the top of the page names. verdict.stet puts that into words.
import ./billing { bill_for }
import ./comparison { Column, Comparison, works_with }
import ./plan { Plan }
import ./scoring { Scales, Weights, score }
import ./tour { Hotel, Tour }
import ./traffic { Delay, Traffic }

// The booked hotel may trail the best by this much of the possible total, and still win.
pub const margin_percent = 5

pub type Advice =
  | no_hotels
  | none_ever_works
  // No hotel works now, but these would with less delay, and they're the last to stop.
  | too_much_delay(sturdiest: List<Column>, breaks_at: Delay)
  | stay(winner: Column, handover: Handover?)
  // The booked hotel wins, though its total is this many tenths of a point behind the best.
  | keep(winner: Column, behind: Int, handover: Handover?)
  | tie(winners: List<Column>)

// The delay at which the winner stops working, and the hotels that win then, if any do.
pub data Handover { breaks_at: Delay, heirs: List<Column> }

spec fn total_of(hotel: Hotel, tour: Tour, scales: Scales, weights: Weights) -> Int {
  opaque

  score(hotel, bill_for(tour, hotel).per_passenger, scales, weights).total
}

// With this delay the hotel works, and no hotel that works has a higher total.
pub spec fn is_best(delay: Delay, hotel: Hotel, plan: Plan) -> Bool {
  total = total_of(hotel, plan.tour, plan.scales, plan.weights)
  works_with(delay, hotel, plan) and every _, other in plan.hotels {
    if works_with(delay, other, plan) {
      total_of(other, plan.tour, plan.scales, plan.weights) <= total
    }
  }
}

// These are all of the plan's best hotels, and no others.
spec fn are_the_best(delay: Delay, named: [Column], plan: Plan) -> Bool {
  none_wrong = every column in named {
    plan.hotels.get(column.id) == column.hotel and is_best(delay, column.hotel, plan)
  }

  none_missing = every id, hotel in plan.hotels {
    if is_best(delay, hotel, plan) { named.any(column => column.id == id) }
  }

  none_wrong and none_missing
}

spec fn stops_at(breaks_at: Delay, hotel: Hotel, plan: Plan) -> Bool {
  every delay: Delay { works_with(delay, hotel, plan) == (delay < breaks_at) }
}

pub fn advise(compared: Comparison) -> Advice {
  spec plan = compared.plan
  claim (result is :no_hotels) == plan.hotels.is_empty()

  // Whichever hotels are named as winning, or as taking over, are the best that work at that delay.
  claim if result is :stay(winner, _) {
    are_the_best(plan.traffic.delay, [winner], plan) and compared.columns.has(winner)
  }

  claim if result is :tie(tied) {
    are_the_best(plan.traffic.delay, tied, plan)
      and 2 <= tied.size == compared.columns.count(column => column.ranks_best())
  }

  claim if result is :stay(winner, some(handover)) {
    stops_at(handover.breaks_at, winner.hotel, plan)
      and are_the_best(handover.breaks_at, handover.heirs, plan)
  }

  claim if result is :stay(winner, none) {
    every delay: Delay { works_with(delay, winner.hotel, plan) }
  }

  // The planner is never told that no hotel works, or could, when one does.
  claim if result is :none_ever_works {
    every _, hotel in plan.hotels { stops_at(0, hotel, plan) }
  }

  claim if result is :too_much_delay(_, breaks_at) {
    1 <= breaks_at <= plan.traffic.delay
      and every _, hotel in plan.hotels { not works_with(breaks_at, hotel, plan) }
  }

  // The hotels that are said to last the longest do last that long.
  claim if result is :too_much_delay(sturdiest, breaks_at) {
    not sturdiest.is_empty() and every column in sturdiest {
      compared.columns.has(column) and stops_at(breaks_at, column.hotel, plan)
    }
  }

  if compared.columns.is_empty() { return :no_hotels }
  best = winners(compared)

  // With no winner, every hotel has reached its breaking point.
  prove if best.is_empty() {
    every column in compared.columns {
      column.breaking_point is some(delay) and delay <= plan.traffic.delay
    }
  }

  match best {
    [] => last_standing(compared.columns)
    [winner] => {
      handover = winner.breaking_point.map(delay => hand_over(compared.plan, delay))
      if not compared.plan.is_booked(winner.id) { return :stay(winner, handover) }
      :keep(winner, behind_the_best(compared.columns, winner), handover)
    }
    else => :tie(best)
  }
}

pub fn winners(compared: Comparison) -> List<Column> {
  if kept(compared) is some(booked) { [booked] } else { best_ranked(compared) }
}

// The booked hotel, unless it's out or the best is clearly better.
fn kept(compared: Comparison) -> Column? {
  booked = try compared.columns.first_where(column => compared.plan.is_booked(column.id))
  if not booked.trial.works() { return none }
  behind = behind_the_best(compared.columns, booked)
  if 100 * behind <= margin_percent * compared.plan.weights.best_total() { booked } else { none }
}

fn behind_the_best(columns: [Column], working: Column) -> Int {
  best = columns.first_where(column => column.ranks_best()) else panic("a hotel works")
  best.score.total - working.score.total
}

fn best_ranked(compared: Comparison) -> List<Column> {
  claim are_the_best(compared.plan.traffic.delay, result, compared.plan)

  prove every column in compared.columns {
    column.ranks_best() == is_best(compared.plan.traffic.delay, column.hotel, compared.plan)
  } by {
    wins_if_best(compared, column)
  }

  compared.columns.filter(column => column.ranks_best())
}

// Winning is settled among the columns, and they stand for just the plan's hotels.
proof fn wins_if_best(compared: Comparison, column: Column) {
  require any other in compared.columns { identical(other, column) }
  claim column.ranks_best() == is_best(compared.plan.traffic.delay, column.hotel, compared.plan)

  plan = compared.plan

  prove every other in compared.columns {
    other.score.total == total_of(other.hotel, plan.tour, plan.scales, plan.weights)
  }

  prove every _, hotel in plan.hotels {
    any other in compared.columns { identical(other.hotel, hotel) }
  }

  prove if is_best(plan.traffic.delay, column.hotel, plan) {
    every other in compared.columns {
      if other.trial.works() { other.score.total <= column.score.total }
    }
  }
}

fn hand_over(plan: Plan, breaks_at: Delay) -> Handover {
  claim result.breaks_at == breaks_at and are_the_best(breaks_at, result.heirs, plan)

  heavier = Plan { ..plan, traffic: Traffic { ..plan.traffic, delay: breaks_at } }
  Handover { breaks_at, heirs: winners(Comparison(heavier)) }
}

fn last_standing(columns: [Column]) -> Advice {
  claim result is :none_ever_works | :too_much_delay(_, _)

  // These are columns with the latest breaking point.
  claim if result is :too_much_delay(sturdiest, breaks_at) {
    breaks_at >= 1 and not sturdiest.is_empty() and every column in sturdiest {
      column.breaking_point == breaks_at and any other in columns { identical(other, column) }
    }
  }

  claim every column in columns {
    if column.breaking_point is some(delay) {
      delay <= if result is :too_much_delay(_, breaks_at) { breaks_at } else { 0 }
    }
  }

  latest = columns.filter_map(column => column.breaking_point).max() else 0
  if latest == 0 { return :none_ever_works }
  :too_much_delay(columns.filter(column => column.breaking_point == latest), latest)
}
