// Decides which hotels the top of the page names. verdict.stet puts that into words.
import ./billing { bill_for }
import ./comparison { Column, Comparison, works_with }
import ./plan { Plan }
import ./scoring { Scales, Weights, score }
import ./tour { Hotel, Tour }
import ./traffic { Delay, Traffic }

// The booked hotel may trail the best by this much of the possible total, and still win.
pub const leeway_percent = 5

pub type Advice =
  | no_hotels
  | none_ever_works
  // No hotel works now, but these would with less delay, and they're the last to stop.
  | too_much_delay(sturdiest: List<Column>, breaks_at: Delay)
  // A hotel that isn't booked wins alone, with the best total of those that work.
  | stay(winner: Column, handover: Handover?)
  // The booked hotel wins. Its total is this many tenths of a point behind the best, or 0.
  | keep(winner: Column, behind: Int, handover: Handover?)
  | tie(winners: List<Column>)

// The delay at which the winner stops working, and the hotels that win then, if any do.
pub data Handover { breaks_at: Delay, heirs: List<Column> }

spec fn total_of(hotel: Hotel, tour: Tour, scales: Scales, weights: Weights) -> Int {
  opaque

  score(hotel, bill_for(tour, hotel).per_passenger, scales, weights).total
}

// With this delay the hotel works, and no hotel that works has a higher total.
pub spec fn is_best(delay: Delay, hotel: Hotel, plan: Plan) -> Bool {
  total = total_of(hotel, plan.tour, plan.scales, plan.weights)
  works_with(delay, hotel, plan) and every _, other in plan.hotels {
    if works_with(delay, other, plan) {
      total_of(other, plan.tour, plan.scales, plan.weights) <= total
    }
  }
}

// These are all of the plan's best hotels, and no others.
spec fn are_the_best(delay: Delay, named: [Column], plan: Plan) -> Bool {
  none_wrong = every column in named {
    plan.hotels.get(column.id) == column.hotel and is_best(delay, column.hotel, plan)
  }

  none_missing = every id, hotel in plan.hotels {
    if is_best(delay, hotel, plan) { named.any(column => column.id == id) }
  }

  none_wrong and none_missing
}

// With this delay the hotel works, and none that works beats it by over 5% of the possible total.
pub spec fn is_close_enough(delay: Delay, hotel: Hotel, plan: Plan) -> Bool {
  total = total_of(hotel, plan.tour, plan.scales, plan.weights)
  weights = plan.weights
  possible = 100 * (weights.cost + weights.parking + weights.luggage + weights.walk)
  works_with(delay, hotel, plan) and every _, other in plan.hotels {
    if works_with(delay, other, plan) {
      20 * (total_of(other, plan.tour, plan.scales, plan.weights) - total) <= possible
    }
  }
}

pub spec fn keeps_the_booked_hotel(delay: Delay, plan: Plan) -> Bool {
  any id, hotel in plan.hotels { plan.booked_id == id and is_close_enough(delay, hotel, plan) }
}

// The booked hotel wins alone if it's close enough. Otherwise all the best do.
spec fn are_the_winners(delay: Delay, named: [Column], plan: Plan) -> Bool {
  if not keeps_the_booked_hotel(delay, plan) { return are_the_best(delay, named, plan) }
  named is [column] and plan.booked_id == column.id and plan.hotels.get(column.id) == column.hotel
}

// The hotel's total is this far below the highest among those that work.
spec fn trails_by(gap: Int, hotel: Hotel, plan: Plan) -> Bool {
  total = total_of(hotel, plan.tour, plan.scales, plan.weights)
  any _, best in plan.hotels {
    is_best(plan.traffic.delay, best, plan)
      and total_of(best, plan.tour, plan.scales, plan.weights) == total + gap
  }
}

spec fn stops_at(breaks_at: Delay, hotel: Hotel, plan: Plan) -> Bool {
  every delay: Delay { works_with(delay, hotel, plan) == (delay < breaks_at) }
}

pub fn advise(compared: Comparison) -> Advice {
  spec plan = compared.plan
  claim (result is :no_hotels) == plan.hotels.is_empty()

  // The booked hotel is kept just when it's close enough, and the gap that's given is exact.
  claim (result is :keep(_, _, _)) == keeps_the_booked_hotel(plan.traffic.delay, plan)
  claim if result is :keep(winner, behind, _) {
    are_the_winners(plan.traffic.delay, [winner], plan)
      and compared.columns.has(winner)
      and trails_by(behind, winner.hotel, plan)
  }

  // Any other hotels that are named as winning are the best that work at this delay.
  claim if result is :stay(winner, _) {
    are_the_best(plan.traffic.delay, [winner], plan) and compared.columns.has(winner)
  }

  claim if result is :tie(tied) {
    are_the_best(plan.traffic.delay, tied, plan)
      and 2 <= tied.size == compared.columns.count(column => column.ranks_best())
  }

  // Those that are named as taking over are the winners at that delay.
  claim if result is :stay(winner, some(handover)) | :keep(winner, _, some(handover)) {
    stops_at(handover.breaks_at, winner.hotel, plan)
      and are_the_winners(handover.breaks_at, handover.heirs, plan)
  }

  claim if result is :stay(winner, none) | :keep(winner, _, none) {
    every delay: Delay { works_with(delay, winner.hotel, plan) }
  }

  // The planner is never told that no hotel works, or could, when one does.
  claim if result is :none_ever_works {
    every _, hotel in plan.hotels { stops_at(0, hotel, plan) }
  }

  claim if result is :too_much_delay(_, breaks_at) {
    1 <= breaks_at <= plan.traffic.delay
      and every _, hotel in plan.hotels { not works_with(breaks_at, hotel, plan) }
  }

  // The hotels that are said to last the longest do last that long.
  claim if result is :too_much_delay(sturdiest, breaks_at) {
    not sturdiest.is_empty() and every column in sturdiest {
      compared.columns.has(column) and stops_at(breaks_at, column.hotel, plan)
    }
  }

  if compared.columns.is_empty() { return :no_hotels }
  best = winners(compared)

  // With no winner, every hotel has reached its breaking point.
  prove if best.is_empty() {
    every column in compared.columns {
      column.breaking_point is some(delay) and delay <= plan.traffic.delay
    }
  }

  match best {
    [] => last_standing(compared.columns)
    [winner] => {
      handover = winner.breaking_point.map(delay => hand_over(compared.plan, delay))
      if not compared.plan.is_booked(winner.id) { return :stay(winner, handover) }
      :keep(winner, behind_the_best(compared, winner), handover)
    }
    else => :tie(best)
  }
}

pub fn winners(compared: Comparison) -> List<Column> {
  spec plan = compared.plan
  claim are_the_winners(plan.traffic.delay, result, plan)

  // Whichever hotel is booked, one that's out never wins, and there's a winner if any works.
  claim every column in result { works_with(plan.traffic.delay, column.hotel, plan) }
  claim result.is_empty() == not compared.columns.any(column => column.trial.works())

  if kept(compared) is some(booked) { [booked] } else { best_ranked(compared) }
}

// The booked hotel, unless it's out or the best is clearly better.
fn kept(compared: Comparison) -> Column? {
  spec plan = compared.plan
  claim (result is not none) == keeps_the_booked_hotel(plan.traffic.delay, plan)
  claim if result is some(booked) {
    plan.is_booked(booked.id)
      and booked.trial.works()
      and any column in compared.columns { identical(column, booked) }
  }

  booked = try compared.columns.first_where(column => compared.plan.is_booked(column.id))
  if not booked.trial.works() { return none }
  proof has_its_hotels_total(compared, booked)
  behind = behind_the_best(compared, booked)
  if 100 * behind <= leeway_percent * compared.plan.weights.best_total() { booked } else { none }
}

fn behind_the_best(compared: Comparison, working: Column) -> Int {
  proved require working.trial.works()
  proved require any column in compared.columns { identical(column, working) }
  claim trails_by(result, working.hotel, compared.plan)

  // Since this hotel works, some hotel ranks best.
  prove compared.columns.any(column => column.ranks_best())
  best = compared.columns.first_where(column => column.ranks_best()) else panic("a hotel works")
  proof ranks_best_if_best(compared, best)
  proof has_its_hotels_total(compared, best)
  best.score.total - working.score.total
}

fn best_ranked(compared: Comparison) -> List<Column> {
  claim are_the_best(compared.plan.traffic.delay, result, compared.plan)

  prove every column in compared.columns {
    column.ranks_best() == is_best(compared.plan.traffic.delay, column.hotel, compared.plan)
  } by {
    ranks_best_if_best(compared, column)
  }

  compared.columns.filter(column => column.ranks_best())
}

// Ranks are settled among the columns, and they stand for just the plan's hotels.
proof fn ranks_best_if_best(compared: Comparison, column: Column) {
  require any other in compared.columns { identical(other, column) }
  claim column.ranks_best() == is_best(compared.plan.traffic.delay, column.hotel, compared.plan)

  plan = compared.plan

  prove every other in compared.columns {
    other.score.total == total_of(other.hotel, plan.tour, plan.scales, plan.weights)
  }

  prove every _, hotel in plan.hotels {
    any other in compared.columns { identical(other.hotel, hotel) }
  }

  prove if is_best(plan.traffic.delay, column.hotel, plan) {
    every other in compared.columns {
      if other.trial.works() { other.score.total <= column.score.total }
    }
  }
}

proof fn has_its_hotels_total(compared: Comparison, column: Column) {
  spec plan = compared.plan

  require any other in compared.columns { identical(other, column) }

  claim column.score.total == total_of(column.hotel, plan.tour, plan.scales, plan.weights)
  claim any id, hotel in plan.hotels { id == column.id and identical(hotel, column.hotel) }
}

fn hand_over(plan: Plan, breaks_at: Delay) -> Handover {
  claim result.breaks_at == breaks_at and are_the_winners(breaks_at, result.heirs, plan)

  heavier = Plan { ..plan, traffic: Traffic { ..plan.traffic, delay: breaks_at } }
  Handover { breaks_at, heirs: winners(Comparison(heavier)) }
}

fn last_standing(columns: [Column]) -> Advice {
  claim result is :none_ever_works | :too_much_delay(_, _)

  // These are columns with the latest breaking point.
  claim if result is :too_much_delay(sturdiest, breaks_at) {
    breaks_at >= 1 and not sturdiest.is_empty() and every column in sturdiest {
      column.breaking_point == breaks_at and any other in columns { identical(other, column) }
    }
  }

  claim every column in columns {
    if column.breaking_point is some(delay) {
      delay <= if result is :too_much_delay(_, breaks_at) { breaks_at } else { 0 }
    }
  }

  latest = columns.filter_map(column => column.breaking_point).max() else 0
  if latest == 0 { return :none_ever_works }
  :too_much_delay(columns.filter(column => column.breaking_point == latest), latest)
}
