// Puts the hotels side by side, and ranks those that work.
must only panic explicitly

import ./billing { Bill, bill_for }
import ./checks { Trial, breaking_point, try_hotel }
import ./definitions {
  has_raised_entries, is_workable, raising_an_entry_never_helps, sharing_pairs,
}
import ./plan { Plan }
import ./scoring { Score, Weights, score }
import ./tour { Hotel, Tour }
import ./traffic { Delay, Traffic, max_delay }

pub data Column {
  key id: Text,
  hotel: Hotel,
  bill: Bill,
  trial: Trial,
  breaking_point: Delay?,
  score: Score,
  // Equal totals share a rank, and a hotel that's ruled out has none.
  rank: Int? = none,
}

pub fn Column.ranks_best(self) -> Bool { @rank == 1 }

// A plan with its columns, so that they can't be taken for another plan's.
pub type Comparison { pub readonly plan: Plan, pub readonly columns: List<Column> }
  claim identical(@columns, compare(@plan))

pub fn Comparison.new(plan: Plan) -> Comparison {
  claim identical(result.plan, plan)

  Comparison { plan, columns: compare(plan) }
}

// Gives a column for each hotel, in their order along the road.
pub fn compare(plan: Plan) -> List<Column> {
  claim result.size == plan.hotels.size
  claim every id, hotel in plan.hotels {
    any column in result { column.id == id and identical(column.hotel, hotel) }
  }

  claim every i in 1..result.size {
    result[i - 1].hotel.evening_drive <= result[i].hotel.evening_drive
  }

  // The order depends on nothing but the hotels.
  claim every i, entry in along_the_road(plan.hotels) { result[i].id == entry.0 }

  // All that's in a column is its own hotel's, under this plan.
  claim every column in result { plan.hotels.get(column.id) == column.hotel }
  claim every column in result {
    column.score == score(column.hotel, column.bill.per_passenger, plan.scales, plan.weights)
  }

  claim every column in result {
    column.trial == try_hotel(plan.tour, plan.limits, column.hotel, plan.traffic)
  }

  claim every column in result { column.bill == bill_for(plan.tour, column.hotel) }

  claim every column in result {
    column.breaking_point
      == breaking_point(plan.tour, plan.limits, column.hotel, plan.traffic.period)
  }

  // A column's hotel works at every delay below its breaking point, and at none from there up.
  claim every column in result {
    every delay: Delay {
      works_with(delay, column.hotel, plan) == (delay < (column.breaking_point else max_delay + 1))
    }
  }

  // A hotel that breaks a limit, misses a booking or is short of rooms has no rank.
  claim every column in result {
    (column.rank is not none) == is_workable(plan.tour, plan.limits, column.hotel, plan.traffic)
  }

  claim every column in result { (column.rank is not none) == column.trial.works() }

  // The best are just the working hotels that no other working hotel outscores.
  claim every column in result {
    column.ranks_best()
      == (column.trial.works() and not result.any(other => outranks(other, column)))
  }

  // Some hotel ranks best whenever some hotel works.
  claim result.any(column => column.ranks_best()) == result.any(column => column.trial.works())

  // Each rank is one more than the number of working hotels with a higher total.
  claim every column in result {
    if column.rank is some(rank) { rank == 1 + result.count(other => outranks(other, column)) }
  }

  with_ranks(along_the_road(plan.hotels).map(((id, hotel)) => assess(plan, id, hotel)))
}

// Whether a hotel would work if the planner dragged the delay to here.
pub spec fn works_with(delay: Delay, hotel: Hotel, plan: Plan) -> Bool {
  is_workable(plan.tour, plan.limits, hotel, Traffic { delay, period: plan.traffic.period })
}

spec fn outranks(other: Column, column: Column) -> Bool {
  other.trial.works() and other.score.total > column.score.total
}

fn along_the_road(hotels: Map<Text, Hotel>) -> List<(Text, Hotel)> {
  claim every entry in result { hotels.get(entry.0) == entry.1 }

  var entries: List<(Text, Hotel)> = hotels.map((id, hotel) => (id, hotel))
  entries.sort_by(((_, hotel)) => hotel.evening_drive)
  entries
}

fn assess(plan: Plan, id: Str, hotel: Hotel) -> Column {
  bill = bill_for(plan.tour, hotel)
  Column {
    id,
    hotel,
    bill,
    trial: try_hotel(plan.tour, plan.limits, hotel, plan.traffic),
    breaking_point: breaking_point(plan.tour, plan.limits, hotel, plan.traffic.period),
    score: score(hotel, bill.per_passenger, plan.scales, plan.weights),
  }
}

// Fills in the ranks, and changes nothing else.
fn with_ranks(columns: [Column]) -> List<Column> {
  claim result.size == columns.size
  claim every i in 0..result.size {
    identical(result[i], Column { ..columns[i], rank: result[i].rank })
  }

  claim every column in result { (column.rank is not none) == column.trial.works() }
  claim result.any(column => column.ranks_best()) == result.any(column => column.trial.works())
  claim every column in result {
    if column.rank is some(rank) { rank == 1 + result.count(other => outranks(other, column)) }
  }

  claim every column in result {
    column.ranks_best()
      == (column.trial.works() and not result.any(other => outranks(other, column)))
  }

  ranked = columns.map(column => Column { ..column, rank: rank_among(columns, column) })
  prove every i, column in columns {
    ranked.count(other => outranks(other, ranked[i]))
      == columns.count(other => outranks(other, column))
  } by {
    same_standing(columns, ranked, column, ranked[i])
  }

  // The working hotel with the highest total ranks best.
  spec best = columns.filter(column => column.trial.works()).max_by(column => column.score.total)
  prove if best is some(column) { rank_among(columns, column) == 1 }
  ranked
}

// Filling in the ranks doesn't change how many hotels outrank a column.
proof fn same_standing(before: [Column], after: [Column], was: Column, now: Column) {
  require before.size == after.size
  require every i in 0..before.size { outranks(before[i], was) == outranks(after[i], now) }
  claim before.count(other => outranks(other, was)) == after.count(other => outranks(other, now))

  if before.size > 0 {
    same_standing(before[..before.size - 1], after[..after.size - 1], was, now)
  }
}

fn rank_among(columns: [Column], column: Column) -> Int? {
  if not column.trial.works() { return none }
  1 + columns.count(other => other.trial.works() and other.score.total > column.score.total)
}

pub proof fn weights_change_no_time_or_price(plan: Plan, weights: Weights) {
  spec before = compare(plan)
  spec after = compare(Plan { ..plan, weights })
  claim before.size == after.size
  claim every i in 0..before.size {
    after[i] == Column { ..before[i], score: after[i].score, rank: after[i].rank }
  } by {
    prove before[i].id == along_the_road(plan.hotels)[i].0
    prove after[i].id == along_the_road(plan.hotels)[i].0
    prove after[i].hotel == before[i].hotel
  }
}

pub proof fn weights_and_delays_change_no_bill_or_room(
  plan: Plan,
  weights: Weights,
  traffic: Traffic,
) {
  spec before = compare(plan)
  spec after = compare(Plan { ..plan, weights, traffic })
  claim before.size == after.size
  claim every i in 0..before.size {
    after[i].id == before[i].id
      and after[i].bill == before[i].bill
      and after[i].trial.rooms == before[i].trial.rooms
  } by {
    prove before[i].id == along_the_road(plan.hotels)[i].0
    prove after[i].id == along_the_road(plan.hotels)[i].0
    prove after[i].hotel == before[i].hotel
  }
}

pub proof fn which_hotel_is_booked_changes_no_time_bill_total_or_rank(
  plan: Plan,
  booked_id: Text?,
) {
  spec before = compare(plan)
  spec after = compare(Plan { ..plan, booked_id })
  claim after == before
}

// Nobody is left without a bed at a hotel that has a rank, and it holds every room that's booked.
pub proof fn a_ranked_hotel_sleeps_everyone(plan: Plan) {
  claim every column in compare(plan) {
    (rooms, quote) = (column.trial.rooms, column.hotel.quote)
    if column.rank is not none {
      rooms.twins + rooms.singles + sharing_pairs(plan.tour)
          == plan.tour.passengers + plan.tour.crew
        and sharing_pairs(plan.tour) <= rooms.twins <= (quote.twins_held else rooms.twins)
        and rooms.singles <= (quote.singles_held else rooms.singles)
    }
  }
}

// Filling in or raising the driving on either side of the night never makes a hotel work, and
// never changes a price or a total.
pub proof fn more_unbroken_driving_never_helps(plan: Plan, raised: Tour) {
  spec before = compare(plan)
  spec after = compare(Plan { ..plan, tour: raised })

  require has_raised_entries(plan.tour, raised)

  claim before.size == after.size
  claim every i in 0..before.size {
    after[i].id == before[i].id
      and after[i].hotel == before[i].hotel
      and after[i].bill == before[i].bill
      and after[i].score == before[i].score
  }

  claim every i in 0..before.size {
    if after[i].trial.works() { before[i].trial.works() }
  } by {
    raising_an_entry_never_helps(plan.tour, raised, plan.limits, before[i].hotel, plan.traffic)
  }
}
