// Puts the hotels side by side, and ranks those that work.
must only panic explicitly

import ./checks { Trial, breaking_point, try_hotel }
import ./definitions { is_workable }
import ./plan { Plan }
import ./scoring { Score, Weights, score }
import ./tour { Hotel, Money }
import ./traffic { Delay }

pub data Column {
  key id: Text,
  hotel: Hotel,
  // The rooms for the whole group.
  bill: Money,
  trial: Trial,
  breaking_point: Delay?,
  score: Score,
  // Equal totals share a rank, and a hotel that's ruled out has none.
  rank: Int? = none,
}

pub fn Column.wins(self) -> Bool { @rank == 1 }

// Gives a column for each hotel, in their order along the road.
pub fn compare(plan: Plan) -> List<Column> {
  claim result.size == plan.hotels.size
  claim every column in result { plan.hotels.get(column.id) == column.hotel }
  claim every column in result {
    column.score == score(column.hotel, plan.scales, plan.weights)
  }

  // A hotel that breaks a limit or misses a booking has no rank, so it can never win.
  claim every column in result {
    (column.rank is not none) == is_workable(plan.tour, plan.limits, column.hotel, plan.traffic)
  }

  claim every column in result { (column.rank is not none) == column.trial.works() }

  // The winners are just the working hotels that no other working hotel outscores.
  claim every column in result {
    column.wins() == (column.trial.works() and not result.any(other => outranks(other, column)))
  }

  unranked = along_the_road(plan.hotels).map(((id, hotel)) => assess(plan, id, hotel))
  unranked.map(column => Column { ..column, rank: rank_among(unranked, column) })
}

spec fn outranks(other: Column, column: Column) -> Bool {
  other.trial.works() and other.score.total > column.score.total
}

fn along_the_road(hotels: Map<Text, Hotel>) -> List<(Text, Hotel)> {
  var entries: List<(Text, Hotel)> = hotels.map((id, hotel) => (id, hotel))
  entries.sort_by(((_, hotel)) => hotel.evening_drive)
  entries
}

fn assess(plan: Plan, id: Str, hotel: Hotel) -> Column {
  Column {
    id,
    hotel,
    bill: Money.units(hotel.price.units * plan.tour.passengers),
    trial: try_hotel(plan.tour, plan.limits, hotel, plan.traffic),
    breaking_point: breaking_point(plan.tour, plan.limits, hotel, plan.traffic.period),
    score: score(hotel, plan.scales, plan.weights),
  }
}

fn rank_among(columns: [Column], column: Column) -> Int? {
  if not column.trial.works() { return none }
  1 + columns.count(other => other.trial.works() and other.score.total > column.score.total)
}

pub proof fn weights_change_no_time_or_price(plan: Plan, weights: Weights) {
  spec before = compare(plan)
  spec after = compare(Plan { ..plan, weights })
  claim before.size == after.size
  claim every i in 0..before.size {
    after[i] == Column { ..before[i], score: after[i].score, rank: after[i].rank }
  }
}
