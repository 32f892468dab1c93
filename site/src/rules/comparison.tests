import ./likely_plans { likely_plan }
import ./sample

fn ranks(plan: Plan) -> List<Int?> { compare(plan).map(column => column.rank) }

test "the highest total doesn't win if it misses the ferry" {
  columns = compare(sample.plan())
  expect columns.map(column => column.score.total) == [1055, 1220, 1645, 810, 1540, 1935]
  expect ranks(sample.plan()) == [4, 3, 1, 5, 2, none]
  expect columns[2].bill.total == 3120.00
}

test "equal totals share a rank, and a new hotel takes its place along the road" {
  var plan = sample.plan()
  plan.hotels["twin"] = Hotel { ..sample.heron_lodge, evening_drive: 10 }
  expect ranks(plan) == [1, 5, 4, 1, 6, 3, none]
}

test "with no weight on anything, a hotel that's out still doesn't share the win" {
  plan = Plan { ..sample.plan(), weights: Weights { cost: 0, parking: 0, luggage: 0, walk: 0 } }
  expect ranks(plan) == [1, 1, 1, 1, 1, none]
}

test "some hotel ranks best whenever some hotel works" (
  weights: Weights,
  traffic: traffic.Traffic,
) {
  columns = compare(Plan { ..sample.plan(), weights, traffic })
  expect columns.any(column => column.ranks_best()) == columns.any(column => column.trial.works())
}

test "any plan can be compared, and each hotel keeps its id" (plan: Plan) {
  for column in compare(plan) { expect plan.hotels.get(column.id) == column.hotel }
}

test "of two working hotels, the higher total has the better rank" (seed: Int) {
  working = compare(likely_plan(seed)).filter_map(column => (column.score.total, try column.rank))
  for (total, rank) in working {
    for (other_total, other_rank) in working { expect (total > other_total) == (rank < other_rank) }
  }
}
