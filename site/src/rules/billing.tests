import ./likely_plans { likely_plan }
import ./model
import ./sample { harbour_lights, mull_tour }

test "a full quote has a line for each charge" {
  bill = bill_for(mull_tour, harbour_lights)
  expect bill.lines.map(line => line.charge) == Charge.all
  expect bill.lines.map(line => "{line.quantity} × {line.rate}").join(", ")
    == "40 × 84.00, 1 × 84.00, 4 × 25.00, 2 × 35.00, 1 × 45.00, 40 × 1.50, 1 × 9.00"
  expect bill.total == 3560.00 and bill.per_passenger == 89.00
}

test "a free passenger isn't a paying one, and half a penny goes up" {
  hotel = Hotel { ..sample.seal_point, quote: Quote { one_free_per: 20 } }
  bills = [40, 41, 42].map(passengers => bill_for(Tour { ..mull_tour, passengers }, hotel))
  expect bills.map(bill => "{bill.lines[1].quantity} free, {bill.total}, {bill.per_passenger}")
    == ["1 free, 2769.00, 69.23", "1 free, 2840.00, 69.27", "2 free, 2840.00, 67.62"]
}

test "a hotel that's short is billed as though it had the missing twins" {
  tour = Tour { ..mull_tour, passengers: 41 }
  expect allot_rooms(tour, harbour_lights.quote).missing_twins == 1
  expect bill_for(tour, harbour_lights).total == 3680.50
}

test "a line is left out if its quantity or its rate is 0" {
  tour = Tour { ..mull_tour, alone: 0, crew: 0 }
  bill = bill_for(tour, Hotel { ..harbour_lights, price: 0.00 })
  expect bill.lines.map(line => line.charge) == [:porterage, :parking_fee]
}

fn expect_as_modelled(tour: Tour, hotel: Hotel) {
  bill = bill_for(tour, hotel)
  expect bill.total == model.bill(tour, hotel)
  expect bill.per_passenger == model.cost_each(tour, hotel)
}

test "any bill is the slow model's" (tour: Tour, hotel: Hotel, seed: Int) {
  expect_as_modelled(tour, hotel)
  plan = likely_plan(seed)
  for _, likely in plan.hotels { expect_as_modelled(plan.tour, likely) }
}
