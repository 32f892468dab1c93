import ./likely_plans { likely_plan }
import ./model
import ./sample { mull_tour }
import ./tour { Hotel }

// The twins and singles to book, and the twins that are missing.
fn to_book(quote: Quote, passengers: Int = 40) -> (Int, Int, Int) {
  rooms = allot_rooms(Tour { ..mull_tour, passengers }, quote)
  (rooms.twins, rooms.singles, rooms.missing_twins)
}

test "an odd one out sleeps alone, and so do the crew" {
  expect to_book(Quote {}) == (17, 7, 0)
  expect to_book(Quote {}, passengers: 41) == (17, 8, 0)
}

test "whoever gets no single takes a twin, but a pair never takes two singles" {
  expect to_book(Quote { singles_held: 2 }) == (22, 2, 0)
  expect to_book(Quote { twins_held: 16, singles_held: 30 }) == (17, 7, 1)
  expect to_book(Quote { twins_held: 0, singles_held: 0 }) == (24, 0, 24)
}

test "the last single goes to a passenger before the crew" {
  rooms = allot_rooms(mull_tour, Quote { singles_held: 6 })
  expect rooms.lone_in_singles == 6 and rooms.lone_in_twins == 0 and rooms.twins == 18
}

fn expect_as_modelled(tour: Tour, hotel: Hotel) {
  taken = model.check_in(tour, hotel)
  expect allot_rooms(tour, hotel.quote) == Rooms {
    twins: taken.count(room => room.is_twin),
    singles: taken.count(room => not room.is_twin),
    missing_twins: model.rooms_short(tour, hotel),
    lone_in_singles: taken.count(room => room.guests is [:passenger] and not room.is_twin),
    lone_in_twins: taken.count(room => room.guests is [:passenger] and room.is_twin),
  }
}

test "any party's rooms are the slow model's" (tour: Tour, hotel: Hotel, seed: Int) {
  expect_as_modelled(tour, hotel)
  plan = likely_plan(seed)
  for _, likely in plan.hotels { expect_as_modelled(plan.tour, likely) }
}
