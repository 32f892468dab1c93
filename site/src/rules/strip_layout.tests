import ./sample { at, mull_tour }

// The sample's strip runs for 33 hours from 09:00, so an hour is 303 high.
test "with room for both, dinner is on its line and the night's figures end with the rest" {
  expect place_labels(mull_tour, 20 * 60, 30 * 60)
    == Labels { dinner: 3333 - 260, night: 6364 - 2150 }
  expect place_labels(mull_tour, none, 30 * 60) == Labels { dinner: none, night: 6364 - 2150 }
}

test "the night's figures move just below dinner, or above it if the booking is in the way" {
  expect place_labels(mull_tour, 20 * 60, 26 * 60) == Labels { dinner: 3073, night: 3073 + 520 }

  var tour = mull_tour
  tour.second_day.booked_for = at(6, 0)
  expect place_labels(tour, 23 * 60, 26 * 60) == Labels { dinner: 3982, night: 3982 - 2150 }
}

test "a dinner that's among day 1's figures has its label just below them" {
  expect place_labels(mull_tour, 10 * 60, 30 * 60).dinner == 1300
}
