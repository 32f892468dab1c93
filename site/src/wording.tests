import ./rules/sample { at, hours, mull_tour, usual_limits }

expect money_text(3120.00, :pounds) == "£3,120"
expect money_text(62.05, :euros) == "€62.05"
expect money_text(-1200.05, :pounds) == "−£1,200.05"
expect [0, 7, 1645].map(points_text) == ["0.0", "0.7", "164.5"]
expect moment_text(1450, 2) == "00:10"
expect moment_text(1450, 1) == "00:10 (day 2)"

test "each day has its own notice, unless its entry is used or a break takes no time" {
  // Day 2 has time for one break, which sets apart 4h30 of its 6 hours.
  var tour = mull_tour
  tour.second_day.driving = hours(6)
  tour.second_day.duty_ends = at(16, 20)
  tour.second_day.before_break = hours(1, minutes: 30)
  expect break_notices(tour, usual_limits) == []

  tour.first_day.since_break = none
  tour.second_day.before_break = hours(1, minutes: 29)
  expect break_notices(tour, usual_limits) == [
    "Day 1’s breaks are assumed to fall at the best times. Say when in Edit tour.",
    "Day 2 counts 1h30 of unbroken driving, since it has no time for another break.",
  ]

  expect break_notices(tour, Limits { ..usual_limits, break_length: 0 }) == []
}
