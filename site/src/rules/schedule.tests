import ./clock { time_text }
import ./sample { mull_tour, usual_limits }

fn times(hotel: Hotel, delay: Delay, period: traffic.Period) -> Text {
  days = plan_days(mull_tour, usual_limits, hotel, Traffic { delay, period })
  night = [days.reaches_hotel, days.rest_starts, days.rest_ends].map(time_text)
  morning = [days.back_on_duty, days.leaves_hotel, days.reaches_booking].map(time_text)
  (night + morning).join(" ")
}

test "with time in hand, the coach leaves just in time for the booking" {
  expect times(sample.heron_lodge, 0, :both) == "19:10 19:25 06:25 08:30 08:45 09:20"
}

test "a far hotel ends the rest too late for the booking" {
  expect times(sample.canal_house, 0, :both) == "20:40 20:55 07:55 07:55 08:10 09:30"
}

test "a delay lengthens only the drives that it applies to" {
  expect times(sample.heron_lodge, 30, :evening) == "19:40 19:55 06:55 08:30 08:45 09:20"
  expect times(sample.heron_lodge, 30, :morning) == "19:10 19:25 06:25 08:00 08:15 09:20"
  expect times(sample.heron_lodge, 30, :both) == "19:40 19:55 06:55 08:00 08:15 09:20"
}

test "a rested driver still waits for the passengers" {
  expect times(sample.trossachs_gate, 30, :morning) == "17:50 18:10 05:10 06:40 07:00 09:30"
}

test "a break is added only once a stint is exceeded" {
  expect plan_leg(0, 0, usual_limits).length == 0
  expect plan_leg(250, 20, usual_limits).length == 270
  expect plan_leg(250, 21, usual_limits).length == 316
  expect plan_leg(541, 0, usual_limits).length == 631
}
