import ./likely_plans { likely_plan }
import ./model { drive_to_booking, drive_to_hotel }
import ./sample { hours, mull_tour, usual_limits }

fn overruns(hotel: Hotel, delay: Delay, limits: Limits = usual_limits) -> List<(Check, Int)> {
  trial = try_hotel(mull_tour, limits, hotel, Traffic { delay, period: :evening })
  trial.breaches().map(breach => (breach.check, breach.minutes_over()))
}

test "arriving on the minute makes a booking, and a minute later misses it" {
  expect overruns(sample.heron_lodge, 50).is_empty()
  expect overruns(sample.heron_lodge, 51) == [(:dinner, 1)]
}

test "a delay that forces a break costs the break too" {
  expect overruns(sample.canal_house, 20) == [(:booking, 30)]
  expect overruns(sample.canal_house, 21) == [(:first_duty, 1), (:booking, 76)]
}

test "each limit is held on each day" {
  limits = Limits { ..usual_limits, daily_driving: hours(3), daily_duty: hours(9) }
  expect overruns(sample.heron_lodge, 0, limits: limits)
    == [(:first_driving, 190), (:first_duty, 85), (:second_driving, 35), (:second_duty, 30)]
}

test "the breaking point depends on when the traffic comes" {
  expect breaking_point(mull_tour, usual_limits, sample.trossachs_gate, :evening) == 111
  expect breaking_point(mull_tour, usual_limits, sample.trossachs_gate, :morning) == 21
  expect breaking_point(mull_tour, usual_limits, sample.canal_house, :evening) == 0
}

test "a hotel that outlasts every delay has no breaking point" {
  limits = Limits { ..usual_limits, daily_duty: hours(15), night_rest: hours(9) }
  expect breaking_point(mull_tour, limits, sample.drovers_halt, :evening) is none
}

test "a booking is missed by just as much as the promptest driver would miss it" (
  limits: Limits,
  hotel: Hotel,
  traffic: Traffic,
) {
  evening_delay = if traffic.period is :evening | :both { traffic.delay } else { 0 }
  morning_delay = if traffic.period is :morning | :both { traffic.delay } else { 0 }
  at_hotel = drive_to_hotel(mull_tour, hotel.evening_drive + evening_delay, limits)
  loaded = at_hotel + hotel.handling + limits.night_rest.minutes + hotel.handling
  at_pier =
    drive_to_booking(mull_tour, max(loaded, 31 * 60), hotel.morning_drive + morning_delay, limits)

  trial = try_hotel(mull_tour, limits, hotel, traffic)
  booking = trial.readings.first_where(reading => reading.check == :booking)
  expect trial.days.reaches_hotel == at_hotel
  expect booking?.minutes_over() == max(0, at_pier - (33 * 60 + 20))
}

fn expect_as_modelled(tour: Tour, limits: Limits, hotel: Hotel, traffic: Traffic) {
  journey = model.travel(tour, limits, hotel, traffic)
  trial = try_hotel(tour, limits, hotel, traffic)
  expect journey == model.Journey {
    reaches_hotel: trial.days.reaches_hotel,
    rest_starts: trial.days.rest_starts,
    rest_ends: trial.days.rest_ends,
    leaves_hotel: trial.days.leaves_hotel,
    reaches_booking: trial.days.reaches_booking,
    overruns: trial.breaches().map(breach => (breach.check, breach.minutes_over())),
  }
}

test "on any tour, the times and the reasons are the slow model's" (
  tour: Tour,
  limits: Limits,
  hotel: Hotel,
  traffic: Traffic,
) {
  expect_as_modelled(tour, limits, hotel, traffic)
}

test "they are on likely tours too, where each limit and booking is at times the only reason" {
  var only_reasons = Set<Check>()
  for seed in 0..500 {
    plan = likely_plan(seed)
    for _, hotel in plan.hotels {
      expect_as_modelled(plan.tour, plan.limits, hotel, plan.traffic)
      if try_hotel(plan.tour, plan.limits, hotel, plan.traffic).breaches() is [breach] {
        only_reasons.add(breach.check)
      }
    }
  }

  expect only_reasons.size == Check.all.size
}

test "a coach that's hours late is still on duty for all of day 2's driving" {
  limits = Limits { ..usual_limits, night_rest: hours(20) }
  trial = try_hotel(mull_tour, limits, sample.canal_house, Traffic { delay: 15, period: :evening })
  expect trial.reading(:second_driving)?.actual == 80 + 180
  expect trial.reading(:second_duty)?.actual == 15 + 80 + 180
}

test "a driver who has had no time for a break doesn't start the evening drive fresh" {
  var tour = mull_tour
  tour.first_day.duty_starts = sample.at(12, 0)
  tour.first_day.driving = hours(4, minutes: 15)
  trial = try_hotel(tour, usual_limits, sample.heron_lodge, Traffic { delay: 15, period: :evening })

  // The 2h55 drive needs a 45-minute break, so it ends at 20:10.
  expect trial.breaches().map(breach => (breach.check, breach.minutes_over())) == [(:dinner, 10)]
}

test "if there's no time for a break after the booking, it has to come before" {
  var tour = mull_tour
  tour.second_day.duty_ends = sample.at(12, 30)
  trial = try_hotel(tour, usual_limits, sample.trossachs_gate, Traffic { delay: 0, period: :both })

  // Two hours' driving from 07:00, and then the break, end at 09:45.
  expect trial.breaches().map(breach => (breach.check, breach.minutes_over())) == [(:booking, 25)]
}

test "no hotel works if the sightseeing has no time for its own breaks" {
  var tour = mull_tour
  tour.first_day.duty_starts = sample.at(11, 0)
  tour.first_day.driving = hours(5)
  trial = try_hotel(tour, usual_limits, sample.drovers_halt, Traffic { delay: 0, period: :both })

  // Five hours' driving needs a 45-minute break, and the coach stands still for only 30.
  expect trial.breaches().map(breach => (breach.check, breach.minutes_over()))
    == [(:first_breaks, 15)]
}

test "an entry may equal the limit on a stint, and exceed it only if a break takes no time" {
  var tour = mull_tour
  tour.first_day.since_break = hours(3)
  tour.second_day.before_break = hours(3)
  (stint, break_length, over) = each((180, 45, 0), (179, 45, 1), (179, 0, 0))
  limits = Limits { ..usual_limits, stint: hours(0, minutes: stint), break_length }
  trial = try_hotel(tour, limits, sample.drovers_halt, Traffic { delay: 0, period: :both })
  expect trial.breaches().map(breach => (breach.check, breach.minutes_over()))
    == [(Check.first_unbroken, over), (Check.second_unbroken, over)].filter(it => it.1 > 0)
}
