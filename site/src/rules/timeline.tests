import ./likely_plans { likely_plan }
import ./sample
import ./schedule { Sightseeing, plan_days }
import ./tour { Hotel, Tour }
import ./traffic { Traffic }

test "a break falls where the stint runs out, even in traffic" {
  jam = Traffic { delay: 30, period: :evening }
  days = plan_days(sample.mull_tour, sample.usual_limits, sample.canal_house, jam)
  evening = stretches(days, sample.usual_limits)[1..5].map(it => (it.activity, it.to - it.from))
  expect evening == [(:driving, 250), (:traffic, 20), (:pause, 45), (:traffic, 10)]
}

test "after a hurried day 1 the break comes early, and before a hurried day 2 it comes last" {
  var tour = sample.mull_tour
  tour.first_day.duty_starts = sample.at(13, 0)
  tour.second_day.duty_ends = sample.at(12, 20)
  clear = Traffic { delay: 0, period: :both }
  days = plan_days(tour, sample.usual_limits, sample.trossachs_gate, clear)
  on_the_road = stretches(days, sample.usual_limits).filter(it => it.activity is :driving | :pause)
  expect on_the_road.map(it => (it.activity, it.to - it.from))
    == [(:driving, 60), (:pause, 45), (:driving, 20), (:driving, 120), (:pause, 45)]
}

test "the stretches agree with the schedule that's checked" (
  tour: Tour,
  limits: Limits,
  hotel: Hotel,
  traffic: Traffic,
) {
  days = plan_days(tour, limits, hotel, traffic)
  all = stretches(days, limits)
  expect all.sum(it => it.to - it.from) == days.duty_ends - days.duty_starts
  expect time_spent(all, :driving) == hotel.evening_drive + hotel.morning_drive
  expect time_spent(all, :traffic) == traffic.evening_delay() + traffic.morning_delay()
  expect time_spent(all, :handling) == 2 * hotel.handling
  expect time_spent(all, :rest) == limits.night_rest.minutes
}

test "nobody who follows the stretches drives for longer than a stint" {
  for seed in 0..500 {
    plan = likely_plan(seed)
    (tour, limits) = (plan.tour, plan.limits)
    for _, hotel in plan.hotels {
      var at_the_wheel = unbroken(Sightseeing.on_first_day(tour), limits)
      for stretch in stretches(plan_days(tour, limits, hotel, plan.traffic), limits) {
        if stretch.activity is :pause | :rest { at_the_wheel = 0 }
        if stretch.activity is :driving | :traffic { at_the_wheel += stretch.to - stretch.from }
        expect at_the_wheel <= limits.stint.minutes
      }

      expect at_the_wheel + unbroken(Sightseeing.on_second_day(tour), limits)
        <= limits.stint.minutes
    }
  }
}

// If a day's sightseeing has no time for a break, its driving counts towards the stint beside it.
// Otherwise what the planner entered does.
fn unbroken(day: Sightseeing, limits: Limits) -> Int {
  driving = if day.standing < limits.break_length { day.driving } else { day.entered else 0 }
  min(driving, limits.stint.minutes)
}

fn time_spent(all: [Stretch], activity: Activity) -> Int {
  all.filter(it => it.activity == activity).sum(it => it.to - it.from)
}
