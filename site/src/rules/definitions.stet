// What the planner means by a hotel that works, for claims to use. It's all worked out from her
// entries, and calls none of the page's code, so that a slip there can't change it too.
import ./checks { Check }
import ./tour { Hotel, Limits, Tour }
import ./traffic { Traffic }

// Each moment is in minutes from the midnight that begins day 1.
const second_day = 24 * 60

pub spec fn evening_driving(hotel: Hotel, traffic: Traffic) -> Int {
  hotel.evening_drive + if traffic.period is :evening | :both { traffic.delay } else { 0 }
}

pub spec fn morning_driving(hotel: Hotel, traffic: Traffic) -> Int {
  hotel.morning_drive + if traffic.period is :morning | :both { traffic.delay } else { 0 }
}

// There's a break after each whole stint, unless the drive ends there.
pub spec fn with_breaks(driving: Int, limits: Limits) -> Int {
  breaks = if driving <= 0 { 0 } else { (driving - 1) / limits.stint.minutes }
  driving + breaks * limits.break_length
}

// When the coach reaches a booking, or how much of a limit the driver uses.
pub spec fn needed(
  check: Check,
  tour: Tour,
  limits: Limits,
  hotel: Hotel,
  traffic: Traffic,
) -> Int {
  at_hotel = tour.first_day.leaves.minutes + with_breaks(evening_driving(hotel, traffic), limits)
  driver_ready = at_hotel + hotel.handling + limits.night_rest.minutes + hotel.handling
  group_ready = second_day + tour.earliest_departure.minutes
  on_the_road = with_breaks(morning_driving(hotel, traffic), limits)
  soonest = max(driver_ready, group_ready) + on_the_road
  at_booking = max(soonest, second_day + tour.second_day.booked_for.minutes)
  rest_of_day = second_day + tour.second_day.duty_ends.minutes - at_booking
  after_booking = max(rest_of_day, tour.second_day.driving.minutes)

  match check {
    :dinner => at_hotel
    :first_driving => tour.first_day.driving.minutes + evening_driving(hotel, traffic)
    :first_duty => at_hotel + hotel.handling - tour.first_day.duty_starts.minutes
    :booking => at_booking
    :second_driving => morning_driving(hotel, traffic) + tour.second_day.driving.minutes
    :second_duty => hotel.handling + on_the_road + after_booking
  }
}

// The booked time or the planner's limit. It's none for dinner at a hotel where none is booked.
pub spec fn allowance(check: Check, tour: Tour, limits: Limits, hotel: Hotel) -> Int? {
  match check {
    :dinner => hotel.dinner?.minutes
    :booking => second_day + tour.second_day.booked_for.minutes
    :first_driving | :second_driving => limits.daily_driving.minutes
    :first_duty | :second_duty => limits.daily_duty.minutes
  }
}

// The minutes by which a limit is broken or a booking is missed, or 0 if it's kept.
pub spec fn overrun(
  check: Check,
  tour: Tour,
  limits: Limits,
  hotel: Hotel,
  traffic: Traffic,
) -> Int {
  allowed = allowance(check, tour, limits, hotel) else return 0
  max(needed(check, tour, limits, hotel, traffic) - allowed, 0)
}

pub spec fn is_workable(tour: Tour, limits: Limits, hotel: Hotel, traffic: Traffic) -> Bool {
  opaque

  every check: Check { overrun(check, tour, limits, hotel, traffic) == 0 }
}
