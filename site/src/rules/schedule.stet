// Works out the driver's two days for one hotel. No weight or score reaches this file.
must only panic explicitly

import ./clock { minutes_a_day }
import ./tour { Hotel, Limits, Tour }
import ./traffic { Delay, Traffic }

// One drive, to or from the hotel. Time in traffic counts as driving.
pub data Leg { clear_road: clock.Minutes, delay: Delay, breaks: Int, length: Int }

pub fn Leg.driving(self) -> Int { @clear_road + @delay }

// A break is taken each time that a stint is used up with some road still to go.
pub fn plan_leg(clear_road: clock.Minutes, delay: Delay, limits: Limits) -> Leg {
  claim result.clear_road == clear_road and result.delay == delay

  // The breaks are enough for the driving, and one fewer wouldn't be.
  claim clear_road + delay <= (result.breaks + 1) * limits.stint.minutes
  claim result.breaks == 0 or clear_road + delay > result.breaks * limits.stint.minutes
  claim result.length == clear_road + delay + result.breaks * limits.break_length

  driving = clear_road + delay
  breaks = max(driving - 1, 0) / limits.stint.minutes
  Leg { clear_road, delay, breaks, length: driving + breaks * limits.break_length }
}

// Each moment is in minutes from the midnight that begins day 1.
pub data Schedule {
  duty_starts: Int,
  leaves_sight: Int,
  evening: Leg,
  reaches_hotel: Int,
  rest_starts: Int,
  rest_ends: Int,
  back_on_duty: Int,
  leaves_hotel: Int,
  morning: Leg,
  reaches_booking: Int,
  duty_ends: Int,
}

pub fn on_second_day(time: clock.ClockTime) -> Int { minutes_a_day + time.minutes }

// The coach leaves in the morning as late as it can, which keeps day 2's duty short. It never
// leaves before the driver and the passengers are ready, even if it then misses the booking.
pub fn plan_days(tour: Tour, limits: Limits, hotel: Hotel, traffic: Traffic) -> Schedule {
  // Day 1 is as the planner entered it, until the coach leaves for the hotel.
  claim result.duty_starts == tour.first_day.duty_starts.minutes
  claim result.leaves_sight == tour.first_day.leaves.minutes

  // The driver's rest is never cut short to catch a booking, and none of it goes on the luggage.
  claim result.rest_ends - result.rest_starts == limits.night_rest.minutes
  claim result.back_on_duty - result.rest_starts >= limits.night_rest.minutes
  claim result.leaves_hotel - result.reaches_hotel >= limits.night_rest.minutes + 2 * hotel.handling
  claim result.leaves_hotel >= minutes_a_day + tour.earliest_departure.minutes

  // The whole delay falls on each drive that the planner chose, and none on the other.
  spec evening_delay = if traffic.period is :evening | :both { traffic.delay } else { 0 }
  spec morning_delay = if traffic.period is :morning | :both { traffic.delay } else { 0 }
  claim result.evening == plan_leg(hotel.evening_drive, evening_delay, limits)
  claim result.morning == plan_leg(hotel.morning_drive, morning_delay, limits)

  // Each drive takes just the time that the road, the traffic and the breaks need.
  claim result.reaches_hotel - tour.first_day.leaves.minutes == result.evening.length
  claim result.reaches_booking - result.leaves_hotel == result.morning.length

  // The luggage is on duty.
  claim result.rest_starts - result.reaches_hotel == hotel.handling
  claim result.leaves_hotel - result.back_on_duty == hotel.handling

  // Day 2 ends at its fixed time, unless a late coach still has driving to do.
  spec fixed_end = minutes_a_day + tour.second_day.duty_ends.minutes
  claim result.duty_ends == max(fixed_end, result.reaches_booking + tour.second_day.driving.minutes)

  // The coach leaves just in time: it's never early for the booking, and it's never late if it
  // could have left sooner.
  spec booked_for = minutes_a_day + tour.second_day.booked_for.minutes
  claim result.reaches_booking >= booked_for
  claim if result.reaches_booking > booked_for {
    result.back_on_duty - result.rest_starts == limits.night_rest.minutes
      or result.leaves_hotel == minutes_a_day + tour.earliest_departure.minutes
  }

  evening = plan_leg(hotel.evening_drive, traffic.evening_delay(), limits)
  morning = plan_leg(hotel.morning_drive, traffic.morning_delay(), limits)
  reaches_hotel = tour.first_day.leaves.minutes + evening.length
  rest_starts = reaches_hotel + hotel.handling
  rest_ends = rest_starts + limits.night_rest.minutes
  all_ready = max(rest_ends + hotel.handling, on_second_day(tour.earliest_departure))
  leaves_hotel = max(all_ready, on_second_day(tour.second_day.booked_for) - morning.length)
  reaches_booking = leaves_hotel + morning.length
  driving_ends = reaches_booking + tour.second_day.driving.minutes

  Schedule {
    duty_starts: tour.first_day.duty_starts.minutes,
    leaves_sight: tour.first_day.leaves.minutes,
    evening,
    reaches_hotel,
    rest_starts,
    rest_ends,
    back_on_duty: leaves_hotel - hotel.handling,
    leaves_hotel,
    morning,
    reaches_booking,
    duty_ends: max(on_second_day(tour.second_day.duty_ends), driving_ends),
  }
}
