// Works out the driver's two days for one hotel. No weight or score reaches this file.
must only panic explicitly

import ./clock { Minutes, minutes_a_day }
import ./definitions { driven_after, driven_before }
import ./tour { Hotel, Limits, Tour }
import ./traffic { Delay, Traffic }

// The fixed part of a day. For the time that it isn't driving, the coach stands still.
pub data Sightseeing {
  driving: Minutes,
  standing: Minutes,
  // The planner's figure for the driving that no break separates from the hotel's drive.
  entered: Minutes?,
}

pub fn Sightseeing.on_first_day(tour: Tour) -> Sightseeing {
  (day, driving) = (tour.first_day, tour.first_day.driving.minutes)
  standing = day.leaves.minutes - day.duty_starts.minutes - driving
  Sightseeing { driving, standing, entered: day.since_break?.minutes }
}

pub fn Sightseeing.on_second_day(tour: Tour) -> Sightseeing {
  (day, driving) = (tour.second_day, tour.second_day.driving.minutes)
  standing = day.duty_ends.minutes - day.booked_for.minutes - driving
  Sightseeing { driving, standing, entered: day.before_break?.minutes }
}

// Each break that fits in the time spent standing sets one stint apart. The driving that's left
// shares a stint with the drive to or from the hotel, unless the planner has entered more.
fn Sightseeing.shared_driving(self, limits: Limits) -> Minutes {
  if limits.break_length == 0 { return 0 }
  set_apart = @standing / limits.break_length * limits.stint.minutes
  min(max(@driving - set_apart, @entered else 0), limits.stint.minutes)
}

// What the times rest on, where it isn't the planner's own figure.
pub type Assumption = best_times | more_driving(Minutes)

pub fn Sightseeing.assumption(self, limits: Limits) -> Assumption? {
  if limits.break_length == 0 { return none }
  hers = @entered else return :best_times
  shared = @shared_driving(limits)
  if shared > hers { :more_driving(shared) } else { none }
}

// A break that takes no time can fall anywhere, so then none of the driving is unbroken.
pub fn Sightseeing.unbroken_driving(self, limits: Limits) -> Minutes {
  if limits.break_length == 0 { 0 } else { @entered else 0 }
}

// The minutes of breaks that it would need even with no hotel to drive to.
pub fn Sightseeing.time_for_breaks(self, limits: Limits) -> Int {
  breaks_within(@driving, limits) * limits.break_length
}

// A break is taken each time that a stint is used up with some driving still to do.
fn breaks_within(driving: Size, limits: Limits) -> Int {
  max(driving - 1, 0) / limits.stint.minutes
}

// One drive, to or from the hotel. Time in traffic counts as driving.
pub data Leg {
  clear_road: Minutes,
  delay: Delay,
  // How much of its first stint has been used before it begins.
  driven_before: Minutes,
  breaks: Int,
  length: Int,
}

pub fn Leg.driving(self) -> Int { @clear_road + @delay }

// `before` and `after` are the driving on each side that no break separates from this drive.
pub fn plan_leg(
  clear_road: Minutes,
  delay: Delay,
  limits: Limits,
  before: Minutes = 0,
  after: Minutes = 0,
) -> Leg {
  claim result.clear_road == clear_road and result.delay == delay and result.driven_before == before

  // The breaks are enough for the driving, and one fewer wouldn't be.
  spec unbroken = before + clear_road + delay + after
  claim unbroken <= (result.breaks + 1) * limits.stint.minutes
  claim result.breaks == 0 or unbroken > result.breaks * limits.stint.minutes
  claim result.length == clear_road + delay + result.breaks * limits.break_length

  driving = clear_road + delay
  breaks = breaks_within(before + driving + after, limits)
  length = driving + breaks * limits.break_length
  Leg { clear_road, delay, driven_before: before, breaks, length }
}

// Each moment is in minutes from the midnight that begins day 1.
pub data Schedule {
  duty_starts: Int,
  leaves_sight: Int,
  evening: Leg,
  reaches_hotel: Int,
  rest_starts: Int,
  rest_ends: Int,
  back_on_duty: Int,
  leaves_hotel: Int,
  morning: Leg,
  reaches_booking: Int,
  duty_ends: Int,
}

pub fn second_day_moment(time: clock.ClockTime) -> Int { minutes_a_day + time.minutes }

// When the coach has to be at the morning booking.
pub fn booking_moment(tour: Tour) -> Int { second_day_moment(tour.second_day.booked_for) }

// The coach leaves in the morning as late as it can, which keeps day 2's duty short. It never
// leaves before the driver and the passengers are ready, even if it then misses the booking.
pub fn plan_days(tour: Tour, limits: Limits, hotel: Hotel, traffic: Traffic) -> Schedule {
  // Day 1 is as the planner entered it, until the coach leaves for the hotel.
  claim result.duty_starts == tour.first_day.duty_starts.minutes
  claim result.leaves_sight == tour.first_day.leaves.minutes

  // The driver's rest is never cut short to catch a booking, and none of it goes on the luggage.
  claim result.rest_ends - result.rest_starts == limits.night_rest.minutes
  claim result.back_on_duty - result.rest_starts >= limits.night_rest.minutes
  claim result.leaves_hotel - result.reaches_hotel >= limits.night_rest.minutes + 2 * hotel.handling
  claim result.leaves_hotel >= minutes_a_day + tour.earliest_departure.minutes

  // The whole delay falls on each drive that the planner chose, and none on the other.
  spec evening_delay = if traffic.period is :evening | :both { traffic.delay } else { 0 }
  spec morning_delay = if traffic.period is :morning | :both { traffic.delay } else { 0 }
  claim result.evening
    == plan_leg(hotel.evening_drive, evening_delay, limits, before: driven_before(tour, limits))
  claim result.morning
    == plan_leg(hotel.morning_drive, morning_delay, limits, after: driven_after(tour, limits))

  // Each drive takes just the time that the road, the traffic and the breaks need.
  claim result.reaches_hotel - tour.first_day.leaves.minutes == result.evening.length
  claim result.reaches_booking - result.leaves_hotel == result.morning.length

  // The luggage is on duty.
  claim result.rest_starts - result.reaches_hotel == hotel.handling
  claim result.leaves_hotel - result.back_on_duty == hotel.handling

  // Day 2 ends at its fixed time, unless a late coach still has driving to do.
  spec fixed_end = minutes_a_day + tour.second_day.duty_ends.minutes
  claim result.duty_ends == max(fixed_end, result.reaches_booking + tour.second_day.driving.minutes)

  // The coach leaves just in time: it's never early for the booking, and it's never late if it
  // could have left sooner.
  spec booked_for = minutes_a_day + tour.second_day.booked_for.minutes
  claim result.reaches_booking >= booked_for
  claim if result.reaches_booking > booked_for {
    result.back_on_duty - result.rest_starts == limits.night_rest.minutes
      or result.leaves_hotel == minutes_a_day + tour.earliest_departure.minutes
  }

  before = Sightseeing.on_first_day(tour).shared_driving(limits)
  after = Sightseeing.on_second_day(tour).shared_driving(limits)
  evening = plan_leg(hotel.evening_drive, traffic.evening_delay(), limits, before: before)
  morning = plan_leg(hotel.morning_drive, traffic.morning_delay(), limits, after: after)
  reaches_hotel = tour.first_day.leaves.minutes + evening.length
  rest_starts = reaches_hotel + hotel.handling
  rest_ends = rest_starts + limits.night_rest.minutes
  all_ready = max(rest_ends + hotel.handling, second_day_moment(tour.earliest_departure))
  leaves_hotel = max(all_ready, booking_moment(tour) - morning.length)
  reaches_booking = leaves_hotel + morning.length
  driving_ends = reaches_booking + tour.second_day.driving.minutes

  Schedule {
    duty_starts: tour.first_day.duty_starts.minutes,
    leaves_sight: tour.first_day.leaves.minutes,
    evening,
    reaches_hotel,
    rest_starts,
    rest_ends,
    back_on_duty: leaves_hotel - hotel.handling,
    leaves_hotel,
    morning,
    reaches_booking,
    duty_ends: max(second_day_moment(tour.second_day.duty_ends), driving_ends),
  }
}

// The planner is told of just the days that are blank, or that count more than she entered.
pub proof fn assumptions_are_told(tour: Tour, limits: Limits) {
  claim is_told(
    Sightseeing.on_first_day(tour).assumption(limits),
    tour.first_day.since_break,
    driven_before(tour, limits),
    limits,
  )

  claim is_told(
    Sightseeing.on_second_day(tour).assumption(limits),
    tour.second_day.before_break,
    driven_after(tour, limits),
    limits,
  )
}

spec fn is_told(told: Assumption?, entry: clock.Hours?, used: Minutes, limits: Limits) -> Bool {
  match told {
    none => limits.break_length == 0 or (entry is some(hers) and used <= hers.minutes)
    some(:best_times) => limits.break_length > 0 and entry is none
    some(:more_driving(figure)) => entry is some(hers) and figure == used and used > hers.minutes
  }
}
