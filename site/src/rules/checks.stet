// Holds a schedule to the driver's limits and the fixed bookings, and the party to the rooms held.
import ./clock { minutes_a_day }
import ./definitions {
  allowance, evening_driving, evening_length, has_beds, is_workable, morning_driving,
  morning_length, needed, no_break_is_left_out, overrun,
}
import ./rooms { Rooms, allot_rooms }
import ./schedule { Schedule, Sightseeing, booking_moment, plan_days }
import ./tour { Hotel, Limits, Price, Quote, Tour }
import ./traffic { Delay, Period, Traffic, max_delay }

// The rest isn't among these, since a schedule always gives it in full. A late rest shows up as a
// missed booking. Likewise the drives to and from the hotel always get their breaks, so the breaks
// that are checked are those that each day's sightseeing needs, and the unbroken driving is what
// the planner entered.
pub type Check =
  | dinner
  | first_driving
  | first_duty
  | first_breaks
  | first_unbroken
  | booking
  | second_driving
  | second_duty
  | second_breaks
  | second_unbroken

// For a booking, both numbers are moments. For a limit, they're lengths of time.
pub data Reading { key check: Check, actual: Int, allowed: Int }

pub fn Reading.minutes_over(self) -> Int { @actual - @allowed }

pub fn Reading.is_breach(self) -> Bool { @actual > @allowed }

// How the two days go, and which rooms are needed, if the group sleeps at one hotel.
pub data Trial { days: Schedule, readings: List<Reading>, rooms: Rooms }

pub fn Trial.works(self) -> Bool {
  @rooms.missing_twins == 0 and @readings.all(reading => not reading.is_breach())
}

// This is none for dinner at a hotel where none is booked.
pub fn Trial.reading(self, check: Check) -> Reading? {
  @readings.first_where(reading => reading.check == check)
}

pub fn Trial.breaches(self) -> List<Reading> {
  // A hotel is never ruled out without a reason of at least a minute, unless it's short of rooms.
  claim (result.is_empty() and @rooms.missing_twins == 0) == @works()
  claim every breach in result { breach.actual - breach.allowed >= 1 }

  @readings.filter(reading => reading.is_breach())
}

pub fn try_hotel(tour: Tour, limits: Limits, hotel: Hotel, traffic: Traffic) -> Trial {
  claim result.works() == is_workable(tour, limits, hotel, traffic)
  claim result.days == plan_days(tour, limits, hotel, traffic)
  claim result.rooms == allot_rooms(tour, hotel.quote)

  // Each limit and booking has its own figures, whether it's kept or not.
  claim every check: Check {
    match result.reading(check) {
      none => allowance(check, tour, limits, hotel) is none
      some(reading) => reading.actual == needed(check, tour, limits, hotel, traffic)
        and allowance(check, tour, limits, hotel) == reading.allowed
    }
  }

  // Each one that's broken is given once as a reason, with its exact minutes, and no other is.
  claim every check: Check {
    is_broken = overrun(check, tour, limits, hotel, traffic) > 0
    result.breaches().count(breach => breach.check == check) == if is_broken { 1 } else { 0 }
  } by {
    a_lone_reading_gives_one_reason(result.readings, check)
  }

  claim every breach in result.breaches() {
    breach.minutes_over() == overrun(breach.check, tour, limits, hotel, traffic)
      and result.reading(breach.check) == breach
  }

  days = plan_days(tour, limits, hotel, traffic)
  first_driving = tour.first_day.driving.minutes + days.evening.driving()
  second_driving = days.morning.driving() + tour.second_day.driving.minutes
  (first, second) = (Sightseeing.on_first_day(tour), Sightseeing.on_second_day(tour))
  var readings: List<Reading> = [
    Reading(:first_driving, first_driving, limits.daily_driving.minutes),
    Reading(:first_duty, days.rest_starts - days.duty_starts, limits.daily_duty.minutes),
    Reading(:first_breaks, first.time_for_breaks(limits), first.standing),
    Reading(:first_unbroken, first.unbroken_driving(limits), limits.stint.minutes),
    Reading(:booking, days.reaches_booking, booking_moment(tour)),
    Reading(:second_driving, second_driving, limits.daily_driving.minutes),
    Reading(:second_duty, days.duty_ends - days.back_on_duty, limits.daily_duty.minutes),
    Reading(:second_breaks, second.time_for_breaks(limits), second.standing),
    Reading(:second_unbroken, second.unbroken_driving(limits), limits.stint.minutes),
  ]

  if hotel.dinner is some(dinner) {
    readings.push(Reading(:dinner, days.reaches_hotel, dinner.minutes))
  }

  prove every reading in readings {
    reading.actual == needed(reading.check, tour, limits, hotel, traffic)
      and allowance(reading.check, tour, limits, hotel) == reading.allowed
  }

  Trial { days, readings, rooms: allot_rooms(tour, hotel.quote) }
}

fn Reading.new(check: Check, actual: Int, allowed: Int) -> Reading {
  Reading { check, actual, allowed }
}

proof fn a_lone_reading_gives_one_reason(readings: [Reading], check: Check) {
  spec found = readings.first_where(reading => reading.check == check)

  require readings.count(reading => reading.check == check) <= 1

  claim readings.filter(reading => reading.is_breach()).count(breach => breach.check == check)
    == if found is some(reading) and reading.is_breach() { 1 } else { 0 }

  if readings.size > 0 {
    a_lone_reading_gives_one_reason(readings[..readings.size - 1], check)
  }
}

// The hours that are shown could be worked: each day's duty has room for its driving and the bags.
pub proof fn duty_covers_the_work(tour: Tour, limits: Limits, hotel: Hotel, traffic: Traffic) {
  spec trial = try_hotel(tour, limits, hotel, traffic)
  claim used(trial, :first_duty) >= used(trial, :first_driving) + hotel.handling
  claim used(trial, :second_duty) >= used(trial, :second_driving) + hotel.handling
}

// No hotel works by denying the driver a break. However many stints a day's driving goes beyond,
// its duty has room for that many breaks as well.
pub proof fn a_working_day_has_room_for_its_breaks(
  tour: Tour,
  limits: Limits,
  hotel: Hotel,
  traffic: Traffic,
  stints: Size,
) {
  spec trial = try_hotel(tour, limits, hotel, traffic)
  spec off_the_road = hotel.handling + stints * limits.break_length

  require trial.works()

  claim if used(trial, :first_driving) > stints * limits.stint.minutes {
    used(trial, :first_duty) >= used(trial, :first_driving) + off_the_road
  }

  claim if used(trial, :second_driving) > stints * limits.stint.minutes {
    used(trial, :second_duty) >= used(trial, :second_driving) + off_the_road
  }

  (first, second) = (Sightseeing.on_first_day(tour), Sightseeing.on_second_day(tour))
  (evening, morning) = (evening_driving(hotel, traffic), morning_driving(hotel, traffic))
  no_break_is_left_out(first.driving, first.standing, evening, limits, stints)
  no_break_is_left_out(second.driving, second.standing, morning, limits, stints)
}

spec fn used(trial: Trial, check: Check) -> Int { trial.reading(check)?.actual else 0 }

pub proof fn party_and_quote_change_no_time(
  tour: Tour,
  other: Tour,
  limits: Limits,
  hotel: Hotel,
  price: Price,
  quote: Quote,
  traffic: Traffic,
) {
  spec regrouped = Tour {
    ..tour,
    passengers: other.passengers,
    alone: other.alone,
    crew: other.crew,
  }

  spec before = try_hotel(tour, limits, hotel, traffic)
  spec after = try_hotel(regrouped, limits, Hotel { ..hotel, price, quote }, traffic)
  claim after.days == before.days
  claim every check: Check { after.reading(check) == before.reading(check) }
}

// The least delay at which a hotel stops working, or none if it outlasts them all.
pub fn breaking_point(tour: Tour, limits: Limits, hotel: Hotel, period: Period) -> Delay? {
  // It works at every delay below that, and at none from there up.
  claim every delay: Delay {
    is_workable(tour, limits, hotel, Traffic { delay, period })
      == (delay < (result else max_delay + 1))
  } by {
    if result is some(least) and least <= delay {
      more_delay_never_helps(
        tour,
        limits,
        hotel,
        Traffic { delay: least, period },
        Traffic { delay, period },
      )
    }
  }

  for delay in 0..=max_delay {
    if not try_hotel(tour, limits, hotel, Traffic { delay, period }).works() { return delay }
  }

  none
}

// So a hotel stays out at every delay past its breaking point.
pub proof fn more_delay_never_helps(
  tour: Tour,
  limits: Limits,
  hotel: Hotel,
  light: Traffic,
  heavy: Traffic,
) {
  require light.period == heavy.period and light.delay <= heavy.delay
  claim if is_workable(tour, limits, hotel, heavy) { is_workable(tour, limits, hotel, light) }
}

// No good hotel is ruled out by the time that was picked for leaving it. If it has the beds, and
// the tour can be kept by leaving at any moment at all, the hotel works.
pub proof fn no_other_departure_would_do(
  tour: Tour,
  limits: Limits,
  hotel: Hotel,
  traffic: Traffic,
  leaves: Int,
) {
  spec evening = evening_driving(hotel, traffic)
  spec morning = morning_driving(hotel, traffic)
  spec arrives = tour.first_day.leaves.minutes + evening_length(tour, limits, hotel, traffic)
  spec off_duty = arrives + hotel.handling
  spec on_duty = leaves - hotel.handling

  require has_beds(tour, hotel.quote)
  require if hotel.dinner is some(dinner) { arrives <= dinner.minutes }
  require tour.first_day.driving.minutes + evening <= limits.daily_driving.minutes
  require off_duty - tour.first_day.duty_starts.minutes <= limits.daily_duty.minutes
  require overrun(:first_breaks, tour, limits, hotel, traffic) == 0
  require overrun(:second_breaks, tour, limits, hotel, traffic) == 0
  require overrun(:first_unbroken, tour, limits, hotel, traffic) == 0
  require overrun(:second_unbroken, tour, limits, hotel, traffic) == 0
  require on_duty - off_duty >= limits.night_rest.minutes
  require leaves >= minutes_a_day + tour.earliest_departure.minutes
  require leaves + morning_length(tour, limits, hotel, traffic)
    <= minutes_a_day + tour.second_day.booked_for.minutes
  require morning + tour.second_day.driving.minutes <= limits.daily_driving.minutes
  require minutes_a_day + tour.second_day.duty_ends.minutes - on_duty <= limits.daily_duty.minutes

  claim try_hotel(tour, limits, hotel, traffic).works()
}
