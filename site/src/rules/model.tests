// A slow model of the two days, for other tests to compare with. It calls none of the page's code.
import ./checks { Check }
import ./tour { Hotel, Limits, Tour }
import ./traffic { Traffic }

pub data Journey {
  reaches_hotel: Int,
  rest_starts: Int,
  rest_ends: Int,
  leaves_hotel: Int,
  reaches_booking: Int,
  // Each limit or booking that's broken, with its minutes.
  overruns: List<(Check, Int)>,
}

// Goes a minute at a time, and returns when the coach arrives.
pub fn drive(start: Int, minutes: Int, limits: Limits) -> Int {
  var now = start, at_the_wheel = 0
  for _ in 0..minutes {
    if at_the_wheel == limits.stint.minutes {
      now += limits.break_length
      at_the_wheel = 0
    }

    now += 1
    at_the_wheel += 1
  }

  now
}

pub fn travel(tour: Tour, limits: Limits, hotel: Hotel, traffic: Traffic) -> Journey {
  var evening: Int = hotel.evening_drive, morning: Int = hotel.morning_drive
  if traffic.period is :evening | :both { evening += traffic.delay }
  if traffic.period is :morning | :both { morning += traffic.delay }

  reaches_hotel = drive(tour.first_day.leaves.minutes, evening, limits)
  rest_starts = reaches_hotel + hotel.handling
  rest_ends = rest_starts + limits.night_rest.minutes

  // Once it could be loaded, the coach waits for the group, and then for as long as it can afford.
  booked_for = 1440 + tour.second_day.booked_for.minutes
  on_the_road = drive(0, morning, limits)
  var leaves_hotel = rest_ends + hotel.handling
  while leaves_hotel < 1440 + tour.earliest_departure.minutes { leaves_hotel += 1 }
  while leaves_hotel + on_the_road < booked_for { leaves_hotel += 1 }

  reaches_booking = drive(leaves_hotel, morning, limits)
  var off_duty = reaches_booking
  while off_duty < 1440 + tour.second_day.duty_ends.minutes { off_duty += 1 }

  (most_driving, most_duty) = (limits.daily_driving.minutes, limits.daily_duty.minutes)
  var overruns: List<(Check, Int)> = [
    (:first_driving, tour.first_day.driving.minutes + evening - most_driving),
    (:first_duty, rest_starts - tour.first_day.duty_starts.minutes - most_duty),
    (:booking, reaches_booking - booked_for),
    (:second_driving, morning + tour.second_day.driving.minutes - most_driving),
    (:second_duty, off_duty - (leaves_hotel - hotel.handling) - most_duty),
  ]

  if hotel.dinner is some(dinner) { overruns.push((:dinner, reaches_hotel - dinner.minutes)) }
  overruns.retain(((_, minutes)) => minutes > 0)
  Journey { reaches_hotel, rest_starts, rest_ends, leaves_hotel, reaches_booking, overruns }
}
