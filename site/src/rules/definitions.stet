// What the planner means by a hotel that works, and by its bill, for claims to use. It's all worked
// out from her entries, and calls none of the page's code, so a slip there can't change it too.
import ./billing { Charge }
import ./checks { Check }
import ./clock { Hours, Minutes }
import ./timeline { Activity, Stretch }
import ./tour { FirstDay, Hotel, Limits, Quote, SecondDay, Tour }
import ./traffic { Traffic }

// Each moment is in minutes from the midnight that begins day 1.
const second_day = 24 * 60

pub spec fn evening_driving(hotel: Hotel, traffic: Traffic) -> Int {
  hotel.evening_drive + if traffic.period is :evening | :both { traffic.delay } else { 0 }
}

pub spec fn morning_driving(hotel: Hotel, traffic: Traffic) -> Int {
  hotel.morning_drive + if traffic.period is :morning | :both { traffic.delay } else { 0 }
}

// There's a break after each whole stint, unless the driving ends there.
spec fn time_on_breaks(driving: Int, limits: Limits) -> Int {
  breaks = if driving <= 0 { 0 } else { (driving - 1) / limits.stint.minutes }
  breaks * limits.break_length
}

// How long the coach stands still during each day's sightseeing.
spec fn first_standing(tour: Tour) -> Int {
  day = tour.first_day
  day.leaves.minutes - day.duty_starts.minutes - day.driving.minutes
}

spec fn second_standing(tour: Tour) -> Int {
  day = tour.second_day
  day.duty_ends.minutes - day.booked_for.minutes - day.driving.minutes
}

// The sightseeing's driving that's left for one last stint, if it has as many breaks as will fit.
spec fn left_over(driving: Int, standing: Int, limits: Limits) -> Minutes {
  if limits.break_length == 0 { return 0 }
  breaks = standing / limits.break_length
  min(max(driving - breaks * limits.stint.minutes, 0), limits.stint.minutes)
}

// The planner's figure for unbroken driving counts for nothing if it's blank, or if breaks take no
// time.
spec fn entered(entry: Hours?, limits: Limits) -> Minutes {
  if entry is some(hours) and limits.break_length > 0 { hours.minutes } else { 0 }
}

// The driving that has to run on into the evening drive, and on from the morning's. It's her
// figure, up to one whole stint, unless more than that is left over.
pub spec fn driven_before(tour: Tour, limits: Limits) -> Minutes {
  hers = min(entered(tour.first_day.since_break, limits), limits.stint.minutes)
  max(hers, left_over(tour.first_day.driving.minutes, first_standing(tour), limits))
}

pub spec fn driven_after(tour: Tour, limits: Limits) -> Minutes {
  hers = min(entered(tour.second_day.before_break, limits), limits.stint.minutes)
  max(hers, left_over(tour.second_day.driving.minutes, second_standing(tour), limits))
}

// How long each drive takes, with its breaks.
pub spec fn evening_length(tour: Tour, limits: Limits, hotel: Hotel, traffic: Traffic) -> Int {
  driving = evening_driving(hotel, traffic)
  driving + time_on_breaks(driven_before(tour, limits) + driving, limits)
}

pub spec fn morning_length(tour: Tour, limits: Limits, hotel: Hotel, traffic: Traffic) -> Int {
  driving = morning_driving(hotel, traffic)
  driving + time_on_breaks(driving + driven_after(tour, limits), limits)
}

// When the coach reaches a booking, or how much of a limit the driver uses.
pub spec fn needed(
  check: Check,
  tour: Tour,
  limits: Limits,
  hotel: Hotel,
  traffic: Traffic,
) -> Int {
  at_hotel = tour.first_day.leaves.minutes + evening_length(tour, limits, hotel, traffic)
  driver_ready = at_hotel + hotel.handling + limits.night_rest.minutes + hotel.handling
  group_ready = second_day + tour.earliest_departure.minutes
  on_the_road = morning_length(tour, limits, hotel, traffic)
  soonest = max(driver_ready, group_ready) + on_the_road
  at_booking = max(soonest, second_day + tour.second_day.booked_for.minutes)
  rest_of_day = second_day + tour.second_day.duty_ends.minutes - at_booking
  after_booking = max(rest_of_day, tour.second_day.driving.minutes)

  match check {
    :dinner => at_hotel
    :first_driving => tour.first_day.driving.minutes + evening_driving(hotel, traffic)
    :first_duty => at_hotel + hotel.handling - tour.first_day.duty_starts.minutes
    :first_breaks => time_on_breaks(tour.first_day.driving.minutes, limits)
    :first_unbroken => entered(tour.first_day.since_break, limits)
    :booking => at_booking
    :second_driving => morning_driving(hotel, traffic) + tour.second_day.driving.minutes
    :second_duty => hotel.handling + on_the_road + after_booking
    :second_breaks => time_on_breaks(tour.second_day.driving.minutes, limits)
    :second_unbroken => entered(tour.second_day.before_break, limits)
  }
}

// The booked time, the planner's limit or the time that's free for breaks. It's none for dinner at
// a hotel where none is booked.
pub spec fn allowance(check: Check, tour: Tour, limits: Limits, hotel: Hotel) -> Int? {
  match check {
    :dinner => hotel.dinner?.minutes
    :booking => second_day + tour.second_day.booked_for.minutes
    :first_driving | :second_driving => limits.daily_driving.minutes
    :first_duty | :second_duty => limits.daily_duty.minutes
    :first_breaks => first_standing(tour)
    :second_breaks => second_standing(tour)
    :first_unbroken | :second_unbroken => limits.stint.minutes
  }
}

// The minutes by which a limit is broken or a booking is missed, or 0 if it's kept.
pub spec fn overrun(
  check: Check,
  tour: Tour,
  limits: Limits,
  hotel: Hotel,
  traffic: Traffic,
) -> Int {
  allowed = allowance(check, tour, limits, hotel) else return 0
  max(needed(check, tour, limits, hotel, traffic) - allowed, 0)
}

// An odd one out among those who would share sleeps alone too.
pub spec fn lone_passengers(tour: Tour) -> Int { tour.alone + (tour.passengers - tour.alone) % 2 }

pub spec fn sharing_pairs(tour: Tour) -> Int { (tour.passengers - lone_passengers(tour)) / 2 }

// Each pair needs a twin, and everyone else needs a room of either kind.
pub spec fn has_beds(tour: Tour, quote: Quote) -> Bool {
  twins = quote.twins_held else return true
  if twins < sharing_pairs(tour) { return false }
  singles = quote.singles_held else return true
  twins + singles >= sharing_pairs(tour) + lone_passengers(tour) + tour.crew
}

pub spec fn is_workable(tour: Tour, limits: Limits, hotel: Hotel, traffic: Traffic) -> Bool {
  opaque

  has_beds(tour, hotel.quote)
    and every check: Check { overrun(check, tour, limits, hotel, traffic) == 0 }
}

// Each break that a day needs is either among those that fit in the sightseeing, or on the drive.
pub proof fn no_break_is_left_out(
  driving: Minutes,
  standing: Minutes,
  drive: Size,
  limits: Limits,
  stints: Size,
) {
  spec on_the_drive = time_on_breaks(left_over(driving, standing, limits) + drive, limits)

  require time_on_breaks(driving, limits) <= standing

  claim if driving + drive > stints * limits.stint.minutes {
    standing + on_the_drive >= stints * limits.break_length
  }

  (stint, length) = (limits.stint.minutes, limits.break_length)
  if length == 0 or driving + drive <= stints * stint { return }
  fitted = standing / length
  if stints <= fitted { return }

  // The stints that those breaks don't set apart all run on into the drive.
  unbroken = left_over(driving, standing, limits) + drive
  prove unbroken > (stints - fitted) * stint
}

// The tour is the same, but that either entry about breaks may have been filled in or raised.
pub spec fn has_raised_entries(tour: Tour, raised: Tour) -> Bool {
  (first, second) = (raised.first_day, raised.second_day)
  is_no_lower(first.since_break, tour.first_day.since_break)
    and is_no_lower(second.before_break, tour.second_day.before_break)
    and tour == Tour {
      ..raised,
      first_day: FirstDay { ..first, since_break: tour.first_day.since_break },
      second_day: SecondDay { ..second, before_break: tour.second_day.before_break },
    }
}

spec fn is_no_lower(now: Hours?, was: Hours?) -> Bool {
  earlier = was else return true
  now is some(later) and later.minutes >= earlier.minutes
}

pub proof fn raising_an_entry_never_helps(
  tour: Tour,
  raised: Tour,
  limits: Limits,
  hotel: Hotel,
  traffic: Traffic,
) {
  require has_raised_entries(tour, raised)
  claim if is_workable(raised, limits, hotel, traffic) { is_workable(tour, limits, hotel, traffic) }
}

// How long the driver has driven since a break or a rest, once these stretches are over. `start` is
// that figure as they begin.
pub spec fn unbroken_after(stretches: [Stretch], start: Int) -> Int {
  last = stretches.last() else return start
  so_far = unbroken_after(stretches[..stretches.size - 1], start)
  after_spending(last.activity, last.to - last.from, so_far)
}

pub spec fn after_spending(activity: Activity, minutes: Int, unbroken: Int) -> Int {
  match activity {
    :pause | :rest if minutes > 0 => 0
    :driving | :traffic => unbroken + minutes
    else => unbroken
  }
}

// The most that it comes to on the way.
pub spec fn longest_unbroken(stretches: [Stretch], start: Int) -> Int {
  claim result >= unbroken_after(stretches, start)

  if stretches.is_empty() { return start }
  max(longest_unbroken(stretches[..stretches.size - 1], start), unbroken_after(stretches, start))
}

// The driver never goes beyond a stint, and ends having used at most `used` minutes of one. There's
// no such limit if breaks take no time.
pub spec fn keeps_to_stints(stretches: [Stretch], start: Int, used: Int, limits: Limits) -> Bool {
  if limits.break_length == 0 { return true }
  longest_unbroken(stretches, start) <= limits.stint.minutes
    and unbroken_after(stretches, start) <= used
}

// How many of each thing the hotel charges for, or takes off.
pub spec fn quantity_of(charge: Charge, tour: Tour, quote: Quote) -> Int {
  lone = lone_passengers(tour)
  without_single = if quote.singles_held is some(held) { max(lone - held, 0) } else { 0 }
  match charge {
    :sharing | :porterage => tour.passengers
    :free_places => if quote.one_free_per is some(paying) {
      tour.passengers / (paying + 1)
    } else {
      0
    }
    :single_supplement => lone - without_single
    :twin_supplement => without_single
    :crew_rooms => tour.crew
    :parking_fee => 1
  }
}

// In pennies.
pub spec fn rate_of(charge: Charge, hotel: Hotel) -> Int {
  quote = hotel.quote
  match charge {
    :sharing | :free_places => hotel.price.units
    :twin_supplement if quote.twin_supplement is some(own) => own.units
    :single_supplement | :twin_supplement => quote.single_supplement?.units else 0
    :crew_rooms => quote.crew_room?.units else 0
    :porterage => quote.porterage?.units else 0
    :parking_fee => quote.parking_fee?.units else 0
  }
}

// Those who still pay are enough to earn the free places, and wouldn't be enough for one more.
pub proof fn free_places_are_earned(tour: Tour, quote: Quote) {
  spec free = quantity_of(:free_places, tour, quote)
  claim if quote.one_free_per is some(paying) {
    tour.passengers - free >= free * paying and tour.passengers - (free + 1) < (free + 1) * paying
  }
}
