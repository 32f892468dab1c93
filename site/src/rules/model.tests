// A slow model of the rules, for other tests to compare with. It calls none of the page's code.
import ./checks { Check }
import ./clock { Hours }
import ./plan { Plan }
import ./tour { Hotel, Limits, Money, Tour }
import ./traffic { Traffic }

pub data Journey {
  reaches_hotel: Int,
  rest_starts: Int,
  rest_ends: Int,
  leaves_hotel: Int,
  reaches_booking: Int,
  // Each limit or booking that's broken, with its minutes.
  overruns: List<(Check, Int)>,
}

type Driver { now: Int = 0, at_the_wheel: Int = 0 }

// Goes a minute at a time.
fn Driver.drive(edit self, minutes: Int, limits: Limits) {
  for _ in 0..minutes {
    if @at_the_wheel >= limits.stint.minutes { @take_break(limits) }
    @now += 1
    @at_the_wheel += 1
  }
}

fn Driver.take_break(edit self, limits: Limits) {
  @now += limits.break_length
  @at_the_wheel = 0
}

// Returns when the coach arrives.
pub fn drive(start: Int, minutes: Int, limits: Limits, at_the_wheel: Int = 0) -> Int {
  var driver = Driver { now: start, at_the_wheel }
  driver.drive(minutes, limits)
  driver.now
}

// The driver gets day 1's driving done first, and then has one more break if there's time.
pub fn drive_to_hotel(tour: Tour, minutes: Int, limits: Limits) -> Int {
  leaves = tour.first_day.leaves.minutes
  var driver = Driver { now: tour.first_day.duty_starts.minutes }
  driver.drive(tour.first_day.driving.minutes, limits)
  if driver.now + limits.break_length <= leaves { driver.take_break(limits) }

  // One who has had to skip a break can't go on without it.
  at_best = if driver.now > leaves { limits.stint.minutes } else { driver.at_the_wheel }

  // The planner may know that the last break came sooner.
  at_the_wheel = max(at_best, tour.first_day.since_break?.minutes else 0)
  drive(leaves, minutes, limits, at_the_wheel: at_the_wheel)
}

// The drive ends with a break if day 2 couldn't otherwise be done in the time that it has, or if
// the driver couldn't last until the next break that the planner expects.
pub fn drive_to_booking(tour: Tour, start: Int, minutes: Int, limits: Limits) -> Int {
  day = tour.second_day
  var driver = Driver { now: start }
  driver.drive(minutes, limits)
  done =
    drive(day.booked_for.minutes, day.driving.minutes, limits, at_the_wheel: driver.at_the_wheel)
  can_last = driver.at_the_wheel + (day.before_break?.minutes else 0) <= limits.stint.minutes
  if minutes > 0 and (done > day.duty_ends.minutes or not can_last) { driver.take_break(limits) }
  driver.now
}

pub fn travel(tour: Tour, limits: Limits, hotel: Hotel, traffic: Traffic) -> Journey {
  var evening: Int = hotel.evening_drive, morning: Int = hotel.morning_drive
  if traffic.period is :evening | :both { evening += traffic.delay }
  if traffic.period is :morning | :both { morning += traffic.delay }

  reaches_hotel = drive_to_hotel(tour, evening, limits)
  rest_starts = reaches_hotel + hotel.handling
  rest_ends = rest_starts + limits.night_rest.minutes

  // Once it could be loaded, the coach waits for the group, and then for as long as it can afford.
  booked_for = 1440 + tour.second_day.booked_for.minutes
  on_the_road = drive_to_booking(tour, 0, morning, limits)
  var leaves_hotel = rest_ends + hotel.handling
  while leaves_hotel < 1440 + tour.earliest_departure.minutes { leaves_hotel += 1 }
  while leaves_hotel + on_the_road < booked_for { leaves_hotel += 1 }

  reaches_booking = drive_to_booking(tour, leaves_hotel, morning, limits)
  var off_duty = reaches_booking + tour.second_day.driving.minutes
  while off_duty < 1440 + tour.second_day.duty_ends.minutes { off_duty += 1 }

  (first, second) = (tour.first_day, tour.second_day)
  first_done = drive(first.duty_starts.minutes, first.driving.minutes, limits)
  second_done = drive(second.booked_for.minutes, second.driving.minutes, limits)

  (most_driving, most_duty) = (limits.daily_driving.minutes, limits.daily_duty.minutes)
  var overruns: List<(Check, Int)> = [
    (:first_driving, tour.first_day.driving.minutes + evening - most_driving),
    (:first_duty, rest_starts - tour.first_day.duty_starts.minutes - most_duty),
    (:first_breaks, first_done - first.leaves.minutes),
    (:first_unbroken, beyond_a_stint(first.since_break, limits)),
    (:booking, reaches_booking - booked_for),
    (:second_driving, morning + tour.second_day.driving.minutes - most_driving),
    (:second_duty, off_duty - (leaves_hotel - hotel.handling) - most_duty),
    (:second_breaks, second_done - second.duty_ends.minutes),
    (:second_unbroken, beyond_a_stint(second.before_break, limits)),
  ]

  if hotel.dinner is some(dinner) { overruns.push((:dinner, reaches_hotel - dinner.minutes)) }
  overruns.retain(((_, minutes)) => minutes > 0)
  Journey { reaches_hotel, rest_starts, rest_ends, leaves_hotel, reaches_booking, overruns }
}

fn beyond_a_stint(entry: Hours?, limits: Limits) -> Int {
  unbroken = entry else return 0
  if limits.break_length == 0 { 0 } else { unbroken.minutes - limits.stint.minutes }
}

pub type Guest = passenger | crew
pub data Room { is_twin: Bool, guests: List<Guest> }

// Checks the party in one at a time, passengers first, as though there were no end of twins.
pub fn check_in(tour: Tour, hotel: Hotel) -> List<Room> {
  var rooms = List<Room>(), waiting: Int = tour.passengers, singles = 0
  while waiting - 2 >= tour.alone {
    rooms.push(Room { is_twin: true, guests: [:passenger, :passenger] })
    waiting -= 2
  }

  for guest in List.filled(waiting, Guest.passenger) + List.filled(tour.crew, Guest.crew) {
    is_twin = hotel.quote.singles_held == singles
    if not is_twin { singles += 1 }
    rooms.push(Room { is_twin, guests: [guest] })
  }

  rooms
}

pub fn rooms_short(tour: Tour, hotel: Hotel) -> Int {
  held = hotel.quote.twins_held else return 0
  max(check_in(tour, hotel).count(room => room.is_twin) - held, 0)
}

pub fn works_with(delay: Int, hotel: Hotel, plan: Plan) -> Bool {
  if rooms_short(plan.tour, hotel) > 0 { return false }
  travel(plan.tour, plan.limits, hotel, Traffic { ..plan.traffic, delay }).overruns.is_empty()
}

// The most delay that a hotel can take. It's -1 if the hotel never works.
pub fn most_delay(hotel: Hotel, plan: Plan) -> Int {
  var most = -1
  while most < 180 and works_with(most + 1, hotel, plan) { most += 1 }
  most
}

// Charges the passengers one at a time, and then goes round the rooms.
pub fn bill(tour: Tour, hotel: Hotel) -> Money {
  quote = hotel.quote
  var owed: Money = quote.parking_fee else 0.00, paid_since_free = 0
  for _ in 0..tour.passengers {
    owed += quote.porterage else 0.00
    if quote.one_free_per == paid_since_free {
      paid_since_free = 0
    } else {
      owed += hotel.price
      paid_since_free += 1
    }
  }

  for room in check_in(tour, hotel) {
    if room.guests is [:crew] { owed += quote.crew_room else 0.00 }
    if room.guests is not [:passenger] { continue }
    if room.is_twin and quote.twin_supplement is some(supplement) {
      owed += supplement
    } else {
      owed += quote.single_supplement else 0.00
    }
  }

  owed
}

pub fn cost_each(tour: Tour, hotel: Hotel) -> Money {
  pennies = bill(tour, hotel).units
  (share, left_over) = (pennies / tour.passengers, pennies % tour.passengers)
  Money.units(if 2 * left_over >= tour.passengers { share + 1 } else { share })
}

// In tenths, for cost, parking, luggage and the walk.
pub fn points(hotel: Hotel, plan: Plan) -> List<Int> {
  (scales, weights) = (plan.scales, plan.weights)
  cost = cost_each(plan.tour, hotel)
  best_first = [100, 70, 40, 0]
  [
    weights.cost * nearest_mark(cost.units, scales.good_price.units, scales.worst_price.units),
    weights.parking * best_first[Int(hotel.parking)],
    weights.luggage * best_first[Int(hotel.luggage)],
    weights.walk * nearest_mark(hotel.walk, 0, scales.worst_walk),
  ]
}

// Steps down the scale for as long as the amount is over halfway to the next mark.
fn nearest_mark(amount: Int, good: Int, worst: Int) -> Int {
  var lost = 0
  while lost < 100 and 200 * (amount - good) > (2 * lost + 1) * (worst - good) { lost += 1 }
  100 - lost
}

pub fn along_the_road(plan: Plan) -> List<Hotel> {
  plan.hotels.values().sorted_by(hotel => hotel.evening_drive)
}

fn best(delay: Int, plan: Plan) -> List<Hotel> {
  working = along_the_road(plan).filter(hotel => works_with(delay, hotel, plan))
  highest = working.map(hotel => points(hotel, plan).sum()).max()
  working.filter(hotel => points(hotel, plan).sum() == highest)
}

// The booked hotel, if it wins. A weight of 1 is worth 10 points, and 5% of that is 5 tenths.
pub fn kept(delay: Int, plan: Plan) -> Hotel? {
  booked = try plan.hotels.get(try plan.booked_id)
  if not works_with(delay, booked, plan) { return none }
  weights = plan.weights
  allowed = 5 * (weights.cost + weights.parking + weights.luggage + weights.walk)
  if behind(delay, booked, plan) > allowed { none } else { booked }
}

pub fn behind(delay: Int, hotel: Hotel, plan: Plan) -> Int {
  points(best(delay, plan)[0], plan).sum() - points(hotel, plan).sum()
}

pub fn winners(delay: Int, plan: Plan) -> List<Hotel> {
  if kept(delay, plan) is some(booked) { [booked] } else { best(delay, plan) }
}
