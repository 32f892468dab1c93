// Plans of the kind that a planner enters, for other tests to use. In a Plan that's generated from
// its type, nearly every hotel is out. In these, hotels work, tie and drop out as the delay rises.
import random
import ./clock { ClockTime, Hours }
import ./plan { Plan }
import ./sample
import ./scoring { Measure }
import ./tour { FirstDay, Hotel, Limits, Luggage, Money, Parking, Quote, SecondDay, Tour }
import ./traffic { Period, Traffic }

pub fn likely_plan(seed: Int) -> Plan {
  var dice = random.new(seed), plan = sample.plan()
  plan.tour = likely_tour(edit dice)
  plan.limits = likely_limits(edit dice)
  plan.traffic = Traffic { delay: dice.below(121), period: Period.all[dice.below(3)] }
  for measure in Measure.all { plan.weights.set(measure, max(dice.below(16) - 5, 0)) }

  plan.hotels.clear()
  for letter in ["A", "B", "C", "D", "E"][..1 + dice.below(5)] {
    plan.hotels[letter] = likely_hotel("Inn {letter}", edit dice)
  }

  if dice.below(3) == 0 { hurry_a_day(edit plan.tour, edit dice) }
  plan.tour.first_day.since_break = some_part_of(plan.tour.first_day.driving, edit dice)
  plan.tour.second_day.before_break = some_part_of(plan.tour.second_day.driving, edit dice)
  plan.tour.alone = dice.below(11)
  plan.tour.crew = dice.below(4)
  for _, edit hotel in plan.hotels {
    if dice.below(2) == 0 { hotel.quote = likely_quote(edit dice) }
  }

  plan
}

// The same plan with one hotel booked, beside a copy whose longer or shorter walk makes a near tie.
pub fn booked_plan(seed: Int) -> Plan {
  var dice = random.new(seed + 1), plan = likely_plan(seed)
  rival = plan.hotels.values()[dice.below(plan.hotels.size)]
  plan.hotels["R"] = Hotel {
    ..rival,
    name: "Rival",
    evening_drive: max(rival.evening_drive + 20 - 10 * dice.below(5), 0),
    walk: max(rival.walk + 120 - 40 * dice.below(7), 0),
  }

  plan.booked_id = plan.hotels.keys()[dice.below(plan.hotels.size)]
  plan
}

fn likely_quote(edit dice: random.Rng) -> Quote {
  var quote = Quote {}
  if is_filled(edit dice) { quote.single_supplement = Money.units(1250 * dice.below(4)) }
  if is_filled(edit dice) { quote.twin_supplement = Money.units(1999 * dice.below(4)) }
  if is_filled(edit dice) { quote.crew_room = Money.units(dice.below(7000)) }
  if is_filled(edit dice) { quote.porterage = Money.units(dice.below(400)) }
  if is_filled(edit dice) { quote.parking_fee = Money.units(dice.below(4000)) }
  if is_filled(edit dice) { quote.one_free_per = 5 + dice.below(21) }
  if is_filled(edit dice) { quote.twins_held = 10 + dice.below(25) }
  if is_filled(edit dice) { quote.singles_held = dice.below(12) }
  quote
}

fn is_filled(edit dice: random.Rng) -> Bool { dice.below(3) > 0 }

// Half of these are blank.
fn some_part_of(driving: Hours, edit dice: random.Rng) -> Hours? {
  if dice.below(2) == 0 { none } else { Hours { minutes: dice.below(driving.minutes + 1) } }
}

// Leaves one day's sightseeing with little or no time for a break.
fn hurry_a_day(edit tour: Tour, edit dice: random.Rng) {
  driving = Hours { minutes: between_hours(2, 6, edit dice) }
  length = driving.minutes + dice.below(60)
  if dice.below(2) == 0 {
    duty_starts = ClockTime { minutes: tour.first_day.leaves.minutes - length }
    tour.first_day = FirstDay { ..tour.first_day, duty_starts, driving }
  } else {
    duty_ends = ClockTime { minutes: tour.second_day.booked_for.minutes + length }
    tour.second_day = SecondDay { ..tour.second_day, duty_ends, driving }
  }
}

fn likely_tour(edit dice: random.Rng) -> Tour {
  var tour = sample.mull_tour
  tour.passengers = 10 + dice.below(50)
  tour.first_day.duty_starts = ClockTime { minutes: between_hours(7, 10, edit dice) }
  tour.first_day.leaves = ClockTime { minutes: between_hours(14, 18, edit dice) }
  tour.earliest_departure = ClockTime { minutes: between_hours(5, 8, edit dice) }
  tour.second_day.booked_for = ClockTime { minutes: between_hours(8, 12, edit dice) }
  tour.second_day.duty_ends = ClockTime { minutes: between_hours(15, 21, edit dice) }
  tour
}

fn likely_limits(edit dice: random.Rng) -> Limits {
  Limits {
    daily_driving: Hours { minutes: between_hours(6, 11, edit dice) },
    daily_duty: Hours { minutes: between_hours(11, 16, edit dice) },
    stint: Hours { minutes: between_hours(2, 5, edit dice) },
    break_length: 15 + dice.below(31),
    night_rest: Hours { minutes: between_hours(8, 12, edit dice) },
  }
}

fn likely_hotel(name: Str, edit dice: random.Rng) -> Hotel {
  dinner = ClockTime { minutes: between_hours(18, 22, edit dice) }
  Hotel {
    name,
    evening_drive: 10 * dice.below(25),
    morning_drive: dice.below(180),
    handling: dice.below(40),
    dinner: if dice.below(2) == 0 { dinner } else { none },
    price: Money.units(4500 + 1525 * dice.below(5)),
    parking: Parking.all[dice.below(4)],
    luggage: Luggage.all[dice.below(4)],
    walk: 150 * dice.below(4),
  }
}

fn between_hours(least: Int, most: Int, edit dice: random.Rng) -> Int {
  least * 60 + dice.below((most - least) * 60)
}
