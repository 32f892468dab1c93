// The facts that the planner enters: the two fixed days, the driver's limits and the hotels.
import ./clock { ClockTime, Hours, Minutes }

pub type Name = Text where not it.is_blank(), "Enter a name."
pub type Passengers = Int where 1 <= it <= 999, "Enter from 1 to 999 passengers."
pub type Alone = Int where 0 <= it <= 999, "Enter from 0 up to the number of passengers."
pub type Crew = Int where 0 <= it <= 9, "Enter from 0 to 9 crew."
pub type Metres = Int where 0 <= it <= 99_999, "Enter from 0 to 99,999 metres."
pub type Money = Decimal(2)
pub type Price = Money where 0 <= it.units <= 9_999_900, "Enter a price from 0 to 99,999."

pub table Currency | symbol: Str | label: Str {
  pounds           | "£"         | "Pounds"
  euros            | "€"         | "Euros"
  dollars          | "$"         | "Dollars"
}

// Day 1, up to the moment when the coach leaves for the hotel.
pub data FirstDay {
  place: Name,
  duty_starts: ClockTime,
  leaves: ClockTime,
  driving: Hours,
  // How much of that driving comes after the last break, if the planner has said.
  since_break: Hours? = none,
}
  where duty_starts.minutes + driving.minutes <= leaves.minutes,
    "Day 1’s driving has to fit between the start of duty and leaving for the hotel.",
    (since_break?.minutes else 0) <= driving.minutes,
    "Day 1’s driving since the last break can’t be more than the driving done by then."

// Day 2, from the booking that the coach has to reach in the morning.
pub data SecondDay {
  place: Name,
  booking: Name,
  booked_for: ClockTime,
  duty_ends: ClockTime,
  driving: Hours,
  // How much of that driving comes before the next break, if the planner has said.
  before_break: Hours? = none,
}
  where booked_for.minutes + driving.minutes <= duty_ends.minutes,
    "Day 2’s driving has to fit between the booking and the end of duty.",
    (before_break?.minutes else 0) <= driving.minutes,
    "Day 2’s driving before the next break can’t be more than the driving after the booking."

pub data Tour {
  title: Name,
  passengers: Passengers,
  // The passengers who don't share a room. This doesn't count an odd one out among the others.
  alone: Alone = 0,
  // They aren't among the passengers, and each sleeps alone.
  crew: Crew = 0,
  currency: Currency,
  first_day: FirstDay,
  // The passengers won't leave any hotel before this, however early the driver is ready.
  earliest_departure: ClockTime,
  second_day: SecondDay,
}
  where alone <= passengers,
    "There can’t be more passengers sleeping alone than there are passengers."

pub type Stint = Hours where it.minutes >= 15, "Allow at least 0:15 of driving between breaks."

pub data Limits {
  daily_driving: Hours,
  daily_duty: Hours,
  // The longest that the driver may drive without a break.
  stint: Stint,
  break_length: Minutes,
  night_rest: Hours,
}

pub table Parking | label: Str {
  reserved_bay    | "Reserved bay"
  on_site         | "On site, no bay held"
  coach_park      | "Town coach park"
  street          | "On the street"
}

pub table Luggage | label: Str {
  to_rooms        | "Porters to rooms"
  to_lobby        | "Porters to lobby"
  lift            | "Carry own, lift"
  stairs          | "Carry own, stairs"
}

pub type PayingPlaces = Int where 1 <= it <= 999, "Enter from 1 to 999, or leave it blank for none."
pub type RoomsHeld = Int where 0 <= it <= 999, "Enter from 0 to 999 rooms."

// What a hotel quotes besides its price. An amount that's blank is 0, unless it says otherwise.
pub data Quote {
  // For each passenger in a single.
  single_supplement: Price? = none,
  // Instead, for each passenger alone in a twin. If it's blank, it's the single supplement.
  twin_supplement: Price? = none,
  // For each of the crew, in either kind of room.
  crew_room: Price? = none,
  // For each passenger.
  porterage: Price? = none,
  parking_fee: Price? = none,
  // How many paying passengers earn one free place. If it's blank, there are none.
  one_free_per: PayingPlaces? = none,
  // If one of these is blank, the hotel has as many as are needed.
  twins_held: RoomsHeld? = none,
  singles_held: RoomsHeld? = none,
}

pub data Hotel {
  name: Name,
  place: Text = "",
  // From day 1's sight to the hotel, on clear roads.
  evening_drive: Minutes,
  // From the hotel to day 2's booking, on clear roads.
  morning_drive: Minutes,
  // The driver's work to unload and park. Fetching and loading the coach takes as long again.
  handling: Minutes = 20,
  dinner: ClockTime? = none,
  // For one passenger who shares a twin.
  price: Price,
  quote: Quote = Quote {},
  parking: Parking = :on_site,
  luggage: Luggage = :lift,
  // From where the coach stops to the hotel's door.
  walk: Metres,
}
