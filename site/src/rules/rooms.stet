// Gives everyone a room at one hotel. No time, price or weight reaches this file.
must only panic explicitly

import ./definitions { has_beds, lone_passengers, sharing_pairs }
import ./tour { Alone, Quote, Tour }

pub data Rooms {
  // The rooms to book, counting any twins that the hotel lacks.
  twins: Int,
  singles: Int,
  missing_twins: Int,
  // Where the passengers who sleep alone go. The crew aren't among these.
  lone_in_singles: Alone,
  lone_in_twins: Alone,
}

// Singles go to lone passengers first, and then to crew. Whoever is left takes a twin alone.
pub fn allot_rooms(tour: Tour, quote: Quote) -> Rooms {
  // Everyone has a bed: two in each pair's twin, and one in each other room. None is left empty.
  spec twins_for_one = result.twins - sharing_pairs(tour)
  claim twins_for_one >= 0 and result.singles >= 0
  claim 2 * sharing_pairs(tour) + twins_for_one + result.singles == tour.passengers + tour.crew

  // Apart from the missing twins, no room is booked that the hotel doesn't hold.
  claim if quote.singles_held is some(held) { result.singles <= held }
  claim result.missing_twins
    == if quote.twins_held is some(held) { max(result.twins - held, 0) } else { 0 }

  // A hotel is short only if there's no other way to fit the party in.
  claim (result.missing_twins == 0) == has_beds(tour, quote)

  // Nobody is alone in a twin while a single is free, and no passenger is while the crew have one.
  claim if twins_for_one > 0 { quote.singles_held == result.singles }
  claim if result.lone_in_twins > 0 { result.lone_in_singles == result.singles }
  claim 0 <= result.lone_in_singles <= result.singles and 0 <= result.lone_in_twins <= twins_for_one
  claim result.lone_in_singles + result.lone_in_twins == lone_passengers(tour)

  pairs = (tour.passengers - tour.alone) / 2
  lone = tour.passengers - 2 * pairs
  singles_wanted = lone + tour.crew
  singles = min(singles_wanted, quote.singles_held else singles_wanted)
  twins = pairs + singles_wanted - singles
  lone_in_singles = min(lone, singles)
  Rooms {
    twins,
    singles,
    missing_twins: max(twins - (quote.twins_held else twins), 0),
    lone_in_singles,
    lone_in_twins: lone - lone_in_singles,
  }
}
