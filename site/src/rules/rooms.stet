// Gives everyone a room at one hotel. No time, price or weight reaches this file.
must only panic explicitly

import ./tour { Quote, Tour }

pub data Rooms {
  // The rooms to book, counting any twins that the hotel lacks.
  twins: Int,
  singles: Int,
  missing_twins: Int,
  // Where the passengers who sleep alone go. The crew aren't among these.
  lone_in_singles: Int,
  lone_in_twins: Int,
}

// Singles go to lone passengers first, and then to crew. Whoever is left takes a twin alone.
pub fn allot_rooms(tour: Tour, quote: Quote) -> Rooms {
  pairs = (tour.passengers - tour.alone) / 2
  lone = tour.passengers - 2 * pairs
  singles_wanted = lone + tour.crew
  singles = min(singles_wanted, quote.singles_held else singles_wanted)
  twins = pairs + singles_wanted - singles
  lone_in_singles = min(lone, singles)
  Rooms {
    twins,
    singles,
    missing_twins: max(twins - (quote.twins_held else twins), 0),
    lone_in_singles,
    lone_in_twins: lone - lone_in_singles,
  }
}
