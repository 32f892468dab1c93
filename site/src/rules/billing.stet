// Works out one hotel's bill from its quote. No time or weight reaches this file.
must only panic explicitly

import ./rooms { allot_rooms }
import ./tour { Hotel, Money, Price, Tour }

pub table Charge    | label: Str {
  sharing           | "Passengers at the sharing price"
  free_places       | "Less free places"
  single_supplement | "Single supplement"
  twin_supplement   | "Twin-for-one supplement"
  crew_rooms        | "Crew rooms"
  porterage         | "Porterage"
  parking_fee       | "Parking fee"
}

// No line is for more than all the passengers, at the highest price.
pub type Quantity = Int where 0 <= it <= 999
pub type Amount = Money where -999 * 9_999_900 <= it.units <= 999 * 9_999_900

pub data Line { charge: Charge, quantity: Quantity, rate: Price, amount: Amount }

fn Line.new(charge: Charge, quantity: Quantity, quoted: Price?) -> Line {
  rate = quoted else 0.00
  amount = if charge == :free_places { -(rate * quantity) } else { rate * quantity }
  Line { charge, quantity, rate, amount }
}

pub type Bill {
  pub readonly lines: List<Line>,
  pub readonly total: Money,
  // To the nearest penny, with halves going up.
  pub readonly per_passenger: Money,
}

pub fn bill_for(tour: Tour, hotel: Hotel) -> Bill {
  quote = hotel.quote
  rooms = allot_rooms(tour, quote)

  // Each free place takes one passenger as well as those who pay for it.
  free = if quote.one_free_per is some(paying) { tour.passengers / (paying + 1) } else { 0 }
  lines = [
    Line(:sharing, tour.passengers, hotel.price),
    Line(:free_places, free, hotel.price),
    Line(:single_supplement, rooms.lone_in_singles, quote.single_supplement),
    Line(:twin_supplement, rooms.lone_in_twins, quote.twin_supplement else quote.single_supplement),
    Line(:crew_rooms, tour.crew, quote.crew_room),
    Line(:porterage, tour.passengers, quote.porterage),
    Line(:parking_fee, 1, quote.parking_fee),
  ].filter(line => line.amount.units != 0)

  pennies = lines.sum(line => line.amount.units)
  per_passenger = Money.units((2 * pennies + tour.passengers) / (2 * tour.passengers))
  Bill { lines, total: Money.units(pennies), per_passenger }
}
