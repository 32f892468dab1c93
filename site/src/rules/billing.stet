// Works out one hotel's bill from its quote. No time or weight reaches this file.
must only panic explicitly

import ./definitions { quantity_of, rate_of }
import ./rooms { allot_rooms }
import ./tour { Hotel, Money, Price, Quote, Tour }

pub table Charge    | label: Str {
  sharing           | "Passengers at the sharing price"
  free_places       | "Less free places"
  single_supplement | "Single supplement"
  twin_supplement   | "Twin-for-one supplement"
  crew_rooms        | "Crew rooms"
  porterage         | "Porterage"
  parking_fee       | "Parking fee"
}

// No line is for more than all the passengers, at the highest price.
const max_amount = 999 * 9_999_900

pub type Quantity = Int where 0 <= it <= 999
pub type Amount = Money where -max_amount <= it.units <= max_amount

pub data Line { charge: Charge, quantity: Quantity, rate: Price, amount: Amount }

fn Line.new(charge: Charge, quantity: Quantity, quoted: Price?) -> Line {
  rate = quoted else 0.00
  amount = if charge == :free_places { -(rate * quantity) } else { rate * quantity }
  Line { charge, quantity, rate, amount }
}

pub type Bill {
  pub readonly lines: List<Line>,
  pub readonly total: Money,
  // To the nearest penny, with halves going up.
  pub readonly per_passenger: Money,
}
  claim @total.units == sum_of(@lines)

spec fn sum_of(lines: [Line]) -> Int { lines.sum(line => line.amount.units) }

pub fn bill_for(tour: Tour, hotel: Hotel) -> Bill {
  // Each charge has one line, unless it comes to 0, and that line's figures are exact.
  claim every charge: Charge {
    is_due = quantity_of(charge, tour, hotel.quote) > 0 and rate_of(charge, hotel) > 0
    result.lines.count(line => line.charge == charge) == if is_due { 1 } else { 0 }
  }

  claim every line in result.lines {
    sign = if line.charge == :free_places { -1 } else { 1 }
    line.quantity == quantity_of(line.charge, tour, hotel.quote)
      and line.rate.units == rate_of(line.charge, hotel)
      and line.amount.units == sign * line.quantity * line.rate.units
  }

  // A passenger's share is less than half a penny too low, or at most half a penny too high.
  spec excess = result.per_passenger.units * tour.passengers - result.total.units
  claim -tour.passengers < 2 * excess <= tour.passengers

  // Free places never leave the hotel owing money, and a hotel with just a price costs just that.
  claim result.total.units >= 0
  claim if hotel.quote == Quote {} {
    result.total.units == hotel.price.units * tour.passengers
      and result.per_passenger == hotel.price
  }

  charges = all_charges(tour, hotel)
  lines = charges.filter(line => line.amount.units != 0)
  prove every charge: Charge {
    lines.count(line => line.charge == charge) == lines_due(charges, charge)
  } by {
    zeros_add_nothing(charges, charge)
  }

  total = add_up(lines)
  per_passenger = Money.units((2 * total.units + tour.passengers) / (2 * tour.passengers))
  proof rounds_halves_up(total.units, tour.passengers, hotel.price.units)
  Bill { lines, total, per_passenger }
}

// Gives a line for each charge, even if it comes to 0.
fn all_charges(tour: Tour, hotel: Hotel) -> List<Line> {
  claim every charge: Charge {
    is_due = quantity_of(charge, tour, hotel.quote) > 0 and rate_of(charge, hotel) > 0
    lines_due(result, charge) == if is_due { 1 } else { 0 }
  }

  claim sum_of(result) >= 0

  quote = hotel.quote
  rooms = allot_rooms(tour, quote)

  // Each free place takes one passenger as well as those who pay for it.
  free = if quote.one_free_per is some(paying) { tour.passengers / (paying + 1) } else { 0 }
  [
    Line(:sharing, tour.passengers, hotel.price),
    Line(:free_places, free, hotel.price),
    Line(:single_supplement, rooms.lone_in_singles, quote.single_supplement),
    Line(:twin_supplement, rooms.lone_in_twins, quote.twin_supplement else quote.single_supplement),
    Line(:crew_rooms, tour.crew, quote.crew_room),
    Line(:porterage, tour.passengers, quote.porterage),
    Line(:parking_fee, 1, quote.parking_fee),
  ]
}

spec fn lines_due(lines: [Line], charge: Charge) -> Int {
  lines.count(line => line.charge == charge and line.amount.units != 0)
}

fn add_up(lines: [Line]) -> Money {
  require lines.size <= Charge.all.size
  claim result.units == sum_of(lines)

  var total: Money = 0.00
  for line in lines { total += line.amount }

  total
}

proof fn rounds_halves_up(pennies: Size, passengers: tour.Passengers, price: Size) {
  spec share = (2 * pennies + passengers) / (2 * passengers)
  claim -passengers < 2 * (share * passengers - pennies) <= passengers
  claim if pennies == price * passengers { share == price }
}

// Leaving out the lines of 0 changes neither the sum nor any other line.
proof fn zeros_add_nothing(all: [Line], charge: Charge) {
  spec kept = all.filter(line => line.amount.units != 0)
  claim sum_of(kept) == sum_of(all)
  claim kept.count(line => line.charge == charge) == lines_due(all, charge)

  if all.size > 0 { zeros_add_nothing(all[..all.size - 1], charge) }
}
