// Turns unlike measures into marks out of 10, and weighs them. No time or delay reaches this file.
//
// A mark comes from a fixed scale and not from the other candidates, so adding or ruling out one
// hotel can't reorder the rest. Marks and points are counted in whole tenths, so nothing is rounded
// after a mark is given, and the figures on the page add up exactly.
import ./tour { Hotel, Luggage, Metres, Money, Parking, Price }

pub const full_marks = 100
pub const max_weight = 10

pub type Mark = Int where 0 <= it <= full_marks
pub type Weight = Int where 0 <= it <= max_weight

pub table Measure | label: Str {
  cost            | "Room cost"
  parking         | "Coach parking"
  luggage         | "Luggage handling"
  walk            | "Walking distance"
}

pub data Weights { cost: Weight, parking: Weight, luggage: Weight, walk: Weight }

pub fn Weights.get(self, measure: Measure) -> Weight {
  match measure {
    :cost => @cost
    :parking => @parking
    :luggage => @luggage
    :walk => @walk
  }
}

pub fn Weights.set(edit self, measure: Measure, weight: Weight) {
  claim every other: Measure {
    @get(other) == if other == measure { weight } else { (old self).get(other) }
  }

  match measure {
    :cost => @cost = weight
    :parking => @parking = weight
    :luggage => @luggage = weight
    :walk => @walk = weight
  }
}

// What a hotel with full marks for everything would get.
pub fn Weights.best_total(self) -> Int { (@cost + @parking + @luggage + @walk) * full_marks }

// What this group counts as cheap, dear and too far.
pub data Scales { good_price: Price, worst_price: Price, worst_walk: Metres }
  where good_price.units < worst_price.units,
    "The price that gets 0 has to be higher than the price that gets 10."

pub table parking_mark(parking: Parking) -> Mark {
  :reserved_bay => 100
  :on_site      => 70
  :coach_park   => 40
  :street       => 0
}

pub table luggage_mark(luggage: Luggage) -> Mark {
  :to_rooms => 100
  :to_lobby => 70
  :lift     => 40
  :stairs   => 0
}

type Amount = Int where 0 <= it <= 9_999_900

// Falls in a straight line from `good` to `worst`, to the nearest tenth of a mark.
fn sliding_mark(amount: Int, good: Amount, worst: Amount) -> Mark {
  claim is_on_the_line(result, amount, good, worst)

  if amount <= good { return full_marks }
  if amount >= worst { return 0 }
  span = worst - good
  ((worst - amount) * full_marks + span / 2) / span
}

// Between the ends of the scale, the mark is within half a tenth of the straight line.
spec fn is_on_the_line(given: Int, amount: Int, good: Int, worst: Int) -> Bool {
  if amount <= good { return given == 100 }
  if amount >= worst { return given == 0 }
  2 * (given * (worst - good) - 100 * (worst - amount)).abs() <= worst - good
}

fn mark(hotel: Hotel, cost: Money, measure: Measure, scales: Scales) -> Mark {
  match measure {
    :cost => sliding_mark(cost.units, scales.good_price.units, scales.worst_price.units)
    :parking => parking_mark(hotel.parking)
    :luggage => luggage_mark(hotel.luggage)
    :walk => sliding_mark(hotel.walk, 0, scales.worst_walk)
  }
}

pub data Contribution { key measure: Measure, mark: Mark, weight: Weight }

pub fn Contribution.points(self) -> Int { @mark * @weight }

pub type Score { pub readonly contributions: List<Contribution>, pub readonly total: Int }
  claim @total == @contributions.sum(part => part.points())
  claim @total == @contributions.sum(part => part.mark * part.weight)

// `cost` is the hotel's bill for each passenger.
pub fn score(hotel: Hotel, cost: Money, scales: Scales, weights: Weights) -> Score {
  claim result.contributions.map(part => part.measure) == Measure.all
  claim every part in result.contributions { part.weight == weights.get(part.measure) }
  claim 0 <= result.total <= weights.best_total()

  // Each mark is this hotel's, on its own measure's scale.
  spec good_price = scales.good_price.units
  spec worst_price = scales.worst_price.units
  claim every part in result.contributions {
    match part.measure {
      :cost => is_on_the_line(part.mark, cost.units, good_price, worst_price)
      :parking => part.mark == parking_mark(hotel.parking)
      :luggage => part.mark == luggage_mark(hotel.luggage)
      :walk => is_on_the_line(part.mark, hotel.walk, 0, scales.worst_walk)
    }
  }

  contributions = Measure.all.map(measure => Contribution {
    measure,
    mark: mark(hotel, cost, measure, scales),
    weight: weights.get(measure),
  })

  Score { contributions, total: contributions.sum(part => part.points()) }
}

// No choice of weights gives a higher total to a hotel that's no better on any measure.
pub proof fn worse_never_scores_more(
  better: Hotel,
  lower_cost: Money,
  worse: Hotel,
  higher_cost: Money,
  scales: Scales,
  weights: Weights,
) {
  require lower_cost <= higher_cost and better.walk <= worse.walk

  // Both variants list their best case first.
  require Int(better.parking) <= Int(worse.parking) and Int(better.luggage) <= Int(worse.luggage)
  claim score(better, lower_cost, scales, weights).total
    >= score(worse, higher_cost, scales, weights).total

  (good_price, worst_price) = (scales.good_price.units, scales.worst_price.units)

  // A lower cost never gets a lower mark.
  marks_slide_down(lower_cost.units, higher_cost.units, good_price, worst_price)

  // The walk is marked in the same way as the cost.
  marks_slide_down(better.walk, worse.walk, 0, scales.worst_walk)
  prove every measure: Measure {
    weight = weights.get(measure)
    mark(better, lower_cost, measure, scales) * weight
      >= mark(worse, higher_cost, measure, scales) * weight
  }
}

proof fn marks_slide_down(less: Int, more: Int, good: Amount, worst: Amount) {
  require less <= more
  claim sliding_mark(less, good, worst) >= sliding_mark(more, good, worst)
}

// Weights to start from, for a few kinds of group.
pub table Group | label: Str | weights: Weights {
  mixed         | "Mixed"    | Weights { cost: 5, parking: 5, luggage: 5, walk: 5 }
  seniors       | "Seniors"  | Weights { cost: 2, parking: 2, luggage: 8, walk: 8 }
  families      | "Families" | Weights { cost: 9, parking: 3, luggage: 3, walk: 5 }
  students      | "Students" | Weights { cost: 10, parking: 3, luggage: 0, walk: 2 }
}
