// Everything that the planner has entered or chosen.
import json { Json }
import ./scoring { Scales, Weights }
import ./tour { Hotel, Limits, Tour }
import ./traffic { Traffic }

pub data Plan is Json {
  tour: Tour,
  limits: Limits,
  // Each is kept under an id, since two hotels may share a name.
  hotels: Map<Text, Hotel>,
  scales: Scales,
  weights: Weights,
  traffic: Traffic,
  // The id of the hotel that's already booked. If that hotel is removed, none is booked, but the id
  // stays. So the hotel is booked again if it's put back, unless another has been booked since.
  booked_id: Text? = none,
}

pub fn Plan.is_booked(self, id: Str) -> Bool { @booked_id == id and @hotels.has(id) }

pub proof fn at_most_one_is_booked(plan: Plan, one: Text, other: Text) {
  claim if plan.is_booked(one) and plan.is_booked(other) { one == other }
}

pub fn Plan.save_hotel(edit self, id: Str, hotel: Hotel, is_booked: Bool) {
  claim @hotels.get(id) == hotel and @is_booked(id) == is_booked

  // Booking one hotel unbooks any other, and saving one that isn't booked leaves the others alone.
  claim every other, _ in @hotels {
    if other != id {
      @is_booked(other) == (not is_booked and (old self).is_booked(other))
    }
  }

  @hotels[id] = hotel
  if is_booked { @booked_id = id } else if @booked_id == id { @booked_id = none }
}

pub fn Plan.remove_hotel(edit self, id: Str) {
  claim every other: Text {
    @is_booked(other) == (other != id and (old self).is_booked(other))
  }

  claim @booked_id == old @booked_id

  @hotels.retain((other, _) => other != id)
}

// Undo may have brought the hotel back already, and it may have been edited since.
pub fn Plan.put_back(edit self, id: Str, hotel: Hotel) {
  // It never changes whether another hotel is booked.
  claim every other: Text {
    if other != id { @is_booked(other) == (old self).is_booked(other) }
  }

  claim @is_booked(id) == (old @booked_id == id)

  if not @hotels.has(id) { @hotels[id] = hotel }
}
