// Everything that the planner has entered or chosen.
import json { Json }
import ./scoring { Scales, Weights }
import ./tour { Hotel, Limits, Tour }
import ./traffic { Traffic }

pub data Plan is Json {
  tour: Tour,
  limits: Limits,
  // Each is kept under an id, since two hotels may share a name.
  hotels: Map<Text, Hotel>,
  scales: Scales,
  weights: Weights,
  traffic: Traffic,
  // The id of the hotel that's already booked. If that hotel is removed, none is booked, but the id
  // stays. So putting the hotel back restores its booking, unless another has been booked since.
  booked_id: Text? = none,
}

pub fn Plan.is_booked(self, id: Str) -> Bool { @booked_id == id and @hotels.has(id) }

// Booking one hotel unbooks any other.
pub fn Plan.save_hotel(edit self, id: Str, hotel: Hotel, is_booked: Bool) {
  @hotels[id] = hotel
  if is_booked { @booked_id = id } else if @booked_id == id { @booked_id = none }
}

pub fn Plan.remove_hotel(edit self, id: Str) { @hotels.retain((other, _) => other != id) }

// Undo may have brought the hotel back already, and it may have been edited since.
pub fn Plan.put_back(edit self, id: Str, hotel: Hotel) {
  if not @hotels.has(id) { @hotels[id] = hotel }
}
