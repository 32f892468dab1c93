// The tour that a first visit shows. The places are real, but the hotels and times are invented.
import ./clock { ClockTime, Hours }
import ./plan { Plan }
import ./scoring { Group, Scales }
import ./tour { FirstDay, Hotel, Limits, Quote, SecondDay, Tour }
import ./traffic { Traffic }

pub fn at(hour: Int, minute: Int) -> ClockTime { ClockTime { minutes: hour * 60 + minute } }

pub fn hours(whole: Int, minutes: Int = 0) -> Hours { Hours { minutes: whole * 60 + minutes } }

pub const mull_tour = Tour {
  title: "Edinburgh to the Isle of Mull",
  passengers: 40,
  alone: 6,
  crew: 1,
  currency: :pounds,
  first_day: FirstDay {
    place: "Edinburgh Castle",
    duty_starts: at(9, 0),
    leaves: at(16, 30),
    driving: hours(3, 30),
    since_break: hours(0),
  },
  earliest_departure: at(7, 0),
  second_day: SecondDay {
    place: "Mull and Iona",
    booking: "Oban ferry",
    booked_for: at(9, 20),
    duty_ends: at(18, 0),
    driving: hours(3),
    before_break: hours(0),
  },
}

pub const usual_limits = Limits {
  daily_driving: hours(9),
  daily_duty: hours(13),
  stint: hours(4, 30),
  break_length: 45,
  night_rest: hours(11),
}

pub const trossachs_gate = Hotel {
  name: "Trossachs Gate",
  place: "Callander",
  evening_drive: 80,
  morning_drive: 120,
  handling: 20,
  dinner: at(19, 45),
  price: 62.00,
  parking: :coach_park,
  luggage: :lift,
  walk: 180,
}

pub const drovers_halt = Hotel {
  name: "Drovers’ Halt",
  place: "Tyndrum",
  evening_drive: 135,
  morning_drive: 60,
  handling: 10,
  price: 58.00,
  parking: :on_site,
  luggage: :stairs,
  walk: 40,
}

pub const heron_lodge = Hotel {
  name: "Heron Lodge",
  place: "Loch Awe",
  evening_drive: 160,
  morning_drive: 35,
  handling: 15,
  dinner: at(20, 0),
  price: 78.00,
  parking: :reserved_bay,
  luggage: :to_rooms,
  walk: 60,
}

pub const harbour_lights = Hotel {
  name: "Harbour Lights",
  place: "Oban",
  evening_drive: 195,
  morning_drive: 5,
  handling: 35,
  price: 84.00,
  quote: Quote {
    single_supplement: 25.00,
    twin_supplement: 35.00,
    crew_room: 45.00,
    porterage: 1.50,
    parking_fee: 9.00,
    one_free_per: 20,
    twins_held: 20,
    singles_held: 4,
  },
  parking: :street,
  luggage: :to_lobby,
  walk: 120,
}

pub const seal_point = Hotel {
  name: "Seal Point",
  place: "Benderloch",
  evening_drive: 205,
  morning_drive: 25,
  handling: 15,
  price: 71.00,
  parking: :reserved_bay,
  luggage: :to_lobby,
  walk: 80,
}

pub const canal_house = Hotel {
  name: "Canal House",
  place: "Crinan",
  evening_drive: 250,
  morning_drive: 80,
  handling: 15,
  price: 54.00,
  parking: :reserved_bay,
  luggage: :to_rooms,
  walk: 20,
}

pub fn plan() -> Plan {
  hotels = [trossachs_gate, drovers_halt, heron_lodge, harbour_lights, seal_point, canal_house]
  Plan {
    tour: mull_tour,
    limits: usual_limits,
    hotels: Map.of(hotels, hotel => (hotel.place.lower_ascii(), hotel)),
    scales: Scales { good_price: 50.00, worst_price: 100.00, worst_walk: 400 },
    weights: Group.mixed.weights,
    traffic: Traffic { delay: 15, period: :evening },
  }
}
