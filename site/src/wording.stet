// Puts the rules' figures into words.
import ./rules/checks { Check, Reading, try_hotel }
import ./rules/clock { length_text, minutes_a_day, time_text }
import ./rules/comparison { Column }
import ./rules/plan { Plan }
import ./rules/rooms { Rooms }
import ./rules/schedule { Schedule, Sightseeing, second_day_moment }
import ./rules/tour { Currency, Limits, Money, Tour }
import ./rules/traffic { Traffic, max_delay }

pub fn money_text(amount: Money, currency: Currency) -> Text {
  if amount.units < 0 { return "−{money_text(-amount, currency)}" }
  whole = "{currency.symbol}{(amount.units / 100).with_commas()}"
  if amount.units % 100 == 0 { whole } else { "{whole}.{(amount.units % 100).zero_pad(2)}" }
}

pub fn points_text(tenths: Int) -> Text { "{tenths / 10}.{tenths % 10}" }

// A time of day, which names its day if that isn't the one that the reader expects.
pub fn moment_text(moment: Int, expected_day: Int) -> Text {
  day = moment.floor_div(minutes_a_day) + 1
  if day == expected_day { time_text(moment) } else { "{time_text(moment)} (day {day})" }
}

pub fn breach_text(breach: Reading, tour: Tour) -> Text {
  claim result.ends_with("by {breach.actual - breach.allowed} min")

  by = "by {breach.minutes_over()} min"
  match breach.check {
    :dinner => "Misses dinner {by}"
    :booking => "Misses {tour.second_day.booking} {by}"
    :first_driving => "Day 1 driving over {by}"
    :first_duty => "Day 1 duty over {by}"
    :first_breaks => "Day 1 breaks short {by}"
    :first_unbroken => "Day 1 unbroken driving over {by}"
    :second_driving => "Day 2 driving over {by}"
    :second_duty => "Day 2 duty over {by}"
    :second_breaks => "Day 2 breaks short {by}"
    :second_unbroken => "Day 2 unbroken driving over {by}"
  }
}

pub fn cause_text(breach: Reading, days: Schedule, tour: Tour) -> Text {
  match breach.check {
    :dinner => "Arrives {moment_text(breach.actual, 1)} for {time_text(breach.allowed)}."
    :booking => {
      hold_up = if days.leaves_hotel > second_day_moment(tour.earliest_departure) {
        "Rest ends {moment_text(days.rest_ends, 2)}"
      } else {
        "Can’t leave before {tour.earliest_departure}"
      }

      "{hold_up}, so arrives {moment_text(breach.actual, 2)} for {time_text(breach.allowed)}."
    }
    :first_breaks | :second_breaks => "The sightseeing needs {length_text(breach.actual)} of breaks, and has {length_text(breach.allowed)} free."
    else => "{length_text(breach.actual)} against a limit of {length_text(breach.allowed)}."
  }
}

pub fn rooms_text(rooms: Rooms) -> Text {
  "{count_text(rooms.twins, "twin")} and {count_text(rooms.singles, "single")}"
}

pub fn shortage_text(rooms: Rooms) -> Text { "Short of {count_text(rooms.missing_twins, "room")}" }

pub fn shortage_cause_text(rooms: Rooms) -> Text {
  "Needs {count_text(rooms.twins, "twin")}, and holds {rooms.twins - rooms.missing_twins}."
}

fn count_text(count: Int, noun: Str) -> Text { count.with_noun(noun, "{noun}s") }

// Says what has been assumed about each day's breaks, if anything has.
pub fn break_notices(tour: Tour, limits: Limits) -> List<Text> {
  days = [("Day 1", Sightseeing.on_first_day(tour)), ("Day 2", Sightseeing.on_second_day(tour))]
  days.filter_map(((name, day)) => match try day.assumption(limits) {
    :best_times => "{name}’s breaks are assumed to fall at the best times. Say when in Edit tour."
    :more_driving(minutes) => {
      lacking = if day.standing < limits.break_length { "a break" } else { "another break" }
      "{name} counts {length_text(minutes)} of unbroken driving, since it has no time for {lacking}."
    }
  })
}

// Says how much more delay a working hotel can take, and what goes wrong after that.
pub fn spare_delay_text(column: Column, plan: Plan) -> Text {
  breaks_at = column.breaking_point else return "Can take any delay up to {max_delay} min."
  trial =
    try_hotel(plan.tour, plan.limits, column.hotel, Traffic { ..plan.traffic, delay: breaks_at })
  trouble = trouble_text(trial.breaches()[0].check, plan.tour)
  spare = breaks_at - 1 - plan.traffic.delay
  if spare == 0 { return "One more minute, and it {trouble}." }
  "Can take {spare} min more, and then {trouble}."
}

fn trouble_text(check: Check, tour: Tour) -> Text {
  match check {
    :dinner => "misses dinner"
    :booking => "misses {tour.second_day.booking}"
    :first_driving => "breaks day 1’s driving limit"
    :first_duty => "breaks day 1’s duty limit"
    :second_driving => "breaks day 2’s driving limit"
    :second_duty => "breaks day 2’s duty limit"
    :first_breaks | :second_breaks | :first_unbroken | :second_unbroken =>
      panic("traffic doesn't change the sightseeing")
  }
}
