// Times of day and lengths of time. The rules count both in whole minutes.

pub const minutes_a_day = 24 * 60

pub type Minutes = Int where 0 <= it <= minutes_a_day, "Enter from 0 to 1440 minutes."

// A time of day, as the minutes since midnight.
pub data ClockTime { minutes: Minutes } where minutes < minutes_a_day

pub ClockTime is Shown {
  fn text(self) -> Text {
    "{(@minutes / 60).zero_pad(2)}:{(@minutes % 60).zero_pad(2)}"
  }
}

pub ClockTime is FromText {
  misfit = "must be a time such as 16:30"

  fn read(text: Str) -> ClockTime? {
    (hours, some(rest)) = text.cut(':') else return none
    minutes = try join_parts(hours, rest)
    if minutes < minutes_a_day { ClockTime { minutes } } else { none }
  }
}

// A length of time that people think of in hours, such as a limit on driving.
pub data Hours { minutes: Minutes }

pub Hours is Shown {
  fn text(self) -> Text { "{@minutes / 60}:{(@minutes % 60).zero_pad(2)}" }
}

pub Hours is FromText {
  misfit = "must be up to 24 hours, such as 3 or 4:30"

  // A decimal point is refused, since 4.30 could mean either 4:30 or 4:18.
  fn read(text: Str) -> Hours? {
    plain = text.lower_ascii().replace("h", ":")
    (hours, rest) = plain.cut(':')
    minutes = if rest is some(digits) and not digits.is_blank() { digits.trim() } else { "00" }
    Hours { minutes: try join_parts(hours.trim(), minutes) }
  }
}

fn join_parts(hour_digits: Str, minute_digits: Str) -> Minutes? {
  hours = try hour_digits.parse_digits(10)
  minutes = try minute_digits.parse_digits(10)
  if hour_digits.size > 2 or minute_digits.size != 2 { return none }
  if hours > 24 or minutes > 59 { return none }
  Minutes.of(hours * 60 + minutes)
}

// What a clock shows this many minutes after the midnight that begins day 1.
pub fn time_text(moment: Int) -> Text {
  time = ClockTime { minutes: moment.floor_mod(minutes_a_day) }
  "{time}"
}

pub fn length_text(minutes: Int) -> Text {
  if minutes < 60 { return "{minutes} min" }
  if minutes % 60 == 0 { return "{minutes / 60}h" }
  "{minutes / 60}h{(minutes % 60).zero_pad(2)}"
}
