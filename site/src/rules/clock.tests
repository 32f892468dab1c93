test "hours can be typed in the usual ways" {
  for text in ["4:30", "04:30", "4h30", "4 H 30"] { expect Hours.read(text)?.minutes == 270 }
  for text in ["9", "9h", "9:00"] { expect Hours.read(text)?.minutes == 540 }
  expect Hours.read("24")?.minutes == 1440
}

test "hours that are unclear or too long are refused" {
  for text in ["", "4.30", "4:3", "4:60", "-1", "24:01", "45", "nine", "99999999999999999999"] {
    expect Hours.read(text) is none
  }
}

test "in any hours that are accepted, one number is the hours and the next is the minutes" {
  var entries: List<Text> = [""], accepted = 0
  for _ in 0..6 {
    entries = entries.flat_map(entry => ["0", "2", " ", ":", "h"].map(typed => "{entry}{typed}"))
    for entry in entries {
      hours = Hours.read(entry) else continue
      expect (entry, meant_by(entry)) == (entry, some(Int(hours.minutes)))
      accepted += 1
    }
  }

  expect accepted > 100
}

// The minutes that a person would see in an entry, or none if they could be in doubt.
fn meant_by(entry: Str) -> Int? {
  spaced = entry.replace(":", " ").replace("h", " ")
  match spaced.words().list() {
    [hours] if hours.size <= 2 => 60 * try hours.to_int()
    [hours, minutes] if hours.size <= 2 and minutes.size == 2 =>
      60 * (try hours.to_int()) + (try minutes.to_int())
    else => none
  }
}

test "a time of day needs its minutes, and comes before midnight" {
  expect ClockTime.read("23:59")?.minutes == 1439
  for text in ["", "9", "24:00", "09:75"] { expect ClockTime.read(text) is none }
}

test "what is printed reads back the same" (time: ClockTime, hours: Hours) {
  expect ClockTime.read("{time}") == time
  expect Hours.read("{hours}") == hours
}

expect time_text(990) == "16:30"
expect time_text(1440 + 5) == "00:05"
expect [0, 59, 60, 125].map(length_text) == ["0 min", "59 min", "1h", "2h05"]
