test "hours can be typed in the usual ways" {
  for text in ["4:30", "04:30", "4h30", "4 H 30"] { expect Hours.read(text)?.minutes == 270 }
  for text in ["9", "9h", "9:00"] { expect Hours.read(text)?.minutes == 540 }
  expect Hours.read("24")?.minutes == 1440
}

test "hours that are unclear or too long are refused" {
  for text in ["", "4.30", "4:3", "4:60", "-1", "24:01", "45", "nine", "99999999999999999999"] {
    expect Hours.read(text) is none
  }
}

test "a time of day needs its minutes, and comes before midnight" {
  expect ClockTime.read("23:59")?.minutes == 1439
  for text in ["", "9", "24:00", "09:75"] { expect ClockTime.read(text) is none }
}

test "what is printed reads back the same" (time: ClockTime, hours: Hours) {
  expect ClockTime.read("{time}") == time
  expect Hours.read("{hours}") == hours
}

expect time_text(990) == "16:30"
expect time_text(1440 + 5) == "00:05"
expect [0, 59, 60, 125].map(length_text) == ["0 min", "59 min", "1h", "2h05"]
