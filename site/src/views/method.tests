import test_tabs { css, open_tab }

with test_tabs

test "the explanation covers the rooms and the bill" {
  tab = open_tab("/")
  expect tab.texts(css(".method h2"))[2..]
    == ["How the rooms are given out", "How the bill is worked out"]
  expect tab.has_text(css(".method"), "Room cost is the whole bill divided by all the passengers")
}

test "the explanation gives the rule for a booked hotel" {
  expect open_tab("/").texts(css(".method .booked-hotel")) == [
    "A hotel that’s already booked wins unless it’s out, or the hotel ranked Best beats its total by more than 5% of the possible total, which is 10 points out of 200. So it wins a tie, alone. The hotel that takes over as the delay rises is chosen by the same rule. The badges still go by totals.",
  ]
}
