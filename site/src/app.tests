import test_tabs { css, open_tab }

with test_tabs

test "the hotels stand in road order, and the one that's out says why" {
  tab = open_tab("/")
  expect tab.texts(css(".hotel h3")).join(", ")
    == "Trossachs Gate, Drovers’ Halt, Heron Lodge, Harbour Lights, Seal Point, Canal House"
  expect tab.texts(css(".hotel small"))[5] == "Crinan · 4h10"
  expect tab.texts(css(".rank")) == ["No. 4", "No. 3", "Best", "No. 5", "No. 2", "Out"]
  expect tab.count(css(".works")) == 5
  expect tab.texts(css("td:last-child .breach"))
    == ["Misses Oban ferry by 25 min Rest ends 08:10, so arrives 09:45 for 09:20."]
}

test "the verdict names the winner, and the hotel that really does take over" {
  tab = open_tab("/")
  expect tab.texts(css(".verdict > *")) == [
    "Stay at Heron Lodge",
    "The rooms come to £3,120. It works with up to 50 min of delay, and after that Seal Point takes over.",
  ]

  tab.type("Traffic delay", "51")
  expect tab.is_visible("Stay at Seal Point")
}
