import test_tabs { css, open_tab }

with test_tabs

test "the hotels stand in road order, and the one that's out says why" {
  tab = open_tab("/")
  expect tab.texts(css(".hotel h3")).join(", ")
    == "Trossachs Gate, Drovers’ Halt, Heron Lodge, Harbour Lights, Seal Point, Canal House"
  expect tab.texts(css(".hotel small"))[5] == "Crinan · 4h10"
  expect tab.texts(css(".rank")) == ["No. 4", "No. 3", "Best", "No. 5", "No. 2", "Out"]
  expect tab.count(css(".works")) == 5
  expect tab.texts(css("td:last-child .breach"))
    == ["Misses Oban ferry by 25 min Rest ends 08:10, so arrives 09:45 for 09:20."]
}

test "the verdict names the winner, and the hotel that really does take over" {
  tab = open_tab("/")
  expect tab.texts(css(".verdict > *")) == [
    "Stay at Heron Lodge",
    "The rooms come to £3,120. It works with up to 50 min of delay, and after that Seal Point takes over.",
  ]

  tab.type("Traffic delay", "51")
  expect tab.is_visible("Stay at Seal Point")
}

test "on a phone, the verdict and the controls stay in view as the hotels scroll past" {
  tab = open_tab("/")
  tab.resize(390, 800)
  tab.scroll_by(css(".app"), 2000, 0)
  for selector in [".verdict", ".tide-controls", "fieldset", ".hotel:last-child"] {
    box = tab.bounding_box(css(selector))
    expect box.x >= 0.0 and box.x + box.width <= 390.0
  }
}

test "the tide doesn't move under the pointer as the verdict and the reasons change" {
  tab = open_tab("/")
  tide = css("td:last-child .tide")
  for width in [390, 1000, 1280] {
    tab.resize(width, 2000)
    top = tab.bounding_box(tide).y
    for delay in ["0", "70", "180"] {
      tab.type("Traffic delay", delay)
      expect tab.bounding_box(tide).y == top
    }
  }
}
