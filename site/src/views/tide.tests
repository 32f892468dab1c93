import test_tabs { BrowserTab, css, open_tab }
import ../helpers { enter }

with test_tabs

fn ruled_out(tab: BrowserTab) -> Text { tab.texts(css(".out h3")).join(", ") }

test "each pillar is as tall as the delay that its hotel can take" {
  tab = open_tab("/")
  expect tab.texts(css(".pillar"))
    == ["110 min", "135 min", "50 min", "75 min", "65 min", "Out even on clear roads"]
  expect tab.attribute(css("td:nth-of-type(2) .pillar"), "style") == "height: 75%;"
  expect tab.attribute(css("td:nth-of-type(2) .water"), "style") == "height: 8.33%;"
  expect tab.texts(css(".spare-delay"))[2] == "Can take 35 min more, and then misses dinner."

  tab.click("Morning")
  expect tab.texts(css(".pillar"))[0] == "20 min"
  tab.click("Both")
  expect tab.texts(css(".pillar"))[1] == "67 min"
}

test "the longest label on a pillar stays in its column, and clear of the grip" {
  tab = open_tab("/")
  for width in [390, 1280, 2400] {
    tab.resize(width, 1000)
    tide = tab.bounding_box(css("td:last-child .tide"))
    label = tab.bounding_box(css("td:last-child .pillar span"))

    // The grip is drawn in the last 35 pixels.
    expect tide.x <= label.x and label.x + label.width <= tide.x + tide.width - 35.0
  }
}

test "as the delay rises, the hotels drop out in the order of their pillars" {
  tab = open_tab("/")
  tab.type("Traffic delay", "50")
  expect ruled_out(tab) == "Canal House"
  expect tab.texts(css(".spare-delay"))[2] == "One more minute, and it misses dinner."

  tab.type("Traffic delay", "51")
  expect ruled_out(tab) == "Heron Lodge, Canal House"
  expect tab.texts(css(".breach"))[0] == "Misses dinner by 1 min Arrives 20:01 for 20:00."
  expect tab.texts(css(".wins h3")) == ["Seal Point"]

  tab.type("Traffic delay", "76")
  expect ruled_out(tab) == "Heron Lodge, Harbour Lights, Seal Point, Canal House"
}

test "a column gives every reason, with its minutes" {
  tab = open_tab("/")
  tab.type("Traffic delay", "90")
  expect tab.texts(css("td:last-child .breach")) == [
    "Day 1 driving over by 10 min 9h10 against a limit of 9h.",
    "Day 1 duty over by 70 min 14h10 against a limit of 13h.",
    "Misses Oban ferry by 145 min Rest ends 10:10, so arrives 11:45 for 09:20.",
  ]
}

test "the rest isn't blamed when it's the passengers who can't leave sooner" {
  tab = open_tab("/")
  tab.click("Morning")
  tab.type("Traffic delay", "30")
  expect tab.texts(css(".breach"))[0]
    == "Misses Oban ferry by 10 min Can’t leave before 07:00, so arrives 09:30 for 09:20."
}

test "a delay can be typed, unless it's out of range" {
  tab = open_tab("/")
  for text in ["40", "181", "-1", "soon"] {
    enter(tab, "Minutes of delay", text)
    expect tab.value("Traffic delay") == "40"
  }
}

test "a delay of 200 shows all three digits" {
  tab = open_tab("/")
  enter(tab, "Minutes of delay", "200")
  expect tab.value("Minutes of delay") == "200"
  expect not tab.overflows_horizontally("Minutes of delay")
}

test "a delay of 200 is turned down with the range" {
  tab = open_tab("/")
  enter(tab, "Minutes of delay", "200")
  expect tab.has_text(css("[role=alert], [aria-live]"), "from 0 to 180 minutes")
}

test "a delay that's turned down gives way to the real one, however it's left" {
  (tab, other) = (open_tab("/"), open_tab("/"))
  tab.type("Minutes of delay", "200")
  tab.press("tab")
  expect tab.value("Minutes of delay") == "15"

  for text in ["200", "15", "200"] {
    enter(tab, "Minutes of delay", text)
    expect tab.value("Minutes of delay") == text
  }

  other.type("Traffic delay", "40")
  expect tab.value("Minutes of delay") == "40"
}
