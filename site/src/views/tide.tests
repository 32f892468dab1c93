import test_tabs { BrowserTab, css, open_tab }
import ../helpers { enter, headline, open_touch_screen, store_text }

with test_tabs

fn ruled_out(tab: BrowserTab) -> Text { tab.texts(css(".out h3")).join(", ") }

test "each pillar is as tall as the delay that its hotel can take" {
  tab = open_tab("/")
  expect tab.texts(css(".pillar"))
    == ["110 min", "135 min", "50 min", "75 min", "65 min", "Out even on clear roads"]
  expect tab.attribute(css("td:nth-of-type(2) .pillar"), "style") == "height: 75%;"
  expect tab.attribute(css("td:nth-of-type(2) .water"), "style") == "height: 8.33%;"
  expect tab.texts(css(".margin"))[2] == "Can take 35 min more, and then misses dinner."

  tab.click("Morning")
  expect tab.texts(css(".pillar"))[0] == "20 min"
  tab.click("Both")
  expect tab.texts(css(".pillar"))[1] == "67 min"
}

test "the longest label on a pillar stays in its column, and clear of the grip" {
  tab = open_tab("/")
  for width in [390, 1280, 2400] {
    tab.resize(width, 1000)
    tide = tab.bounding_box(css("td:last-child .tide"))
    label = tab.bounding_box(css("td:last-child .pillar span"))

    // The grip is drawn in the last 35 pixels.
    expect tide.x <= label.x and label.x + label.width <= tide.x + tide.width - 35.0
  }
}

test "as the delay rises, the hotels drop out in the order of their pillars" {
  tab = open_tab("/")
  tab.type("Traffic delay", "50")
  expect ruled_out(tab) == "Canal House"
  expect tab.texts(css(".margin"))[2] == "One more minute, and it misses dinner."

  tab.type("Traffic delay", "51")
  expect ruled_out(tab) == "Heron Lodge, Canal House"
  expect tab.texts(css(".breach"))[0] == "Misses dinner by 1 min Arrives 20:01 for 20:00."
  expect tab.texts(css(".wins h3")) == ["Seal Point"]

  tab.type("Traffic delay", "76")
  expect ruled_out(tab) == "Heron Lodge, Harbour Lights, Seal Point, Canal House"
}

test "a column gives every reason, with its minutes" {
  tab = open_tab("/")
  tab.type("Traffic delay", "90")
  expect tab.texts(css("td:last-child .breach")) == [
    "Day 1 driving over by 10 min 9h10 against a limit of 9h.",
    "Day 1 duty over by 70 min 14h10 against a limit of 13h.",
    "Misses Oban ferry by 145 min Rest ends 10:10, so arrives 11:45 for 09:20.",
  ]
}

test "the rest isn't blamed when it's the passengers who can't leave sooner" {
  tab = open_tab("/")
  tab.click("Morning")
  tab.type("Traffic delay", "30")
  expect tab.texts(css(".breach"))[0]
    == "Misses Oban ferry by 10 min Can’t leave before 07:00, so arrives 09:30 for 09:20."
}

test "a delay can be typed, unless it's out of range" {
  tab = open_tab("/")
  for text in ["40", "181", "-1", "soon"] {
    enter(tab, "Minutes of delay", text)
    expect tab.value("Traffic delay") == "40"
  }
}

test "a delay of 200 shows all three digits" {
  tab = open_tab("/")
  enter(tab, "Minutes of delay", "200")
  expect tab.value("Minutes of delay") == "200"
  expect not tab.overflows_horizontally("Minutes of delay")
}

test "a delay of 200 is turned down with the range" {
  tab = open_tab("/")
  enter(tab, "Minutes of delay", "200")
  expect tab.has_text(css("[role=alert], [aria-live]"), "from 0 to 180 minutes")
}

test "a delay that's turned down gives way to the real one, however it's left" {
  (tab, other) = (open_tab("/"), open_tab("/"))
  tab.type("Minutes of delay", "200")
  tab.press("tab")
  expect tab.value("Minutes of delay") == "15"

  for text in ["200", "15", "200"] {
    enter(tab, "Minutes of delay", text)
    expect tab.value("Minutes of delay") == text
  }

  other.type("Traffic delay", "40")
  expect tab.value("Minutes of delay") == "40"
}

test "the line follows a drag past the top, and stays where it's let go" {
  tab = open_tab("/")
  tab.resize(1440, 1000)
  tide = css("td:nth-of-type(1) .tide")
  tab.point_at(tide, 20, 100)
  tab.pointer_down()
  tab.point_at(tide, 20, -40)
  expect tab.value("Traffic delay") == "180"
  tab.point_at(tide, 20, 60)
  tab.pointer_up()
  tab.point_at(tide, 20, 10)
  expect tab.value("Traffic delay") == "90"
}

test "a finger moves the line by its grip, and elsewhere leaves it alone" {
  tab = open_touch_screen(1440, 1400)
  tide = css("td:nth-of-type(1) .tide")
  tab.finger_down(tide, 20, 20)
  tab.finger_move(tide, 20, 24)
  tab.finger_up()
  expect tab.value("Traffic delay") == "15"

  tab.finger_down(css("td:nth-of-type(1) .grip"), 20, 16)
  tab.finger_move(tide, 150, 60)
  tab.finger_up()
  expect tab.value("Traffic delay") == "90"
}

fn shown_delay(tab: BrowserTab) -> Int {
  tab.value("Minutes of delay").to_int() else panic("not a figure")
}

// A point is in the window's terms here, since a hand doesn't follow a board that has moved.
fn move_to(tab: BrowserTab, x: F64, y: F64) { tab.point_at(css(".app"), x, y) }

test "at the foot of a tall window, the delay falls steadily as the grip is dragged down" {
  set_time_limit(3m)
  tab = open_tab("/")
  tab.resize(1920, each(1080, 1200))
  enter(tab, "Minutes of delay", "120")
  tab.scroll_by(css(".app"), 0, 2000)
  tide = tab.bounding_box(css("td:nth-of-type(1) .tide"))
  x = tide.x + tide.width - 20.0
  move_to(tab, x, tide.y + 40.0)
  tab.pointer_down()
  var minutes = shown_delay(tab), headlines = List<Text>()
  for down in 41..=120 {
    move_to(tab, x, tide.y + F64(down))
    before = replace(edit minutes, shown_delay(tab))
    expect minutes <= before
    if headlines.last() != headline(tab) { headlines.push(headline(tab)) }
  }

  tab.pointer_up()
  expect shown_delay(tab) == 0
  expect headlines == ["Stay at Drovers’ Halt", "Stay at Seal Point", "Stay at Heron Lodge"]
}

type Scroll = to_the_foot | under_the_names

test "the line stays under the pointer, by its grip or its knob, however the page is scrolled" {
  set_time_limit(3m)
  (width, height, scroll) = each(
    (1920, 1200, Scroll.to_the_foot),
    (800, 1800, Scroll.to_the_foot),
    (1280, 720, Scroll.under_the_names),
  )

  handle = each(css("td:nth-of-type(1) .grip"), "Traffic delay")
  tide = css("td:nth-of-type(1) .tide")
  tab = open_tab("/")
  tab.resize(width, height)
  tab.click("Both")
  enter(tab, "Minutes of delay", "180")
  tab.scroll_by(css(".app"), 0, match scroll {
    :to_the_foot => 5000.0
    :under_the_names => tab.bounding_box(tide).y
  })

  // The names cover the top of the tide, so the drag may have to start lower down.
  (top, box) = (tab.bounding_box(tide).y, tab.bounding_box(handle))
  x = box.x + box.width / 2.0
  move_to(tab, x, max(top, 100.0))
  tab.pointer_down()
  for minutes in [150, 90, 45, 0, 45, 120, 180, 60, 0] {
    move_to(tab, x, top + 120.0 - F64(minutes) / 1.5)
    expect shown_delay(tab) == minutes and tab.bounding_box(tide).y == top
  }
}

test "the warning about a damaged tour doesn't go, and move the board, until the line is let go" {
  tab = open_tab("/")
  store_text(tab, "damaged")
  tab.reload()
  tide = tab.bounding_box(css("td:nth-of-type(1) .tide"))
  move_to(tab, tide.x + 20.0, tide.y + 60.0)
  tab.pointer_down()
  move_to(tab, tide.x + 20.0, tide.y + 40.0)
  expect shown_delay(tab) == 120 and tab.count(css(".alert")) == 1
  tab.pointer_up()
  expect shown_delay(tab) == 120 and tab.count(css(".alert")) == 0
}

test "a click sets the delay to the minute, even if it's between two pixels" {
  tab = open_tab("/")
  tide = css("td:nth-of-type(1) .tide")
  for minutes in 90..94 {
    tab.point_at(tide, 20, 120.0 - F64(minutes) / 1.5)
    tab.pointer_down()
    tab.pointer_up()
    expect shown_delay(tab) == minutes
  }
}
