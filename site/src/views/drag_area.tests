import test_tabs { css, open_tab }
import ../helpers { open_touch_screen, shown_delay }

with test_tabs

test "the line follows a drag past the top, and stays where it's let go" {
  tab = open_tab("/")
  tab.resize(1440, 1000)
  tide = css("td:nth-of-type(1) .tide")
  tab.point_at(tide, 20, 100)
  tab.pointer_down()
  tab.point_at(tide, 20, -40)
  expect tab.value("Traffic delay") == "180"
  tab.point_at(tide, 20, 60)
  tab.pointer_up()
  tab.point_at(tide, 20, 10)
  expect tab.value("Traffic delay") == "90"
}

test "a finger moves the line by its grip, and elsewhere leaves it alone" {
  tab = open_touch_screen(1440, 1400)
  tide = css("td:nth-of-type(1) .tide")
  tab.finger_down(tide, 20, 20)
  tab.finger_move(tide, 20, 24)
  tab.finger_up()
  expect tab.value("Traffic delay") == "15"

  tab.finger_down(css("td:nth-of-type(1) .grip"), 20, 16)
  tab.finger_move(tide, 150, 60)
  tab.finger_up()
  expect tab.value("Traffic delay") == "90"
}

test "a click sets the delay to the minute, even if it's between two pixels" {
  tab = open_tab("/")
  tide = css("td:nth-of-type(1) .tide")
  for minutes in 90..94 {
    tab.point_at(tide, 20, 120.0 - F64(minutes) / 1.5)
    tab.pointer_down()
    tab.pointer_up()
    expect shown_delay(tab) == minutes
  }
}
