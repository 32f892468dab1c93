import test_tabs { BrowserTab, css, open_tab }
import ../helpers { enter, headline, shown_delay, store_text }

with test_tabs

test "the tide doesn't move under the pointer as the verdict and the reasons change" {
  tab = open_tab("/")
  tide = css("td:last-child .tide")
  for width in [390, 1000, 1280] {
    tab.resize(width, 2000)
    top = tab.bounding_box(tide).y
    for delay in ["0", "70", "180"] {
      tab.type("Traffic delay", delay)
      expect tab.bounding_box(tide).y == top
    }
  }
}

// A point is in the window's terms here, since a hand doesn't follow a board that has moved.
fn move_to(tab: BrowserTab, x: F64, y: F64) { tab.point_at(css(".app"), x, y) }

test "at the foot of a tall window, the delay falls steadily as the grip is dragged down" {
  set_time_limit(3m)
  tab = open_tab("/")
  tab.resize(1920, each(1080, 1200))
  enter(tab, "Minutes of delay", "120")
  tab.scroll_by(css(".app"), 0, 2000)
  tide = tab.bounding_box(css("td:nth-of-type(1) .tide"))
  x = tide.x + tide.width - 20.0
  move_to(tab, x, tide.y + 40.0)
  tab.pointer_down()
  var minutes = shown_delay(tab), headlines = List<Text>()
  for down in 41..=120 {
    move_to(tab, x, tide.y + F64(down))
    before = replace(edit minutes, shown_delay(tab))
    expect minutes <= before
    if headlines.last() != headline(tab) { headlines.push(headline(tab)) }
  }

  tab.pointer_up()
  expect shown_delay(tab) == 0
  expect headlines == ["Stay at Drovers’ Halt", "Stay at Seal Point", "Stay at Heron Lodge"]
}

type Scroll = to_the_foot | under_the_names

test "the line stays under the pointer, by its grip or its knob, however the page is scrolled" {
  set_time_limit(3m)
  (width, height, scroll) = each(
    (1920, 1200, Scroll.to_the_foot),
    (800, 1800, Scroll.to_the_foot),
    (1280, 720, Scroll.under_the_names),
  )

  handle = each(css("td:nth-of-type(1) .grip"), "Traffic delay")
  tide = css("td:nth-of-type(1) .tide")
  tab = open_tab("/")
  tab.resize(width, height)
  tab.click("Both")
  enter(tab, "Minutes of delay", "180")
  tab.scroll_by(css(".app"), 0, match scroll {
    :to_the_foot => 5000.0
    :under_the_names => tab.bounding_box(tide).y
  })

  // The names cover the top of the tide, so the drag may have to start lower down.
  (top, box) = (tab.bounding_box(tide).y, tab.bounding_box(handle))
  x = box.x + box.width / 2.0
  move_to(tab, x, max(top, 100.0))
  tab.pointer_down()
  for minutes in [150, 90, 45, 0, 45, 120, 180, 60, 0] {
    move_to(tab, x, top + 120.0 - F64(minutes) / 1.5)
    expect shown_delay(tab) == minutes and tab.bounding_box(tide).y == top
  }
}

test "the warning about a damaged tour doesn't go, and move the board, until the line is let go" {
  tab = open_tab("/")
  store_text(tab, "damaged")
  tab.reload()
  tide = tab.bounding_box(css("td:nth-of-type(1) .tide"))
  move_to(tab, tide.x + 20.0, tide.y + 60.0)
  tab.pointer_down()
  move_to(tab, tide.x + 20.0, tide.y + 40.0)
  expect shown_delay(tab) == 120 and tab.count(css(".alert")) == 1
  tab.pointer_up()
  expect shown_delay(tab) == 120 and tab.count(css(".alert")) == 0
}
