import test_tabs { css, open_tab }
import ../helpers { bill_button, read_bill }

with test_tabs

test "a click on a group lands, even though the limit that was just typed makes the board grow" {
  tab = open_tab("/")
  tab.resize(1440, 1400)
  top = tab.bounding_box("Families").y
  tab.type("Most duty a day h", "9")
  tab.click("Families")
  expect tab.bounding_box("Families").y > top + 30.0
  expect tab.value("Room cost weight") == "9" and tab.is_visible("No hotel works")

  tab.type("Most duty a day h", "13")
  tab.click("Change the price and walk scales")
  tab.click("Cancel")
  expect tab.is_visible("Stay at Seal Point")
}

test "a click on a bill lands, even though the limit that was just typed makes the board grow" {
  tab = open_tab("/")
  tab.resize(1440, 1400)
  tab.type("Most duty a day h", "9")
  expect read_bill(tab, 3).has("Total £3,120") and tab.is_visible("No hotel works")
}

test "a click takes the focus, unless it opens a dialog, which gives it back to where it was" {
  tab = open_tab("/")
  field = "Most duty a day h"
  tab.focus(field)
  for opener in [bill_button(3), "Change the price and walk scales"] {
    tab.click(opener)
    expect tab.count(css("dialog :focus")) == 1
    tab.press("escape")
    expect tab.is_focused(field)
  }

  tab.click("Families")
  expect tab.is_focused("Families")
}
