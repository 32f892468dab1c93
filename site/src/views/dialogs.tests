import test_tabs { css, open_tab }

with test_tabs

// The button that opens each form, and one of its fields.
const forms = [
  ("Add hotel", "Name"),
  ("Edit Heron Lodge", "Walk from coach to door (m)"),
  ("Edit tour", "Passengers"),
  ("Change the price and walk scales", "Price that gets 10"),
]

test "no form loses what was typed unless the planner agrees" {
  set_time_limit(2m)
  (button, field) = each(forms)
  tab = open_tab("/")
  tab.click(button)
  tab.type(field, "31")
  tab.press("escape")
  tab.click("Keep editing")
  expect tab.value(field) == "31"

  // A browser lets a page turn down only so many of these in a row.
  for _ in 0..6 { tab.press("escape") }
  expect tab.value(field) == "31"

  tab.press("escape")
  tab.click("Discard")
  expect tab.count(css("dialog")) == 0 and tab.is_disabled("Undo")

  tab.click(button)
  tab.type(field, "31")
  tab.reload()
  expect tab.browser_messages() == ["Leave site?"]
}

test "nothing is asked about a form that's untouched or cancelled" {
  set_time_limit(2m)
  (button, field) = each(forms)
  tab = open_tab("/")
  tab.click(button)
  tab.press("escape")
  expect tab.count(css("dialog")) == 0

  tab.click(button)
  tab.type(field, "31")
  tab.click("Cancel")
  expect tab.count(css("dialog")) == 0
  tab.reload()
  expect tab.browser_messages() == []
}

test "a double click on Cancel or Close leaves the delay alone, and a separate click then sets it" {
  set_time_limit(2m)
  (width, height, opener, button) = each(
    (1280, 720, "Edit Heron Lodge", "Cancel"),
    (1920, 950, "Bill for Heron Lodge: £78 each · £3,120", "Close"),
  )

  tab = open_tab("/")
  tab.resize(width, height)
  for is_reloading in [true, false] {
    tab.click(opener)
    tab.double_click(button)
    expect tab.count(css("dialog")) == 0 and tab.is_disabled("Undo")
    if is_reloading { tab.reload() }
    expect tab.value("Traffic delay") == "15" and tab.is_visible("Stay at Heron Lodge")
  }

  tab.click(css("td:nth-of-type(4) .tide"))
  expect tab.value("Traffic delay") == "90"
}

test "a double click on Save changes only what was typed" {
  tab = open_tab("/")
  tab.resize(1366, 650)
  tab.click("Edit Heron Lodge")
  tab.type("Price per passenger sharing (£)", "77")
  tab.double_click("Save")
  expect tab.value("Traffic delay") == "15" and tab.is_visible("Stay at Heron Lodge")
  expect tab.texts(css(".wins .total")) == ["165.5"] and tab.has_text(css(".verdict"), "£3,080.")
  tab.click("Undo")
  expect tab.has_text(css(".verdict"), "£3,120.") and tab.is_disabled("Undo")
}
