import test_tabs { css, open_tab }

with test_tabs

// The button that opens each form, and one of its fields.
const forms = [
  ("Add hotel", "Name"),
  ("Edit Heron Lodge", "Walk from coach to door (m)"),
  ("Edit tour", "Passengers"),
  ("Change the price and walk scales", "Price that gets 10"),
]

test "no form loses what was typed unless the planner agrees" {
  set_time_limit(2m)
  (button, field) = each(forms)
  tab = open_tab("/")
  tab.click(button)
  tab.type(field, "31")
  tab.press("escape")
  tab.click("Keep editing")
  expect tab.value(field) == "31"

  // A browser lets a page turn down only so many of these in a row.
  for _ in 0..6 { tab.press("escape") }
  expect tab.value(field) == "31"

  tab.press("escape")
  tab.click("Discard")
  expect tab.count(css("dialog")) == 0 and tab.is_disabled("Undo")

  tab.click(button)
  tab.type(field, "31")
  tab.reload()
  expect tab.browser_messages() == ["Leave site?"]
}

test "nothing is asked about a form that's untouched or cancelled" {
  set_time_limit(2m)
  (button, field) = each(forms)
  tab = open_tab("/")
  tab.click(button)
  tab.press("escape")
  expect tab.count(css("dialog")) == 0

  tab.click(button)
  tab.type(field, "31")
  tab.click("Cancel")
  expect tab.count(css("dialog")) == 0
  tab.reload()
  expect tab.browser_messages() == []
}
