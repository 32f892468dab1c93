import test_tabs { css, open_tab }

with test_tabs

test "a strip gives the night's times and each day's hours" {
  tab = open_tab("/")
  expect tab.texts(css("td:nth-of-type(3) .figures")) == [
    "Driving 6h25 / 9h Duty 10h40 / 13h",
    "Arrives 19:25 Rest from 19:40 Rest ends 06:40 Leaves 08:45",
    "Driving 3h35 / 9h Duty 9h30 / 13h",
  ]

  expect tab.texts(css("td:nth-of-type(3) .deadline")) == ["20:00 Dinner", "09:20 Oban ferry"]
  expect tab.count(css(".missed")) == 1 and tab.count(css("td:last-child .missed")) == 1
}

test "a strip is drawn to the scale of its axis" {
  tab = open_tab("/")

  // The strip runs for 33 hours from 09:00, and this rest begins 10h40 into it.
  rest = css("td:nth-of-type(3) [data-activity=rest]")
  expect tab.attribute(rest, "style") == "top: 32.32%; height: 33.33%;"
  expect tab.attribute(rest, "data-tip") == "Night’s rest, 19:40 to 06:40"
  expect tab.attribute(css(".missed"), "style") == "top: 73.74%;"
  expect tab.attribute(css(".axis span", text: "Day 2"), "style") == "top: 45.45%;"
}

test "changing the weights alters no time and no price" {
  tab = open_tab("/")
  facts = css(".strip, .outcome, .fact")
  (before, totals) = (tab.texts(facts), tab.texts(css(".total")))
  for slider in ["Room cost", "Coach parking", "Luggage handling", "Walking distance"] {
    for weight in ["10", "0"] {
      tab.type("{slider} weight", weight)
      expect tab.texts(facts) == before and tab.texts(css(".total")) != totals
    }
  }
}
