import test_tabs { BrowserTab, css, open_tab }

with test_tabs

fn totals(tab: BrowserTab) -> Text { tab.texts(css(".total")).join(" ") }

test "a column shows each measure, its working and its points" {
  tab = open_tab("/")
  tab.click("Families")
  expect tab.texts(css("td:nth-of-type(1) .fact"))
    == ["£62 each · £2,480", "Town coach park", "Carry own, lift", "180 m to the door"]
  expect tab.texts(css("td:nth-of-type(1) .working"))
    == ["7.6 × 9", "4.0 × 3", "4.0 × 3", "5.5 × 5"]
  expect tab.texts(css("td:nth-of-type(1) .points")) == ["68.4", "12.0", "12.0", "27.5"]
  expect totals(tab) == "119.9 141.6 142.1 75.8 143.2 190.3"
}

test "a total's bar is divided as its points are" {
  tab = open_tab("/")
  bar = "td:nth-of-type(3) .bar"
  expect tab.attribute(css("{bar} [data-measure=cost]"), "style") == "width: 11%;"
  expect tab.attribute(css("{bar} [data-measure=walk]"), "style") == "width: 21.25%;"
}

fn tenths(text: Str) -> Int { text.replace(".", "").to_int() else panic("not a figure") }

fn expect_totals_add_up(tab: BrowserTab) {
  expect tab.count(css(".total")) == 6
  for i, total in tab.texts(css(".total")) {
    expect tenths(total) == tab.texts(css("td:nth-of-type({i + 1}) .points")).sum(it => tenths(it))
  }
}

test "each total that's shown is the sum of the points shown beneath it" {
  set_time_limit(3m)
  tab = open_tab("/")

  // Each slider goes through all 11 weights, in strides of its own, and they all end at 0.
  for round in 1..=11 {
    for i, measure in Measure.all {
      weight = round * (2 * i + 3) % 11
      tab.type("{measure.label} weight", "{weight}")
      expect tab.texts(css(".weight b"))[i] == "× {weight}"
      expect_totals_add_up(tab)
    }
  }
}

test "the weights change the winner, but never to a hotel that's out" {
  tab = open_tab("/")
  tab.click("Students")
  expect totals(tab) == "99.0 123.0 91.0 36.0 104.0 141.0"
  expect tab.texts(css(".possible"))[0] == "of 150"
  expect tab.texts(css(".rank")) == ["No. 3", "Best", "No. 4", "No. 5", "No. 2", "Out"]

  expect tab.attribute("Students", "aria-pressed") == "true"
  tab.type("Luggage handling weight", "4")
  expect tab.attribute("Students", "aria-pressed") == "false"
  expect tab.texts(css(".wins h3")) == ["Seal Point"]
}
