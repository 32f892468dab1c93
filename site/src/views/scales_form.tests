import test_tabs { css, open_tab }
import ../helpers { save_form }

with test_tabs

test "new scales change the marks and their explanation together" {
  tab = open_tab("/")
  save_form(tab, "Change the price and walk scales", [
    ("Price that gets 10", "60"),
    ("Price that gets 0", "80"),
    ("Walk that gets 0 (m)", "100"),
  ])
  expect tab.texts(css("[data-measure=cost] .points")).join(" ") == "45.0 50.0 5.0 0.0 22.5 50.0"
  expect tab.texts(css("[data-measure=walk] .points")).join(" ") == "0.0 30.0 20.0 0.0 10.0 40.0"
  expect tab.texts(css(".scales li")) == [
    "Room cost. 10 at £60 a passenger, falling evenly to 0 at £80.",
    "Coach parking. Reserved bay: 10. On site, no bay held: 7. Town coach park: 4. On the street: 0.",
    "Luggage handling. Porters to rooms: 10. Porters to lobby: 7. Carry own, lift: 4. Carry own, stairs: 0.",
    "Walking distance. 10 at the door, falling evenly to 0 at 100 m.",
  ]
}

test "a price scale that doesn't rise is refused" {
  tab = open_tab("/")
  save_form(tab, "Change the price and walk scales", [("Price that gets 0", "50")])
  expect tab.is_visible("The price that gets 0 has to be higher than the price that gets 10.")
}
