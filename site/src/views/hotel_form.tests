import test_tabs { BrowserTab, css, open_tab }

with test_tabs

fn fill_in(tab: BrowserTab, name: Str) {
  tab.click("Add hotel")
  tab.type("Name", name)
  tab.type("Drive from Edinburgh Castle", "100")
  tab.type("Drive to Oban ferry", "90")
  tab.type("Room cost per passenger (£)", "60.50")
  tab.type("Walk from coach to door (m)", "100")
}

test "a new hotel takes its place along the road, with its own figures" {
  tab = open_tab("/")
  fill_in(tab, "Falls Inn")
  tab.type("Town or village", "Killin")
  tab.type("Bags and parking, each way", "25")
  tab.type("Dinner time, if it’s booked", "18:20")
  tab.type("Coach parking", "Reserved bay")
  tab.type("Luggage handling", "Porters to lobby")
  tab.click("Save")
  expect tab.texts(css(".hotel small"))[1] == "Killin · 1h40"
  expect tab.texts(css("td:nth-of-type(2) .night dd")) == ["18:25", "18:50", "05:50", "07:50"]
  expect tab.texts(css("td:nth-of-type(2) .breach strong")) == ["Misses dinner by 5 min"]
  expect tab.texts(css("td:nth-of-type(2) .points")) == ["39.5", "50.0", "35.0", "37.5"]
  expect tab.is_visible("£60.50 each · £2,420")
}

test "adding twice gives two hotels, even with one name" {
  tab = open_tab("/")
  for _ in 0..2 {
    fill_in(tab, "Falls Inn")
    tab.click("Save")
  }

  expect tab.count(css(".hotel")) == 8
}

test "a form with mistakes says what they are, and saves nothing" {
  tab = open_tab("/")
  tab.click("Add hotel")
  tab.click("Save")
  expect tab.count(css(".field-error")) == 5
  tab.click("Cancel")

  fill_in(tab, " ")
  tab.type("Room cost per passenger (£)", "-5")
  tab.click("Save")
  expect tab.texts(css(".field-error")) == ["Enter a name.", "Enter a price from 0 to 99,999."]
  tab.press("escape")
  tab.click("Discard")
  expect tab.count(css(".hotel")) == 6 and tab.is_disabled("Undo")
}

test "an edit that's abandoned is forgotten, and one that's saved is used" {
  tab = open_tab("/")
  tab.click("Edit Heron Lodge")
  tab.type("Name", "Egret Lodge")
  tab.click("Cancel")
  tab.click("Edit Heron Lodge")
  expect tab.value("Name") == "Heron Lodge"
  tab.type("Dinner time, if it’s booked", "")
  tab.click("Save")
  expect tab.texts(css(".pillar"))[2] == "110 min"
}

test "a removed hotel can be put back without losing later changes" {
  tab = open_tab("/")
  tab.click("Edit Heron Lodge")
  tab.click("Remove")
  expect tab.is_visible("Stay at Seal Point")
  expect tab.texts(css(".total")) == ["105.5", "122.0", "81.0", "154.0", "193.5"]
  tab.type("Traffic delay", "30")
  tab.click("Put it back")
  expect tab.is_visible("Stay at Heron Lodge") and tab.value("Traffic delay") == "30"
}

test "an edit isn't lost if another tab removes the hotel meanwhile" {
  (first, second) = (open_tab("/"), open_tab("/"))
  first.click("Edit Heron Lodge")
  first.type("Name", "Egret Lodge")
  second.click("Edit Heron Lodge")
  second.click("Remove")
  first.click("Save")
  expect second.is_visible("Stay at Egret Lodge")
}

test "a stray Escape doesn't throw away a hotel that has just been typed in" {
  tab = open_tab("/")
  fill_in(tab, "Falls Inn")
  tab.press("escape")
  expect tab.count(css("form .fields")) == 3
}
