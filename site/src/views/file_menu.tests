import test_tabs { BrowserTab, css, open_tab, wait }

with test_tabs

fn choose(tab: BrowserTab, choice: Str) {
  tab.click("File")
  tab.click(choice)
}

fn open_text(tab: BrowserTab, text: [u8]) {
  tab.add_file("tour.json", "application/json", text)
  tab.click("File")
  tab.type("Open a file", "tour.json")
}

test "a tour that's saved to a file opens as it was" {
  tab = open_tab("/")
  tab.click("Students")
  tab.type("Traffic delay", "70")
  board = tab.texts(css(".board"))
  choose(tab, "Save to a file")
  choose(tab, "Restore the sample")
  expect tab.value("Traffic delay") == "15"
  open_text(tab, tab.downloads()[0].body)
  expect tab.texts(css(".board")) == board
}

test "a file that isn't a tour, or has an entry out of range, changes nothing" {
  saved = json.encode(sample.plan())
  texts = [
    "hello",
    "[]",
    saved.replace(`"cost":5`, `"cost":11`),
    saved.replace(`"since_break":"0:00"`, `"since_break":"3:31"`),
    saved.replace(`"before_break":"0:00"`, `"before_break":"3:01"`),
  ]

  for text in texts {
    tab = open_tab("/")
    open_text(tab, text)
    expect tab.is_visible("That file couldn’t be read as a tour, so nothing has changed.")
    expect tab.is_disabled("Undo")
  }
}

test "with no hotels the page asks for one, and Undo brings them back" {
  tab = open_tab("/")
  choose(tab, "Remove all hotels")
  expect tab.is_visible("No hotels yet")
  tab.click("Add the first hotel")
  tab.click("Cancel")
  tab.click("Undo")
  expect tab.count(css(".hotel")) == 6
}

test "a removed hotel can't be put back into a different tour" {
  var other = sample.plan()
  other.tour.title = "Ring of Kerry"
  other.hotels.clear()

  tab = open_tab("/")
  tab.click("Edit Heron Lodge")
  tab.click("Remove")
  expect tab.is_visible("Put it back")
  if each(true, false) {
    open_text(tab, json.encode(other))
  } else {
    tab.store(:unsent, "plan", json.encode(other))
  }

  wait(1s)
  expect tab.is_visible("Ring of Kerry") and not tab.is_visible("Put it back")
}
