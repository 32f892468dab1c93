import json
import test_tabs { css, open_blank_tab, open_tab }

test "any plan reads back as it was saved" (saved: Plan) {
  expect json.try_decode<Plan>(json.encode(saved)) == saved
}

test "the plan is still there after a reload" with test_tabs {
  tab = open_tab("/")
  tab.click("Seniors")
  tab.click("Both")
  tab.type("Traffic delay", "40")
  board = tab.texts(css(".board"))
  tab.reload()
  expect tab.value("Traffic delay") == "40" and tab.texts(css(".board")) == board
}

test "Undo takes back a whole drag at once, and Redo restores it" with test_tabs {
  tab = open_tab("/")
  tab.click("Mixed")
  expect tab.is_disabled("Undo")
  tab.type("Room cost weight", "9")
  for delay in ["20", "40", "60"] { tab.type("Traffic delay", delay) }
  tab.click("Undo")
  expect (tab.value("Traffic delay"), tab.value("Room cost weight")) == ("15", "9")
  tab.click("Redo")
  tab.type("Traffic delay", "70")
  tab.press("ctrl+z")
  expect tab.value("Traffic delay") == "60"
  tab.press("ctrl+shift+z")
  expect tab.value("Traffic delay") == "70"
}

test "two tabs share the plan, and neither undoes the other's work" with test_tabs {
  (first, second) = (open_tab("/"), open_tab("/"))
  first.type("Traffic delay", "40")
  second.type("Room cost weight", "9")
  expect (second.value("Traffic delay"), first.value("Room cost weight")) == ("40", "9")
  expect first.is_disabled("Undo") and not second.is_disabled("Undo")
}

test "a tab that was asleep doesn't erase a hotel that was added meanwhile" with test_tabs {
  tab = open_tab("/")
  var newer = sample.plan()
  newer.hotels["new"] = Hotel { ..sample.seal_point, name: "Falls Inn" }
  tab.store(:local, "plan", json.encode(newer), is_heard: false)
  tab.type("Traffic delay", "20")
  tab.reload()
  expect tab.count(css(".hotel")) == 7 and tab.value("Traffic delay") == "20"
}

test "the page says so if what was saved can't be read" with test_tabs {
  tab = open_blank_tab()
  tab.store(:local, "plan", "damaged")
  tab.visit("/")
  expect tab.is_visible("Your saved tour couldn’t be read, so this is the sample.")
}
