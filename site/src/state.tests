import json
import test_tabs { BrowserTab, TabStorageArea, css, open_blank_tab, open_tab }
import ./helpers { choose, enter, save_form, store_plan, store_text, stored_plan, stored_text }

test "any plan reads back as it was saved" (saved: Plan) {
  expect json.try_decode<Plan>(json.encode(saved)) == saved
}

test "the plan is still there after a reload" with test_tabs {
  tab = open_tab("/")
  tab.click("Seniors")
  tab.click("Both")
  tab.type("Traffic delay", "40")
  board = tab.texts(css(".board"))
  tab.reload()
  expect tab.value("Traffic delay") == "40" and tab.texts(css(".board")) == board
}

// A test can't kill the browser, but stored_plan reads :unsent, the one area that outlasts that.
test "a change is saved where a crash can't take it" with test_tabs {
  tab = open_tab("/")
  tab.type("Traffic delay", "40")
  expect stored_plan(tab)?.traffic.delay == 40
}

test "a tour that an earlier version saved is opened, and carries on" with test_tabs {
  tab = open_blank_tab()
  tab.store(:local, "plan", saved_by_another_tab())
  tab.visit("/")
  expect tab.is_visible("West coast")
  tab.type("Traffic delay", "40")
  tab.reload()
  expect tab.is_visible("West coast") and tab.value("Traffic delay") == "40"

  choose(tab, "Restore the sample")
  tab.click("Restore")
  tab.reload()
  expect tab.is_visible("Edinburgh to the Isle of Mull")
}

test "Undo takes back a whole drag at once, and Redo restores it" with test_tabs {
  tab = open_tab("/")
  tab.click("Mixed")
  expect tab.is_disabled("Undo")
  tab.type("Room cost weight", "9")
  for delay in ["20", "40", "60"] { tab.type("Traffic delay", delay) }
  tab.click("Undo")
  expect (tab.value("Traffic delay"), tab.value("Room cost weight")) == ("15", "9")
  tab.click("Redo")
  tab.type("Traffic delay", "70")
  tab.press("ctrl+z")
  expect tab.value("Traffic delay") == "60"
  tab.press("ctrl+shift+z")
  expect tab.value("Traffic delay") == "70"
}

test "typed delays in a row are one step of Undo, and each weight has its own" with test_tabs {
  tab = open_tab("/")
  for delay in ["30", "60", "90"] { enter(tab, "Minutes of delay", delay) }
  tab.type("Room cost weight", "9")
  tab.type("Coach parking weight", "1")
  for shown in [["90", "9", "5"], ["90", "5", "5"], ["15", "5", "5"]] {
    tab.click("Undo")
    expect ["Minutes of delay", "Room cost weight", "Coach parking weight"]
        .map(it => tab.value(it))
        .join(" ")
      == shown.join(" ")
  }

  expect tab.is_disabled("Undo")
}

test "Undo takes back the last 200 changes" with test_tabs {
  set_time_limit(5m)
  tab = open_tab("/")
  for _ in 0..67 {
    for period in ["Morning", "Both", "Evening"] { tab.click(period) }
  }

  for _ in 0..200 {
    expect tab.is_enabled("Undo")
    tab.click("Undo")
  }

  expect tab.is_disabled("Undo") and tab.attribute("Morning", "aria-pressed") == "true"
}

test "two tabs share the plan, and neither undoes the other's work" with test_tabs {
  (first, second) = (open_tab("/"), open_tab("/"))
  first.type("Traffic delay", "40")
  second.type("Room cost weight", "9")
  expect (second.value("Traffic delay"), first.value("Room cost weight")) == ("40", "9")
  expect first.is_disabled("Undo") and not second.is_disabled("Undo")
}

test "a tab that was asleep doesn't erase a hotel that was added meanwhile" with test_tabs {
  tab = open_tab("/")
  var newer = sample.plan()
  newer.hotels["new"] = Hotel { ..sample.seal_point, name: "Falls Inn" }
  store_plan(tab, newer, is_heard: false)
  tab.type("Traffic delay", "20")
  tab.reload()
  expect tab.count(css(".hotel")) == 7 and tab.value("Traffic delay") == "20"
}

type Control = delay | period | weight | group | limit | hotel | removal | tour | scales

fn use_control(tab: BrowserTab, control: Control) {
  match control {
    :delay => tab.type("Traffic delay", "20")
    :period => tab.click("Both")
    :weight => tab.type("Room cost weight", "9")
    :group => tab.click("Seniors")
    :limit => enter(tab, "Most duty a day h", "12")
    :hotel => save_form(tab, "Edit Heron Lodge", [("Name", "Egret Lodge")])
    :removal => helpers.remove_hotel(tab, "Heron Lodge")
    :tour => save_form(tab, "Edit tour", [("Passengers", "31")])
    :scales => save_form(tab, "Change the price and walk scales", [("Price that gets 10", "60")])
  }
}

// Every part of this differs from the sample, in an entry that no Control changes.
fn saved_by_another_tab() -> Text {
  var newer = sample.plan()
  newer.tour.title = "West coast"
  newer.limits.break_length = 30
  newer.hotels["new"] = Hotel { ..sample.seal_point, name: "Falls Inn" }
  newer.hotels["loch awe"] = Hotel { ..sample.heron_lodge, walk: 5 }
  newer.scales.worst_walk = 900
  newer.weights.walk = 1
  json.encode(newer)
}

test "whichever control is used, a tab that missed a save ends up as one that heard it"
    with test_tabs {
  set_time_limit(3m)
  control = each(Control.all)
  var boards = List<Text>()
  for is_heard in [true, false] {
    tab = open_tab("/", browser: if is_heard { "awake" } else { "asleep" })
    tab.click("Morning")
    store_text(tab, saved_by_another_tab(), is_heard: is_heard)
    use_control(tab, control)
    boards.push(tab.texts(css(".masthead, main")).join(" "))

    tab.click("Undo")
    expect stored_text(tab) == saved_by_another_tab() and tab.is_disabled("Undo")
  }

  expect boards[0] == boards[1]
}

test "Undo and Redo leave a save alone, even if this tab missed it" with test_tabs {
  tab = open_tab("/")
  for button in ["Morning", "Both", "Undo"] { tab.click(button) }
  store_text(tab, saved_by_another_tab(), is_heard: false)
  tab.click(each("Undo", "Redo"))
  expect stored_text(tab) == saved_by_another_tab()
  expect tab.is_visible("West coast") and tab.is_disabled("Undo") and tab.is_disabled("Redo")
}

test "with no room to save, the page says so and goes on working" with test_tabs {
  tab = open_tab("/")
  tab.set_storage_full(true)
  for button in ["Seniors", "Both", "Morning", "Undo"] { tab.click(button) }
  expect tab.has_text(css("[role=alert]"), "couldn't be saved")
  tab.set_storage_full(false)
  tab.type("Traffic delay", "40")
  tab.reload()
  expect tab.texts(css("[aria-pressed=true]")) == ["Both", "Seniors"]
}

test "the page says so if what was saved can't be read" with test_tabs {
  tab = open_tab("/")
  tab.store(each(TabStorageArea.unsent, TabStorageArea.local), "plan", "damaged")
  tab.reload()
  expect tab.is_visible("Your saved tour couldn’t be read, so this is the sample or an older copy.")
}
