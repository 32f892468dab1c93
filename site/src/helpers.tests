// The steps and readings that the page's tests share. One that a single file needs stays there.
import json
import test_tabs { BrowserTab, css, open_blank_tab }
import ./rules/plan { Plan }

pub const price_field = "Price per passenger sharing (£)"

// Saves a plan as another tab would. A tab that's asleep doesn't hear of that.
pub fn store_plan(tab: BrowserTab, plan: Plan, is_heard: Bool = true) {
  store_text(tab, json.encode(plan), is_heard: is_heard)
}

pub fn store_text(tab: BrowserTab, text: Str, is_heard: Bool = true) {
  tab.store(:unsent, "plan", text, is_heard: is_heard)
}

// This is none until something has been saved.
pub fn stored_text(tab: BrowserTab) -> Text? { tab.stored(:unsent, "plan") }

pub fn stored_plan(tab: BrowserTab) -> Plan? { json.try_decode<Plan>(try stored_text(tab)) }

// For a field on the board, which applies at Enter.
pub fn enter(tab: BrowserTab, field: Str, text: Str) {
  tab.type(field, text)
  tab.press("enter")
}

// Opens a form by its button, and types each entry's text into its field.
pub fn fill_in(tab: BrowserTab, button: Str, entries: [(Str, Str)]) {
  tab.click(button)
  for (field, text) in entries {
    // A hotel's quote may be folded away.
    if not tab.is_visible(field) { tab.click(css("summary")) }
    tab.type(field, text)
  }
}

pub fn save_form(tab: BrowserTab, button: Str, entries: [(Str, Str)]) {
  fill_in(tab, button, entries)
  tab.click("Save")
}

// Any entries are saved along with the tick.
pub fn book(tab: BrowserTab, hotel: Str, entries: [(Str, Str)] = []) {
  fill_in(tab, "Edit {hotel}", entries)
  save_tick(tab, true)
}

pub fn unbook(tab: BrowserTab, hotel: Str) {
  tab.click("Edit {hotel}")
  save_tick(tab, false)
}

fn save_tick(tab: BrowserTab, is_ticked: Bool) {
  expect tab.is_checked("Already booked") != is_ticked
  tab.click("Already booked")
  tab.click("Save")
}

pub fn remove_hotel(tab: BrowserTab, hotel: Str) {
  tab.click("Edit {hotel}")
  tab.click("Remove")
}

// Picks from the File menu.
pub fn choose(tab: BrowserTab, choice: Str) {
  tab.click("File")
  tab.click(choice)
}

pub fn open_file(tab: BrowserTab, text: [u8]) {
  tab.add_file("tour.json", "application/json", text)
  tab.click("File")
  tab.type("Open a file", "tour.json")
}

pub fn headline(tab: BrowserTab) -> Text { tab.texts(css(".verdict h2"))[0] }

// What the verdict says beneath its headline.
pub fn sentences(tab: BrowserTab) -> Text { tab.texts(css(".verdict p"))[0] }

pub fn shown_delay(tab: BrowserTab) -> Int {
  tab.value("Minutes of delay").to_int() else panic("not a figure")
}

// The hotels whose headings say that they're booked.
pub fn booked(tab: BrowserTab) -> List<Text> { tab.texts(css(".hotel:has(.booked) h3")) }

pub fn bill_button(nth: Int) -> Text { css("td:nth-of-type({nth}) .fact button") }

pub fn shown_bill(tab: BrowserTab) -> List<Text> { tab.texts(css("dialog .bill :is(tbody tr, p)")) }

pub fn read_bill(tab: BrowserTab, nth: Int) -> List<Text> {
  tab.click(bill_button(nth))
  bill = shown_bill(tab)
  tab.click("Close")
  bill
}

pub fn open_touch_screen(width: Int, height: Int) -> BrowserTab {
  tab = open_blank_tab()
  tab.add_touch_screen()
  tab.resize(width, height)
  tab.visit("/")
  tab
}

// Gives how far the page and the hotels were scrolled.
pub fn swipe(tab: BrowserTab, target: Str, from: (F64, F64), by: (F64, F64)) -> F64 {
  tab.finger_down(target, from.0, from.1)
  before = tab.bounding_box(css("main"))
  tab.finger_move(target, from.0 + by.0, from.1 + by.1)
  tab.finger_up()
  after = tab.bounding_box(css("main"))
  (after.x - before.x).hypot(after.y - before.y)
}
