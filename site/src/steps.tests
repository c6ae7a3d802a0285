// Steps and questions that the page tests share.
import json
import test_tabs { BrowserTab, css, open_tab, wait }
import ./rules/event { Event }
import ./rules/fixtures { confirmed }
import ./rules/order { Order }
import ./state/orders { Entry }

// Types into a field and leaves it, as a person would before looking at the result.
pub fn fill(tab: BrowserTab, label: Str, text: Str) {
  tab.type(label, text)
  tab.press("enter")
}

// Browsers disagree about which space comes before "PM".
pub fn read(tab: BrowserTab, selector: Str) -> List<Text> {
  tab.texts(css(selector)).map(text => text.replace("\u{202f}", " "))
}

pub fn finding(tab: BrowserTab) -> List<Text> { read(tab, ".finding > *") }

// Each way out of a jam, once they've been found.
pub fn ways_out(tab: BrowserTab) -> List<Text> {
  wait(1s)
  read(tab, ".fix")
}

// The names that screen readers are given for the matching elements, which are siblings.
pub fn labels(tab: BrowserTab, selector: Str) -> List<Text> {
  List.filled_by(tab.count(css(selector)), position => {
    label = tab.attribute(css("{selector}:nth-child({position + 1})"), "aria-label") else ""
    label.replace("\u{202f}", " ")
  })
}

// Fills in an open dialog's fields, by their labels, and presses Save.
pub fn save(tab: BrowserTab, entries: [(Str, Str)]) {
  for (label, text) in entries { tab.type(label, text) }
  tab.click("Save")
}

// The sample wedding, with the Hot box that clears its jam.
pub fn wedding_that_fits() -> BrowserTab {
  tab = open_tab("/")
  expect not tab.is_visible("Confirm order")
  wait(1s)
  tab.click("Rent 1 × Hot box")
  tab
}

pub fn confirmed_wedding() -> BrowserTab {
  tab = wedding_that_fits()
  tab.click("Confirm order")
  expect finding(tab)[0] == "Confirmed"
  tab
}

// A new order has Mains at 6:30 PM, and the crew arrives at 4:00 PM. This gives it one dish, one
// oven and perhaps a cabinet.
pub fn supper(dish: Str, guests: Int, shelves: Int, cabinet_shelves: Int? = none) -> BrowserTab {
  tab = open_tab("/")
  tab.click("New order")
  fill(tab, "Guests", "{guests}")
  fill(tab, "Add a dish to Mains", dish)
  tab.click("Add an oven")
  save(tab, [("Shelves", "{shelves}"), ("Hottest, °C", "250")])
  if cabinet_shelves is some(count) {
    tab.click("Add a cabinet")
    save(tab, [("Shelves", "{count}")])
  }

  tab
}

pub const stored_order = "orders/stored"

// Puts this text in a browser's storage as a saved order, and opens it.
pub fn open_stored(saved: Str, browser: Str = "tab") -> BrowserTab {
  tab = open_tab("/?show=orders", browser: browser)
  tab.store_file(stored_order, saved.bytes)
  tab.visit("/?order=stored")
  tab
}

pub fn as_saved(take order: Order) -> Text { json.encode(Entry { order, created: Clock.now() }) }

pub fn open_confirmed(take event: Event) -> BrowserTab { open_stored(as_saved(confirmed(event))) }

pub fn set_waves(tab: BrowserTab, waves: Int, gap: Int) {
  fill(tab, "Waves of Mains", "{waves}")
  fill(tab, "Minutes apart for Mains", "{gap}")
}

// This works in the recipe book, and on an order.
pub fn set_hold_limit(tab: BrowserTab, dish: Str, minutes: Int) {
  tab.click("Edit {dish}")
  save(tab, [("Hold limit, in minutes", "{minutes}")])
  wait(1s)
}

// When each line of the heating timetable is, what it says to do, and where.
pub fn sheet(tab: BrowserTab) -> List<(Int, Text, Text)> {
  read(tab, ".steps tbody tr:has(.time) > *")
    .chunks(3)
    .map(cells => (minute_of(cells[0]), cells[1], cells[2]))
}

// Reads "6:15 PM".
fn minute_of(clock: Str) -> Int {
  parts = clock.replace(":", " ").words().filter_map(word => word.to_int())
  parts[0] % 12 * 60 + parts[1] + (if clock.ends_with("PM") { 12 * 60 } else { 0 })
}
