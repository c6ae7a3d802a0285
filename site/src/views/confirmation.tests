import test_tabs { BrowserTab, open_tab, wait }
import ../steps { fill, finding, read, save }

with test_tabs

fn confirmed_wedding() -> BrowserTab {
  tab = open_tab("/")
  expect not tab.is_visible("Confirm order")
  wait(1s)
  tab.click("Rent 1 × Hot box")
  tab.click("Confirm order")
  expect finding(tab)[0] == "Confirmed"
  tab
}

test "a confirmed order lists what to pack and to rent, even after a reload" {
  tab = confirmed_wedding()
  tab.reload()
  expect read(tab, ".packing li") == [
    "Arancini 180 portions, 20 spare 5 trays",
    "Lemon chicken 72 portions, 0 spare 4 trays",
    "Roast salmon 48 portions, 8 spare 4 trays",
    "Roast potatoes 120 portions, 0 spare 4 trays",
    "Roast vegetables 120 portions, 20 spare 4 trays",
    "Sticky toffee pudding 120 portions, 0 spare 5 trays",
  ]
  expect read(tab, ".renting li") == ["Hot box 4 shelves · keeps warm $35"]

  // The potatoes come out at 6:10, to give the vegetables their 20 minutes.
  expect finding(tab)[1].ends_with("the longest hold is 20 minutes.")
  expect read(tab, ".total") == ["26 trays", "$35"]
}

test "a small order's timetable is read back in full" {
  tab = open_tab("/")
  tab.click("Remove Mains")
  tab.click("Remove Canapés")
  fill(tab, "Guests", "30")
  tab.click("Confirm order")
  expect read(tab, ".steps tbody tr:has(.time)") == [
    "3:30 PM Arrive and unload",
    "6:35 PM Preheat to 170 °C Range oven",
    "7:05 PM Heat 2 trays of Sticky toffee pudding at 170 °C Range oven, shelves 1–2",
    "7:30 PM Take out 2 trays of Sticky toffee pudding Range oven, shelves 1–2 → the table",
    "7:30 PM Serve Dessert",
  ]
  expect read(tab, ".renting p") == ["Nothing. The venue’s own kitchen is enough."]
}

test "one guest fewer reopens the check, until it's confirmed again" {
  tab = confirmed_wedding()
  if each(true, false) {
    fill(tab, "Guests", "119")
  } else {
    tab.type("Slide the guest count", "119")
  }

  expect read(tab, ".reopened")[0].contains("It was confirmed for 120 guests, and is now for 119.")
  expect finding(tab)[0] == "It all fits" and read(tab, ".steps") == []
  tab.click("Confirm order")
  expect finding(tab)[0] == "Confirmed" and read(tab, ".reopened") == []
}

test "a change to the kitchen reopens the check, but a new name or the same number doesn't" {
  tab = confirmed_wedding()
  tab.type("Name", "Okafor–Lind wedding")
  fill(tab, "Guests", "120")
  tab.click("Edit Wall oven")
  tab.click("Save")
  expect finding(tab)[0] == "Confirmed"
  tab.click("Edit Wall oven")
  save(tab, [("Shelves", "1")])
  expect read(tab, ".reopened")[0].contains("The order has been changed since it was confirmed.")
  expect finding(tab)[0].starts_with("The jam")
}

test "a guest count that's still being typed counts before Confirm does" {
  tab = open_tab("/")
  fill(tab, "Guests", "50")
  tab.type("Guests", "60")
  tab.click("Confirm order")
  expect finding(tab)[0] == "Confirmed" and finding(tab)[1].contains("for 60 guests")
}

test "a change in another tab reopens the check in both" {
  tab = confirmed_wedding()
  other = open_tab("/")
  fill(other, "Guests", "200")
  wait(1s)
  expect read(tab, ".reopened")[0].contains("is now for 200")
  expect read(tab, ".steps") == []
}

test "a long timetable is drawn whole" {
  tab = confirmed_wedding()
  rows = read(tab, ".steps tbody tr")
  expect rows.size > 25 and rows.last() == "7:30 PM Serve Dessert"
}
