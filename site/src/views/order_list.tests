import test_tabs { open_tab, wait }
import ../steps { fill, finding, read, save }

with test_tabs

test "a new order is taken from nothing to confirmed" {
  tab = open_tab("/")
  tab.click("New order")
  expect finding(tab)[0] == "Add a dish to start the check"
  tab.type("Name", "Rowing club")
  fill(tab, "Add a dish to Mains", "lasagne")
  expect finding(tab)[1] == "This kitchen has no oven to heat it in."
  tab.click("Add an oven")
  save(tab, [("Shelves", "4")])
  expect finding(tab)[1]
    == "4 trays for 60 guests. Heating starts at 5:45 PM, and nothing has to wait."
  tab.click("Confirm order")
  tab.click("Orders")
  expect read(tab, "tbody .row-link") == ["Okafor wedding", "Rowing club"]
  expect read(tab, "tbody .badge") == ["Not confirmed", "Confirmed"]
  expect read(tab, "tbody tr")[1] == "Rowing club 60 4 Confirmed"
}

test "a copy is unconfirmed, and changing it leaves the original alone" {
  tab = open_tab("/")
  fill(tab, "Guests", "50")
  tab.click("Confirm order")
  tab.click("Orders")
  tab.click("Copy Okafor wedding")
  expect read(tab, "h1") == ["Copy of Okafor wedding"] and finding(tab)[0] == "It all fits"
  tab.click("Confirm order")
  fill(tab, "Guests", "51")
  tab.click("Orders")
  expect read(tab, "tbody .badge") == ["Confirmed", "Reopened"]
  tab.click("Okafor wedding")
  expect tab.value("Guests") == "50"
}

test "a copy keeps the venue and the guests, and has no date" {
  tab = open_tab("/")
  expect tab.value("Date") == "2027-04-13"
  tab.click("Orders")
  tab.click("Copy Okafor wedding")
  expect read(tab, "hgroup > *") == ["Copy of Okafor wedding", "St Anne’s Hall · 120 guests"]
  expect tab.value("Date") == ""
}

test "a deleted order can be brought back, and the sample doesn't return by itself" {
  tab = open_tab("/?show=orders")
  tab.click("Delete Okafor wedding")
  tab.click("Undo")
  tab.click("Delete Okafor wedding")
  wait(20s)
  tab.visit("/")
  tab.reload()
  expect tab.is_visible("No orders yet. Press New order to start one.")
  tab.visit("/?order=sample")
  expect read(tab, "h1") == ["That order isn’t here"]
}

test "the bare address opens the newest order" {
  tab = open_tab("/")
  wait(1s)
  tab.click("New order")
  tab.visit("/")
  expect read(tab, "h1") == ["Untitled order"]
}
