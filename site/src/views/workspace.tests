import test_tabs { css, open_tab, role, wait }
import ../steps { fill, finding, read }

with test_tabs

test "a removed course comes back with its dishes" {
  tab = open_tab("/")
  expect tab.is_disabled("Undo change")
  tab.click("Remove Mains")
  tab.click("Undo change")
  expect read(tab, ".tray-total") == ["26 trays"] and tab.is_disabled("Undo change")
  tab.click("Redo change")
  expect read(tab, ".tray-total") == ["10 trays"]
}

test "undoing a guest count reopens the check, like any other change to it" {
  tab = open_tab("/")
  fill(tab, "Guests", "50")
  tab.click("Confirm order")
  fill(tab, "Guests", "60")
  tab.click("Confirm order")
  tab.click("Undo change")
  expect tab.value("Guests") == "50" and finding(tab)[0] == "It all fits"
  expect read(tab, ".reopened")[0].contains("confirmed for 60 guests, and is now for 50")
}

test "a drag of the slider is undone in one step" {
  tab = open_tab("/")
  fill(tab, "Guests", "110")
  tab.resize(1360, 860)
  tab.point_at("Slide the guest count", 100.0, 8.0)
  tab.pointer_down()
  for x in [120.0, 150.0, 180.0] { tab.point_at("Slide the guest count", x, 8.0) }
  tab.pointer_up()
  dragged_to = tab.value("Guests")
  expect dragged_to != "110"

  tab.type("Slide the guest count", "40")
  tab.click("Undo change")
  expect tab.value("Guests") == dragged_to
  tab.click("Undo change")
  expect tab.value("Guests") == "110"
}

test "Undo never reaches into another order, or over another tab's work" {
  tab = open_tab("/")
  fill(tab, "Guests", "50")
  other = open_tab("/")
  other.click("Remove Arancini")
  wait(1s)
  expect tab.is_disabled("Undo change")
  fill(tab, "Guests", "70")
  tab.click("Undo change")
  expect tab.value("Guests") == "50" and tab.is_disabled("Undo change")
  expect read(tab, ".dish").size == 5

  tab.click("New order")
  expect tab.is_disabled("Undo change") and tab.is_disabled("Redo change")
}

test "on a phone, the verdict stays in sight from the form, and nothing runs off the side" {
  tab = open_tab("/")
  tab.resize(360, 740)
  expect not tab.overflows_horizontally(css("html"))
  expect not tab.is_visible("Guests")
  tab.click(role(:tab, "Order form"))
  expect not tab.overflows_horizontally(css("html"))
  expect read(tab, "[role=tab] .badge") == ["Jam"]
  fill(tab, "Guests", "100")
  tab.click(role(:tab, "Kitchen check Fits"))
  tab.click("Confirm order")
  expect not tab.overflows_horizontally(css("html"))
}
