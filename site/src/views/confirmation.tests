// What a confirmed order gives the crew: the lists and the heating timetable.
import test_tabs { open_tab }
import ../rules/fixtures { at, dinner, dish, oven }
import ../steps { confirmed_wedding, fill, finding, open_confirmed, read }

with test_tabs

test "a confirmed order lists what to pack and to rent, even after a reload" {
  tab = confirmed_wedding()
  tab.reload()
  expect read(tab, ".packing li") == [
    "Arancini 180 portions, 20 spare 5 trays",
    "Lemon chicken 72 portions, 0 spare 4 trays",
    "Roast salmon 48 portions, 8 spare 4 trays",
    "Roast potatoes 120 portions, 0 spare 4 trays",
    "Roast vegetables 120 portions, 20 spare 4 trays",
    "Sticky toffee pudding 120 portions, 0 spare 5 trays",
  ]
  expect read(tab, ".renting li") == ["Hot box 4 shelves · keeps warm $35"]

  // The potatoes come out at 6:10, to give the vegetables their 20 minutes.
  expect finding(tab)[1].ends_with("the longest hold is 20 minutes.")
  expect read(tab, ".total") == ["26 trays", "$35"]
}

test "a small order's timetable is read back in full" {
  tab = open_tab("/")
  tab.click("Remove Mains")
  tab.click("Remove Canapés")
  fill(tab, "Guests", "30")
  tab.click("Confirm order")
  expect read(tab, ".steps tbody tr:has(.time)") == [
    "3:30 PM Arrive and unload",
    "6:35 PM Preheat to 170 °C Range oven",
    "7:05 PM Heat 2 trays of Sticky toffee pudding at 170 °C Range oven, shelves 1–2",
    "7:30 PM Take out 2 trays of Sticky toffee pudding Range oven, shelves 1–2 → the table",
    "7:30 PM Serve Dessert",
  ]
  expect read(tab, ".renting p") == ["Nothing. The venue’s own kitchen is enough."]
}

test "a long timetable is drawn whole" {
  tab = confirmed_wedding()
  rows = read(tab, ".steps tbody tr")
  expect rows.size > 25 and rows.last() == "7:30 PM Serve Dessert"
}

test "a timetable runs on past midnight, and names a course that has no name" {
  var party = dinner([dish("Pie", 1), dish("Rolls", 1, course: 1)], [oven(1)])
  (party.courses[1].name, party.courses[1].time) = ("", at(0, 15))
  expect read(open_confirmed(party), ".steps tbody tr:has(.time)")[4..] == [
    "7:00 PM Serve Mains",
    "11:45 PM Heat 1 tray of Rolls at 180 °C Oven, shelf 1",
    "12:15 AM Take out 1 tray of Rolls Oven, shelf 1 → the table",
    "12:15 AM Serve Course 2",
  ]
}

test "the packing list and the start count the trays in every oven" {
  var event = dinner([dish("Pie", 2, hold: 0), dish("Ham", 1, minutes: 90, hold: 0, course: 1)], [])
  for _ in 0..3 { event.add_appliance(oven(1)) }
  tab = open_confirmed(event)
  expect read(tab, ".packing li")
    == ["Pie 2 portions, 0 spare 2 trays", "Ham 1 portion, 0 spare 1 tray"]
  expect finding(tab)[1].contains("Heating starts at 6:00 PM")
}

test "a repeated dish has the same number on the menu, the packing list and the timeline" {
  tab = open_confirmed(dinner([dish("Pie", 1), dish("Pie", 2, minutes: 20)], [oven(3)]))
  expect read(tab, ".dish .what strong") == ["Pie", "Pie (2)"]
  expect read(tab, ".legend li") == ["Pie", "Pie (2)"]
  expect read(tab, ".block span") == ["Pie", "Pie (2)"]
  expect read(tab, ".packing li")[1] == "Pie (2) 2 portions, 0 spare 2 trays"
  fill(tab, "Amount of Pie (2)", "9")
  expect finding(tab)[0] == "The jam: Pie (2)"
}
