import test_tabs { open_tab, wait }
import ../steps { fill, finding, read, save }

with test_tabs

test "two more cabinet shelves clear the jam, and one doesn't" {
  tab = open_tab("/")
  tab.click("Edit Warming cabinet")
  save(tab, [("Shelves", "7")])
  expect finding(tab)[2].starts_with("The closest timetable found leaves out 1 tray of")
  tab.click("Add a cabinet")
  expect tab.value("Called") == "Warming cabinet 2"
  save(tab, [("Called", "wall oven"), ("Shelves", "1")])
  expect read(tab, "dialog [role=alert]") == ["There’s already one with that name."]
  save(tab, [("Called", "Plate warmer")])
  expect finding(tab)[0] == "It all fits"
}

test "an oven that's cooler than it claims is found out" {
  tab = open_tab("/")
  tab.click("Edit Range oven")
  save(tab, [("Hottest, °C", "205")])
  expect finding(tab)[..2]
    == ["The jam: Roast potatoes", "It needs at least 210 °C, and no oven here gets that hot."]
  tab.click("Remove Range oven")
  tab.click("Remove Wall oven")
  expect finding(tab)[1] == "This kitchen has no oven to heat it in."
}

test "the same thing rented twice gets two names" {
  tab = open_tab("/")
  for _ in 0..2 {
    tab.click("Rent")
    tab.click("Rent Hot box")
  }

  expect read(tab, ".appliance .what")[3..] == [
    "Hot box Rented, $35 4 shelves · keeps warm",
    "Hot box 2 Rented, $35 4 shelves · keeps warm",
  ]
}

test "each allowance changes the check" {
  tab = open_tab("/")
  fill(tab, "On the counter, without a cabinet", "20")
  expect finding(tab)[0] == "It all fits"
  expect finding(tab)[1].contains("Heating starts at 4:45 PM")

  // The wall oven now stays at 180 °C all evening, so the arancini take two rounds in the range.
  fill(tab, "For an oven to change temperature", "180")
  expect finding(tab)[1].contains("Heating starts at 4:30 PM")
  fill(tab, "To unload and preheat", "80")
  expect finding(tab)[1].ends_with("the ovens aren’t ready until 4:50 PM.")
}

test "saving an oven keeps what another tab has changed meanwhile" {
  tab = open_tab("/")
  tab.click("Edit Wall oven")
  tab.type("Hottest, °C", "220")
  other = open_tab("/")
  other.click("Edit Wall oven")
  save(other, [("Shelves", "2")])
  wait(1s)
  tab.click("Save")
  expect read(tab, ".appliance .what")[1] == "Wall oven 2 shelves · up to 220 °C"
}

test "each allowance is saved in its own place" {
  entries = [
    ("To unload and preheat", "45"),
    ("For an oven to change temperature", "0"),
    ("On the counter, without a cabinet", "7"),
  ]

  tab = open_tab("/")
  for (label, minutes) in entries { fill(tab, label, minutes) }
  tab.reload()
  for (label, minutes) in entries { expect tab.value(label) == minutes }
}

test "the appliance that's removed is the one that was chosen" {
  tab = open_tab("/")
  tab.click("Remove Wall oven")
  expect read(tab, ".appliance strong") == ["Range oven", "Warming cabinet"]
}

test "a rental isn't given the name of the venue's own equipment, however that's capitalized" {
  tab = open_tab("/")
  tab.click("Edit Warming cabinet")
  save(tab, [("Called", "Hot Box")])
  wait(1s)
  tab.click("Rent 1 × Hot box")
  expect read(tab, ".appliance strong")[2..] == ["Hot Box", "Hot box 2"]
}
