import test_tabs { BrowserTab, open_tab, wait }
import ../steps { read, save, ways_out }

with test_tabs

test "the check suggests what's cheapest in the caterer's own list" {
  tab = open_tab("/?show=rentals")
  tab.click("Edit Hot box")
  save(tab, [("Rent, $", "1200")])
  tab.click("Delete Countertop oven")
  tab.click("New cabinet")
  save(tab, [("Called", "Chafing dish"), ("Shelves", "1"), ("Rent, $", "9")])
  expect read(tab, "tbody tr") == [
    "Chafing dish cabinet 1 shelf · keeps warm $9",
    "Banquet cabinet cabinet 12 shelves · keeps warm $85",
    "Convection oven oven 6 shelves · up to 260 °C $130",
    "Hot box cabinet 4 shelves · keeps warm $1,200",
  ]

  tab.click("Kitchen Check")
  expect ways_out(tab)[0] == "Rent 2 × Chafing dish $18, with the same menu"
  tab.click("Rent 2 × Chafing dish")
  tab.click("Confirm order")
  expect read(tab, ".renting .total") == ["$18"]
}

test "a rental can't be saved without a price" {
  tab = open_tab("/?show=rentals")
  tab.click("Edit Hot box")
  save(tab, [("Rent, $", "")])
  tab.click("Cancel")
  expect read(tab, "tbody tr")[0].ends_with("$35")
}

test "an appliance's form says what a refused field takes, and saves nothing" {
  (label, typed, message) = each(
    ("Shelves", "41", "Enter 1 to 40 shelves."),
    ("Hottest, °C", "450", "Enter 50 to 300 °C."),
    ("Hottest, °C", "", "This is required."),
    ("Rent, $", "-5", "Enter a whole price from 0 to 100,000."),
    ("Rent, $", "", "This is required."),
  )

  tab = open_tab("/?show=rentals")
  tab.click("Edit Countertop oven")
  save(tab, [(label, typed)])
  expect read(tab, ".field-error") == [message]
  tab.click("Cancel")
  expect read(tab, "tbody tr")[1] == "Countertop oven oven 3 shelves · up to 230 °C $70"
}

// The open dialog's heading, and then what's in these fields.
fn dialog_shows(tab: BrowserTab, labels: [Str]) -> List<Text> {
  read(tab, "dialog h2") + labels.map(label => tab.value(label))
}

test "a new oven or cabinet starts as a usual one, under a name that's free" {
  (tab, oven_fields) = (open_tab("/?show=rentals"), ["Called", "Shelves", "Hottest, °C", "Rent, $"])
  tab.click("New oven")
  expect dialog_shows(tab, oven_fields) == ["New oven", "Oven", "3", "230", "50"]
  tab.click("Save")
  tab.click("New oven")
  expect dialog_shows(tab, oven_fields) == ["New oven", "Oven 2", "3", "230", "50"]
  tab.click("Cancel")

  tab.click("New cabinet")
  expect dialog_shows(tab, ["Called", "Shelves", "Rent, $"])
    == ["New cabinet", "Warming cabinet", "6", "50"]
  tab.click("Cancel")
  tab.click("Edit Oven")
  expect dialog_shows(tab, ["Called"]) == ["Edit oven", "Oven"]
}

test "bringing back a deleted rental keeps one that has taken its name" {
  tab = open_tab("/?show=rentals")
  tab.click("Delete Hot box")
  tab.click("Edit Banquet cabinet")
  save(tab, [("Called", "Hot box")])
  tab.click("Undo")
  expect read(tab, "tbody tr") == [
    "Hot box 2 cabinet 4 shelves · keeps warm $35",
    "Countertop oven oven 3 shelves · up to 230 °C $70",
    "Hot box cabinet 12 shelves · keeps warm $85",
    "Convection oven oven 6 shelves · up to 260 °C $130",
  ]
}

test "a rental that another tab renames during an edit is saved anew, beside the renamed one" {
  (tab, other) = (open_tab("/?show=rentals"), open_tab("/?show=rentals"))
  tab.click("Edit Hot box")
  tab.type("Shelves", "7")
  other.click("Edit Hot box")
  save(other, [("Called", "Warm box")])
  wait(1s)
  tab.click("Save")
  rows = read(tab, "tbody tr")
  expect rows.size == 5
    and rows[..2] == [
      "Warm box cabinet 4 shelves · keeps warm $35",
      "Hot box cabinet 7 shelves · keeps warm $35",
    ]
}
