import test_tabs { open_tab, wait }
import ../steps { fill, read, save }

with test_tabs

test "an edit in the book reaches dishes that are added later, and no others" {
  tab = open_tab("/?show=recipes")
  expect read(tab, "tbody tr")[0] == "Arancini 40 190–210 °C 15 20"
  tab.click("Edit Arancini")
  save(tab, [("Dish", "Arancini balls"), ("Portions in a tray", "60")])
  expect read(tab, "tbody tr")[..2]
    == ["Arancini balls 60 190–210 °C 15 20", "Beef lasagne 16 170–190 °C 45 90"]

  tab.click("Kitchen Check")
  fill(tab, "Add a dish to Canapés", "aran")
  expect read(tab, `[aria-label="Canapés"] .sum`)
    == ["5 trays of 40 for 180 portions", "2 trays of 60 for 120 portions"]
}

test "a deleted dish can be brought back, and a new one starts blank" {
  tab = open_tab("/?show=recipes")
  tab.click("Edit Spanakopita")
  tab.press("escape")
  tab.click("Delete Spanakopita")
  expect read(tab, "tbody tr").size == 11
  tab.click("Undo")
  expect read(tab, "tbody tr").size == 12
  tab.click("New dish")
  expect tab.value("Dish") == ""
}

test "a recipe's form says what a refused field takes, and saves nothing" {
  (label, typed, message) = each(
    ("Portions in a tray", "201", "A tray holds 1 to 200 portions."),
    ("Minutes to heat", "0", "Enter 1 to 600 minutes."),
    ("Coolest setting, °C", "49", "Enter 50 to 300 °C."),
    ("Hottest setting, °C", "301", "Enter 50 to 300 °C."),
    ("Hold limit, in minutes", "241", "Enter 0 to 240 minutes."),
    ("Hold limit, in minutes", "long", "Enter a whole number."),
    ("Hold limit, in minutes", "", "This is required."),
  )

  tab = open_tab("/?show=recipes")
  tab.click("Edit Arancini")
  save(tab, [(label, typed)])
  expect read(tab, ".field-error") == [message]
  tab.click("Cancel")
  expect read(tab, "tbody tr")[0] == "Arancini 40 190–210 °C 15 20"

  // What was canceled is forgotten.
  tab.click("Edit Arancini")
  expect tab.value(label) != typed and read(tab, ".field-error") == []
}

test "each of a recipe's numbers is saved in its own place" {
  tab = open_tab("/?show=recipes")
  tab.click("New dish")
  save(tab, [
    ("Dish", "Apple pie"),
    ("Portions in a tray", "12"),
    ("Minutes to heat", "34"),
    ("Coolest setting, °C", "156"),
    ("Hottest setting, °C", "178"),
    ("Hold limit, in minutes", "90"),
  ])
  tab.click("Edit Apple pie")
  tab.click("Save")
  tab.reload()
  expect read(tab, "tbody tr")[0] == "Apple pie 12 156–178 °C 34 90"
}

test "saving a recipe keeps a hold limit that another tab has shortened meanwhile" {
  tab = open_tab("/?show=recipes")
  tab.click("Edit Arancini")
  tab.type("Portions in a tray", "50")
  other = open_tab("/?show=recipes")
  other.click("Edit Arancini")
  save(other, [("Hold limit, in minutes", "5")])
  wait(1s)
  tab.click("Save")
  expect read(tab, "tbody tr")[0] == "Arancini 50 190–210 °C 15 5"
}

test "bringing back a deleted recipe keeps one that has taken its name" {
  tab = open_tab("/?show=recipes")
  tab.click("Delete Arancini")
  tab.click("Edit Spanakopita")
  save(tab, [("Dish", "Arancini")])
  tab.click("Undo")
  expect read(tab, "tbody tr")[..2]
    == ["Arancini 48 180–200 °C 20 30", "Arancini (2) 40 190–210 °C 15 20"]
}

test "a dish that another tab renames during an edit is saved anew, beside the renamed one" {
  (tab, other) = (open_tab("/?show=recipes"), open_tab("/?show=recipes"))
  tab.click("Edit Arancini")
  tab.type("Minutes to heat", "7")
  other.click("Edit Arancini")
  save(other, [("Dish", "Rice balls")])
  wait(1s)
  tab.click("Save")
  rows = read(tab, "tbody tr")
  expect rows.size == 13
  expect rows.has("Arancini 40 190–210 °C 7 20") and rows.has("Rice balls 40 190–210 °C 15 20")
}
