import test_tabs { open_tab }
import ../steps { fill, read, save }

with test_tabs

test "an edit in the book reaches dishes that are added later, and no others" {
  tab = open_tab("/?show=recipes")
  expect read(tab, "tbody tr")[0] == "Arancini 40 190–210 °C 15 20"
  tab.click("Edit Arancini")
  save(tab, [("Dish", "Arancini balls"), ("Portions in a tray", "60")])
  expect read(tab, "tbody tr")[..2]
    == ["Arancini balls 60 190–210 °C 15 20", "Beef lasagne 16 170–190 °C 45 90"]

  tab.click("Kitchen Check")
  fill(tab, "Add a dish to Canapés", "aran")
  expect read(tab, `[aria-label="Canapés"] .sum`)
    == ["5 trays of 40 for 180 portions", "2 trays of 60 for 120 portions"]
}

test "a deleted dish can be brought back, and a new one starts blank" {
  tab = open_tab("/?show=recipes")
  tab.click("Edit Spanakopita")
  tab.press("escape")
  tab.click("Delete Spanakopita")
  expect read(tab, "tbody tr").size == 11
  tab.click("Undo")
  expect read(tab, "tbody tr").size == 12
  tab.click("New dish")
  expect tab.value("Dish") == ""
}
