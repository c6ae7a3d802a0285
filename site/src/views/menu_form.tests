import test_tabs { css, open_tab }
import ../steps { fill, finding, read }

with test_tabs

test "each dish's portions are shown as whole trays" {
  tab = open_tab("/")
  expect read(tab, ".dish .sum") == [
    "5 trays of 40 for 180 portions",
    "4 trays of 18 for 72 portions",
    "4 trays of 14 for 48 portions",
    "4 trays of 30 for 120 portions",
    "4 trays of 35 for 120 portions",
    "5 trays of 24 for 120 portions",
  ]
  expect read(tab, ".tray-total") == ["26 trays"]
  expect read(tab, ".dish.blamed strong")[0] == "Roast potatoes"

  fill(tab, "Guests", "121")
  expect read(tab, ".dish .sum")[1] == "5 trays of 18 for 73 portions"
  expect read(tab, ".tray-total") == ["29 trays"]
}

test "a fixed number of portions doesn't follow the guests" {
  tab = open_tab("/")
  tab.type("Unit of Roast salmon", "portions")
  fill(tab, "Amount of Roast salmon", "15")
  fill(tab, "Guests", "500")
  fill(tab, "Amount of Roast salmon", "0")
  expect read(tab, ".dish .sum")[2] == "2 trays of 14 for 15 portions"
}

test "a dish is added to its course from the recipe book, and taken off again" {
  tab = open_tab("/")
  fill(tab, "Add a dish to Canapés", "spana")
  expect read(tab, `[aria-label="Canapés"] .what strong`) == ["Arancini", "Spanakopita"]
  expect tab.value("Add a dish to Canapés") == ""
  tab.click("Remove Arancini")
  expect read(tab, `[aria-label="Canapés"] .sum`) == ["3 trays of 48 for 120 portions"]
}

test "removing a course leaves the other dishes at their own times" {
  tab = open_tab("/")
  tab.click("Remove Mains")
  expect read(tab, ".what strong") == ["Arancini", "Sticky toffee pudding"]
  expect tab.value("Serve Dessert at") == "19:30"
  expect read(tab, ".serving") == ["Canapés", "Dessert"]
  tab.click("Remove Canapés")
  tab.click("Remove Dessert")
  expect finding(tab)[0] == "Add a dish to start the check"
}

test "a late snack can be served after midnight" {
  tab = open_tab("/")
  tab.click("Add a course")
  expect tab.value("Serve Course 4 at") == "20:30"
  fill(tab, "Name of course 4", "Supper")
  fill(tab, "Serve Supper at", "00:05")
  fill(tab, "Add a dish to Supper", "rolls")
  expect tab.is_visible("That’s after midnight.")
  expect tab.count(css(`.block[aria-label^="3 trays of Dinner rolls at 180 °C, 11:55"]`)) == 1
}
