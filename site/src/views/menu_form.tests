import test_tabs { css, open_tab, wait }
import ../steps { fill, finding, read, save }

with test_tabs

test "each dish's portions are shown as whole trays" {
  tab = open_tab("/")
  expect read(tab, ".dish .sum") == [
    "5 trays of 40 for 180 portions",
    "4 trays of 18 for 72 portions",
    "4 trays of 14 for 48 portions",
    "4 trays of 30 for 120 portions",
    "4 trays of 35 for 120 portions",
    "5 trays of 24 for 120 portions",
  ]
  expect read(tab, ".tray-total") == ["26 trays"]
  expect read(tab, ".dish.blamed strong")[0] == "Roast potatoes"

  fill(tab, "Guests", "121")
  expect read(tab, ".dish .sum")[1] == "5 trays of 18 for 73 portions"
  expect read(tab, ".tray-total") == ["29 trays"]
}

test "a fixed number of portions doesn't follow the guests" {
  tab = open_tab("/")
  tab.type("Unit of Roast salmon", "portions")
  fill(tab, "Amount of Roast salmon", "15")
  fill(tab, "Guests", "500")
  fill(tab, "Amount of Roast salmon", "0")
  expect read(tab, ".dish .sum")[2] == "2 trays of 14 for 15 portions"
}

test "a dish is added to its course from the recipe book, and taken off again" {
  tab = open_tab("/")
  fill(tab, "Add a dish to Canapés", "spana")
  expect read(tab, `[aria-label="Canapés"] .what strong`) == ["Arancini", "Spanakopita"]
  expect tab.value("Add a dish to Canapés") == ""
  tab.click("Remove Arancini")
  expect read(tab, `[aria-label="Canapés"] .sum`) == ["3 trays of 48 for 120 portions"]
}

test "removing a course leaves the other dishes at their own times" {
  tab = open_tab("/")
  tab.click("Remove Mains")
  expect read(tab, ".dish .what strong") == ["Arancini", "Sticky toffee pudding"]
  expect tab.value("Serve Dessert at") == "19:30"
  expect read(tab, ".serving") == ["Canapés", "Dessert"]
  tab.click("Remove Canapés")
  tab.click("Remove Dessert")
  expect finding(tab)[0] == "Add a dish to start the check"
}

test "a late snack can be served after midnight" {
  tab = open_tab("/")
  tab.click("Add a course")
  expect tab.value("Serve Course 4 at") == "20:30"
  fill(tab, "Name of course 4", "Supper")
  fill(tab, "Serve Supper at", "00:05")
  fill(tab, "Add a dish to Supper", "rolls")
  expect tab.is_visible("That’s after midnight.")
  expect tab.count(css(`.block[aria-label^="3 trays of Dinner rolls at 180 °C, 11:55"]`)) == 1
}

test "a new dish can't be saved half filled, back to front, or under a name that's taken" {
  tab = open_tab("/")
  tab.click("New dish for Dessert")
  save(tab, [("Dish", "roast SALMON"), ("Portions in a tray", "50"), ("Minutes to heat", "12")])
  expect tab.count(css("dialog")) == 1
  save(tab, [
    ("Coolest setting, °C", "180"),
    ("Hottest setting, °C", "170"),
    ("Hold limit, in minutes", "0"),
  ])
  expect read(tab, "dialog [role=alert]") == ["There’s already one with that name."]
  save(tab, [("Dish", " Churros ")])
  expect read(tab, "dialog [role=alert]") == ["The coolest setting can’t be above the hottest."]
  save(tab, [("Hottest setting, °C", "195")])
  expect read(tab, `[aria-label="Dessert"] .what`)[1] == "Churros 180–195 °C · 12 min · holds 0 min"
  expect read(tab, `[aria-label="Dessert"] .sum`)[1] == "3 trays of 50 for 120 portions"

  fill(tab, "Add a dish to Canapés", "churros")
  expect read(tab, `[aria-label="Canapés"] .what strong`) == ["Arancini", "Churros (2)"]
}

test "a dish that's edited on an order is checked again, and Cancel changes nothing" {
  tab = open_tab("/")
  tab.click("Edit Roast potatoes")
  tab.type("Portions in a tray", "60")
  tab.click("Cancel")
  expect finding(tab)[0] == "The jam: Roast potatoes"
  tab.click("Edit Roast potatoes")
  expect tab.value("Portions in a tray") == "30"
  save(tab, [("Portions in a tray", "60")])
  expect finding(tab)[0] == "It all fits"
}

test "the last little tray is only as full as its portions" {
  tab = open_tab("/")
  trays = `[aria-label="Canapés"] .trays i`
  expect tab.count(css(trays)) == 5
  expect tab.count(css("{trays}[style*='100%']")) == 4
  expect (tab.attribute(css("{trays}:last-child"), "style") else "").contains("50%")
}

test "the list of recipes doesn't cover the field that it belongs to" {
  tab = open_tab("/")
  tab.resize(1280, 800)
  field = tab.bounding_box("Add a dish to Canapés")
  tab.click("Add a dish to Canapés")
  list = tab.bounding_box(css("[role=listbox]"))
  expect list.y + list.height <= field.y or list.y >= field.y + field.height
}

test "the dish that's removed is the one that was chosen" {
  tab = open_tab("/")
  tab.click("Remove Roast salmon")
  expect read(tab, `[aria-label="Mains"] .what strong`)
    == ["Lemon chicken", "Roast potatoes", "Roast vegetables"]
  expect read(tab, ".dish").size == 5
}

test "a crew that comes in the morning can still serve after midnight" {
  tab = open_tab("/")
  fill(tab, "Guests", "50")
  fill(tab, "Serve Dessert at", "00:15")
  fill(tab, "Crew arrives", "11:30")
  expect finding(tab)[0] == "It all fits" and tab.is_visible("That’s after midnight.")
}

const pie = [
  ("Dish", "Pie"),
  ("Portions in a tray", "50"),
  ("Minutes to heat", "12"),
  ("Coolest setting, °C", "180"),
  ("Hottest setting, °C", "190"),
  ("Hold limit, in minutes", "0"),
]

test "a new dish goes to the course that it was begun in, though another tab has moved that up" {
  tab = open_tab("/")
  tab.click("New dish for Mains")
  open_tab("/").click("Remove Canapés")
  wait(1s)
  save(tab, pie)
  expect read(tab, `[aria-label="Mains"] .what strong`).last() == "Pie"
}

test "a new dish goes only into the book if another tab has changed its course's time" {
  tab = open_tab("/")
  tab.click("New dish for Mains")
  fill(open_tab("/"), "Serve Mains at", "18:45")
  wait(1s)
  save(tab, pie)
  expect tab.is_visible("That course has changed, so “Pie” is only in the recipe book.")
  expect read(tab, ".dish").size == 6
  tab.click("Recipe book")
  expect tab.is_visible("Edit Pie")
}

test "whichever course another tab removes, what's being entered reaches no other course" {
  set_time_limit(120s)
  courses = ["Canapés", "Mains", "Dessert"]
  (mine, removed) = (each(0..3), each(0..3))
  (adding, renaming) = (open_tab("/"), open_tab("/"))
  adding.click("New dish for {courses[mine]}")
  renaming.type("Name of course {mine + 1}", "Supper")
  open_tab("/").click("Remove {courses[removed]}")
  wait(1s)

  save(adding, pie)
  with_pie = courses.filter(it => read(adding, "[aria-label='{it}'] .what strong").has("Pie"))
  expect with_pie == courses.filter(it => it == courses[mine] and mine != removed)
  expect adding.is_visible("That course has changed, so “Pie” is only in the recipe book.")
    == (mine == removed)

  wait(1s)
  renaming.press("enter")
  for position, name in courses {
    if position != mine and position != removed { expect read(renaming, ".serving").has(name) }
  }

  adding.click("Recipe book")
  expect adding.is_visible("Edit Pie")
}

test "a course can be given a new dish while its name is still being typed" {
  tab = open_tab("/")
  tab.type("Name of course 2", "Dinner")
  tab.click("New dish for Mains")
  save(tab, pie)
  expect read(tab, `[aria-label="Dinner"] .what strong`).last() == "Pie"
}
