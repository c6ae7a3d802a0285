// Nothing that's saved in the recipe book or the rental list may be lost.
import test_tabs { BrowserTab, open_tab, wait }
import ../steps { read, save }

with test_tabs

// A form, where it's found, and a new value for each of its numbers.
data Form { address: Text, thing: Text, name_field: Text, entries: List<(Text, Text)> }

const recipe_form = Form {
  address: "/?show=recipes",
  thing: "Arancini",
  name_field: "Dish",
  entries: [
    ("Portions in a tray", "41"),
    ("Minutes to heat", "16"),
    ("Coolest setting, °C", "191"),
    ("Hottest setting, °C", "211"),
    ("Hold limit, in minutes", "5"),
  ],
}

const rental_form = Form {
  address: "/?show=rentals",
  thing: "Countertop oven",
  name_field: "Called",
  entries: [("Shelves", "2"), ("Hottest, °C", "199"), ("Rent, $", "71")],
}

fn Form.open(self) -> BrowserTab {
  tab = open_tab(@address)
  tab.click("Edit {@thing}")
  tab
}

test "two tabs that change different fields of any form keep both changes" {
  set_time_limit(120s)
  form = each(
    recipe_form,
    rental_form,
    Form { ..recipe_form, address: "/" },
    Form { ..rental_form, address: "/", thing: "Wall oven", entries: rental_form.entries[..2] },
  )

  field = each(0..form.entries.size)
  (mine, theirs) = (form.entries[field], form.entries[(field + 1) % form.entries.size])
  tab = form.open()
  tab.type(mine.0, mine.1)
  save(form.open(), [(theirs.0, theirs.1)])
  wait(1s)
  tab.click("Save")

  saved = form.open()
  expect saved.value(mine.0) == mine.1 and saved.value(theirs.0) == theirs.1
}

test "an entry in the book or the list doesn't reach something else that has taken its name" {
  (address, mine, heir, name_field, field) = each(
    ("/?show=recipes", "Arancini", "Spanakopita", "Dish", "Minutes to heat"),
    ("/?show=rentals", "Hot box", "Banquet cabinet", "Called", "Shelves"),
  )

  (tab, other) = (open_tab(address), open_tab(address))
  tab.click("Edit {mine}")
  tab.type(field, "7")
  if each(true, false) {
    other.click("Delete {mine}")
  } else {
    other.click("Edit {mine}")
    save(other, [(name_field, "Another")])
  }

  wait(1s)
  other.click("Edit {heir}")
  save(other, [(name_field, mine)])
  wait(1s)
  before = read(other, "tbody tr")
  tab.press("enter")
  wait(1s)
  expect read(other, "tbody tr") == before
  expect read(tab, "dialog [role=alert]") == ["There’s already one with that name."]
}

test "an entry in the book or the list is saved, though another tab has deleted its row" {
  (address, mine, field) = each(
    ("/?show=recipes", "Arancini", "Minutes to heat"),
    ("/?show=rentals", "Hot box", "Shelves"),
  )

  (tab, other) = (open_tab(address), open_tab(address))
  tab.click("Edit {mine}")
  tab.type(field, "7")
  other.click("Delete {mine}")
  wait(1s)
  if each(true, false) { other.click("Undo") }
  wait(1s)
  tab.click("Save")
  wait(1s)
  other.click("Edit {mine}")
  expect other.value(field) == "7"
}

test "undoing a deletion adds one row with a name of its own, and leaves the others alone" {
  (form, deleted) = each((recipe_form, "Spanakopita"), (rental_form, "Hot box"))
  tab = open_tab(form.address)
  tab.click("Delete {deleted}")
  tab.click("Edit {form.thing}")
  save(tab, [(form.name_field, each("{deleted}", deleted.upper_ascii(), "Another"))])
  before = read(tab, "tbody tr")
  tab.click("Undo")

  after = read(tab, "tbody tr")
  expect after.size == before.size + 1 and before.all(row => after.has(row))
  expect Set.of(read(tab, "tbody tr > :first-child").map(it => it.lower_ascii())).size == after.size
}

const pantry_warning = "Your recipe book and rental list couldn’t be read"

test "the examples don't silently stand in for a book that can't be read" {
  tab = recipe_form.open()
  save(tab, [("Hold limit, in minutes", "5")])
  tab.store(:unsent, "pantry", "\{")
  tab.reload()
  expect read(tab, ".alert").any(alert => alert.starts_with(pantry_warning))
}

test "every screen warns of a damaged book or list, and only while it's damaged" {
  set_time_limit(120s)
  tab = recipe_form.open()
  save(tab, [("Hold limit, in minutes", "5")])
  saved = tab.stored(:unsent, "pantry") else panic("it was saved")
  damaged = each(
    "{saved.first_bytes(saved.size / 2)}",
    saved.replace(`"hold_limit":5`, `"hold_limit":-5`),
    saved.replace(`"shelves":4`, `"shelves":0`),
  )

  tab.store(:unsent, "pantry", damaged)
  tab.visit(each("/", "/?show=orders", "/?show=recipes", "/?show=rentals"))
  expect read(tab, ".alert").any(alert => alert.starts_with(pantry_warning))
  tab.store(:unsent, "pantry", saved)
  wait(1s)
  expect read(tab, ".alert") == []
}

// A test can't kill its browser, so this looks in the one area that Stet restores after a crash.
test "the book is saved where it outlasts a crash" {
  tab = recipe_form.open()
  save(tab, [("Hold limit, in minutes", "5")])
  expect tab.stored(:unsent, "pantry") is some(saved) and saved.contains(`"hold_limit":5`)
}

fn open_earlier_book(saved: Str) -> BrowserTab {
  tab = test_tabs.open_blank_tab()
  tab.store(:local, "pantry", saved)
  tab.visit("/?show=recipes")
  tab
}

test "a book that an earlier version saved is carried on from" {
  tab = open_earlier_book(json.encode(Pantry { recipes: samples.recipes()[..2], rentals: [] }))
  tab.click("Delete Arancini")
  tab.reload()
  expect read(tab, "tbody tr") == ["Beef lasagne 16 170–190 °C 45 90"]
}

test "an earlier version's damaged book is reported until there's a new one" {
  tab = open_earlier_book("\{")
  expect read(tab, ".alert").any(alert => alert.starts_with(pantry_warning))
  tab.click("Delete Arancini")
  expect read(tab, ".alert") == []
}
