// What's being entered reaches only the dish, course or appliance that it was begun on.
import json
import test_tabs { BrowserTab, css, open_tab, wait }
import ../rules/event { Appliance, Course, Event }
import ../rules/fixtures { at }
import ../rules/order { Details, Order }
import ../rules/real_orders { from_book }
import ../state/orders { Entry }
import ../state/samples
import ../steps { as_saved, fill, finding, open_stored, read, save, stored_order, supper }

with test_tabs

fn editing_first_of_two_salmon() -> BrowserTab {
  tab = supper("Roast salmon", 28, 4)
  fill(tab, "Add a dish to Mains", "Roast salmon")
  tab.click("Edit Roast salmon (2)")
  save(tab, [("Minutes to heat", "25")])
  tab.click("Edit Roast salmon")
  tab.type("Minutes to heat", "12")
  wait(1s)
  tab
}

test "an edit is dropped when another tab removes its dish, though a namesake takes its place" {
  tab = editing_first_of_two_salmon()
  open_tab(tab.address()).click("Remove Roast salmon")
  wait(1s)
  expect tab.count(css("dialog")) == 0
  expect read(tab, ".dish .what") == ["Roast salmon 160–180 °C · 25 min · holds 15 min"]
  expect finding(tab)[1].contains("Heating starts at 6:05 PM")
}

test "an edit is still saved when another tab only changes the guests" {
  tab = editing_first_of_two_salmon()
  fill(open_tab(tab.address()), "Guests", "27")
  wait(1s)
  tab.click("Save")
  expect tab.value("Guests") == "27"
    and read(tab, ".dish .what") == [
      "Roast salmon 160–180 °C · 12 min · holds 15 min",
      "Roast salmon (2) 160–180 °C · 25 min · holds 15 min",
    ]
}

type Part = dish | course | appliance

// Everything on the order form that can be left unfinished.
table Edit    | part: Part {
  recipe      | :dish
  amount      | :dish
  course_name | :course
  waves       | :course
  picked_dish | :course
  new_dish    | :course
  shelves     | :appliance
}

type Change = remove_first | remove_last | add | remove_and_undo | guests
type Changes = List<Change> where it.size <= 3

// It has two of everything, as alike as they can be. It's saved as an earlier version would have.
fn open_twins(browser: Str) -> BrowserTab {
  hot_box = samples.rentals()[0]
  event = Event {
    guests: 28,
    arrival: at(16),
    courses: List.filled(2, Course { name: "Mains", time: at(18, 30) }),
    dishes: List.filled(2, from_book("Roast salmon", 0)),
    appliances: [hot_box, Appliance { ..hot_box, name: "Hot box 2" }],
  }

  open_stored(as_saved(Order(Details {}, event)), browser: browser)
}

fn saved_text(tab: BrowserTab) -> List<u8> {
  wait(1s)
  (tab.stored_file(stored_order) else panic("it's saved")).body
}

fn saved_event(tab: BrowserTab) -> Event { json.decode<Entry>(saved_text(tab)).order.event }

fn Part.label(self, tab: BrowserTab, position: Size) -> Text {
  event = saved_event(tab)
  match self {
    :dish => event.dish_name(position)
    :course => event.course_name(position)
    :appliance => event.appliances[position].name
  }
}

// What's added is just like the others.
fn Part.add(self, tab: BrowserTab, position: Size) {
  match self {
    :dish => fill(tab, "Add a dish to Mains", "Roast salmon")
    :course => {
      tab.click("Add a course")
      fill(tab, "Serve {@label(tab, position)} at", "18:30")
      fill(tab, "Name of course {position + 1}", "Mains")
    }
    :appliance => {
      tab.click("Rent")
      tab.click("Rent Hot box")
    }
  }
}

fn Edit.begin(self, tab: BrowserTab, position: Size) {
  name = @part.label(tab, position)
  if self is :recipe | :shelves { tab.click("Edit {name}") }
  match self {
    :recipe => tab.type("Minutes to heat", "7")
    :amount => tab.type("Amount of {name}", "7")
    :course_name => tab.type("Name of course {position + 1}", "Supper")
    :waves => tab.type("Waves of {name}", "7")
    :picked_dish => tab.type("Add a dish to {name}", "Arancini")
    :new_dish => {
      tab.click("New dish for {name}")
      tab.type("Dish", "Pie")
      for label in ["Portions in a tray", "Minutes to heat", "Coolest setting, °C"] {
        tab.type(label, "99")
      }

      for label in ["Hottest setting, °C", "Hold limit, in minutes"] { tab.type(label, "99") }
    }
    :shelves => tab.type("Shelves", "7")
  }
}

// The position of the dish, course or appliance that got the entry.
fn Edit.landed_on(self, event: Event) -> Size? {
  match self {
    :recipe => event.dishes.find_where(it => it.recipe.heating_minutes == 7)
    :amount => event.dishes.find_where(it => it.quantity == 7)
    :course_name => event.courses.find_where(it => it.name == "Supper")
    :waves => event.courses.find_where(it => it.waves == 7)
    :picked_dish | :new_dish =>
      event.dishes.first_where(it => it.recipe.name != "Roast salmon")?.course
    :shelves => event.appliances.find_where(it => it.shelves == 7)
  }
}

// The other tab is in a browser of its own, so that all its changes arrive at once, as they do in a
// tab that was frozen. `serials` tells the things apart, which nothing on the page does.
test "whatever another tab does to things that are alike, an entry reaches only its own" (
  entry: Edit,
  is_on_second: Bool,
  changes: Changes,
) {
  set_time_limit(120s)
  (tab, other, part) = (open_twins("mine"), open_twins("theirs"), entry.part)
  mine: Size = if is_on_second { 1 } else { 0 }
  entry.begin(tab, mine)

  var serials: List<Int> = [0, 1]
  for turn, change in changes {
    if change is :add or serials.is_empty() {
      part.add(other, serials.size)
      serials.push(2 + turn)
    } else if change is :guests {
      fill(other, "Guests", "{20 + turn}")
    } else {
      position = if change is :remove_last { serials.size - 1 } else { 0 }
      other.click("Remove {part.label(other, position)}")
      if change is :remove_and_undo {
        other.click("Undo change")
      } else {
        _ = serials.remove(position)
      }
    }
  }

  tab.store_file(stored_order, saved_text(other))
  wait(1s)
  tab.press("enter")

  // It's saved if its own thing has kept its place. If that has moved up, it may be dropped.
  (landed, place) = (entry.landed_on(saved_event(tab)), serials.find(mine))
  expect landed == place or (landed is none and place != mine)
}
