import messages
import ../rules/event { Appliance, Course }
import ../rules/fixtures { at, cabinet, dinner, dish, in_waves, jam_of, oven }
import ../rules/real_orders { from_book, supper_event }

with Intl = messages.English {}

fn told(event: Event) -> (Text, Text) {
  found = jam_of(event)
  (cause(event, found).replace("\u{202f}", " "), left_out(event, found))
}

test "a clash of temperatures names the dishes on each side of it" {
  roast = dish("Roast", 3, coolest: 220, hottest: 230, hold: 0)
  menu = [
    dish("Pie", 1, hold: 5),
    roast,
    dish("Bake", 1, hold: 5),
    dish("Tart", 1, minutes: 15, hold: 0, course: 1),
  ]
  expect told(dinner(menu, [oven(6)]))
    == (
      "It needs 220–230 °C, so it can’t share an oven with Pie or Bake.",
      "The closest timetable found leaves out 1 tray of Pie and 1 tray of Bake.",
    )
}

test "a dish that only the small oven is hot enough for has no rival to blame" {
  event = dinner(
    [dish("Pizza", 3, coolest: 240, hottest: 240, hold: 0)],
    [oven(1), oven(4, hottest: 200)],
  )
  expect told(event).0 == "It needs 240 °C, and too few shelves are free at that heat."
}

test "a lack of time and a short hold are told apart" {
  late = Event { ..dinner([dish("Pie", 4)], [oven(2), cabinet(2)]), arrival: at(17, 45) }
  expect told(late).0
    == "There isn’t time for every round of trays between 6:15 PM, when the ovens are ready, and 7:00 PM."
  expect told(dinner([dish("Pie", 4, hold: 20)], [oven(2), cabinet(2)])).0
    == "It can be held for only 20 minutes, and there aren’t enough oven shelves that close to 7:00 PM."
}

test "a long list of what's left out is summed up" {
  menu = [dish("A", 1), dish("B", 2), dish("C", 3), dish("D", 4)]
  expect told(dinner(menu, [])).1
    == "The closest timetable found leaves out 10 trays, from 4 dishes."
}

// The first tray feeds two waves, and the second feeds three.
test "a shared tray's reason gives the widest stretch, and the limit" {
  var fish = dish("Fish", 7, hold: 15)
  fish.recipe.portions_per_tray = 4
  expect told(in_waves(dinner([fish], [oven(4)]), 5, 20))
    == (
      "One tray would feed the waves at 7:40 PM and 8:20 PM, which are 40 minutes apart, and it can be held for only 15 minutes.",
      "The closest timetable found leaves out 2 trays of Fish.",
    )
}

test "a reason gives the time of the wave that runs into the next course" {
  menu = [dish("Pie", 6, minutes: 15, hold: 0), dish("Tart", 1, minutes: 15, hold: 0, course: 1)]
  event = in_waves(dinner(if each(true, false) { menu } else { menu.reversed() }, [oven(2)]), 3, 15)
  expect told(event).0.starts_with(
    "It can be held for only 0 minutes, and there aren’t enough oven shelves that close to 7:30 PM."
  )
}

test "a dish that crowds others out is blamed at the wave that does it" {
  roast = dish("Roast", 9, coolest: 220, hottest: 230, minutes: 15, hold: 0)
  (tart, bake) = (
    dish("Tart", 1, minutes: 9, hold: 5, course: 1),
    dish("Bake", 1, minutes: 9, hold: 5, course: 1),
  )
  expect told(in_waves(dinner([tart, roast, bake], [oven(6)]), 3, 30))
    == (
      "It needs 220–230 °C, so it can’t share an oven with Tart or Bake. The trouble is with wave 2 of 3, at 7:30 PM.",
      "The closest timetable found leaves out 1 tray of Tart and 1 tray of Bake.",
    )
}

test "only the first wave is too soon" {
  late = Event { ..in_waves(dinner([dish("Pie", 2)], [oven(2)]), 2, 30), arrival: at(18, 15) }
  expect told(late)
    == (
      "It takes 30 minutes and is served at 7:00 PM, but the ovens aren’t ready until 6:45 PM. The trouble is with wave 1 of 2, at 7:00 PM.",
      "The closest timetable found leaves out 1 tray of Pie.",
    )
}

test "salmon that's short of oven shelves isn't sent for a cabinet" {
  kitchen: List<Appliance> = if each(false, true) { [oven(2), cabinet(12)] } else { [oven(2)] }
  event = in_waves(supper_event("Roast salmon", 90, kitchen), 3, 10)
  expect event.dish_name(jam_of(event).dish) == "Roast salmon"
  expect told(event).0.contains("oven shelves") and not told(event).0.contains("cabinet")
}

test "brisket that's short of oven shelves isn't said to be short of time" {
  var event = supper_event("Braised brisket", 114, [oven(4), cabinet(8)])
  (event.arrival, event.courses[0].time) = (at(15, 30), at(19))
  event.courses.push(Course { name: "Canapés", time: at(18, 15) })
  event.dishes += [from_book("Dinner rolls", 0), from_book("Spanakopita", 1, quantity: 150)]
  expect event.dish_name(jam_of(event).dish) == "Braised brisket"
  expect told(event).0 == "There aren’t enough oven shelves to have every tray hot by 7:00 PM."
}

test "lasagne that an earlier start would help is still short of time" {
  event = Event { ..supper_event("Beef lasagne", 64, [oven(2), cabinet(6)]), arrival: at(17) }
  expect told(event).0
    == "There isn’t time for every round of trays between 5:30 PM, when the ovens are ready, and 6:30 PM."
}
