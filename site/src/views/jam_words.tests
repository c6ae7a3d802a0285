import messages
import ../rules/check { check }
import ../rules/fixtures { at, cabinet, dinner, dish, oven }

with Intl = messages.English {}

fn told(event: Event) -> (Text, Text) {
  :jammed(found) = check(event) else panic("it should jam")
  (cause(event, found).replace("\u{202f}", " "), left_out(event, found))
}

test "a clash of temperatures names the dishes on each side of it" {
  roast = dish("Roast", 3, coolest: 220, hottest: 230, hold: 0)
  menu = [
    dish("Pie", 1, hold: 5),
    roast,
    dish("Bake", 1, hold: 5),
    dish("Tart", 1, minutes: 15, hold: 0, course: 1),
  ]
  expect told(dinner(menu, [oven(6)]))
    == (
      "It needs 220–230 °C, so it can’t share an oven with Pie or Bake.",
      "The closest timetable found leaves out 1 tray of Pie and 1 tray of Bake.",
    )
}

test "a dish that only the small oven is hot enough for has no rival to blame" {
  event = dinner(
    [dish("Pizza", 3, coolest: 240, hottest: 240, hold: 0)],
    [oven(1), oven(4, hottest: 200)],
  )
  expect told(event).0 == "It needs 240 °C, and too few shelves are free at that heat."
}

test "a lack of time and a short hold are told apart" {
  late = Event { ..dinner([dish("Pie", 4)], [oven(2), cabinet(2)]), arrival: at(17, 45) }
  expect told(late).0
    == "There isn’t time for every round of trays between 6:15 PM, when the ovens are ready, and 7:00 PM."
  expect told(dinner([dish("Pie", 4, hold: 20)], [oven(2), cabinet(2)])).0
    == "It can be held for only 20 minutes, and there aren’t enough oven shelves that close to 7:00 PM."
}

test "a long list of what's left out is summed up" {
  menu = [dish("A", 1), dish("B", 2), dish("C", 3), dish("D", 4)]
  expect told(dinner(menu, [])).1
    == "The closest timetable found leaves out 10 trays, from 4 dishes."
}
