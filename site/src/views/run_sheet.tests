import messages
import ../rules/check { check }
import ../rules/fixtures { at, cabinet, dinner, dish, oven, random_dinner }

with Intl = messages.English {}

fn sheet_for(event: Event) -> List<(Int, Text, Text)> {
  :fits(trays) = check(event) else panic("it should fit")
  steps(event, trays).map(step => (step.minute, step.task, step.place))
}

test "the sheet has every load, every turn of the dial and where each tray waits" {
  fish = dish("Fish", 1, coolest: 160, hottest: 160, hold: 0)
  roast = dish("Roast", 2, coolest: 220, hottest: 220)
  expect sheet_for(dinner([roast, fish], [oven(4), cabinet(2)])) == [
    (at(16), "Arrive and unload", ""),
    (at(17, 20), "Preheat to 220 °C", "Oven"),
    (at(17, 50), "Switch on", "Cabinet"),
    (at(17, 50), "Heat 2 trays of Roast at 220 °C", "Oven, shelves 1–2"),
    (at(18, 20), "Take out 2 trays of Roast", "Oven, shelves 1–2 → Cabinet, shelves 1–2"),
    (at(18, 20), "Turn to 160 °C", "Oven"),
    (at(18, 30), "Heat 1 tray of Fish at 160 °C", "Oven, shelf 1"),
    (at(19), "Take out 1 tray of Fish", "Oven, shelf 1 → the table"),
    (at(19), "Serve Mains", ""),
  ]
}

test "a short wait is spent on the counter" {
  sheet = sheet_for(dinner([dish("Rolls", 2, minutes: 10)], [oven(1)]))
  expect sheet[3]
    == (at(18, 50), "Take out 1 tray of Rolls", "Oven, shelf 1 → the counter, covered")
}

test "shelves that aren't neighbors are listed one by one" {
  spots = [3, 0, 2].map(shelf => Spot { appliance: 0, shelf })
  expect shelves(dinner([], [oven(4)]), spots) == "Oven, shelves 1, 3, 4"
}

// This follows the sheet's own words, as a cook would, and knows nothing of the timetable.
test "a cook who follows the sheet heats every tray, at the setting on the dial" (seed: u32) {
  var event = random_dinner(seed)
  for position, edit appliance in event.appliances { appliance.name = "No. {position}" }
  :fits(trays) = check(event) else return

  var dials = Map<Text, Text>(), inside = Map<Text, Int>(), heated = 0
  for step in steps(event, trays) {
    expect step.minute >= event.arrival
    (name, said) = (step.place.cut(',').0, step.task.words().list())
    edit count = inside.get_or_insert(name, 0)
    match step.act {
      :set => {
        expect count == 0
        dials[name] = said[said.size - 2]
      }
      :put_in => {
        expect dials.get(name) == said[said.size - 2]
        added = said[1].to_int() else panic("a count of trays")
        count += added
        heated += added
        expect event.appliances.any(it => it.name == name and count <= it.shelves)
      }
      :take_out | :keep_warm => count -= said[2].to_int() else panic("a count of trays")
      :arrive | :serve => {}
    }
  }

  expect heated == event.total_trays() and inside.all((_, left) => left == 0)
}
