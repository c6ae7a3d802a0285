import messages
import random
import ../rules/check { check }
import ../rules/event { Appliance }
import ../rules/fixtures {
  at, cabinet, dinner, dish, in_random_waves, in_waves, oven, random_dinner,
}
import ../rules/packing
import ../rules/real_orders { real_order, wedding_with_hot_box }
import ../rules/scheduler
import ./cook { Line }
import ./packing_words

with Intl = messages.English {}

fn sheet_for(event: Event) -> List<Line> {
  :fits(trays) = check(event) else panic("it should fit")
  steps(event, trays).map(step => (step.minute, step.task, step.place))
}

test "the sheet has every load, every turn of the dial and where each tray waits" {
  fish = dish("Fish", 1, coolest: 160, hottest: 160, hold: 0)
  roast = dish("Roast", 2, coolest: 220, hottest: 220)
  expect sheet_for(dinner([roast, fish], [oven(4), cabinet(2)])) == [
    (at(16), "Arrive and unload", ""),
    (at(17, 20), "Preheat to 220 °C", "Oven"),
    (at(17, 50), "Switch on", "Cabinet"),
    (at(17, 50), "Heat 2 trays of Roast at 220 °C", "Oven, shelves 1–2"),
    (at(18, 20), "Take out 2 trays of Roast", "Oven, shelves 1–2 → Cabinet, shelves 1–2"),
    (at(18, 20), "Turn to 160 °C", "Oven"),
    (at(18, 30), "Heat 1 tray of Fish at 160 °C", "Oven, shelf 1"),
    (at(19), "Take out 1 tray of Fish", "Oven, shelf 1 → the table"),
    (at(19), "Serve Mains", ""),
  ]
}

test "a short wait is spent on the counter" {
  sheet = sheet_for(dinner([dish("Rolls", 2, minutes: 10)], [oven(1)]))
  expect sheet[3]
    == (at(18, 50), "Take out 1 tray of Rolls", "Oven, shelf 1 → the counter, covered")
}

test "shelves that aren't neighbors are listed one by one" {
  spots = [3, 0, 2].map(shelf => Spot { appliance: 0, shelf })
  expect shelves(dinner([], [oven(4)]), spots) == "Oven, shelves 1, 3, 4"
}

// Returns the sheet that the cook followed, or no lines for an order that jams.
fn cooked(take event: Event) -> List<Line> {
  if check(event) is not :fits(_) { return [] }
  for position, edit appliance in event.appliances { appliance.name = "No. {position}" }
  sheet = sheet_for(event)
  cook.follow(event, sheet, packing: packing_for(event))
  sheet
}

fn packing_for(event: Event) -> List<(Text, Text)> {
  if not event.has_part_filled_trays { return [] }

  event.dishes.map(dish => {
    packed = packing.part_filled(event.sharing(dish))
    (packing_words.filling(packed), packing_words.timing(packed))
  })
}

test "a cook who follows the sheet keeps every rule" (seed: u32) {
  plain = each(random_dinner(seed), real_order(seed))
  _ = cooked(each(plain, in_random_waves(plain, seed)))
}

test "with part-filled trays, the cook feeds every wave from the same sheet, and has none left" {
  var followed = 0
  for seed in 0..200 {
    event = if seed % 4 == 0 { real_order(seed) } else { in_random_waves(real_order(seed), seed) }
    sheet = cooked(Event { ..event, has_part_filled_trays: true })
    expect sheet == cooked(event)
    if not sheet.is_empty() { followed += 1 }
  }

  expect followed >= 50
}

test "the cook is given evenings with every kind of step" {
  var lines = List<Line>()
  for seed in 0..400 { lines += cooked(random_dinner(seed)) }
  for wording in ["Turn to", "→ the counter", "→ the table", "→ No. 0", "→ No. 1"] {
    expect lines.count(((_, task, place)) => "{task} {place}".contains(wording)) >= 10
  }
}

test "a load that's split between two cabinets gets a step for each" {
  event = wedding_with_hot_box()
  sheet = sheet_for(event)
  cook.follow(event, sheet)
  expect sheet
      .filter(line => line.1.starts_with("Take out 2 trays of Lemon chicken"))
      .map(it => it.2)
    == [
      "Wall oven, shelves 1–2 → Warming cabinet, shelves 5–6",
      "Wall oven, shelves 3–4 → Hot box, shelves 1–2",
    ]
}

test "a cabinet's shelf is refilled in the minute that its course is served" {
  menu = [dish("Pie", 2), dish("Tart", 3, hold: 30, course: 1)]
  sheet = cooked(dinner(menu, [oven(2), cabinet(1)]))
  expect sheet.filter(line => line.0 == at(19)).map(line => line.1) == [
    "Take out 1 tray of Pie",
    "Serve Mains",
    "Take out 1 tray of Tart",
    "Heat 2 trays of Tart at 180 °C",
  ]
}

test "the cook can follow a timetable that had to be mended" {
  var mended = 0
  for seed in 0..500 {
    event = real_order(seed)
    if scheduler.left_out_before_mending(event) is 1 | 2 and not cooked(event).is_empty() {
      mended += 1
    }
  }

  expect mended >= 3
}

test "a dish that's in two courses is named with its course" {
  menu = [dish("Rolls", 3), dish("Rolls", 3, course: 1)]
  sheet = cooked(dinner(menu, [oven(2), cabinet(4)]))
  expect sheet.any(line => line.1 == "Take out 2 trays of Rolls (2) for Dessert")
}

test "with no time to set up, a cabinet is still switched on before it's used" {
  var event = dinner([dish("Pie", 2)], [oven(1), cabinet(1)])
  event.allowances.setup = 0
  expect cooked(event).filter(line => line.0 == at(18, 30)).map(line => line.1)
    == ["Switch on", "Take out 1 tray of Pie", "Heat 1 tray of Pie at 180 °C"]
  expect cooked(random_dinner(810076217)) != []
}

fn tasks_that_heat(event: Event) -> List<Text> {
  sheet_for(event).map(line => line.1).filter(task => task.starts_with("Heat"))
}

test "two dishes of one name in one course are told apart" {
  menu = [dish("Pie", 1, minutes: 50), dish("Pie", 1, minutes: 20)]
  expect tasks_that_heat(dinner(menu, [oven(2)]))
    == ["Heat 1 tray of Pie at 180 °C", "Heat 1 tray of Pie (2) at 180 °C"]
}

test "two courses of one name are told apart" {
  var event = dinner([dish("Pie", 1), dish("Tart", 1, course: 1)], [oven(2)])
  event.courses[1].name = "Mains"
  expect sheet_for(event).map(line => line.1).filter(task => task.starts_with("Serve"))
    == ["Serve Mains", "Serve Mains (2)"]
}

test "the cook can follow the sheet, however many things were given the same name" (seed: u32) {
  var rng = random.new(seed), event = random_dinner(seed)
  if each(false, true) { event = in_random_waves(event, seed) }
  for edit it in event.dishes { it.recipe.name = ["Pie", "pie", "Tart"][rng.below(3)] }
  for edit it in event.courses { it.name = ["Mains", "MAINS", "Supper"][rng.below(3)] }
  for it in replace(edit event.appliances, []) {
    event.add_appliance(Appliance { ..it, name: ["Unit", "unit", "Unit 2"][rng.below(3)] })
  }

  if check(event) is :fits(_) { cook.follow(event, sheet_for(event)) }
}

// Each wave has five portions, from trays of three.
test "the sheet says which wave each tray is for, where it is then, and which to use first" {
  var pies = dish("Pie", 10, minutes: 20)
  pies.recipe.portions_per_tray = 3
  expect sheet_for(in_waves(dinner([pies], [oven(2)]), 2, 20))[2..] == [
    (at(18, 40), "Heat 1 tray of Pie for wave 1 (also feeds wave 2) at 180 °C", "Oven, shelf 1"),
    (at(18, 40), "Heat 1 tray of Pie for wave 1 at 180 °C", "Oven, shelf 2"),
    (at(19), "Take out 1 tray of Pie for wave 1 (also feeds wave 2)", "Oven, shelf 1 → the table"),
    (at(19), "Take out 1 tray of Pie for wave 1", "Oven, shelf 2 → the table"),
    (
      at(19),
      "Serve Mains, wave 1 of 2",
      "2 trays of Pie: 1 straight from Oven, shelf 2; 1 straight from Oven, shelf 1, to use last (also feeds wave 2).",
    ),
    (at(19), "Heat 2 trays of Pie for wave 2 at 180 °C", "Oven, shelves 1–2"),
    (at(19, 20), "Take out 2 trays of Pie for wave 2", "Oven, shelves 1–2 → the table"),
    (
      at(19, 20),
      "Serve Mains, wave 2 of 2",
      "2 trays of Pie straight from Oven, shelves 1–2. First use the one that’s already out.",
    ),
  ]
}

test "the cook is given waves with every kind of step" {
  set_time_limit(120s)
  var lines = List<Line>()
  for seed in 0..300 {
    event = Event { ..real_order(seed), guests: 5 + seed % 100 }
    lines += cooked(in_random_waves(event, seed)).filter(line => line.1.starts_with("Serve"))
  }

  for wording in [
    "from No.",
    "from the counter",
    "straight from",
    "No new tray",
    "to use last (also feeds wave ",
    "(also feeds waves",
    "First use",
    "Clear away",
  ] {
    expect (wording, lines.count(line => line.2.contains(wording)) >= 10) == (wording, true)
  }
}
