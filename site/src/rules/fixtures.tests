// Small menus and kitchens for the tests of the rules.
import random
import ./book_limits { BookLimits }
import ./check { check }
import ./event { Allowances, Appliance, Course, Dish, Event, Quantity, Shelves }
import ./jam { Jam }
import ./order { Details, Order }
import ./recipe { Degrees, HeatingMinutes, HoldMinutes, Recipe }
import ./waves { Gap, WaveCount }

pub fn at(hour: Int, minute: Int = 0) -> Int { hour * 60 + minute }

// Each tray holds one portion, so that a test can ask for trays directly.
pub fn dish(
  name: Str,
  trays: Quantity,
  coolest: Degrees = 180,
  hottest: Degrees = 180,
  minutes: HeatingMinutes = 30,
  hold: HoldMinutes = 60,
  course: Size = 0,
) -> Dish {
  recipe = Recipe {
    name,
    portions_per_tray: 1,
    coolest,
    hottest,
    heating_minutes: minutes,
    hold_limit: hold,
  }

  Dish { recipe, course, quantity: trays, unit: :portions }
}

pub fn oven(shelves: Shelves, hottest: Degrees = 250) -> Appliance {
  Appliance { name: "Oven", kind: :oven(hottest), shelves }
}

pub fn cabinet(shelves: Shelves) -> Appliance {
  Appliance { name: "Cabinet", kind: :cabinet, shelves }
}

// The ovens are ready at 16:30, the first course is at 19:00 and the second is at 19:30.
pub fn dinner(take dishes: List<Dish>, take appliances: List<Appliance>) -> Event {
  Event {
    guests: 100,
    arrival: at(16),
    courses: [Course { name: "Mains", time: at(19) }, Course { name: "Dessert", time: at(19, 30) }],
    dishes,
    appliances,
    allowances: Allowances { setup: 30, changeover: 10, counter: 10 },
  }
}

pub fn in_waves(take event: Event, waves: WaveCount, gap: Gap) -> Event {
  event.courses[0] = Course { ..event.courses[0], waves, gap }
  event
}

// Puts most courses in waves, and gives some dishes fresh trays, in a way that a seed repeats.
pub fn in_random_waves(take event: Event, seed: Int) -> Event {
  var rng = random.new(seed + 1)
  for edit course in event.courses {
    course.waves = rng.between(1, if rng.chance(0.2) { 8 } else { 3 })
    course.gap = rng.between(5, if rng.chance(0.2) { 60 } else { 20 })
  }

  for edit it in event.dishes { it.has_fresh_trays = rng.chance(0.25) }
  event
}

// A busy evening that a seed repeats. About half of them fit.
pub fn random_dinner(seed: Int) -> Event {
  var rng = random.new(seed)
  dishes = List.filled_by(rng.between(1, 6), position => {
    coolest = 150 + 10 * rng.below(6)
    dish(
      "Dish {position}",
      rng.between(1, 5),
      coolest: coolest,
      hottest: coolest + 10 * rng.below(4),
      minutes: rng.between(8, 50),
      hold: rng.below(120),
      course: rng.below(2),
    )
  })

  ovens = List.filled_by(rng.between(1, 3), _ => oven(rng.between(2, 6), 190 + 20 * rng.below(4)))
  cabinets = List.filled_by(rng.below(3), _ => cabinet(rng.between(1, 6)))
  allowances = Allowances {
    setup: rng.below(90),
    changeover: 5 * rng.below(4),
    counter: rng.below(20),
  }

  Event { ..dinner(dishes, cabinets + ovens), allowances }
}

pub fn jam_of(event: Event) -> Jam {
  :jammed(found) = check(event) else panic("it should jam")
  found
}

// An order that's confirmed by its own hold limits.
pub fn confirmed(take event: Event) -> Order {
  var order = Order(Details {}, event)
  expect order.confirm(BookLimits([]))
  order
}
