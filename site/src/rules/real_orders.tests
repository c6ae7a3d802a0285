// Orders like those that the business takes, made from the sample recipe book.
import random
import time
import ../state/samples
import ./event { Appliance, Course, Dish, Event, Quantity, Unit }
import ./fixtures { at, cabinet, oven }

pub fn from_book(name: Str, course: Size, quantity: Quantity = 100, unit: Unit = :percent) -> Dish {
  recipe =
    samples.recipes().first_where(it => it.name == name) else panic("{name} isn't in the book")
  Dish { recipe, course, quantity, unit }
}

// The sample wedding, which is two trays too much for its hall.
pub fn wedding() -> Event { samples.wedding(time.date(Clock.now())).event }

pub fn wedding_with_hot_box() -> Event {
  var event = wedding()
  event.add_appliance(samples.rentals()[0])
  event
}

// A supper has one course, Mains at 6:30 PM, and the crew arrives at 4:00 PM. `steps.supper` enters
// one on the page.
pub fn supper_event(dish: Str, guests: Int, take appliances: List<Appliance>) -> Event {
  courses: List<Course> = [Course { name: "Mains", time: at(18, 30) }]
  Event { guests, arrival: at(16), courses, dishes: [from_book(dish, 0)], appliances }
}

const mains = [
  "Beef lasagne", "Braised brisket", "Lemon chicken", "Macaroni cheese", "Roast salmon",
]

const sides = ["Roast potatoes", "Roast vegetables", "Dinner rolls"]
const canapes = ["Arancini", "Spanakopita"]

// It has up to three courses, 40 to 200 guests, one to three ovens and up to two cabinets.
pub fn real_order(seed: Int) -> Event {
  var rng = random.new(seed)
  var event = Event { guests: rng.between(40, 200), arrival: at(15) + 30 * rng.below(4) }
  served_at = at(18, 30) + 30 * rng.below(2)

  if rng.chance(0.6) {
    event.courses.push(Course { name: "Canapés", time: served_at - 15 * rng.between(2, 6) })
    for name in rng.sample(canapes, rng.between(1, 2)) {
      event.dishes.push(from_book(name, 0, quantity: 50 * rng.between(2, 3)))
    }
  }

  course = event.courses.size
  event.courses.push(Course { name: "Mains", time: served_at })
  shares: List<Quantity> = if rng.chance(0.7) { [60, 40] } else { [100] }
  for position, name in rng.sample(mains, shares.size) {
    event.dishes.push(from_book(name, course, quantity: shares[position]))
  }

  if rng.chance(0.4) {
    event.dishes.push(
      from_book("Mushroom Wellington", course, quantity: rng.between(4, 20), unit: :portions)
    )
  }

  for name in rng.sample(sides, rng.between(1, 3)) { event.dishes.push(from_book(name, course)) }
  if rng.chance(0.6) {
    event.courses.push(Course { name: "Dessert", time: served_at + 15 * rng.between(2, 4) })
    event.dishes.push(from_book("Sticky toffee pudding", course + 1))
  }

  for count in 0..rng.between(1, 3) {
    hottest = if count == 0 { 250 } else { 200 + 10 * rng.below(6) }
    event.add_appliance(oven(rng.between(3, 6), hottest: hottest))
  }

  for _ in 0..rng.below(3) { event.add_appliance(cabinet(2 * rng.between(2, 6))) }
  event
}

// One course of a few dishes in a small kitchen, mostly in waves. Its jams come and go as the party
// grows.
pub fn small_order(seed: Int) -> Event {
  var rng = random.new(seed)
  recipes = rng.sample(samples.recipes(), rng.between(1, 4))
  course = Course {
    name: "Mains",
    time: at(18, 30),
    waves: rng.between(1, 4),
    gap: 5 * rng.between(1, 4),
  }

  cabinets = List.filled_by(rng.below(2), _ => cabinet(rng.between(1, 12)))
  Event {
    guests: rng.between(20, 130),
    arrival: at(15) + 30 * rng.below(6),
    courses: [course],
    dishes: recipes.map(recipe => Dish { recipe, course: 0, has_fresh_trays: rng.chance(0.15) }),
    appliances: [oven(rng.between(1, 5))] + cabinets,
  }
}
