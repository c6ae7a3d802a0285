// What a first visit starts with. The times and temperatures are only examples.
import time
import ../rules/event { Appliance, Course, Dish, Event }
import ../rules/order { Details, Order }
import ../rules/recipe { Degrees, HeatingMinutes, HoldMinutes, Name, Recipe, TrayPortions }

table Sample | title: Name | portions: TrayPortions | coolest: Degrees | hottest: Degrees
    | minutes: HeatingMinutes | hold: HoldMinutes {
  arancini | "Arancini"              | 40 | 190 | 210 | 15 | 20
  lasagne  | "Beef lasagne"          | 16 | 170 | 190 | 45 | 90
  brisket  | "Braised brisket"       | 25 | 140 | 160 | 60 | 120
  rolls    | "Dinner rolls"          | 48 | 170 | 200 | 10 | 30
  chicken  | "Lemon chicken"         | 18 | 180 | 200 | 35 | 60
  macaroni | "Macaroni cheese"       | 24 | 160 | 190 | 30 | 75
  mushroom | "Mushroom Wellington"   | 8  | 190 | 200 | 30 | 25
  potatoes | "Roast potatoes"        | 30 | 210 | 230 | 30 | 40
  salmon   | "Roast salmon"          | 14 | 160 | 180 | 15 | 15
  greens   | "Roast vegetables"      | 35 | 190 | 220 | 20 | 45
  spinach  | "Spanakopita"           | 48 | 180 | 200 | 20 | 30
  pudding  | "Sticky toffee pudding" | 24 | 160 | 180 | 25 | 60
}

fn Sample.recipe(self) -> Recipe {
  Recipe {
    name: @title,
    portions_per_tray: @portions,
    coolest: @coolest,
    hottest: @hottest,
    heating_minutes: @minutes,
    hold_limit: @hold,
  }
}

pub fn recipes() -> List<Recipe> { Sample.all.map(sample => sample.recipe()) }

pub fn rentals() -> List<Appliance> {
  [
    Appliance { name: "Hot box", kind: :cabinet, shelves: 4, rent: 35 },
    Appliance { name: "Banquet cabinet", kind: :cabinet, shelves: 12, rent: 85 },
    Appliance { name: "Countertop oven", kind: :oven(230), shelves: 3, rent: 70 },
    Appliance { name: "Convection oven", kind: :oven(260), shelves: 6, rent: 130 },
  ]
}

// It's a little too much for the hall, so that the first screen has a jam to clear.
pub fn wedding(today: time.Date) -> Order {
  event = Event {
    guests: 120,
    arrival: 15 * 60 + 30,
    courses: [
      Course { name: "Canapés", time: 17 * 60 },
      Course { name: "Mains", time: 18 * 60 + 30 },
      Course { name: "Dessert", time: 19 * 60 + 30 },
    ],
    dishes: [
      Dish { recipe: Sample.arancini.recipe(), course: 0, quantity: 150 },
      Dish { recipe: Sample.chicken.recipe(), course: 1, quantity: 60 },
      Dish { recipe: Sample.salmon.recipe(), course: 1, quantity: 40 },
      Dish { recipe: Sample.potatoes.recipe(), course: 1 },
      Dish { recipe: Sample.greens.recipe(), course: 1 },
      Dish { recipe: Sample.pudding.recipe(), course: 2 },
    ],
    appliances: [
      Appliance { name: "Range oven", kind: :oven(250), shelves: 4 },
      Appliance { name: "Wall oven", kind: :oven(200), shelves: 4 },
      Appliance { name: "Warming cabinet", kind: :cabinet, shelves: 6 },
    ],
  }

  Order(
    Details { title: "Okafor wedding", venue: "St Anne’s Hall", date: today.plus_days(43) },
    event,
  )
}

// A new order has no equipment, so that nobody confirms it against an oven that isn't there.
pub fn blank_order() -> Order {
  courses: List<Course> = [Course { name: "Mains", time: 18 * 60 + 30 }]
  Order(Details {}, Event { guests: 60, arrival: 16 * 60, courses })
}
