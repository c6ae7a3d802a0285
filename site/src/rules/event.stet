// What an order is confirmed for: the guests, the menu, the times and the equipment.
import json { Json }
import unicode
import ./names
import ./recipe { Degrees, Name, Recipe }
import ./waves { Feeding, Gap, Sharing, Wave, WaveCount }

pub const max_guests = 2000
pub const minutes_per_day = 24 * 60

const dawn = 5 * 60

// Nobody plans to come this long after a course, so a longer gap means that it's the next night's.
const overnight_gap = 5 * 60

pub type Guests = Int where 1 <= it <= max_guests, "Enter 1 to 2,000 guests."
pub type Quantity = Int where 1 <= it <= 5000, "Enter a whole number from 1 to 5,000."
pub type Shelves = Int where 1 <= it <= 40, "Enter 1 to 40 shelves."
pub type Price = Int where 0 <= it <= 100_000, "Enter a whole price from 0 to 100,000."
pub type Allowance = Int where 0 <= it <= 180, "Enter 0 to 180 minutes."

// A time as a clock shows it, in minutes after midnight.
pub type ClockTime = Int where 0 <= it < minutes_per_day

// Minutes after the midnight that begins the event's day, so 00:30 that night is 1470.
pub type Minute = Int where 0 <= it < 2 * minutes_per_day

// Tells a course, a dish or an appliance from the others that its order has had, however alike they
// are. An item on the rental list has none, and nor has anything on a new order or an older one.
// desk.stet gives them out, so everything on the open order has one.
type Id = Int

// The first wave is at `time`, and each of the rest is `gap` minutes after the one before.
pub data Course { name: Text, time: ClockTime, waves: WaveCount = 1, gap: Gap = 15, id: Id? = none }

// A dish is ordered for a share of the guests, or as a fixed number such as 12 vegan meals.
pub type Unit = percent | portions

// `course` is a position in the event's courses. The recipe is the order's own copy, so a later
// change to the recipe book can't spoil a timetable.
pub data Dish {
  recipe: Recipe,
  course: Size,
  quantity: Quantity = 100,
  unit: Unit = :percent,
  has_fresh_trays: Bool = false,
  id: Id? = none,
}

// Some trays of the dish at position `dish`, which all feed the same waves.
pub data Lot { dish: Size, feeds: Feeding, trays: Size }

pub type Kind = oven(hottest: Degrees) | cabinet

// A shelf takes one tray. The venue's own equipment has no `rent`.
pub data Appliance { name: Name, kind: Kind, shelves: Shelves, rent: Price? = none, id: Id? = none }

// `setup` is for unloading and preheating, `changeover` is for an oven to reach another
// temperature, and `counter` is how long a tray may wait without a warming cabinet.
pub data Allowances { setup: Allowance = 30, changeover: Allowance = 10, counter: Allowance = 10 }

pub data Event {
  guests: Guests,
  arrival: ClockTime,
  courses: List<Course> = [],
  dishes: List<Dish> = [],
  appliances: List<Appliance> = [],
  allowances: Allowances = Allowances {},
  has_part_filled_trays: Bool = false,
} where every dish in dishes { dish.course < courses.size }

pub Appliance is Json
pub Event is Json

pub fn Dish.portions(self, guests: Guests) -> Size {
  claim if @unit is :portions { result == @quantity }

  // A share that isn't a whole number of portions is rounded up.
  claim if @unit is :percent { (result - 1) * 100 < guests * @quantity <= result * 100 }

  match @unit {
    :percent => (guests * @quantity).ceil_div(100)
    :portions => @quantity
  }
}

pub fn Appliance.is_oven(self) -> Bool { @kind is :oven(_) }

pub fn Appliance.reaches(self, degrees: Int) -> Bool {
  @kind is :oven(hottest) and degrees <= hottest
}

pub fn Event.sharing(self, dish: Dish) -> Sharing {
  Sharing {
    portions: dish.portions(@guests),
    per_tray: dish.recipe.portions_per_tray,
    waves: @courses[dish.course].waves,
    is_fresh: dish.has_fresh_trays,
  }
}

pub fn Event.trays_of(self, dish: Dish) -> Size {
  spec portions = dish.portions(@guests)
  claim result * dish.recipe.portions_per_tray >= portions

  // Waves alone add no trays.
  claim if not dish.has_fresh_trays or @courses[dish.course].waves == 1 {
    (result - 1) * dish.recipe.portions_per_tray < portions
  }

  @sharing(dish).trays()
}

pub fn Event.total_trays(self) -> Int { @dishes.sum(dish => @trays_of(dish)) }

// Every tray of a dish, or of the order. A dish that isn't in waves is one lot.
pub fn Event.lots_of(self, dish: Size) -> List<Lot> {
  @sharing(@dishes[dish]).feedings().map(((feeds, trays)) => Lot { dish, feeds, trays })
}

// The tray of this dish that would feed waves furthest apart, if that's more than its hold limit.
pub fn Event.overstretched(self, dish: Size) -> Lot? {
  claim if result is some(lot) {
    lot.dish == dish
      and lot.longest_wait(self) < 0
      and @sharing(@dishes[dish]).has_tray_spanning(lot.feeds)
  }

  @lots_of(dish).filter(lot => lot.longest_wait(self) < 0).min_by(lot => lot.longest_wait(self))
}

pub fn Event.is_overstretched(self) -> Bool { @lots().any(lot => lot.longest_wait(self) < 0) }

pub fn Event.lots(self) -> List<Lot> { @dish_positions().flat_map(dish => @lots_of(dish)) }

// The first minute at which a tray can go in.
pub fn Event.ovens_ready(self) -> Minute { @arrival + @allowances.setup }

// A time in the small hours means later that night, unless the crew has only just missed it.
pub fn Event.minute_of(self, time: ClockTime) -> Minute {
  if time < dawn and @arrival >= time + overnight_gap { time + minutes_per_day } else { time }
}

pub fn Event.serving_time(self, dish: Dish) -> Minute {
  require dish.course < @courses.size
  spec time = @courses[dish.course].time

  // It's the time that was ordered, and it's only put off to the next day if it's before arrival.
  claim result == time or (result == time + minutes_per_day and time < @arrival)

  // That's just when it's before 5:00, and five hours or more before the crew arrives.
  claim (result != time) == (time < 5 * 60 and @arrival - time >= 5 * 60)

  // A crew that starts at 7:00 or later isn't turned away from a supper by 2:00 that night.
  claim if @arrival >= 7 * 60 and time <= 2 * 60 { result > @arrival }

  // One that's up to four hours late for a course isn't told that it has until tomorrow.
  claim if time < @arrival <= time + 4 * 60 { result < @arrival }

  @minute_of(@courses[dish.course].time)
}

pub fn Event.wave_time(self, dish: Dish, wave: Wave) -> Minute {
  require dish.course < @courses.size

  @serving_time(dish) + wave * @courses[dish.course].gap
}

pub fn Lot.serving_time(self, event: Event) -> Minute {
  event.wave_time(event.dishes[@dish], @feeds.first)
}

// How long before they go out these trays may leave the oven. It's negative if the waves that they
// feed are further apart than the hold limit.
pub fn Lot.longest_wait(self, event: Event) -> Int {
  event.dishes[@dish].recipe.hold_limit - @spread(event)
}

// The minutes from the first wave that these trays feed to the last.
pub fn Lot.spread(self, event: Event) -> Int {
  (@feeds.last - @feeds.first) * event.courses[event.dishes[@dish].course].gap
}

// These give positions among the appliances.
pub fn Event.ovens(self) -> List<Size> {
  positions(@appliances.size).filter(position => @appliances[position].is_oven())
}

pub fn Event.cabinets(self) -> List<Size> {
  positions(@appliances.size).filter(position => not @appliances[position].is_oven())
}

fn positions(count: Size) -> List<Size> { List.filled_by(count, position => Size(position)) }

pub fn Event.cabinet_shelves(self) -> Int {
  @appliances.sum(appliance => if appliance.is_oven() { 0 } else { appliance.shelves })
}

// If the crew came any sooner, a course after midnight would be read as one that same morning.
pub fn Event.earliest_arrival(self) -> ClockTime {
  overnight = @courses.filter(course => @minute_of(course.time) != course.time)
  overnight.map(course => course.time + overnight_gap).max() else 0
}

pub fn Event.dish_positions(self) -> List<Size> { positions(@dishes.size) }

// Gives an id to whatever has none, counting from `first`.
pub fn Event.with_ids(take self, first: Id) -> Event {
  for position, edit course in @courses { course.id = course.id else (first + position) }
  for position, edit dish in @dishes { dish.id = dish.id else (first + position) }
  for position, edit appliance in @appliances {
    appliance.id = appliance.id else (first + position)
  }

  self
}

pub fn Event.without_dish(take self, position: Size) -> Event {
  _ = @dishes.remove(position)
  self
}

// These two give what a dish or a course is called, on the screen and on paper.
pub fn Event.dish_name(self, position: Size) -> Text {
  names.told_apart(@dishes.map(dish => "{dish.recipe.name}"))[position]
}

pub fn Event.course_name(self, position: Size) -> Text {
  given = List.filled_by(@courses.size, i => {
    if @courses[i].name.is_blank() { "Course {i + 1}" } else { @courses[i].name }
  })

  names.told_apart(given)[position]
}

// A new course is an hour after the last one, or two hours after the crew arrives.
pub fn Event.add_course(edit self) {
  previous = @courses.last()?.time else @arrival + 60
  @courses.push(Course {
    name: "Course {@courses.size + 1}",
    time: (previous + 60) % minutes_per_day,
  })
}

// The course's dishes go with it, and the others stay with their own courses.
pub fn Event.remove_course(edit self, position: Size) {
  spec kept = (old @dishes).filter(dish => dish.course != position)
  claim @dishes.size == kept.size and @courses.size == old @courses.size - 1
  claim every i, dish in @dishes {
    dish == Dish { ..kept[i], course: dish.course }
      and @courses[dish.course] == (old @courses)[kept[i].course]
  }

  @dishes.retain(dish => dish.course != position)
  for edit dish in @dishes {
    if dish.course > position { dish.course -= 1 }
  }

  _ = @courses.remove(position)
}

// Gives an appliance a name that no other has, as in "Hot box 2", so the crew can tell them apart.
pub fn distinctly_named(take appliance: Appliance, others: [Appliance]) -> Appliance {
  claim every other in others {
    unicode.name_key(other.name) != unicode.name_key(result.name)
  }

  claim result == Appliance { ..old appliance, name: result.name }

  appliance.name = names.unused(appliance.name, others.map(other => other.name), :plain)
  appliance
}

pub fn Event.add_appliance(edit self, appliance: Appliance) {
  @appliances.push(distinctly_named(appliance, @appliances))
}

pub fn Event.without_appliance(take self, position: Size) -> Event {
  _ = @appliances.remove(position)
  self
}
