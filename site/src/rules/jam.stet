// Works out which dish is causing a jam, and why, by asking what would happen without it.
import ./event { Appliance, Event, Minute }
import ./scheduler { Attempt, fits_easily, shortfall }
import ./timetable { Tray, is_sound }

// Trying the menu without a dish takes a whole search. This is enough for every dish of 40, and a
// longer menu tries fewer.
const max_dishes_searched = 40 * 40

pub type Cause =
  | no_oven
  | too_hot                  // No oven reaches the dish's temperature.
  | too_soon                 // It's served before even one tray could be hot.
  | temperature(List<Size>)  // It's hard to place at its temperature. These dishes can't join it.
  | nowhere_warm             // Earlier rounds would fit the ovens, but not the cabinets.
  | late_start               // There isn't time for all the rounds.
  | no_shelves               // The ovens are full for as long as it can be held.

// `placed` and `left_out` are from the attempt that came closest.
pub data Jam { dish: Size, cause: Cause, placed: List<Tray>, left_out: List<Size> }

pub fn explain(event: Event, closest: Attempt) -> Jam {
  var left_out = List.filled(event.dishes.size, Size(0))
  for lot in closest.left_out { left_out[lot.dish] += lot.trays }

  dish = culprit(event, left_out)
  cause = obstacle(event, dish) else bottleneck(event, dish)
  Jam { dish, cause, placed: closest.board.trays(event), left_out }
}

// A dish that can't be heated at all comes first. Next is one that the rest of the menu fits
// without, even if it's others that it has crowded out. Failing that, it's the worst affected.
fn culprit(event: Event, left_out: [Size]) -> Size {
  suspects = event.dish_positions().sorted_by(position => -left_out[position])
  if suspects.first_where(dish => obstacle(event, dish) is not none) is some(dish) { return dish }

  tried = suspects[..min(suspects.size, max_dishes_searched / suspects.size)]
  tried.first_where(dish => fits_easily((copy event).without_dish(dish))) else suspects[0]
}

// What would stop this dish even if it were the only one.
fn obstacle(event: Event, position: Size) -> Cause? {
  dish = event.dishes[position]
  if not event.appliances.any(appliance => appliance.is_oven()) { return :no_oven }
  if not event.appliances.any(appliance => appliance.reaches(dish.recipe.coolest)) {
    return :too_hot
  }

  if event.ovens_ready() + dish.recipe.heating_minutes > event.serving_time(dish) {
    return :too_soon
  }

  none
}

// Those three causes are certain: no timetable exists, however long one were to search.
pub proof fn an_obstacle_rules_out_every_timetable(event: Event, position: Size, trays: [Tray]) {
  require position < event.dishes.size, obstacle(event, position) is not none
  claim not is_sound(event, trays)
}

// Lifts one limit at a time, and blames the one that lets the most trays in.
fn bottleneck(event: Event, dish: Size) -> Cause {
  require dish < event.dishes.size
  spec recipe = event.dishes[dish].recipe
  spec minutes_on = event.serving_time(event.dishes[dish]) - event.ovens_ready()

  // A hold limit is only blamed if it keeps the dish out of ovens that are already on.
  claim if result is :no_shelves { recipe.heating_minutes + recipe.hold_limit < minutes_on }

  // The first trial lifts nothing, and wins if no one limit is in the way.
  uses_all_the_time = heating_window(event, dish).0 == event.ovens_ready()
  involved = contenders(event, dish)
  trials: List<(Cause, Int)> = [
    (if uses_all_the_time { :late_start } else { :no_shelves }, shortfall_of(involved, event)),
    (:temperature(rivals(event, dish)), shortfall_of(involved, at_any_temperature(event, dish))),
    (:nowhere_warm, shortfall_of(involved, with_ample_cabinets(event))),
    (:late_start, shortfall_of(involved, with_early_start(event))),
  ]

  best = trials.min_by(trial => trial.1) else panic("there are trials")
  best.0
}

// The dishes that want the kitchen in one unbroken stretch with this one. A jam among the others
// says nothing about it.
fn contenders(event: Event, position: Size) -> List<Size> {
  var found: List<Size> = [position]
  for turn in 0..event.dishes.size {
    next = copy (found.get(turn) else break)
    for other in event.dish_positions() {
      if are_close(event, next, other) and not found.has(other) { found.push(other) }
    }
  }

  found.sorted()
}

fn are_close(event: Event, a: Size, b: Size) -> Bool {
  (first, second) = (heating_window(event, a), heating_window(event, b))
  max(first.0, second.0) - min(first.1, second.1) < event.allowances.changeover
}

fn shortfall_of(positions: [Size], event: Event) -> Int {
  shortfall(Event { ..event, dishes: positions.map(position => event.dishes[position]) })
}

fn at_any_temperature(take event: Event, dish: Size) -> Event {
  event.dishes[dish].recipe.coolest = 50
  event.dishes[dish].recipe.hottest = 300
  event
}

fn with_ample_cabinets(take event: Event) -> Event {
  event.appliances.grow_by(10, Appliance { name: "Cabinet", kind: :cabinet, shelves: 40 })
  event
}

fn with_early_start(take event: Event) -> Event {
  event.arrival = event.earliest_arrival()
  event.allowances.setup = 0
  event
}

// The dishes that might want an oven when this one does, and have no setting in common with it.
fn rivals(event: Event, position: Size) -> List<Size> {
  recipe = event.dishes[position].recipe
  (from, to) = heating_window(event, position)
  event.dish_positions().filter(other => {
    theirs = event.dishes[other].recipe
    (other_from, other_to) = heating_window(event, other)
    are_apart = theirs.hottest < recipe.coolest or recipe.hottest < theirs.coolest
    are_apart and other_from < to and from < other_to
  })
}

// From the earliest that a tray of this dish could go in, to when it's served.
pub fn heating_window(event: Event, position: Size) -> (Minute, Minute) {
  dish = event.dishes[position]
  served_at = event.serving_time(dish)
  earliest = served_at - dish.recipe.hold_limit - dish.recipe.heating_minutes
  (max(event.ovens_ready(), earliest), served_at)
}
