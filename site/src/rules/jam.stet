// Works out which dish is causing a jam, and why, by asking what would happen without it.
import ./event { Appliance, Event, Lot, Minute }
import ./scheduler { Attempt, fits_easily, left_out_after_mending, left_out_before_mending }
import ./timetable { Tray, is_sound }

// Trying the menu without a dish takes a whole search. This is enough for every dish of 40, and a
// menu of more lots tries fewer.
const max_lots_searched = 40 * 40

pub type Cause =
  | shared_tray  // One tray would feed waves that are further apart than its limit.
  | no_oven
  | too_hot                  // No oven reaches the dish's temperature.
  | too_soon                 // It's served before even one tray could be hot.
  | temperature(List<Size>)  // It's hard to place at its temperature. These dishes can't join it.
  | nowhere_warm             // Earlier rounds would fit the ovens, but not the cabinets.
  | late_start               // There isn't time for all the rounds.
  | short_hold               // The ovens are full for as long as its hold limit lets it wait.
  | few_shelves              // They're full from when they're ready, and starting sooner won't do.

// `lot` is the blamed dish's trays for the wave that's in trouble. `placed` and `left_out` are from
// the attempt that came closest.
pub data Jam { dish: Size, lot: Lot, cause: Cause, placed: List<Tray>, left_out: List<Lot> }

pub fn explain(event: Event, closest: Attempt) -> Jam {
  // Cabinets, or time for the rounds, are blamed only when more would help.
  claim if result.cause is :nowhere_warm {
    left_out_after_mending(with_ample_cabinets(event)) < closest.trays_left_out()
  }

  claim if result.cause is :late_start {
    left_out_after_mending(with_early_start(event)) < closest.trays_left_out()
  }

  left_out = closest.left_out.filter(lot => lot.trays > 0)
  dish = culprit(event, left_out)
  lot = event.overstretched(dish) else troubled_lot(event, dish, left_out)
  cause = obstacle(event, dish) else bottleneck(event, lot, closest.trays_left_out())
  Jam { dish, lot, cause, placed: closest.board.trays(event), left_out }
}

// How many of these lots' trays are of this dish.
pub fn trays_in(lots: [Lot], dish: Size) -> Int {
  lots.sum(lot => if lot.dish == dish { lot.trays } else { 0 })
}

// A dish whose shared tray can't last comes first, and then one that can't be heated at all. Next
// is one that the rest of the menu fits without, even if it's others that it has crowded out.
// Failing that, it's the worst affected.
fn culprit(event: Event, left_out: [Lot]) -> Size {
  suspects = event.dish_positions().sorted_by(position => -trays_in(left_out, position))
  if suspects.first_where(dish => event.overstretched(dish) is not none) is some(dish) {
    return dish
  }

  if suspects.first_where(dish => obstacle(event, dish) is not none) is some(dish) { return dish }

  tried = suspects[..min(suspects.size, max_lots_searched / event.lots().size)]
  tried.first_where(dish => fits_easily((copy event).without_dish(dish))) else suspects[0]
}

// The dish's first lot to be left out. If it has only crowded others out, it's the one that's most
// in their way.
fn troubled_lot(event: Event, dish: Size, left_out: [Lot]) -> Lot {
  if left_out.first_where(lot => lot.dish == dish) is some(lot) { return lot }

  stuck = heating_window(event, left_out[0])
  event.lots_of(dish).min_by(lot => minutes_between(heating_window(event, lot), stuck))
    else panic("every dish has a tray")
}

// What would stop this dish even if it were the only one.
fn obstacle(event: Event, position: Size) -> Cause? {
  dish = event.dishes[position]
  if event.overstretched(position) is not none { return :shared_tray }
  if not event.appliances.any(appliance => appliance.is_oven()) { return :no_oven }
  if not event.appliances.any(appliance => appliance.reaches(dish.recipe.coolest)) {
    return :too_hot
  }

  if event.ovens_ready() + dish.recipe.heating_minutes > event.serving_time(dish) {
    return :too_soon
  }

  none
}

// Those four causes are certain: no timetable exists, however long one were to search.
pub proof fn an_obstacle_rules_out_every_timetable(event: Event, position: Size, trays: [Tray]) {
  require position < event.dishes.size, obstacle(event, position) is not none
  claim not is_sound(event, trays)

  if event.overstretched(position) is some(lot) and is_sound(event, trays) {
    prove trays.count(tray => tray.dish == position and tray.feeds.last < lot.feeds.last)
      < trays.count(tray => tray.dish == position and tray.feeds.first < lot.feeds.first + 1)
    prove any tray in trays {
      tray.dish == position
        and tray.feeds.first <= lot.feeds.first
        and tray.feeds.last >= lot.feeds.last
    }
  } else if is_sound(event, trays) {
    prove event.sharing(event.dishes[position]).opened_before(1) > 0
    prove trays.count(tray => tray.dish == position and tray.feeds.first < 1) > 0
    prove any tray in trays { tray.dish == position and tray.feeds.first == 0 }
  }
}

// Whether the event fits. An obstacle is a certain jam, so looking for one first can save a search.
pub fn is_clear(event: Event) -> Bool {
  event.dish_positions().all(dish => obstacle(event, dish) is none) and scheduler.fits(event)
}

// Why a dish that could be heated by itself has trays left out. It's the limit whose lifting helps
// most. If none stands out, the ovens are full for all the time that this lot could use them, which
// begins either at its hold limit or when they're ready.
fn bottleneck(event: Event, lot: Lot, left_out: Int) -> Cause {
  require lot.dish < event.dishes.size
  spec recipe = event.dishes[lot.dish].recipe
  spec minutes_on = event.wave_time(event.dishes[lot.dish], lot.feeds.last) - event.ovens_ready()

  // A hold limit is only blamed if it keeps the dish out of ovens that are already on.
  claim if result is :short_hold { recipe.heating_minutes + recipe.hold_limit < minutes_on }

  blamed = promising_limits(event, lot.dish).first_where(it => it.is_borne_out(event, left_out))
  match blamed {
    some(:temperature) => :temperature(rivals(event, lot))
    some(:cabinets) => :nowhere_warm
    some(:start) => :late_start
    none if heating_window(event, lot).0 > event.ovens_ready() => :short_hold
    none if Limit.start.is_borne_out(event, left_out) => :late_start
    none => :few_shelves
  }
}

// What can be lifted, to see whether it's in a dish's way. Of two that let in as many trays, the
// one with the lower `rank` is blamed.
table Limit   | rank: Int {
  temperature | 1
  cabinets    | 2
  start       | 3
}

// The limits whose lifting lets in more trays of this dish and its contenders, the best first.
fn promising_limits(event: Event, dish: Size) -> List<Limit> {
  involved = contenders(event, dish)
  as_it_is = left_out_among(involved, event)
  trials = Limit.all.map(limit => (limit, left_out_among(involved, limit.lifted(event, dish))))
  trials
    .filter(((_, left_out)) => left_out < as_it_is)
    .sorted_by(((limit, left_out)) => (left_out, limit.rank))
    .map(((limit, _)) => limit)
}

fn Limit.lifted(self, event: Event, dish: Size) -> Event {
  match self {
    :temperature => at_any_temperature(event, dish)
    :cabinets => with_ample_cabinets(event)
    :start => with_early_start(event)
  }
}

// A limit can look promising by luck, since its trial is quick. So the full search has to agree
// before the caterer is sent for a cabinet or an earlier start.
fn Limit.is_borne_out(self, event: Event, left_out: Int) -> Bool {
  match self {
    :temperature => true
    :cabinets => left_out_after_mending(with_ample_cabinets(event)) < left_out
    :start => left_out_after_mending(with_early_start(event)) < left_out
  }
}

// The dishes that want the kitchen in one unbroken stretch with this one. A jam among the others
// says nothing about it.
fn contenders(event: Event, position: Size) -> List<Size> {
  windows = event.dish_positions().map(dish => whole_window(event, event.lots_of(dish)))

  var found: List<Size> = [position]
  for turn in 0..event.dishes.size {
    next = copy (found.get(turn) else break)
    for other in event.dish_positions() {
      is_close = minutes_between(windows[next], windows[other]) < event.allowances.changeover
      if is_close and not found.has(other) { found.push(other) }
    }
  }

  found.sorted()
}

// This is negative if the two windows overlap.
fn minutes_between(a: (Minute, Minute), b: (Minute, Minute)) -> Int {
  max(a.0, b.0) - min(a.1, b.1)
}

fn left_out_among(positions: [Size], event: Event) -> Int {
  left_out_before_mending(Event {
    ..event,
    dishes: positions.map(position => event.dishes[position]),
  })
}

fn at_any_temperature(take event: Event, dish: Size) -> Event {
  event.dishes[dish].recipe.coolest = 50
  event.dishes[dish].recipe.hottest = 300
  event
}

fn with_ample_cabinets(take event: Event) -> Event {
  event.appliances.grow_by(10, Appliance { name: "Cabinet", kind: :cabinet, shelves: 40 })
  event
}

fn with_early_start(take event: Event) -> Event {
  event.arrival = event.earliest_arrival()
  event.allowances.setup = 0
  event
}

// The dishes that might want an oven when this lot does, and have no setting in common with it.
fn rivals(event: Event, lot: Lot) -> List<Size> {
  recipe = event.dishes[lot.dish].recipe
  (from, to) = heating_window(event, lot)
  event.dish_positions().filter(other => {
    theirs = event.dishes[other].recipe
    are_apart = theirs.hottest < recipe.coolest or recipe.hottest < theirs.coolest
    are_apart and event.lots_of(other).any(their_lot => {
      (other_from, other_to) = heating_window(event, their_lot)
      other_from < to and from < other_to
    })
  })
}

// From the earliest that a tray of this lot could go in, to when it goes out.
fn heating_window(event: Event, lot: Lot) -> (Minute, Minute) {
  served_at = lot.serving_time(event)
  earliest = served_at - lot.longest_wait(event) - event.dishes[lot.dish].recipe.heating_minutes
  (max(event.ovens_ready(), earliest), served_at)
}

// The same for some lots of one dish, in their turn.
pub fn whole_window(event: Event, lots: [Lot]) -> (Minute, Minute) {
  (heating_window(event, lots[0]).0, heating_window(event, lots[lots.size - 1]).1)
}
