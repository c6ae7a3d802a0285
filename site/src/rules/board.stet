// A timetable while it's being built. It only counts trays and narrows ranges of temperature, and
// leaves the choice of shelves and settings to the end, when neither can fail.
import ./event { Event, Lot, Minute }
import ./recipe { Degrees }
import ./timetable { Spot, Tray }

// A lot, or part of one, that goes into one oven together.
pub data Load { lot: Lot, oven: Size, in_at: Minute, out_at: Minute }

// Trays that take up shelves from one minute up to another. `crowd` is how many are there in all
// as these arrive, which `add_stay` keeps up to date.
data Stay { from: Int, to: Int, trays: Int, crowd: Int = 0 }

// Loads that come too close together for the oven to change, and the settings that suit them all.
data Run { from: Int, to: Int, coolest: Degrees, hottest: Degrees }

type OvenPlan { stays: List<Stay> = [], runs: List<Run> = [] }

// `ovens` has an entry for every appliance, so that positions match the event's.
pub type Board {
  pub readonly loads: List<Load> = [],
  ovens: List<OvenPlan>,
  in_cabinets: List<Stay> = [],
}

pub fn Board.new(event: Event) -> Board {
  Board { ovens: List.filled(event.appliances.size, OvenPlan {}) }
}

// Finds the latest time at which this oven has room for any of the `wanted` trays, and fills that
// room with them.
pub fn Board.latest_load(self, event: Event, wanted: Lot, oven: Size) -> Load? {
  claim if wanted.trays > 0 and result is some(found) { 0 < found.lot.trays <= wanted.trays }

  dish = event.dishes[wanted.dish]
  if not event.appliances[oven].reaches(dish.recipe.coolest) { return none }

  minutes = dish.recipe.heating_minutes
  var out_at: Int = wanted.serving_time(event)
  earliest = max(event.ovens_ready() + minutes, out_at - wanted.longest_wait(event))
  while out_at >= earliest {
    load = Load { lot: wanted, oven, in_at: out_at - minutes, out_at }
    room = @room_for(event, load)
    if room > 0 {
      return Load { ..load, lot: Lot { ..wanted, trays: min(room, wanted.trays) } }
    }

    out_at = @ovens[oven].opening_before(out_at, event.allowances.changeover)
  }

  none
}

// The latest load in any oven, counting each as if it were its `reluctance` in minutes earlier.
pub fn Board.best_load(self, event: Event, wanted: Lot, reluctance: [Int]) -> Load? {
  claim if wanted.trays > 0 and result is some(found) { 0 < found.lot.trays <= wanted.trays }

  var loads = List<Load>()
  for oven in 0..event.appliances.size {
    if @latest_load(event, wanted, oven) is some(load) { loads.push(load) }
  }

  loads.min_by(load => (reluctance[load.oven] - load.out_at, -load.lot.trays))
}

// Going back from the serving time, room only opens up where a load or a changeover begins, so
// those are the only other times worth trying. This is 0 if there are none left.
fn OvenPlan.opening_before(self, minute: Int, changeover: Int) -> Int {
  var latest = 0
  for stay in @stays {
    if stay.from < minute { latest = max(latest, stay.from) }
  }

  for run in @runs {
    if run.from - changeover < minute { latest = max(latest, run.from - changeover) }
  }

  latest
}

fn Board.room_for(self, event: Event, load: Load) -> Int {
  plan = @ovens[load.oven]
  run = plan.run_with(event, load)
  if run.coolest > run.hottest { return 0 }

  in_oven = event.appliances[load.oven].shelves - peak(plan.stays, load.in_at, load.out_at)
  if in_oven <= 0 { return 0 }

  wait = cabinet_stay(event, load) else return in_oven
  min(in_oven, event.cabinet_shelves() - peak(@in_cabinets, wait.from, wait.to))
}

// The most trays that are there at once, at any minute from `from` up to `to`.
fn peak(stays: [Stay], from: Int, to: Int) -> Int {
  var most = trays_at(stays, from)
  for stay in stays {
    if from < stay.from < to { most = max(most, stay.crowd) }
  }

  most
}

fn trays_at(stays: [Stay], minute: Int) -> Int {
  stays.sum(stay => if stay.from <= minute < stay.to { stay.trays } else { 0 })
}

fn add_stay(edit stays: List<Stay>, added: Stay) {
  for edit stay in stays {
    if added.from <= stay.from < added.to { stay.crowd += added.trays }
  }

  stays.push(Stay { ..added, crowd: trays_at(stays, added.from) + added.trays })
}

// This is none for a load whose wait is short enough to spend on the counter.
fn cabinet_stay(event: Event, load: Load) -> Stay? {
  served_at = load.lot.serving_time(event)
  if served_at - load.out_at <= event.allowances.counter { return none }

  Stay { from: load.out_at, to: served_at, trays: load.lot.trays }
}

fn Run.is_near(self, load: Load, changeover: Int) -> Bool {
  max(@from, load.in_at) - min(@to, load.out_at) < changeover
}

// The run that this load would be part of. Its range is empty if no setting suits every load.
fn OvenPlan.run_with(self, event: Event, load: Load) -> Run {
  recipe = event.dishes[load.lot.dish].recipe
  :oven(limit) = event.appliances[load.oven].kind else panic("a load is only offered an oven")
  hottest = min(recipe.hottest, limit)

  var joined = Run { from: load.in_at, to: load.out_at, coolest: recipe.coolest, hottest }
  for run in @runs {
    if not run.is_near(load, event.allowances.changeover) { continue }
    joined.from = min(joined.from, run.from)
    joined.to = max(joined.to, run.to)
    joined.coolest = max(joined.coolest, run.coolest)
    joined.hottest = min(joined.hottest, run.hottest)
  }

  joined
}

pub fn Board.add(edit self, event: Event, load: Load) {
  edit plan = @ovens[load.oven]
  joined = plan.run_with(event, load)
  plan.runs.retain(run => not run.is_near(load, event.allowances.changeover))
  plan.runs.push(joined)
  add_stay(edit plan.stays, Stay { from: load.in_at, to: load.out_at, trays: load.lot.trays })

  if cabinet_stay(event, load) is some(wait) { add_stay(edit @in_cabinets, wait) }
  @loads.push(load)
}

// Adds up the minutes for which each tray waits to go out.
pub fn Board.waiting(self, event: Event) -> Int {
  @loads.sum(load => load.lot.trays * (load.lot.serving_time(event) - load.out_at))
}

// The middle of the run's range, rounded down to a mark on the dial if that's still in range.
fn Board.setting_for(self, load: Load) -> Degrees {
  run = @ovens[load.oven].runs.first_where(run => run.from <= load.in_at < run.to)
    else panic("every load is in a run")

  max(run.coolest, (run.coolest + run.hottest) / 2 / 10 * 10)
}

// Gives each tray its shelves. Taking trays in the order that they arrive, the first free shelf
// always does, since the board never holds more at once than there are shelves.
pub fn Board.trays(self, event: Event) -> List<Tray> {
  var free_at = Map<Spot, Int>(), trays = List<Tray>()
  for load in @loads.sorted_by(load => (load.in_at, load.lot.dish, load.lot.feeds.first)) {
    (dish, feeds, in_at, out_at) = (load.lot.dish, load.lot.feeds, load.in_at, load.out_at)
    for _ in 0..load.lot.trays {
      oven = take_shelf(edit free_at, event, [load.oven], in_at, out_at)
      trays.push(Tray { dish, oven, degrees: @setting_for(load), in_at, out_at, feeds })
    }
  }

  trays.sort_by(tray => tray.out_at)
  cabinets = event.cabinets()
  for edit tray in trays {
    served_at = tray.serving_time(event)
    if served_at - tray.out_at > event.allowances.counter {
      tray.cabinet = take_shelf(edit free_at, event, cabinets, tray.out_at, served_at)
    }
  }

  trays
}

fn take_shelf(
  edit free_at: Map<Spot, Int>,
  event: Event,
  among: [Size],
  from: Int,
  to: Int,
) -> Spot {
  for appliance in among {
    for shelf in 0..event.appliances[appliance].shelves {
      spot = Spot { appliance, shelf }
      if free_at.get(spot) is some(minute) and minute > from { continue }
      free_at[spot] = to
      return spot
    }
  }

  panic("the board counted a free shelf")
}
